import random
import ./dosa { Terms }
import ./fixtures { bare_outline, coil, on_a4, walk }
import ./geometry { Circle, Dot }
import ./seating { Sheet }
import ./svg { Caption }

const tiny = Paper { short: 300, long: 600 }
const left = Rect { left: -300, top: -300, right: 0, bottom: 300 }
const right = Rect { left: 0, top: -300, right: 300, bottom: 300 }

fn seated(rects: [Rect]) -> Seating {
  Seating { sheets: rects.map(rect => Sheet { rect, side: :south, is_outer: true }) }
}

fn coil_on(sheets: [Rect]) -> Dosa {
  plate = Circle { center: Dot { x: 0, y: 0 }, radius: 35 }
  dosa.inspect(coil(10), [], Terms { sheets: copy sheets, nib: 10, keep_out: [], plate })
}

fn served(dishes: [Drawing], rim: [Stroke] = [], sheets: [Rect] = [left, right]) -> Breakfast {
  var rng = random.new(1)
  poured = coil_on(sheets)
  batter = toast.brown(poured, bare_outline(1), on_a4, edit rng)
  inspect(dishes.size, tiny, seated(sheets), poured, Spread {
    batter,
    dishes: copy dishes,
    rim: copy rim,
  })
}

fn steel(corners: [(Int, Int)]) -> Drawing {
  Drawing { strokes: [Stroke { pen: :steel, dots: walk(corners) }] }
}

const bare = [Drawing {}, Drawing {}]

test "each guest has a whole sheet, and none lies over another" {
  expect served(bare) succeeds
  expect served(bare + [Drawing {}]) fails Flaw.miscounted
  wrong = each(Rect { ..right, bottom: 310 }, Rect { ..right, left: -1, right: 299 })
  expect served(bare, sheets: [left, wrong]) fails Flaw.misplaced_sheet
}

test "a name, a dish or the plate has to stay on its own sheet" {
  expect served([Drawing {}, steel([(290, 250), (300, 250)])]) succeeds
  expect served([Drawing {}, steel([(290, 250), (301, 250)])]) fails Flaw.off_the_page
  expect served([steel([(290, 250), (300, 250)]), Drawing {}]) fails Flaw.off_the_page
  expect served(bare, steel([(290, 250), (300, 250)]).strokes) fails Flaw.off_the_page

  name = Caption {
    text: "李明",
    from: Dot { x: 250, y: 250 },
    to: Dot { x: 301, y: 250 },
    size: 1.0,
  }

  expect served([Drawing {}, Drawing { captions: [name] }]) fails Flaw.off_the_page
}

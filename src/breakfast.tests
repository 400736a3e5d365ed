import ./fixtures { on_a4 }
import ./geometry { Dot }
import ./kitchen
import ./lettering
import ./paper
import ./svg { Caption }

// Two sheets that meet at x = 0, each 21,000 dots wide and 29,700 tall. The host's is on the left.
fn for_two() -> Breakfast {
  names = ["Amma", "Jo"].map(name => lettering.letter(name, on_a4))
  kitchen.serve(names, paper.a4, on_a4, 1)
}

fn Breakfast.changed(self, change: fn(edit Spread)) -> Breakfast {
  var spread = copy @spread
  change(edit spread)
  inspect(2, @paper, @seating, @dosa, spread)
}

// A short level stroke that ends here.
fn dash(x: Int, y: Int) -> Stroke {
  Stroke { pen: :steel, dots: [Dot { x: x - 1, y }, Dot { x, y }] }
}

test "each guest has a whole sheet, and none lies over another" {
  Breakfast { seating, dosa, spread, .. } = for_two()
  expect inspect(2, paper.a4, seating, dosa, spread) succeeds
  expect inspect(3, paper.a4, seating, dosa, spread) fails :miscounted
  expect inspect(
    2,
    Paper { ..paper.a4, long: 29_710 },
    seating,
    dosa,
    spread,
  ) fails :misplaced_sheet

  left = Rect { left: -21_000, top: 0, right: 0, bottom: 29_700 }
  expect fit_together([left, Rect { left: 0, top: 0, right: 29_700, bottom: 21_000 }], paper.a4)
  expect not fit_together([left, Rect { ..left, left: -1, right: 20_999 }], paper.a4)
}

test "a name, a dish or the plate has to stay on its own sheet" {
  meal = for_two()
  var at_the_edge = copy meal.spread
  at_the_edge.dishes[1].strokes.push(dash(21_000, 9))
  expect is_on_paper(at_the_edge, meal.dosa.terms.sheets)
  expect meal.changed(
    (edit spread) => spread.dishes[1].strokes.push(dash(21_001, 9))
  ) fails :off_the_page
  expect meal.changed((edit spread) => spread.dishes.reverse()) fails :off_the_page
  expect meal.changed((edit spread) => spread.rim.push(dash(1, 14_850))) fails :off_the_page

  name = Caption {
    text: "李明",
    from: Dot { x: 20_000, y: 9 },
    to: Dot { x: 21_001, y: 9 },
    size: 1.0,
    direction: :left_to_right,
  }

  expect meal.changed((edit spread) => spread.dishes[1].captions.push(name)) fails :off_the_page
}

test "the plate that's drawn has to be the one that was judged, and has to show" {
  meal = for_two()
  center = meal.dosa.terms.plate.center
  expect meal.changed((edit spread) => spread.rim.clear()) fails :hidden_plate

  lower_half =
    meal.spread.rim.map(arc => Stroke { ..arc, dots: arc.dots.filter(dot => dot.y > center.y) })
  expect meal.changed((edit spread) => { spread.rim = lower_half }) fails :hidden_plate

  shifted = Drawing { strokes: meal.spread.rim }.moved(dot => Dot { ..dot, y: dot.y + 10 })
  expect meal.changed((edit spread) => { spread.rim = shifted.strokes }) fails :hidden_plate

  start = meal.dosa.line[0]
  expect meal.changed((edit spread) => spread.rim.push(dash(start.x, start.y))) fails :hidden_plate
}

test "no stroke of a dish can leave the circles that the batter goes around" {
  meal = for_two()
  [.., tumbler, _, bowl] = meal.dosa.terms.keep_out else panic("the second guest has both")
  expect meal.changed(
    (edit spread) => spread.dishes[1].strokes.push(dash(bowl.center.x, bowl.center.y))
  ) succeeds

  // Both its ends are kept clear, but the dosa runs between them.
  spoon = Stroke { pen: :steel, dots: [tumbler.center, bowl.center] }
  expect meal.changed((edit spread) => spread.dishes[1].strokes.push(spoon)) fails :uncovered_dish
}

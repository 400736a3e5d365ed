// All that will be drawn, once it has passed inspection. Nothing else can be made into placemats.
import ./dosa { Dosa }
import ./geometry { Circle, Dot, Rect, distance_squared, rounding }
import ./paper { Paper }
import ./rim
import ./seating { Seating }
import ./svg { Drawing, Stroke }
import ./toast

// What's drawn on the table. `batter` and `dishes` have an item for each sheet, and a sheet's
// dishes include its name. The plate's rim is on the first sheet.
pub data Spread { batter: List<List<Stroke>>, dishes: List<Drawing>, rim: List<Stroke> }

pub type Breakfast {
  pub readonly paper: Paper,
  pub readonly seating: Seating,
  pub readonly dosa: Dosa,
  pub readonly spread: Spread,
}
  claim @dosa.terms.sheets == @seating.sheets.map(sheet => sheet.rect)
  claim are_laid_out(@dosa.terms.sheets, @paper)
  claim toast.draws_just(@spread.batter, @dosa)
  claim stays_on_its_sheets(@spread, @dosa.terms.sheets)
  claim every dish in @spread.dishes, stroke in dish.strokes {
    is_covered(stroke.dots, @dosa.terms.keep_out)
  }
  claim rim.shows(@spread.rim, @dosa)

pub type Flaw = miscounted | misplaced_sheet | off_the_page | hidden_plate | uncovered_dish

// Each is a whole sheet of the paper, and none lies over another.
pub spec fn are_laid_out(sheets: [Rect], paper: Paper) -> Bool {
  every i, sheet in sheets {
    width = sheet.right - sheet.left
    height = sheet.bottom - sheet.top
    min(width, height) == paper.short
      and max(width, height) == paper.long
      and every other in sheets[..i] {
        max(sheet.left, other.left) >= min(sheet.right, other.right)
          or max(sheet.top, other.top) >= min(sheet.bottom, other.bottom)
      }
  }
}

pub spec fn stays_on_its_sheets(spread: Spread, sheets: [Rect]) -> Bool {
  spread.batter.size == sheets.size
    and spread.dishes.size == sheets.size
    and every seat, sheet in sheets {
      svg.are_within(spread.batter[seat], sheet)
        and svg.is_within(spread.dishes[seat], sheet)
        and (seat > 0 or svg.are_within(spread.rim, sheet))
    }
}

// Each step lies inside one of the circles that the batter keeps away from.
pub spec fn is_covered(dots: [Dot], places: [Circle]) -> Bool {
  dots.size >= 2 and every i in 0..dots.size - 1 {
    any place in places { is_inside(dots[i], place) and is_inside(dots[i + 1], place) }
  }
}

pub spec fn is_inside(dot: Dot, place: Circle) -> Bool {
  distance_squared(dot, place.center) <= (place.radius + rounding) * (place.radius + rounding)
}

pub fn inspect(
  guest_count: Int,
  paper: Paper,
  take seating: Seating,
  take dosa: Dosa,
  take spread: Spread,
) -> Breakfast {
  proved require toast.draws_just(spread.batter, dosa)
  claim if succeeds { result.seating.sheets.size == guest_count }
  claim if succeeds {
    result.paper == paper
      and result.seating == old seating
      and result.dosa == old dosa
      and identical(result.spread, old spread)
  }

  sheets = seating.sheets.map(sheet => sheet.rect)
  if sheets.size != guest_count { fail Flaw.miscounted }
  if dosa.terms.sheets != sheets or not fit_together(sheets, paper) { fail Flaw.misplaced_sheet }
  if not is_on_paper(spread, sheets) { fail Flaw.off_the_page }
  if not rim.is_showing(spread.rim, dosa) { fail Flaw.hidden_plate }
  if not spread.dishes.all(
    dish => dish.strokes.all(stroke => covers(dosa.terms.keep_out, stroke.dots))
  ) {
    fail Flaw.uncovered_dish
  }

  Breakfast { paper, seating, dosa, spread }
}

// All that's drawn on one sheet.
pub fn Breakfast.drawing(self, seat: Int) -> Drawing {
  require 0 <= seat < @seating.sheets.size
  claim svg.is_within(result, @seating.sheets[seat].rect)
  claim result.strokes
    == @spread.batter[seat]
      + @spread.dishes[seat].strokes
      + if seat == 0 { @spread.rim } else { [] }
  claim identical(result.captions, @spread.dishes[seat].captions)

  var drawing = Drawing { strokes: @spread.batter[seat] }
  drawing.add(@spread.dishes[seat])
  if seat == 0 { drawing.strokes.extend(@spread.rim) }
  drawing
}

fn fit_together(sheets: [Rect], paper: Paper) -> Bool {
  claim result == are_laid_out(sheets, paper)

  for i, sheet in sheets {
    size = (sheet.width(), sheet.height())
    if size != (paper.short, paper.long) and size != (paper.long, paper.short) { return false }
    if sheets[..i].any(other => seating.overlaps(sheet, other)) { return false }
  }

  true
}

fn is_on_paper(spread: Spread, sheets: [Rect]) -> Bool {
  claim result == stays_on_its_sheets(spread, sheets)

  if spread.batter.size != sheets.size or spread.dishes.size != sheets.size { return false }
  for seat, sheet in sheets {
    Drawing { strokes, captions } = spread.dishes[seat]
    if not are_on(spread.batter[seat], sheet) or not are_on(strokes, sheet) { return false }
    if not captions.all(caption => sheet.has(caption.from) and sheet.has(caption.to)) {
      return false
    }

    if seat == 0 and not are_on(spread.rim, sheet) { return false }
  }

  true
}

fn are_on(strokes: [Stroke], sheet: Rect) -> Bool {
  claim result == svg.are_within(strokes, sheet)

  strokes.all(stroke => stroke.dots.all(dot => sheet.has(dot)))
}

pub fn covers(places: [Circle], dots: [Dot]) -> Bool {
  claim result == is_covered(dots, places)

  for i in 0..dots.size - 1 {
    if not places.any(place => place.covers(dots[i]) and place.covers(dots[i + 1])) { return false }
  }

  dots.size >= 2
}

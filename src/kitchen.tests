import ./lettering
import ./paper

fn breakfast_for(count: Int, size: Str, nib: F64, seed: Int) -> Breakfast {
  sheet = Paper.read(size) else panic("it's a size")
  sizes = Scale(sheet, nib)
  guests = ["Amma", "Jo", "Meenakshi Sundaram", "Ravi", "Thatha"]
  serve(List.filled_by(count, i => lettering.letter(guests[i % 5], sizes)), sheet, sizes, seed)
}

// Whatever is served has passed inspection, so these only have to show that something is.
test "there's a dosa for a party of any size" {
  set_time_limit(120s)
  count = each(1..=13)
  expect breakfast_for(count, "a4", 2.0, 1).spread.dishes.size == count
}

test "there's a dosa for six on other papers, and with other nibs" {
  set_time_limit(120s)
  (size, nib) =
    each(("a5", 2.0), ("letter", 2.0), ("a3", 3.0), ("a4", 4.0), ("a4", 0.3), ("300x300", 2.0))
  expect breakfast_for(6, size, nib, 1).spread.dishes.size == 6
}

test "six on A4 get the roundest table, and nearly equal shares" {
  set_time_limit(120s)
  breakfast = breakfast_for(6, "a4", 2.0, each(0..4))
  expect breakfast.seating == seating.options(6, paper.a4)[0]
  expect breakfast.dosa.terms.nib == 200 and breakfast.dosa.terms.gap() == 310
  for seat in 0..6 { expect 4.0 < breakfast.dosa.meters_on(seat) < 6.0 }
}

test "a seed always gives the same dosa, and another seed gives another" {
  first = breakfast_for(2, "a4", 2.0, 7).dosa.line
  expect breakfast_for(2, "a4", 2.0, 7).dosa.line == first
  expect breakfast_for(2, "a4", 2.0, 8).dosa.line != first
}

test "the dosa is creamy on the plate, and crisp at its edge" {
  breakfast = breakfast_for(2, "a4", 2.0, 1)
  line = breakfast.dosa.line
  strokes = breakfast.drawing(0).strokes + breakfast.drawing(1).strokes
  expect strokes.first_where(stroke => stroke.dots.first() == line.first())?.pen == :cream
  expect strokes.first_where(stroke => stroke.dots.last() == line.last())?.pen == :crisp
}

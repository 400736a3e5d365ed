import ./fixtures { bare_outline, on_a4 }
import ./lettering
import ./paper
import ./rows

fn breakfast_for(count: Int, size: Str, nib: F64, seed: Int) -> Breakfast {
  sheet = Paper.read(size) else panic("it's a size")
  sizes = Scale(sheet, nib)
  guests = ["Amma", "Jo", "Meenakshi Sundaram", "Ravi", "Thatha"]
  serve(List.filled_by(count, i => lettering.letter(guests[i % 5], sizes)), sheet, sizes, seed)
}

// Whatever is served has passed inspection, so these only have to show that something is.
test "there's a dosa for a party of any size" {
  set_time_limit(120s)
  count = each(1..=13)
  expect breakfast_for(count, "a4", 2.0, 1).spread.dishes.size == count
}

test "there's a dosa for six on other papers, and with other nibs" {
  set_time_limit(120s)
  (size, nib) =
    each(("a5", 2.0), ("letter", 2.0), ("a3", 3.0), ("a4", 4.0), ("a4", 0.3), ("300x300", 2.0))
  expect breakfast_for(6, size, nib, 1).spread.dishes.size == 6
}

test "on squarish paper, a block of another shape is tried" {
  set_time_limit(120s)
  (count, size, nib) = each((10, "261.9x267.6", 2.61), (7, "179.9x195.8", 2.21))
  expect breakfast_for(count, size, nib, 1) succeeds
}

test "there's a dosa for a crowd, whose ripples pile up on the way to the block's edge" {
  set_time_limit(120s)
  sizes = Scale(paper.a4, 2.5)
  guests = ["Amma", "Appa", "Meera Krishnan", "Jo", "Zoë", "Thatha", "Ravi & Co."]
  names = List.filled_by(80, i => lettering.letter(guests[i % 7], sizes))
  expect serve(names, paper.a4, sizes, 3) succeeds
}

test "six on A4 get the roundest block, and nearly equal shares" {
  set_time_limit(120s)
  breakfast = breakfast_for(6, "a4", 2.0, each(0..4))
  expect breakfast.seating == seating.options(6, paper.a4)[0]
  expect breakfast.dosa.terms.nib == 200 and breakfast.dosa.terms.gap() == 310
  for seat in 0..6 { expect 4.0 < breakfast.dosa.meters_on(seat) < 6.0 }
}

test "a seed always gives the same dosa, and another seed gives another" {
  first = breakfast_for(2, "a4", 2.0, 7).dosa.line
  expect breakfast_for(2, "a4", 2.0, 7).dosa.line == first
  expect breakfast_for(2, "a4", 2.0, 8).dosa.line != first
}

test "the dosa is creamy on the plate, and crisp at its edge" {
  breakfast = breakfast_for(2, "a4", 2.0, 1)
  line = breakfast.dosa.line
  strokes = breakfast.drawing(0).strokes + breakfast.drawing(1).strokes
  expect strokes.first_where(stroke => stroke.dots.first() == line.first())?.pen == :cream
  expect strokes.first_where(stroke => stroke.dots.last() == line.last())?.pen == :crisp
}

type Family = Int where 1 <= it <= 6

test "a family on A4 gets a dosa, whatever the seed" (count: Family, seed: Int) {
  set_time_limit(120s)
  expect breakfast_for(count, "a4", 2.0, seed) succeeds
}

// Each has up to eight letters, and they run from the narrowest to the widest.
const short_names = ["I", "Amma", "Lakshmi", "Mohammed", "WWWWWWWW", "李明李明李明李明"]

fn breakfast_in(layout: rows.Rows, name_for: fn(Int) -> Int, seed: Int) -> Breakfast {
  sizes = Scale(layout.paper, 2.0)
  names = List.filled_by(layout.count, seat => {
    lettering.letter(short_names[name_for(seat) % short_names.size], sizes)
  })

  serve_at(layout.seating(), names, layout.paper, sizes, seed)
}

test "up to twelve guests get a dosa in any rows that they may have, on A4, letter and A3" {
  set_time_limit(120s)
  sheet = Paper.read(each("a4", "letter", "a3")) else panic("it's a size")
  for layout in rows.allowed(each(1..=12), sheet) {
    expect breakfast_in(layout, seat => seat, 1).seating == layout.seating()
  }
}

type Dozen = Int where 1 <= it <= 12

test "they get one whatever the seed, and whoever has the widest names" (
  count: Dozen,
  picks: [u8; 12],
  seed: Int,
) {
  set_time_limit(120s)
  for layout in rows.allowed(count, paper.a4) {
    expect breakfast_in(layout, seat => picks[seat], seed) succeeds
  }
}

// With nothing on the table, only the hand can make one seed's inner turns differ from another's.
fn line_on_a_bare_table(seed: Int) -> List<Dot> {
  outline = bare_outline(2)
  recipe = Recipe { seating: seating.options(2, paper.a4)[0], openness: 2.0, spill: 1.0 }
  var rng = random.new(seed)
  path = plan_path(outline, recipe, on_a4, edit rng) else panic("there is room on A4")
  setting = Setting { outline, path, dishes: [], bowls: [], standing: [] }
  (pour(setting, recipe, on_a4, edit rng) else panic("it passes inspection")).line
}

test "the hand wobbles as it pours" {
  one = line_on_a_bare_table(1)
  other = line_on_a_bare_table(each(2, 3)).map(dot => dot.vec())

  // These turns are well inside the frills. A steady hand would put them within a step of each
  // other.
  strays = one[one.size / 5..one.size / 3].chunks(20).map(part => {
    other.map(point => (point - part[0].vec()).length()).min() else panic("there is a line")
  })

  expect strays.count(stray => stray > on_a4.step()) > strays.size / 5
}

// How many times the line changes between bending left and bending right, by more than rounding
// can.
fn wiggles(dots: [Dot]) -> Int {
  points = dots.chunks(4).map(part => part[0].vec())
  bends = List.filled_by(points.size - 2, i => {
    (points[i + 1] - points[i]).cross(points[i + 2] - points[i + 1])
  })

  var sides = bends.filter(bend => bend.abs() > 0.5).map(bend => bend > 0.0)
  sides.dedup()
  max(sides.size - 1, 0)
}

test "the poured line is smooth at the center, and frilled at the edge" {
  line = line_on_a_bare_table(1)
  expect wiggles(line.first_items(1_000)) < 10 and wiggles(line.last_items(1_000)) > 40
}

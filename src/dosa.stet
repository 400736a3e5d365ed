// A dosa that has passed inspection. Nothing else can be made into placemats.
import ./clearance
import ./geometry { Dot, Rect }
import ./joins { Piece }

// The line stays at least `radius` dots from `center`.
pub data KeepOut { center: Dot, radius: Int }

// What a dosa is judged against. Lengths are in dots, and `gap` is the least between two turns.
pub data Terms { sheets: List<Rect>, gap: Size, keep_out: List<KeepOut>, plate_width: Size }

pub type Dosa {
  pub readonly line: List<Dot>,
  pub readonly terms: Terms,
  pub readonly pieces: List<Piece>,
}
  claim clearance.never_crosses(@line) and clearance.has_room(@line, @terms.gap)
  claim keeps_out(@line, @terms.keep_out)
  claim dwarfs_its_plate(@line, @terms.plate_width)
  claim joins.is_unbroken(@pieces, @line.size)
  claim every piece in @pieces { joins.lies_on_its_sheet(piece, @line, @terms.sheets) }

pub type Flaw = off_the_table | crowded | in_a_dish | too_modest

pub spec fn keeps_out(line: [Dot], places: [KeepOut]) -> Bool {
  every place in places, dot in line {
    x = dot.x - place.center.x
    y = dot.y - place.center.y
    x * x + y * y >= place.radius * place.radius
  }
}

pub spec fn dwarfs_its_plate(line: [Dot], plate_width: Int) -> Bool {
  any a in line, b in line { max(a.x - b.x, a.y - b.y) >= 5 * plate_width }
}

pub fn inspect(line: [Dot], terms: Terms) -> Dosa {
  require line.size >= 2
  claim if succeeds { result.line == line and result.terms == terms }

  pieces = joins.cut(line, terms.sheets) else fail Flaw.off_the_table
  if not spans(line, 5 * terms.plate_width) { fail Flaw.too_modest }
  if terms.keep_out.any(place => line.any(dot => place.has(dot))) { fail Flaw.in_a_dish }
  if not clearance.is_clear(line, terms.gap) { fail Flaw.crowded }
  Dosa { line: copy line, terms, pieces }
}

fn spans(line: [Dot], length: Int) -> Bool {
  left = line.min_by(dot => dot.x) else return false
  top = line.min_by(dot => dot.y) else return false
  line.any(dot => dot.x - left.x >= length or dot.y - top.y >= length)
}

fn KeepOut.has(self, dot: Dot) -> Bool {
  x = dot.x - @center.x
  y = dot.y - @center.y
  x * x + y * y < @radius * @radius
}

// A dosa that has passed inspection. Nothing else can be made into placemats.
import ./clearance
import ./geometry { Dot, Rect }
import ./joins { Piece }

// The line stays at least `radius` dots from `center`.
pub data KeepOut { center: Dot, radius: Int }

pub type Dosa {
  pub readonly line: List<Dot>,
  pub readonly sheets: List<Rect>,
  pub readonly gap: Size,
  pub readonly keep_out: List<KeepOut>,
  pub readonly pieces: List<Piece>,
}
  claim clearance.never_crosses(@line) and clearance.has_room(@line, @gap)
  claim keeps_out(@line, @keep_out)
  claim joins.is_unbroken(@pieces, @line.size)
  claim every piece in @pieces { joins.lies_on_its_sheet(piece, @line, @sheets) }

pub type Flaw = off_the_table | crowded | in_a_dish

pub spec fn keeps_out(line: [Dot], places: [KeepOut]) -> Bool {
  every place in places, dot in line {
    x = dot.x - place.center.x
    y = dot.y - place.center.y
    x * x + y * y >= place.radius * place.radius
  }
}

// `gap` is the least distance between two turns, in dots.
pub fn inspect(line: [Dot], sheets: [Rect], gap: Size, keep_out: [KeepOut]) -> Dosa {
  require line.size >= 2
  claim if succeeds {
    result.line == line
      and result.sheets == sheets
      and result.gap == gap
      and result.keep_out == keep_out
  }

  pieces = joins.cut(line, sheets) else fail Flaw.off_the_table
  if keep_out.any(place => line.any(dot => place.has(dot))) { fail Flaw.in_a_dish }
  if not clearance.is_clear(line, gap) { fail Flaw.crowded }
  Dosa { line: copy line, sheets: copy sheets, gap, keep_out: copy keep_out, pieces }
}

fn KeepOut.has(self, dot: Dot) -> Bool {
  x = dot.x - @center.x
  y = dot.y - @center.y
  x * x + y * y < @radius * @radius
}

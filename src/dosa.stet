// A dosa that has passed inspection. Nothing else can be made into placemats.
import ./clearance
import ./geometry { Dot, Rect }
import ./joins { Piece }

pub type Dosa {
  pub readonly line: List<Dot>,
  pub readonly sheets: List<Rect>,
  pub readonly gap: Size,
  pub readonly pieces: List<Piece>,
}
  claim clearance.never_crosses(@line) and clearance.has_room(@line, @gap)
  claim joins.is_unbroken(@pieces, @line.size)
  claim every piece in @pieces { joins.lies_on_its_sheet(piece, @line, @sheets) }

pub type Flaw = off_the_table | crowded

// `gap` is the least distance between two turns, in dots.
pub fn inspect(line: [Dot], sheets: [Rect], gap: Size) -> Dosa {
  require line.size >= 2
  claim if succeeds {
    result.line == line and result.sheets == sheets and result.gap == gap
  }

  pieces = joins.cut(line, sheets) else fail Flaw.off_the_table
  if not clearance.is_clear(line, gap) { fail Flaw.crowded }
  Dosa { line: copy line, sheets: copy sheets, gap, pieces }
}

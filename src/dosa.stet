// Pours the dosa, and divides it among the sheets.
import ./geometry { Dot, resample }
import ./joins { Piece }
import ./outline { Outline }
import ./scale { Scale }
import ./seating { Seating }
import ./spiral { Spiral }

pub data Dosa { line: List<Dot>, pieces: List<Piece> }

pub fn pour(seating: Seating, scale: Scale) -> Dosa {
  spiral = Spiral(Outline(seating, scale), scale, 3.0)
  sheets = seating.sheets.map(sheet => sheet.rect)
  dots = resample(spiral.points(), scale.step()).map(point => Dot.nearest(point))
  line = joins.mark(dots, sheets)
  pieces = joins.cut(line, sheets) else panic("the outline is on the table")
  Dosa { line, pieces }
}

// Pours the dosa, and has it inspected.
import ./dosa { Dosa }
import ./geometry { Dot, resample, to_dots }
import ./joins
import ./outline { Outline }
import ./scale { Scale }
import ./seating { Seating }
import ./spiral { Spiral }

pub fn pour(seating: Seating, scale: Scale) -> Dosa {
  spiral = Spiral(Outline(seating, scale), scale, 3.0)
  sheets = seating.sheets.map(sheet => sheet.rect)
  dots = resample(spiral.points(), scale.step()).map(point => Dot.nearest(point))
  dosa.inspect(joins.mark(dots, sheets), sheets, to_dots(scale.least_gap()))
}

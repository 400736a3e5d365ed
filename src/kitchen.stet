// Sets the table, pours the dosa around what's on it, and has it inspected.
import random
import ./bowls
import ./dosa { Dosa }
import ./geometry { Disc, Dot, resample, to_dots }
import ./joins
import ./outline { Outline }
import ./ripples { Island }
import ./scale { Scale }
import ./seating { Seating }
import ./spiral { Spiral }
import ./svg { Stroke }

// `dishes` has what's drawn on each sheet besides the dosa.
pub data Breakfast { seating: Seating, dosa: Dosa, dishes: List<List<Stroke>> }

pub fn serve(seating: Seating, scale: Scale, seed: Int) -> Breakfast {
  var rng = random.new(seed)
  outline = Outline(seating, scale)
  sheets = seating.sheets.map(sheet => sheet.rect)
  var standing = List<Disc>(), islands = List<Island>(), dishes = List<List<Stroke>>()
  for sheet in sheets {
    bowl = bowls.place(sheet, outline, standing, scale, edit rng)
    standing.push(bowl)
    islands.push([bowl])
    dishes.push(bowls.draw(bowl, edit rng))
  }

  var spiral = Spiral(outline, scale, 3.0)
  ripples.ease_around(edit spiral, islands, outline, scale)
  dots = resample(spiral.points(), scale.step()).map(point => Dot.nearest(point))
  line = joins.mark(dots, sheets)
  Breakfast { seating, dosa: dosa.inspect(line, sheets, to_dots(scale.least_gap())), dishes }
}

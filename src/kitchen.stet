// Sets the table, pours the dosa around what's on it, and has it inspected.
import random { Rng }
import ./bowls
import ./cards
import ./dosa { Dosa, KeepOut }
import ./geometry { Disc, Dot, resample, to_dots }
import ./joins
import ./lettering { Lettering }
import ./outline { Outline }
import ./ripples { Island }
import ./scale { Scale }
import ./seating { Seating }
import ./spiral { Spiral }
import ./svg { Drawing }

// `dishes` has what's drawn on each sheet besides the dosa.
pub data Breakfast { seating: Seating, dosa: Dosa, dishes: List<Drawing> }

pub data NoRoom {}

// The table before the batter is poured. `standing` covers every name and dish, and `islands` are
// those that stand inside the outline.
data Setting {
  outline: Outline,
  dishes: List<Drawing>,
  standing: List<Disc>,
  islands: List<Island>,
}

pub fn serve(names: [Lettering], seating: Seating, scale: Scale, seed: Int) -> Breakfast {
  var rng = random.new(seed)
  setting = set_table(names, seating, scale, edit rng) else fail NoRoom {}
  Breakfast { seating, dosa: pour(setting, seating, scale), dishes: setting.dishes }
}

fn set_table(names: [Lettering], seating: Seating, scale: Scale, edit rng: Rng) -> Setting? {
  plate = outline.plate_center(seating, scale)
  var dishes = List<Drawing>()
  var standing = List<Disc>()
  var outside = List<Disc>()
  var islands = List<Island>()
  for seat, sheet in seating.sheets {
    card = try cards.place(names[seat], sheet, plate, scale)
    dishes.push(card.drawing)
    standing.extend(card.discs)
    if sheet.is_outer { outside.extend(card.discs) } else { islands.push(card.discs) }
  }

  puddle = Outline(seating, outside, scale)
  for seat, sheet in seating.sheets {
    bowl = bowls.place(sheet.rect, puddle, standing, scale, edit rng)
    dishes[seat].strokes.append(bowls.draw(bowl, edit rng))
    standing.push(bowl)
    islands.push([bowl])
  }

  Setting { outline: puddle, dishes, standing, islands }
}

fn pour(setting: Setting, seating: Seating, scale: Scale) -> Dosa {
  var spiral = Spiral(setting.outline, scale, 3.0)
  ripples.ease_around(edit spiral, setting.islands, setting.outline, scale)
  dots = resample(spiral.points(), scale.step()).map(point => Dot.nearest(point))

  sheets = seating.sheets.map(sheet => sheet.rect)
  keep_out = setting.standing.map(disc => {
    KeepOut { center: Dot.nearest(disc.center), radius: to_dots(disc.radius + scale.least_gap()) }
  })

  dosa.inspect(joins.mark(dots, sheets), sheets, to_dots(scale.least_gap()), keep_out)
}

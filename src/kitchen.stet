// Sets the table, pours the dosa around what's on it, and has it inspected.
import random { Rng }
import ./bowls
import ./cards
import ./dosa { Dosa, KeepOut, Terms }
import ./geometry { Disc, Dot, resample, to_dots }
import ./joins
import ./lace
import ./lettering { Lettering }
import ./outline { Outline }
import ./plate
import ./ripples { Island }
import ./scale { Scale }
import ./seating { Seating }
import ./spiral { Spiral }
import ./svg { Drawing }

// `dishes` has what's drawn on each sheet besides the dosa.
pub data Breakfast { seating: Seating, dosa: Dosa, dishes: List<Drawing> }

pub data NoRoom {}

// The table before the batter is poured. `standing` covers every name and dish, and `islands` are
// those that stand inside the outline.
data Setting {
  outline: Outline,
  dishes: List<Drawing>,
  standing: List<Disc>,
  islands: List<Island>,
}

pub fn serve(names: [Lettering], seating: Seating, scale: Scale, seed: Int) -> Breakfast {
  var rng = random.new(seed)
  setting = set_table(names, seating, scale, edit rng) else fail NoRoom {}
  poured = pour(setting, seating, scale, edit rng)
  var dishes = setting.dishes
  dishes[0].strokes.append(plate.draw(setting.outline.plate, poured.line, scale))
  Breakfast { seating, dosa: poured, dishes }
}

fn set_table(names: [Lettering], seating: Seating, scale: Scale, edit rng: Rng) -> Setting? {
  dish = plate.place(seating, scale)
  var dishes = List<Drawing>()
  var standing = List<Disc>()
  var outside = List<Disc>()
  var islands = List<Island>()
  for seat, sheet in seating.sheets {
    card = try cards.place(names[seat], sheet, dish.center, scale)
    dishes.push(card.drawing)
    standing.extend(card.discs)
    if sheet.is_outer { outside.extend(card.discs) } else { islands.push(card.discs) }
  }

  oval = Outline(seating, dish, outside, scale)
  for seat, sheet in seating.sheets {
    bowl = bowls.place(sheet.rect, oval, standing, scale, edit rng)
    dishes[seat].strokes.append(bowls.draw(bowl, edit rng))
    standing.push(bowl)
    islands.push([bowl])
  }

  Setting { outline: oval, dishes, standing, islands }
}

fn pour(setting: Setting, seating: Seating, scale: Scale, edit rng: Rng) -> Dosa {
  var spiral = Spiral(setting.outline, scale, 3.0) else fail NoRoom {}
  spiral.wobble(scale, edit rng)
  ripples.ease_around(edit spiral, setting.islands, setting.outline, scale)
  stitches = lace.stitches(spiral, setting.outline, setting.standing, scale, edit rng)
  line = lace.weave(stitches, List.filled(stitches.size, 1.2), scale)
  dots = resample(line, scale.step()).map(point => Dot.nearest(point))

  sheets = seating.sheets.map(sheet => sheet.rect)
  keep_out = setting.standing.map(disc => {
    KeepOut { center: Dot.nearest(disc.center), radius: to_dots(disc.radius + scale.least_gap()) }
  })

  plate_width = to_dots(2.0 * setting.outline.plate.radius + scale.nib)
  terms = Terms { sheets, gap: to_dots(scale.least_gap()), keep_out, plate_width }
  dosa.inspect(joins.mark(dots, sheets), terms)
}

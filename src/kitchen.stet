// Sets the table, pours the dosa around what's on it, and has it inspected.
import random { Rng }
import ./bowls
import ./cards
import ./dosa { Dosa, KeepOut, Terms }
import ./geometry { Disc, Dot, resample, to_dots }
import ./joins
import ./lace
import ./lettering { Lettering }
import ./outline { Outline }
import ./paper { Paper }
import ./plate
import ./pores
import ./portions
import ./ripples { Island }
import ./scale { Scale }
import ./seating { Seating }
import ./spiral { Spiral }
import ./svg { Drawing }

// `dishes` has what's drawn on each sheet besides the dosa.
pub data Breakfast { seating: Seating, dosa: Dosa, dishes: List<Drawing> }

pub data NoRoom {}

// The table before the batter is poured. `standing` covers every name and dish, and `islands` are
// those that stand inside the outline.
data Setting {
  seating: Seating,
  outline: Outline,
  dishes: List<Drawing>,
  standing: List<Disc>,
  islands: List<Island>,
}

// How far the turns may open out, from the fullest dosa to the thinnest. A thinner one has more
// room for the dishes, and wider lanes for the lace.
const opennesses = [2.8, 3.4, 4.2, 5.4, 7.0, 9.0, 12.0, 16.0]
const seatings_to_try = 4

// Tries one recipe after another, and serves the first dosa that passes inspection.
pub fn serve(names: [Lettering], paper: Paper, scale: Scale, seed: Int) -> Breakfast {
  var rng = random.new(seed)
  layouts = seating.options(names.size, paper)
  settings = layouts.first_items(seatings_to_try)
    .filter_map(layout => set_table(names, layout, scale, edit rng))
  for openness in opennesses {
    for setting in settings {
      poured = pour(setting, openness, scale, edit rng) else continue
      var dishes = setting.dishes
      dishes[0].strokes.append(plate.draw(setting.outline.plate, poured.line, scale))
      return Breakfast { seating: setting.seating, dosa: poured, dishes }
    }
  }

  fail NoRoom {}
}

fn set_table(names: [Lettering], seating: Seating, scale: Scale, edit rng: Rng) -> Setting? {
  dish = plate.place(seating, scale)
  var dishes = List<Drawing>()
  var standing = List<Disc>()
  var outer_names = List<Disc>(), outer_tumblers = List<Disc>()
  var islands = List<Island>()
  for seat, sheet in seating.sheets {
    card = try cards.place(names[seat], sheet, dish.center, scale)
    dishes.push(card.drawing)
    standing.extend(card.discs)
    if sheet.is_outer {
      outer_names.extend(card.name_discs())
      outer_tumblers.extend(card.tumbler_discs())
    } else {
      islands.push(card.discs)
    }
  }

  oval = try Outline(seating, dish, outer_names, outer_tumblers, 1.0, scale)
  for seat, sheet in seating.sheets {
    bowl = bowls.place(sheet.rect, oval, standing, scale, edit rng)
    dishes[seat].strokes.append(bowls.draw(bowl, edit rng))
    standing.push(bowl)
    islands.push([bowl])
  }

  Setting { seating, outline: oval, dishes, standing, islands }
}

fn pour(setting: Setting, openness: F64, scale: Scale, edit rng: Rng) -> Dosa? {
  var spiral = try Spiral(setting.outline, scale, openness)
  spiral.wobble(scale, edit rng)
  ripples.ease_around(edit spiral, setting.islands, setting.outline, scale)

  sheets = setting.seating.sheets.map(sheet => sheet.rect)
  line = lace.frill(spiral, setting.outline, setting.standing, scale, edit rng)
  points = resample(line, scale.step())
  sites = pores.sites(spiral, setting.outline, scale, edit rng)
  rings = portions.share_out(points, sites, sheets, setting.standing, scale)
  dots = points.map(point => Dot.nearest(point))

  keep_out = setting.standing.map(disc => {
    KeepOut { center: Dot.nearest(disc.center), radius: to_dots(disc.radius + scale.least_gap()) }
  })

  plate_width = to_dots(2.0 * setting.outline.plate.radius + scale.nib)
  terms = Terms { sheets, gap: to_dots(scale.least_gap()), keep_out, plate_width }
  dosa.inspect(joins.mark(dots, sheets), rings, terms) catch _ { return none }
}

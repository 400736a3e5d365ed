// Sets the table, pours the dosa around what's on it, and has it inspected.
import random { Rng }
import ./bowls
import ./breakfast { Breakfast, Spread }
import ./cards
import ./dosa { Dosa, Terms }
import ./geometry { Circle, Disc, Dot, resample }
import ./joins
import ./lace
import ./lettering { Lettering }
import ./outline { Outline }
import ./paper { Paper }
import ./plate
import ./pores
import ./portions
import ./ripples { Island }
import ./scale { Scale }
import ./seating { GuestCount, Seating }
import ./spiral { Spiral }
import ./svg { Drawing }
import ./toast

// The likely reason that no recipe gave a fair dosa.
pub type NoRoom = cramped | rows_too_long

// The table before the batter is poured. `standing` covers every name and dish, and `path` is the
// way that the ladle will take around them.
data Setting {
  outline: Outline,
  path: Spiral,
  dishes: List<Drawing>,
  bowls: List<Disc>,
  standing: List<Disc>,
}

// See `Spiral.new` for `openness`, and `Outline.new` for `spill` and `stretch`.
data Recipe { seating: Seating, openness: F64, spill: F64, stretch: F64 = 1.0 }

// Longer rows may have no fair dosa on any paper. The help and the advice give this in words.
const most_guests_for_rows = 13

const seatings_to_try = 5
const other_shapes_to_try = 2
const thinnings_to_try = 10

// Each is a stretch and a spill, and the roundest come first.
const shapes_for_rows = [(1.0, 1.0), (1.2, 0.98), (1.4, 0.96), (1.5, 1.0), (2.0, 0.92), (2.0, 0.97)]

// Lays the sheets in whichever way suits the dosa.
pub fn serve(names: [Lettering], paper: Paper, scale: Scale, seed: Int) -> Breakfast {
  claim if succeeds {
    result.paper == paper and result.seating.sheets.size == names.size
  }

  claim if succeeds { result.dosa.terms.nib == scale.inspected_nib() }

  cook(recipes(names.size, paper), names, paper, scale, seed) else fail NoRoom.cramped
}

// Makes the dosa suit this seating, and never tries another.
pub fn serve_at(
  layout: Seating,
  names: [Lettering],
  paper: Paper,
  scale: Scale,
  seed: Int,
) -> Breakfast {
  claim if succeeds { result.seating == layout and result.paper == paper }
  claim if succeeds { result.dosa.terms.nib == scale.inspected_nib() }

  cook(recipes_for_rows(names.size, layout), names, paper, scale, seed)
    else fail if names.size > most_guests_for_rows { NoRoom.rows_too_long } else { NoRoom.cramped }
}

// Tries one recipe after another, and serves the first breakfast that passes inspection.
fn cook(menu: [Recipe], names: [Lettering], paper: Paper, scale: Scale, seed: Int) -> Breakfast? {
  claim if result is some(served) {
    served.paper == paper and served.seating.sheets.size == names.size
  }

  claim if result is some(served) { served.dosa.terms.nib == scale.inspected_nib() }
  claim if result is some(served) {
    any recipe in menu { served.seating == recipe.seating }
  }

  var rng = random.new(seed)
  for recipe in menu {
    setting = set_table(names, recipe, scale, edit rng) else continue
    poured = pour(setting, recipe, scale, edit rng) else continue
    spread = Spread {
      batter: toast.brown(poured, setting.outline, scale, edit rng),
      dishes: setting.dishes,
      rim: plate.draw(setting.outline.plate, poured.line, scale),
    }

    return breakfast.inspect(names.size, paper, recipe.seating, poured, spread) catch flaw {
      // No paper or nib can cause these, so the guest mustn't be told to try another.
      if flaw is :miscounted | :misplaced_sheet | :uncovered_dish {
        panic("the table is laid wrongly: {flaw}")
      }

      continue
    }
  }

  none
}

// On squarish paper, the best seatings can all be one shape with different rows turned. So if none
// of them will do, blocks with other numbers of rows are tried.
fn recipes(count: GuestCount, paper: Paper) -> List<Recipe> {
  layouts = seating.options(count, paper)
  best = layouts.first_items(seatings_to_try)
  var row_counts = Set.of(best.map(layout => layout.row_count())), others = List<Seating>()
  for layout in layouts {
    if row_counts.has(layout.row_count()) { continue }
    row_counts.add(layout.row_count())
    others.push(layout)
  }

  recipes_for(count, best) + recipes_for(count, others.first_items(other_shapes_to_try))
}

// These spill further as they're thinned, since a squarer dosa has more room. Each worse seating
// counts as much as thinning it twice.
fn recipes_for(count: GuestCount, layouts: [Seating]) -> List<Recipe> {
  claim every recipe in result { layouts.has(recipe.seating) }

  thickest =
    layouts.map(layout => Recipe { seating: layout, openness: least_openness(count), spill: 1.0 })
  thin_and_rank(thickest, rank_cost: 2, spill_growth: 0.008)
}

// An oval that fits inside two rows hardly reaches their ends, or the head, so it's stretched along
// them. Spilling it all around would jam the turns against the tumblers on the long sides, so a
// long one is drawn in from those. The usual recipes come last, for a small and crowded block.
fn recipes_for_rows(count: GuestCount, layout: Seating) -> List<Recipe> {
  claim every recipe in result { recipe.seating == layout }

  thickest = shapes_for_rows.map(((stretch, spill)) => Recipe {
    seating: layout,
    openness: least_openness(count),
    spill,
    stretch,
  })

  thin_and_rank(thickest, rank_cost: 1, spill_growth: 0.0) + recipes_for(count, [layout])
}

fn least_openness(count: GuestCount) -> F64 { min(1.15 * F64(count).sqrt(), 5.0) }

// Returns each recipe at every thinness, with the handsomest first. A thinner dosa has more room
// for the dishes, and for the pores that even out the shares. Each place further down `thickest`
// counts as `rank_cost` thinnings, and a tie goes to the earlier place.
fn thin_and_rank(thickest: [Recipe], rank_cost: Int, spill_growth: F64) -> List<Recipe> {
  claim every recipe in result {
    any thick in thickest { recipe.seating == thick.seating }
  }

  var ranked = List<(Int, Recipe)>()
  for rank, thick in thickest {
    for thinning in 0..thinnings_to_try {
      openness = thick.openness * 1.22.powi(thinning)
      spill = thick.spill + spill_growth * F64(thinning * thinning)
      ranked.push((thinning + rank_cost * rank, Recipe { ..thick, openness, spill }))
    }
  }

  ranked.sorted_by(((cost, _)) => cost).map(((_, recipe)) => recipe)
}

fn set_table(names: [Lettering], recipe: Recipe, scale: Scale, edit rng: Rng) -> Setting? {
  dish = plate.place(recipe.seating, scale)
  if recipe.seating.sheets[0].rect.depth(dish.center) < dish.radius + scale.widest_pen {
    return none
  }

  var dishes = List<Drawing>()
  var standing = List<Disc>()
  var outer_names = List<Disc>(), outer_tumblers = List<Disc>()
  var inner_cards = Map<Int, Island>()
  for seat, sheet in recipe.seating.sheets {
    card = try cards.place(names[seat], sheet, dish.center, scale)
    dishes.push(card.drawing)
    standing.extend(card.discs)
    if sheet.is_outer {
      outer_names.extend(card.name_discs())
      outer_tumblers.extend(card.tumbler_discs())
    } else {
      inner_cards[seat] = card.discs
    }
  }

  oval = try Outline(
    recipe.seating, dish, outer_names, outer_tumblers, recipe.spill, scale, recipe.stretch,
  )
  var path = try plan_path(oval, recipe, scale, edit rng)

  // Ripples run outward, so the turns are parted in that order. Otherwise a ripple from further in
  // could carry the line clear of a bowl, or jam it against a card.
  var chutneys = List<Disc>(), islands = List<Island>()
  for seat in recipe.seating.seats_outward_from(dish.center) {
    bowl = try bowls.place(recipe.seating.sheets[seat].rect, oval, path, standing, scale, edit rng)
    dishes[seat].strokes.append(bowls.draw(bowl, edit rng))
    chutneys.push(bowl)
    standing.push(bowl)
    islands.push([bowl])
    ripples.part_around(edit path, [bowl], oval, scale)
    if inner_cards.get(seat) is some(card) {
      islands.push(card)
      ripples.part_around(edit path, card, oval, scale)
    }
  }

  // Those ripples may have washed a turn against something else, or off the sheets.
  ripples.ease_around(edit path, islands, oval, scale)
  Setting { outline: oval, path, dishes, bowls: chutneys, standing }
}

fn plan_path(outline: Outline, recipe: Recipe, scale: Scale, edit rng: Rng) -> Spiral? {
  var path = try Spiral(outline, scale, recipe.openness)
  path.wobble(scale, edit rng)
  path
}

fn pour(setting: Setting, recipe: Recipe, scale: Scale, edit rng: Rng) -> Dosa? {
  claim if result is some(poured) { poured.terms.nib == scale.inspected_nib() }

  sheets = recipe.seating.sheets.map(sheet => sheet.rect)
  line = lace.frill(setting.path, setting.outline, setting.standing, scale, edit rng)
  points = resample(line, scale.step())
  sites = pores.sites(setting.path, setting.outline, scale, edit rng)
  rings = portions.share_out(points, sites, sheets, setting.standing, scale)
  dots = points.map(point => Dot.nearest(point))

  terms = Terms {
    sheets,
    nib: scale.inspected_nib(),
    keep_out: setting.standing.map(disc => Circle.nearest(disc)),
    bowls: setting.bowls.map(disc => Circle.nearest(disc)),
    plate: Circle.nearest(setting.outline.plate),
  }

  dosa.inspect(joins.mark(dots, sheets), rings, terms) catch _ { return none }
}

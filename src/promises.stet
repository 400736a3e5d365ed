// What follows from passing inspection, as a guest or a plotter would put it. The inspection only
// measures dots, but these are about every point along each stroke.
import ./breakfast { Breakfast }
import ./clearance { neighbors }
import ./dosa { Dosa }
import ./geometry { Circle, Dot, rounding }
import ./ink
import ./joins
import ./steps

// No guest is left with a placemat that the line misses.
pub proof fn nobody_is_missed(dosa: Dosa, sheet: Int) {
  require 0 <= sheet < dosa.terms.sheets.size
  claim any piece in dosa.pieces {
    piece.sheet == sheet and joins.lies_on_its_sheet(piece, dosa.line, dosa.terms.sheets)
  }

  prove dosa.inks[sheet] > 0 and ink.in_pieces(sheet, dosa.line, dosa.pieces) > 0
}

// There's half a nib of bare paper between steps i and j, if they're on different turns.
pub proof fn turns_leave_bare_paper(dosa: Dosa, i: Int, j: Int) {
  require 0 <= i, i + 1 + neighbors < j < dosa.line.size - 1

  spec line = dosa.line
  claim steps.keep_apart(line[i], line[i + 1], line[j], line[j + 1], dosa.terms.nib, 0)

  steps.ends_decide(line[i], line[i + 1], line[j], line[j + 1], dosa.terms.nib, 0, dosa.terms.gap())
}

// There's half a nib of bare paper around each pore.
pub proof fn pores_leave_bare_paper(dosa: Dosa, at: Int) {
  require 0 <= at < dosa.pores.size

  spec ring = dosa.pores[at].dots
  claim leave_bare_paper(ring, dosa.line, dosa.terms.nib, 0)
  claim every other in 0..at {
    leave_bare_paper(dosa.pores[other].dots, ring, dosa.terms.nib, 0)
  }

  dots_decide(ring, dosa.line, dosa.terms.nib, dosa.terms.gap())
}

// There's half a nib of bare paper between the batter and whatever is drawn inside a kept circle.
pub proof fn batter_goes_around(dosa: Dosa, place: Circle) {
  require dosa.terms.keep_out.has(place)
  claim goes_around(dosa.line, place, dosa.terms.nib)
  claim every pore in dosa.pores { goes_around(pore.dots, place, dosa.terms.nib) }

  dots_go_around(dosa.line, place, dosa.terms.nib, dosa.terms.gap())
  prove every pore in dosa.pores { goes_around(pore.dots, place, dosa.terms.nib) } by {
    dots_go_around(pore.dots, place, dosa.terms.nib, dosa.terms.gap())
  }
}

// The batter never runs through a stroke of a name, a tumbler or a bowl. It leaves half a nib of
// bare paper, less what the dish lost to rounding.
pub proof fn dishes_stay_clean(meal: Breakfast, seat: Int, at: Int) {
  require 0 <= seat < meal.spread.dishes.size, 0 <= at < meal.spread.dishes[seat].strokes.size

  spec dish = meal.spread.dishes[seat].strokes[at].dots
  spec nib = meal.dosa.terms.nib
  claim leave_bare_paper(dish, meal.dosa.line, nib, -rounding)
  claim every pore in meal.dosa.pores { leave_bare_paper(dish, pore.dots, nib, -rounding) }

  places = meal.dosa.terms.keep_out
  prove every place in places {
    goes_around(meal.dosa.line, place, nib)
      and every pore in meal.dosa.pores { goes_around(pore.dots, place, nib) }
  } by {
    batter_goes_around(meal.dosa, place)
  }

  circles_decide(dish, meal.dosa.line, places, nib)
}

// Strokes that leave bare paper between them don't cross.
pub proof fn apart_never_meet(a: Dot, b: Dot, c: Dot, d: Dot, nib: Int) {
  require nib > 0, steps.keep_apart(a, b, c, d, nib, 0)
  claim not steps.meet(a, b, c, d)
}

pub spec fn leave_bare_paper(ones: [Dot], others: [Dot], nib: Int, margin: Int) -> Bool {
  every i in 0..ones.size - 1, j in 0..others.size - 1 {
    steps.keep_apart(ones[i], ones[i + 1], others[j], others[j + 1], nib, margin)
  }
}

pub spec fn goes_around(dots: [Dot], place: Circle, nib: Int) -> Bool {
  every i in 0..dots.size - 1 {
    steps.keep_apart(place.center, place.center, dots[i], dots[i + 1], nib, place.radius)
  }
}

proof fn dots_decide(ones: [Dot], others: [Dot], nib: Int, gap: Int) {
  require nib >= 0, 100 * gap >= 155 * nib, clearance.are_apart(ones, others, gap)
  require clearance.has_short_steps(ones, nib), clearance.has_short_steps(others, nib)
  claim leave_bare_paper(ones, others, nib, 0)

  prove every i in 0..ones.size - 1, j in 0..others.size - 1 {
    steps.keep_apart(ones[i], ones[i + 1], others[j], others[j + 1], nib, 0)
  } by {
    steps.ends_decide(ones[i], ones[i + 1], others[j], others[j + 1], nib, 0, gap)
  }
}

proof fn dots_go_around(dots: [Dot], place: Circle, nib: Int, gap: Int) {
  require nib >= 0, 100 * gap >= 155 * nib, clearance.has_short_steps(dots, nib)
  require clearance.are_apart([place.center], dots, place.radius + gap)
  claim goes_around(dots, place, nib)

  Circle { center, radius } = place
  prove every i in 0..dots.size - 1 {
    steps.keep_apart(center, center, dots[i], dots[i + 1], nib, radius)
  } by {
    steps.ends_decide(center, center, dots[i], dots[i + 1], nib, radius, radius + gap)
  }
}

proof fn circles_decide(dish: [Dot], batter: [Dot], places: [Circle], nib: Int) {
  require nib >= rounding, breakfast.is_covered(dish, places)
  require every place in places { goes_around(batter, place, nib) }
  claim leave_bare_paper(dish, batter, nib, -rounding)

  prove every i in 0..dish.size - 1, j in 0..batter.size - 1 {
    steps.keep_apart(dish[i], dish[i + 1], batter[j], batter[j + 1], nib, -rounding)
  } by {
    if places.first_where(
      place => breakfast.is_inside(dish[i], place) and breakfast.is_inside(dish[i + 1], place)
    ) is some(place) {
      steps.circle_decides(dish[i], dish[i + 1], batter[j], batter[j + 1], nib, place, rounding)
    }
  }
}

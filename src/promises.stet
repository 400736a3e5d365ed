// What follows from passing inspection, as a guest or a plotter would put it. The inspection only
// measures dots, but these are about every point along each stroke.
import ./clearance { neighbors }
import ./dosa { Dosa }
import ./geometry { Circle, Dot }
import ./ink
import ./joins
import ./steps

// No guest is left with a placemat that the line misses.
pub proof fn nobody_is_missed(dosa: Dosa, sheet: Int) {
  require 0 <= sheet < dosa.terms.sheets.size
  claim any piece in dosa.pieces {
    piece.sheet == sheet and joins.lies_on_its_sheet(piece, dosa.line, dosa.terms.sheets)
  }

  prove dosa.inks[sheet] > 0 and ink.in_pieces(sheet, dosa.line, dosa.pieces) > 0
}

// There's half a nib of bare paper between steps i and j, if they're on different turns.
pub proof fn turns_leave_bare_paper(dosa: Dosa, i: Int, j: Int) {
  require 0 <= i, i + 1 + neighbors < j < dosa.line.size - 1

  spec line = dosa.line
  claim steps.keep_apart(line[i], line[i + 1], line[j], line[j + 1], dosa.terms.nib, 0)

  steps.ends_decide(line[i], line[i + 1], line[j], line[j + 1], dosa.terms.nib, 0, dosa.terms.gap())
}

// There's half a nib of bare paper around each pore.
pub proof fn pores_leave_bare_paper(dosa: Dosa, at: Int) {
  require 0 <= at < dosa.pores.size

  spec ring = dosa.pores[at].dots
  claim leave_bare_paper(ring, dosa.line, dosa.terms.nib)
  claim every other in 0..at {
    leave_bare_paper(dosa.pores[other].dots, ring, dosa.terms.nib)
  }

  dots_decide(ring, dosa.line, dosa.terms.nib, dosa.terms.gap())
  prove every other in 0..at {
    leave_bare_paper(dosa.pores[other].dots, ring, dosa.terms.nib)
  } by {
    dots_decide(dosa.pores[other].dots, ring, dosa.terms.nib, dosa.terms.gap())
  }
}

// There's half a nib of bare paper between the batter and whatever is drawn inside a kept circle.
pub proof fn batter_goes_around(dosa: Dosa, place: Circle) {
  require dosa.terms.keep_out.has(place)
  claim goes_around(dosa.line, place, dosa.terms.nib)
  claim every pore in dosa.pores { goes_around(pore.dots, place, dosa.terms.nib) }

  dots_go_around(dosa.line, place, dosa.terms.nib, dosa.terms.gap())
  prove every pore in dosa.pores { goes_around(pore.dots, place, dosa.terms.nib) } by {
    dots_go_around(pore.dots, place, dosa.terms.nib, dosa.terms.gap())
  }
}

// Strokes that leave bare paper between them don't cross.
pub proof fn apart_never_meet(a: Dot, b: Dot, c: Dot, d: Dot, nib: Int) {
  require nib > 0, steps.keep_apart(a, b, c, d, nib, 0)
  claim not steps.meet(a, b, c, d)
}

pub spec fn leave_bare_paper(ones: [Dot], others: [Dot], nib: Int) -> Bool {
  every i in 0..ones.size - 1, j in 0..others.size - 1 {
    steps.keep_apart(ones[i], ones[i + 1], others[j], others[j + 1], nib, 0)
  }
}

pub spec fn goes_around(dots: [Dot], place: Circle, nib: Int) -> Bool {
  every i in 0..dots.size - 1 {
    steps.keep_apart(place.center, place.center, dots[i], dots[i + 1], nib, place.radius)
  }
}

proof fn dots_decide(ones: [Dot], others: [Dot], nib: Int, gap: Int) {
  require nib >= 0, 100 * gap >= 155 * nib, clearance.are_apart(ones, others, gap)
  require clearance.has_short_steps(ones, nib), clearance.has_short_steps(others, nib)
  claim leave_bare_paper(ones, others, nib)

  prove every i in 0..ones.size - 1, j in 0..others.size - 1 {
    steps.keep_apart(ones[i], ones[i + 1], others[j], others[j + 1], nib, 0)
  } by {
    steps.ends_decide(ones[i], ones[i + 1], others[j], others[j + 1], nib, 0, gap)
  }
}

proof fn dots_go_around(dots: [Dot], place: Circle, nib: Int, gap: Int) {
  require nib >= 0, 100 * gap >= 155 * nib, clearance.has_short_steps(dots, nib)
  require clearance.are_apart([place.center], dots, place.radius + gap)
  claim goes_around(dots, place, nib)

  Circle { center, radius } = place
  prove every i in 0..dots.size - 1 {
    steps.keep_apart(center, center, dots[i], dots[i + 1], nib, radius)
  } by {
    steps.ends_decide(center, center, dots[i], dots[i + 1], nib, radius, radius + gap)
  }
}

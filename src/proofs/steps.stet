part of steps

// Its sign says which side of the line through a and b has c.
spec fn side(a: Dot, b: Dot, c: Dot) -> Int {
  (b.x - a.x) * (c.y - a.y) - (b.y - a.y) * (c.x - a.x)
}

spec fn has_zero_between(one: Int, other: Int) -> Bool { min(one, other) <= 0 <= max(one, other) }

spec fn passes(a: Dot, b: Dot, c: Dot, d: Dot) -> Bool {
  overlap(a.x, b.x, c.x, d.x)
    and overlap(a.y, b.y, c.y, d.y)
    and has_zero_between(side(a, b, c), side(a, b, d))
    and has_zero_between(side(c, d, a), side(c, d, b))
}

pub proof fn meeting_overlaps(a: Dot, b: Dot, c: Dot, d: Dot) {
  claim if meet(a, b, c, d) { overlap(a.x, b.x, c.x, d.x) and overlap(a.y, b.y, c.y, d.y) }

  meeting_passes(a, b, c, d)
}

// A point that two steps share is in both their boxes, and on both their lines.
proof fn meeting_passes(a: Dot, b: Dot, c: Dot, d: Dot) {
  claim if meet(a, b, c, d) { passes(a, b, c, d) }

  prove every spots: Spots {
    if meet_at(a, b, c, d, spots) { passes(a, b, c, d) }
  } by {
    // The test has four parts: an overlap on each axis, and a straddle each way.
    shared_overlaps(a.x, b.x, c.x, d.x, spots)
    shared_overlaps(a.y, b.y, c.y, d.y, spots)
    shared_straddles(a, b, c, d, spots)
    shared_straddles(c, d, a, b, Spots {
      first: spots.second,
      second: spots.first,
      parts: spots.parts,
    })
  }
}

proof fn shared_overlaps(a: Int, b: Int, c: Int, d: Int, spots: Spots) {
  require spots.are_valid(), spots.offset(a, b, c, d) == 0
  claim overlap(a, b, c, d)
}

proof fn shared_straddles(a: Dot, b: Dot, c: Dot, d: Dot, spots: Spots) {
  require meet_at(a, b, c, d, spots)
  claim has_zero_between(side(a, b, c), side(a, b, d))

  prove spots.parts * side(a, b, c) + spots.second * (side(a, b, d) - side(a, b, c))
    == (b.y - a.y) * spots.offset(a.x, b.x, c.x, d.x)
      - (b.x - a.x) * spots.offset(a.y, b.y, c.y, d.y)
}

// Cramer's rule gives the point, unless the steps are on one straight line.
proof fn passing_meets(a: Dot, b: Dot, c: Dot, d: Dot) {
  claim if passes(a, b, c, d) { meet(a, b, c, d) }

  if passes(a, b, c, d) {
    whole = side(a, b, c) - side(a, b, d)
    if whole > 0 {
      prove meet_at(a, b, c, d, Spots {
        first: -side(c, d, a),
        second: side(a, b, c),
        parts: whole,
      })
    } else if whole < 0 {
      prove meet_at(a, b, c, d, Spots {
        first: side(c, d, a),
        second: -side(a, b, c),
        parts: -whole,
      })
    } else {
      in_line_meet(a, b, c, d)
    }
  }
}

proof fn in_line_meet(a: Dot, b: Dot, c: Dot, d: Dot) {
  require overlap(a.x, b.x, c.x, d.x), overlap(a.y, b.y, c.y, d.y)
  require side(a, b, c) == 0, side(a, b, d) == 0, side(c, d, a) == 0, side(c, d, b) == 0
  claim meet(a, b, c, d)

  spots = if a.x != b.x or c.x != d.x {
    common(a.x, b.x, c.x, d.x)
  } else {
    common(a.y, b.y, c.y, d.y)
  }

  x = spots.offset(a.x, b.x, c.x, d.x)
  y = spots.offset(a.y, b.y, c.y, d.y)
  prove (b.y - a.y) * x - (b.x - a.x) * y
    == spots.parts * side(a, b, c) + spots.second * (side(a, b, d) - side(a, b, c))
  prove (d.x - c.x) * y - (d.y - c.y) * x
    == spots.parts * side(c, d, a) + spots.first * (side(c, d, b) - side(c, d, a))
  prove x == 0
  prove y == 0
}

// Where two ranges overlap, an end of one lies in the other.
spec fn common(a: Int, b: Int, c: Int, d: Int) -> Spots {
  claim if overlap(a, b, c, d) { result.are_valid() and result.offset(a, b, c, d) == 0 }

  if min(c, d) <= a <= max(c, d) {
    Spots { first: 0, second: (a - c).abs(), parts: max((d - c).abs(), 1) }
  } else if min(a, b) <= c <= max(a, b) {
    Spots { first: (c - a).abs(), second: 0, parts: (b - a).abs() }
  } else {
    Spots { first: (d - a).abs(), second: (b - a).abs(), parts: (b - a).abs() }
  }
}

// The squared distance between two points on the steps is an average of those between their ends,
// less up to a quarter of each step's own square.
proof fn points_are_apart(
  a: Dot,
  b: Dot,
  c: Dot,
  d: Dot,
  spots: Spots,
  nearest: Int,
  longest: Int,
) {
  require spots.are_valid(), distance_squared(a, b) <= longest, distance_squared(c, d) <= longest
  require distance_squared(a, c) >= nearest, distance_squared(a, d) >= nearest
  require distance_squared(b, c) >= nearest, distance_squared(b, d) >= nearest

  spec x = spots.offset(a.x, b.x, c.x, d.x)
  spec y = spots.offset(a.y, b.y, c.y, d.y)
  claim 4 * (x * x + y * y) >= (4 * nearest - 2 * longest) * (spots.parts * spots.parts)

  Spots { first, second, parts } = spots
  prove x * x + y * y
    == (parts - first) * (parts - second) * distance_squared(a, c)
      + (parts - first) * second * distance_squared(a, d)
      + first * (parts - second) * distance_squared(b, c)
      + first * second * distance_squared(b, d)
      - first * (parts - first) * distance_squared(a, b)
      - second * (parts - second) * distance_squared(c, d)

  // The four weights add up to the square of `parts`.
  weigh(parts - first, parts - second, nearest, distance_squared(a, c))
  weigh(parts - first, second, nearest, distance_squared(a, d))
  weigh(first, parts - second, nearest, distance_squared(b, c))
  weigh(first, second, nearest, distance_squared(b, d))
  loses_a_quarter(first, parts, distance_squared(a, b), longest)
  loses_a_quarter(second, parts, distance_squared(c, d), longest)
}

proof fn weigh(one: Int, other: Int, low: Int, high: Int) {
  require one >= 0, other >= 0, low <= high
  claim one * other * low <= one * other * high
}

proof fn loses_a_quarter(along: Int, parts: Int, square: Int, longest: Int) {
  require 0 <= along <= parts, 0 <= square <= longest
  claim 4 * along * (parts - along) * square <= parts * parts * longest

  prove (parts - 2 * along) * (parts - 2 * along) >= 0
}

proof fn stays_inside(a: Dot, b: Dot, center: Dot, spots: Spots, square: Int) {
  require spots.are_valid(),
    distance_squared(a, center) <= square,
    distance_squared(b, center) <= square

  spec x = spots.offset(a.x, b.x, center.x, center.x)
  spec y = spots.offset(a.y, b.y, center.y, center.y)
  claim x * x + y * y <= spots.parts * spots.parts * square

  Spots { first, parts, .. } = spots
  prove x * x + y * y
    == parts * (parts - first) * distance_squared(a, center)
      + parts * first * distance_squared(b, center)
      - first * (parts - first) * distance_squared(a, b)

  // That's an average of the two ends' squares, less a part that's never negative.
  weigh(parts, parts - first, distance_squared(a, center), square)
  weigh(parts, first, distance_squared(b, center), square)
}

// How far c is along the way from a to b, times that step's length.
spec fn progress(a: Dot, b: Dot, c: Dot) -> Int {
  (b.x - a.x) * (c.x - a.x) + (b.y - a.y) * (c.y - a.y)
}

spec fn nearest_is_far(a: Dot, b: Dot, center: Dot, least: Int) -> Bool {
  if progress(a, b, center) <= 0 {
    64 * distance_squared(a, center) >= least
  } else if progress(a, b, center) >= distance_squared(a, b) {
    64 * distance_squared(b, center) >= least
  } else {
    64 * side(a, b, center) * side(a, b, center) >= least * distance_squared(a, b)
  }
}

proof fn nearest_decides(a: Dot, b: Dot, center: Dot, nib: Int) {
  claim if nearest_is_far(a, b, center, 25 * nib * nib) { leaves_spot_bare(a, b, center, nib) }

  if nearest_is_far(a, b, center, 25 * nib * nib) {
    prove every spots: Spots {
      if spots.are_valid() { leaves_spot_bare_at(a, b, center, spots, nib) }
    } by {
      none_is_nearer(a, b, center, spots, 25 * nib * nib)
    }
  }
}

// A point's squared distance is that of the nearest point, plus parts that are never negative.
proof fn none_is_nearer(a: Dot, b: Dot, center: Dot, spots: Spots, least: Int) {
  require spots.are_valid(), nearest_is_far(a, b, center, least)

  spec x = spots.offset(a.x, b.x, center.x, center.x)
  spec y = spots.offset(a.y, b.y, center.y, center.y)
  claim 64 * (x * x + y * y) >= spots.parts * spots.parts * least

  Spots { first, parts, .. } = spots
  square = distance_squared(a, b)
  along = progress(a, b, center)
  if along <= 0 {
    prove x * x + y * y
      == parts * parts * distance_squared(a, center)
        - 2 * parts * first * along
        + first * first * square
    weigh(parts, parts, least, 64 * distance_squared(a, center))
    weigh(parts, first, along, 0)
    weigh(first, first, 0, square)
  } else if along >= square {
    rest = parts - first
    prove x * x + y * y
      == parts * parts * distance_squared(b, center)
        + 2 * parts * rest * (along - square)
        + rest * rest * square
    weigh(parts, parts, least, 64 * distance_squared(b, center))
    weigh(parts, rest, square, along)
    weigh(rest, rest, 0, square)
  } else {
    aside = side(a, b, center)
    past = first * square - parts * along
    prove square * (x * x + y * y) == parts * parts * (aside * aside) + past * past
    weigh(parts, parts, least * square, 64 * aside * aside)
    prove past * past >= 0
    cancel(square, parts * parts * least, 64 * (x * x + y * y))
  }
}

proof fn cancel(factor: Int, low: Int, high: Int) {
  require factor > 0, factor * low <= factor * high
  claim low <= high
}

// The triangle inequality, for the sides (x, y) and (u, v), without square roots.
proof fn triangle(x: Int, y: Int, u: Int, v: Int, near: Int, far: Int) {
  require near >= 0, far >= 0, x * x + y * y <= near * near
  require (x - u) * (x - u) + (y - v) * (y - v) >= (near + far) * (near + far)
  claim u * u + v * v >= far * far

  if u * u + v * v < far * far {
    along = -(x * u + y * v)
    across = x * v - y * u

    // This is Lagrange's identity, which bounds `along` by the two lengths.
    prove along * along + across * across == (x * x + y * y) * (u * u + v * v)
    mul_monotonic(x * x + y * y, near * near, u * u + v * v)
    mul_monotonic(u * u + v * v, far * far, near * near)
    prove along * along <= (near * far) * (near * far)
    smaller_root(along, near * far)
  }
}

proof fn smaller_root(one: Int, other: Int) {
  require other >= 0, one * one <= other * other
  claim one <= other
}

// A step is the straight stroke from one dot to the next. The rules about steps are stated here for
// all the points along them, and then worked out from their ends alone.
part proofs/steps

import ./geometry { Circle, Dot, Length, distance_squared }

// A point on each of two steps: `first` and `second` parts of the way along, out of `parts`.
pub spec data Spots { first: Int, second: Int, parts: Int }

pub spec fn Spots.are_valid(self) -> Bool {
  @parts > 0 and 0 <= @first <= @parts and 0 <= @second <= @parts
}

// One coordinate of the way from the point on step c-d to that on a-b, times `parts`.
pub spec fn Spots.offset(self, a: Int, b: Int, c: Int, d: Int) -> Int {
  (@parts * a + @first * (b - a)) - (@parts * c + @second * (d - c))
}

pub spec fn meet_at(a: Dot, b: Dot, c: Dot, d: Dot, spots: Spots) -> Bool {
  spots.are_valid()
    and spots.offset(a.x, b.x, c.x, d.x) == 0
    and spots.offset(a.y, b.y, c.y, d.y) == 0
}

// The steps a-b and c-d have a point in common.
pub spec fn meet(a: Dot, b: Dot, c: Dot, d: Dot) -> Bool {
  opaque
  any spots: Spots { meet_at(a, b, c, d, spots) }
}

// The textbook test: the boxes around the two steps overlap, and each straddles the other's line.
pub fn touch(a: Dot, b: Dot, c: Dot, d: Dot) -> Bool {
  claim result == meet(a, b, c, d)

  proof meeting_passes(a, b, c, d)
  proof passing_meets(a, b, c, d)
  min(a.x, b.x) <= max(c.x, d.x)
    and min(c.x, d.x) <= max(a.x, b.x)
    and min(a.y, b.y) <= max(c.y, d.y)
    and min(c.y, d.y) <= max(a.y, b.y)
    and straddles(a, b, c, d)
    and straddles(c, d, a, b)
}

fn straddles(a: Dot, b: Dot, c: Dot, d: Dot) -> Bool {
  claim result == has_zero_between(side(a, b, c), side(a, b, d))

  side_of_c = (b.x - a.x) * (c.y - a.y) - (b.y - a.y) * (c.x - a.x)
  side_of_d = (b.x - a.x) * (d.y - a.y) - (b.y - a.y) * (d.x - a.x)
  min(side_of_c, side_of_d) <= 0 <= max(side_of_c, side_of_d)
}

// The range between a and b overlaps that between c and d.
pub spec fn overlap(a: Int, b: Int, c: Int, d: Int) -> Bool {
  min(a, b) <= max(c, d) and min(c, d) <= max(a, b)
}

// Every point of a-b is at least `margin` and one and a half nibs from every point of c-d. With no
// margin, two strokes along them leave half a nib of bare paper.
pub spec fn keep_apart(a: Dot, b: Dot, c: Dot, d: Dot, nib: Int, margin: Int) -> Bool {
  opaque
  every spots: Spots {
    if spots.are_valid() { are_apart_at(a, b, c, d, spots, 2 * margin + 3 * nib) }
  }
}

pub spec fn are_apart_at(a: Dot, b: Dot, c: Dot, d: Dot, spots: Spots, half_dots: Int) -> Bool {
  x = spots.offset(a.x, b.x, c.x, d.x)
  y = spots.offset(a.y, b.y, c.y, d.y)
  4 * (x * x + y * y) >= spots.parts * spots.parts * (half_dots * half_dots)
}

// Every point of a-b is five eighths of a nib or more from `center`. A stroke reaches half a nib to
// each side, so it leaves a round spot there bare, a quarter of a nib across.
pub spec fn leaves_spot_bare(a: Dot, b: Dot, center: Dot, nib: Int) -> Bool {
  opaque
  every spots: Spots {
    if spots.are_valid() { leaves_spot_bare_at(a, b, center, spots, nib) }
  }
}

pub spec fn leaves_spot_bare_at(a: Dot, b: Dot, center: Dot, spots: Spots, nib: Int) -> Bool {
  x = spots.offset(a.x, b.x, center.x, center.x)
  y = spots.offset(a.y, b.y, center.y, center.y)
  64 * (x * x + y * y) >= spots.parts * spots.parts * (25 * nib * nib)
}

// Measures from the step's nearest point, which is an end unless `center` is alongside it.
pub fn misses_spot(a: Dot, b: Dot, center: Dot, nib: Size) -> Bool {
  claim if result { leaves_spot_bare(a, b, center, nib) }

  proof nearest_decides(a, b, center, nib)
  least = 25 * nib * nib
  square = a.squared_distance_to(b)
  along = (b.x - a.x) * (center.x - a.x) + (b.y - a.y) * (center.y - a.y)
  if along <= 0 { return 64 * a.squared_distance_to(center) >= least }
  if along >= square { return 64 * b.squared_distance_to(center) >= least }
  aside = i128((b.x - a.x) * (center.y - a.y) - (b.y - a.y) * (center.x - a.x))
  64 * aside * aside >= i128(least) * square
}

// The step is at most 0.55 of a nib long.
pub spec fn is_short(a: Dot, b: Dot, nib: Int) -> Bool {
  400 * distance_squared(a, b) <= 121 * nib * nib
}

// The gap to keep between dots. Short steps can come a little closer than their ends do, so it's
// 1.55 nibs.
pub fn gap_for(nib: Length) -> Size { (155 * nib).ceil_div(100) }

// It's enough to measure between the ends of two short steps.
pub proof fn ends_decide(a: Dot, b: Dot, c: Dot, d: Dot, nib: Int, margin: Int, gap: Int) {
  require nib >= 0, margin >= 0, 100 * (gap - margin) >= 155 * nib
  require is_short(a, b, nib), is_short(c, d, nib)
  require distance_squared(a, c) >= gap * gap, distance_squared(a, d) >= gap * gap
  require distance_squared(b, c) >= gap * gap, distance_squared(b, d) >= gap * gap
  claim keep_apart(a, b, c, d, nib, margin)

  half_dots = 2 * margin + 3 * nib
  longest = max(distance_squared(a, b), distance_squared(c, d))
  prove every spots: Spots {
    if spots.are_valid() { are_apart_at(a, b, c, d, spots, half_dots) }
  } by {
    points_are_apart(a, b, c, d, spots, gap * gap, longest)
  }
}

// A step whose ends are inside a circle, or up to `slack` beyond it, is all but as clear of another
// step as the circle is.
pub proof fn circle_decides(a: Dot, b: Dot, c: Dot, d: Dot, nib: Int, circle: Circle, slack: Int) {
  spec reach = circle.radius + slack

  require 0 <= slack <= nib, keep_apart(circle.center, circle.center, c, d, nib, circle.radius)
  require distance_squared(a, circle.center) <= reach * reach
  require distance_squared(b, circle.center) <= reach * reach

  claim keep_apart(a, b, c, d, nib, -slack)

  Circle { center, radius } = circle
  half_dots = 3 * nib - 2 * slack
  prove every spots: Spots {
    if spots.are_valid() { are_apart_at(a, b, c, d, spots, half_dots) }
  } by {
    prove are_apart_at(center, center, c, d, spots, 2 * radius + 3 * nib)
    stays_inside(a, b, center, spots, reach * reach)
    mul_nonnegative(spots.parts, reach)
    triangle(
      2 * spots.offset(a.x, b.x, center.x, center.x),
      2 * spots.offset(a.y, b.y, center.y, center.y),
      2 * spots.offset(a.x, b.x, c.x, d.x),
      2 * spots.offset(a.y, b.y, c.y, d.y),
      2 * spots.parts * reach,
      spots.parts * half_dots,
    )
  }
}

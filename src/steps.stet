// A step is the straight stroke from one dot to the next. The rules about steps are stated here for
// all the points along them, and then worked out from their ends alone.
part proofs/steps

import ./geometry { Dot }

// A point on each of two steps: `first` and `second` parts of the way along, out of `parts`.
pub spec data Spots { first: Int, second: Int, parts: Int }

pub spec fn Spots.are_valid(self) -> Bool {
  @parts > 0 and 0 <= @first <= @parts and 0 <= @second <= @parts
}

// One coordinate of the way from the point on step c-d to that on a-b, times `parts`.
pub spec fn Spots.offset(self, a: Int, b: Int, c: Int, d: Int) -> Int {
  (@parts * a + @first * (b - a)) - (@parts * c + @second * (d - c))
}

pub spec fn meet_at(a: Dot, b: Dot, c: Dot, d: Dot, spots: Spots) -> Bool {
  spots.are_valid()
    and spots.offset(a.x, b.x, c.x, d.x) == 0
    and spots.offset(a.y, b.y, c.y, d.y) == 0
}

// The steps a-b and c-d have a point in common.
pub spec fn meet(a: Dot, b: Dot, c: Dot, d: Dot) -> Bool {
  opaque
  any spots: Spots { meet_at(a, b, c, d, spots) }
}

// The textbook test: the boxes around the two steps overlap, and each straddles the other's line.
pub fn touch(a: Dot, b: Dot, c: Dot, d: Dot) -> Bool {
  claim result == meet(a, b, c, d)

  proof meeting_passes(a, b, c, d)
  proof passing_meets(a, b, c, d)
  min(a.x, b.x) <= max(c.x, d.x)
    and min(c.x, d.x) <= max(a.x, b.x)
    and min(a.y, b.y) <= max(c.y, d.y)
    and min(c.y, d.y) <= max(a.y, b.y)
    and straddles(a, b, c, d)
    and straddles(c, d, a, b)
}

fn straddles(a: Dot, b: Dot, c: Dot, d: Dot) -> Bool {
  claim result == has_zero_between(side(a, b, c), side(a, b, d))

  side_of_c = (b.x - a.x) * (c.y - a.y) - (b.y - a.y) * (c.x - a.x)
  side_of_d = (b.x - a.x) * (d.y - a.y) - (b.y - a.y) * (d.x - a.x)
  min(side_of_c, side_of_d) <= 0 <= max(side_of_c, side_of_d)
}

// The range between a and b overlaps that between c and d.
pub spec fn overlap(a: Int, b: Int, c: Int, d: Int) -> Bool {
  min(a, b) <= max(c, d) and min(c, d) <= max(a, b)
}

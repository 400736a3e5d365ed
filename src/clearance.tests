fn dots(pairs: [(Int, Int)]) -> List<Dot> { pairs.map(((x, y)) => Dot { x, y }) }

// Goes out in steps of 10, and comes back `width` away.
fn hairpin(width: Int) -> List<Dot> {
  List.filled_by(50, i => Dot { x: 10 * i, y: 0 })
    + List.filled_by(50, i => Dot { x: 490 - 10 * i, y: width })
}

test "two turns may be exactly the gap apart, and no closer" {
  expect is_clear(hairpin(30), 30)
  expect not is_clear(hairpin(29), 30)
}

test "a small loop is a crossing, even among neighbors" {
  expect is_clear(dots([(0, 0), (10, 0), (10, 5), (5, 5), (5, 1)]), 30)
  expect not is_clear(dots([(0, 0), (10, 0), (10, 5), (5, 5), (5, each(0, -5))]), 30)
}

test "steps on one straight line touch only if they overlap" {
  [a, b, c, d] = dots([(0, 0), (2, 2), (3, 3), (5, 5)]) else panic("there are four")
  expect not steps_touch(a, b, c, d)
  expect steps_touch(a, c, b, d)
}

type Small = Int where -4 <= it <= 4

// Solves a + s(b - a) = c + t(d - c) by Cramer's rule, for steps that aren't parallel.
test "steps touch where their equations meet" (corners: [(Small, Small); 4]) {
  [a, b, c, d] = corners.map(((x, y)) => Dot { x, y }) else panic("there are four")
  whole = (b.x - a.x) * (d.y - c.y) - (b.y - a.y) * (d.x - c.x)
  if whole == 0 { return }
  s = F64((c.x - a.x) * (d.y - c.y) - (c.y - a.y) * (d.x - c.x)) / F64(whole)
  t = F64((c.x - a.x) * (b.y - a.y) - (c.y - a.y) * (b.x - a.x)) / F64(whole)
  expect steps_touch(a, b, c, d) == (0.0 <= s <= 1.0 and 0.0 <= t <= 1.0)
}

test "steps on one straight line touch only if they overlap" {
  [a, b, c, d] = [0, 2, 3, 5].map(at => Dot { x: at, y: at }) else panic("there are four")
  expect not touch(a, b, c, d)
  expect touch(a, c, b, d)
}

type Small = Int where -4 <= it <= 4

// Solves a + s(b - a) = c + t(d - c) by Cramer's rule, for steps that aren't parallel.
test "steps touch where their equations meet" (corners: [(Small, Small); 4]) {
  [a, b, c, d] = corners.map(((x, y)) => Dot { x, y }) else panic("there are four")
  whole = (b.x - a.x) * (d.y - c.y) - (b.y - a.y) * (d.x - c.x)
  if whole == 0 { return }
  s = F64((c.x - a.x) * (d.y - c.y) - (c.y - a.y) * (d.x - c.x)) / F64(whole)
  t = F64((c.x - a.x) * (b.y - a.y) - (c.y - a.y) * (b.x - a.x)) / F64(whole)
  expect touch(a, b, c, d) == (0.0 <= s <= 1.0 and 0.0 <= t <= 1.0)
}

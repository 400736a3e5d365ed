import ./fixtures { coil, walk }

const middle = Dot { x: 0, y: 0 }

// Three turns, going on from their end at (10, -70).
fn coil_then(corners: [(Int, Int)]) -> List<Dot> { coil(3) + walk([(10, -70)] + corners)[1..] }

test "a spiral makes three turns around its own center" {
  expect is_spiral(coil(each(3, 4, 10)), middle)
  expect not is_spiral(coil(2), middle)
  expect not is_spiral(coil(4), Dot { x: 40, y: 0 })
  expect not is_spiral(walk([(0, 0), (500, 0)]), middle)
}

test "a spiral goes clockwise and outward" {
  mirrored = coil(5).map(dot => Dot { x: -dot.x, y: dot.y })
  expect not is_spiral(each(mirrored, mirrored.reversed()), middle)

  lap = [(50, 50), (-50, -50), (50, -50)]
  expect not is_spiral(walk([(50, -50)] + lap + lap + lap + lap), middle)
}

test "it may slip back into the quarter before, but not turn around or jump the center" {
  expect is_spiral(coil_then([(70, 70), (90, -10), (110, 110)]), middle)
  expect not is_spiral(coil_then([(70, 70), (90, -90), (-10, -110), (110, 110)]), middle)
  expect not is_spiral(coil(3) + [Dot { x: -90, y: 90 }], middle)
}

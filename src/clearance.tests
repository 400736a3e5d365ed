import ./fixtures { dots }

// Goes out in steps of 10, and comes back `width` away.
fn hairpin(width: Int) -> List<Dot> {
  List.filled_by(50, i => Dot { x: 10 * i, y: 0 })
    + List.filled_by(50, i => Dot { x: 490 - 10 * i, y: width })
}

test "two turns may be exactly the gap apart, and no closer" {
  expect is_clear(hairpin(30), 30)
  expect not is_clear(hairpin(29), 30)
}

test "a small loop is a crossing, even among neighbors" {
  expect is_clear(dots([(0, 0), (10, 0), (10, 5), (5, 5), (5, 1)]), 30)
  expect not is_clear(dots([(0, 0), (10, 0), (10, 5), (5, 5), (5, each(0, -5))]), 30)
}

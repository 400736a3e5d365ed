import math { tau }
import ./fixtures { walk }
import ./geometry { heading }

fn oblong(width: Int, height: Int) -> List<Dot> { walk([(0, 0), (width, height), (0, 0)]) }

test "a ring needs a nib and a quarter between its sides, whichever way it's drawn" {
  expect is_open(oblong(100, 100), 80) and is_open(oblong(100, 100).reversed(), 80)
  expect not is_open(oblong(100, 100), 81)
  expect not is_open(oblong(99, 400), 80) and not is_open(oblong(400, 99), 80)
}

test "a ring that's pinched in the middle is open if one of its ends is" {
  keyhole = walk([(0, 0), (110, 45), (400, 65), (110, 110), (0, 0)])
  expect is_open(keyhole, 80) and not is_open(keyhole, 89)
}

test "bare paper in the bay of a horseshoe isn't inside it" {
  horseshoe = walk([(0, 0), (20, 280), (280, 0), (300, 300), (0, 0)])
  expect not is_open(horseshoe, 80)
}

test "the middle of a step can ink a spot that its ends miss" {
  corners = [(0, 0), (98, 0), (98, 98), (0, 98), (0, 0)]
  expect not is_open(corners.map(((x, y)) => Dot { x, y }), 80)
}

test "a round ring is judged alike for the finest nib and the fattest" {
  nib = each(10, 200, 100_000)
  (radius, is_lace) = each((0.4, false), (0.55, false), (0.75, true), (6.4, true))
  ring = List.filled_by(81, i => {
    Dot.nearest(heading(tau * F64(i % 80) / 80.0) * radius * geometry.to_mm(nib))
  })

  expect is_open(ring, nib) == is_lace
}

import ./fixtures { bare_outline, least_gap, on_a4, plain_spiral }

fn Spiral.gap(self, i: Int) -> F64 { @radii[i + @spokes.size] - @radii[i] }

test "the turns are close at the center, and open outward as far as the outline" {
  outline = bare_outline(each(2, 6, 7))
  spiral = plain_spiral(outline)
  count = spiral.spokes.size
  expect spiral.gap(0) < 2.0 * on_a4.widest_pen
  expect spiral.gap(spiral.radii.size - 2 * count) > 4.0 * on_a4.widest_pen
  for i in spiral.plate_end + count..spiral.radii.size - 2 * count {
    expect spiral.gap(i) > spiral.gap(i - count)
  }

  for i, radius in spiral.radii { expect radius <= outline.reach[i % count] }
}

test "the end of the line is tucked in" {
  spiral = plain_spiral(bare_outline(6))
  last = spiral.radii.size - spiral.spokes.size - 1
  expect on_a4.spacing() < spiral.gap(last) < spiral.gap(last - spiral.spokes.size)
}

test "the line hides only a little of the plate's rim" {
  outline = bare_outline(each(1, 2, 6))
  spiral = plain_spiral(outline)
  outer = outline.plate.radius + on_a4.widest_pen
  inner = outline.plate.radius - on_a4.rim_width() - on_a4.widest_pen
  expect 0 < spiral.radii.count(radius => inner < radius < outer) < spiral.spokes.size / 10
}

test "the wobble is gentle, and leaves the turns apart" (seed: u8) {
  plain = plain_spiral(bare_outline(2))
  var wobbly = copy plain, rng = random.new(seed)
  wobbly.wobble(on_a4, edit rng)
  moves = List.filled_by(plain.radii.size, i => (wobbly.radii[i] - plain.radii[i]).abs())
  expect 1.0 < (moves.max() else 0.0) < 6.0
  for i in 0..plain.radii.size - plain.spokes.size { expect wobbly.gap(i) > least_gap }
}

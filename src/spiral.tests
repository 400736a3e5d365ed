import ./paper
import ./seating

const on_a4 = Scale(paper.a4, 2.0)

fn outline_for(count: seating.GuestCount) -> Outline {
  Outline(seating.options(count, paper.a4)[0], [], on_a4)
}

fn Spiral.gap(self, i: Int) -> F64 { @radii[i + @spokes.size] - @radii[i] }

test "the turns are close at the center, and open outward as far as the outline" {
  outline = outline_for(each(2, 6, 7))
  spiral = Spiral(outline, on_a4, 3.0)
  count = spiral.spokes.size
  expect spiral.gap(0) < 2.0 * on_a4.nib
  expect spiral.gap(spiral.radii.size - count - 1) > 4.0 * on_a4.nib
  for i in count..spiral.radii.size - count { expect spiral.gap(i) > spiral.gap(i - count) - 1e-9 }
  for i, radius in spiral.radii { expect radius <= outline.reach[i % count] }
}

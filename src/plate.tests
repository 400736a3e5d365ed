import ./fixtures { on_a4 }
import ./paper

test "the whole plate is on the host's sheet" {
  layout = seating.options(each(1..=12), paper.a4)[0]
  plate = place(layout, on_a4)
  expect layout.sheets[0].rect.depth(plate.center) > plate.radius + 2.0
}

test "the rim is broken only where the batter runs over it" {
  plate = Disc { center: vec(0.0, 0.0), radius: 30.0 }
  line = List.filled_by(50, i => Dot { x: 0, y: 80 * i })
  rim = draw(plate, line, on_a4).flat_map(stroke => stroke.dots)
  expect rim.all(dot => dot.y < 0 or dot.x.abs() > 200)
  expect rim.size >= 2 * 90
}

import ./fixtures { bare_outline, on_a4 }

const far_corner = Rect { left: -31_500, top: 0, right: -10_500, bottom: 29_700 }

test "a bowl stands inside the dosa, and its drawing inside the bowl" (seed: u8) {
  outline = bare_outline(6)
  var rng = random.new(seed)
  bowl = place(far_corner, outline, [], on_a4, edit rng) else panic("there is room")
  expect far_corner.depth(bowl.center) > bowl.radius
  expect 0.2 < outline.outness(bowl.center, on_a4) < 0.7
  for stroke in draw(bowl, edit rng) {
    expect stroke.dots.all(dot => bowl.distance(dot.vec()) < 0.01)
  }
}

test "a bowl is never put down on something else" {
  var rng = random.new(1)
  platter = Disc { center: far_corner.center(), radius: 160.0 }
  expect place(far_corner, bare_outline(6), [platter], on_a4, edit rng) is none
}

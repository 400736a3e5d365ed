import ./fixtures { bare_outline, far_corner, on_a4, plain_spiral }

test "a bowl stands inside the dosa, and its drawing inside the bowl" (seed: u8) {
  outline = bare_outline(6)
  var rng = random.new(seed)
  bowl = place(far_corner, outline, plain_spiral(outline), [], on_a4, edit rng)
    else panic("there is room")
  expect far_corner.depth(bowl.center) > bowl.radius
  expect 0.2 < outline.outness(bowl.center, on_a4) < 0.7
  for stroke in draw(bowl, edit rng) {
    expect stroke.dots.all(dot => bowl.distance(dot.vec()) < 0.01)
  }
}

test "a bowl closes, even if its center is midway between two dots" {
  var rng = random.new(1)
  bowl = Disc { center: geometry.vec(100.0, each(37.125, -37.125, 0.125, 3.375)), radius: 18.9 }
  wall = draw(bowl, edit rng)[0]
  expect wall.pen is :steel and wall.dots.first() == wall.dots.last()
}

test "a bowl is never put down on something else" {
  var rng = random.new(1)
  platter = Disc { center: far_corner.center(), radius: 160.0 }
  outline = bare_outline(6)
  expect place(far_corner, outline, plain_spiral(outline), [platter], on_a4, edit rng) is none
}

type Openness = Int where 1 <= it <= 25

test "however thin the dosa, a bowl raises a bump that the next turn remembers" (
  openness: Openness,
  seed: Int,
) {
  outline = bare_outline(6)
  path = Spiral(outline, on_a4, F64(openness)) else panic("there is room on A4")
  var eased = copy path, rng = random.new(seed)
  bowl = place(far_corner, outline, path, [], on_a4, edit rng) else panic("there is room")
  ripples.ease_around(edit eased, [[bowl]], outline, on_a4)

  var bumps = List<F64>()
  for i in outline.spoke_at(bowl.center)..path.radii.size by path.spokes.size {
    if eased.radii[i] > (bowl.center - path.center).length() {
      bumps.push(eased.radii[i] - path.radii[i])
    }
  }

  expect bumps.size >= 2 and bumps[0] > bowl.radius / 2.0 and bumps[0] > bumps[1] > on_a4.widest_pen
}

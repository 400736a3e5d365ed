import ./fixtures { bare_outline, on_a4, plain_spiral }

test "the line clears a bowl, and each later turn has a lower and wider bump" {
  outline = bare_outline(6)
  count = outline.spokes.size
  plain = plain_spiral(outline)
  bowl = Disc {
    center: plain.center + outline.spokes[each(0, count * 5 / 8)] * 170.0,
    radius: 18.0,
  }

  var eased = copy plain
  ease_around(edit eased, [[bowl]], outline, on_a4)
  expect eased.points().all(point => bowl.distance(point) > on_a4.spacing())

  var last_height = F64.infinity(), last_width = 0
  for turn in 1..=5 {
    at = last_turn_inside(plain, [bowl], outline, on_a4) + turn * count
    bump =
      List.filled_by(count, i => eased.radii[at - count / 2 + i] - plain.radii[at - count / 2 + i])
    height = bump.max() else panic("it isn't empty")
    width = bump.count(part => part > height / 2.0)
    expect 2.0 < height < last_height and width > last_width
    last_height = height
    last_width = width
  }
}

test "the turns on the plate stay where they are" {
  outline = bare_outline(6)
  plain = plain_spiral(outline)
  var eased = copy plain
  ease_around(edit eased, [[Disc { center: plain.center + 45.0, radius: 18.0 }]], outline, on_a4)
  expect eased.radii[..plain.plate_end] == plain.radii[..plain.plate_end]
}

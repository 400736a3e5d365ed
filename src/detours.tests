import ./fixtures { coil, walk }

const plate = Dot { x: 0, y: 0 }

fn bowl_at(x: Int, y: Int, radius: geometry.Length = 4) -> Circle {
  Circle { center: Dot { x, y }, radius }
}

test "two turns have to pass behind a bowl" {
  // To the right of the plate and below it, the last turns are 70 and 90 dots out.
  expect goes_around(coil(5), plate, each(bowl_at(60, 0), bowl_at(0, 60)), 10)
  expect not goes_around(coil(5), plate, each(bowl_at(80, 0), bowl_at(0, 80), bowl_at(95, 0)), 10)
}

test "a turn has to come close to its far side, and not just to its near side" {
  expect goes_around(coil(5), plate, bowl_at(55, 0), 6)
  expect not goes_around(coil(5), plate, bowl_at(54, 0), 6)
}

test "a frill that passes behind a bowl twice is only one turn" {
  frill = walk([(-50, -50), (70, 20), (80, -20), (90, 20)])
  expect not goes_around(frill, plate, bowl_at(60, 0), 10)
}

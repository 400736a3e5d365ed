const two_sheets = [
  Rect { left: -100, top: 0, right: 0, bottom: 60 },
  Rect { left: 0, top: 0, right: 100, bottom: 60 },
]

fn dots(pairs: [(Int, Int)]) -> List<Dot> { pairs.map(((x, y)) => Dot { x, y }) }

test "a line passes inspection unless it has a flaw" {
  expect inspect(dots([(-50, 9), (0, 9), (50, 9)]), two_sheets, 5, []).pieces.size == 2
  expect inspect(dots([(-50, 9), (0, 9), (50, 61)]), two_sheets, 5, []) fails :off_the_table
  expect inspect(
    dots([(-50, 9), (0, 9), (50, 9), (25, 19), (25, 1)]),
    two_sheets,
    5,
    [],
  ) fails :crowded
  bowl = KeepOut { center: Dot { x: 47, y: 13 }, radius: 6 }
  expect inspect(dots([(-50, 9), (0, 9), (50, 9)]), two_sheets, 5, [bowl]) fails :in_a_dish
}

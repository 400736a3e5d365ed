const two_sheets = [
  Rect { left: -100, top: 0, right: 0, bottom: 60 },
  Rect { left: 0, top: 0, right: 100, bottom: 60 },
]

fn dots(pairs: [(Int, Int)]) -> List<Dot> { pairs.map(((x, y)) => Dot { x, y }) }

const terms = Terms { sheets: copy two_sheets, gap: 5, keep_out: [], plate_width: 20 }
const straight = dots([(-50, 9), (0, 9), (50, 9)])

test "a line passes inspection unless it has a flaw" {
  expect inspect(straight, terms).pieces.size == 2
  expect inspect(dots([(-50, 9), (0, 9), (50, 61)]), terms) fails :off_the_table
  expect inspect(straight + dots([(25, 19), (25, 1)]), terms) fails :crowded
  expect inspect(straight, Terms { ..terms, plate_width: 21 }) fails :too_modest

  bowl = KeepOut { center: Dot { x: 47, y: 13 }, radius: 6 }
  expect inspect(straight, Terms { ..terms, keep_out: [bowl] }) fails :in_a_dish
}

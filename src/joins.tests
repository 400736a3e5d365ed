import ./fixtures { dots }

// Two sheets side by side, and a third below them, offset by half a sheet.
const sheets = [
  Rect { left: -100, top: 0, right: 0, bottom: 60 },
  Rect { left: 0, top: 0, right: 100, bottom: 60 },
  Rect { left: -50, top: 60, right: 50, bottom: 120 },
]

test "a step over two joins is cut at both" {
  line = mark(dots([(-10, 40), (10, 70)]), sheets)
  expect line == dots([(-10, 40), (0, 55), (3, 60), (10, 70)])
  expect cut(line, sheets) == [
    Piece { sheet: 0, first: 0, last: 1 },
    Piece { sheet: 1, first: 1, last: 2 },
    Piece { sheet: 2, first: 2, last: 3 },
  ]
}

test "a line that only touches a join stays in one piece" {
  line = dots([(-10, 10), (0, 20), (0, 30), (-10, 40)])
  expect mark(line, sheets) == line
  expect cut(line, sheets) == [Piece { sheet: 0, first: 0, last: 3 }]
}

test "a line that leaves the sheets can't be cut" {
  expect cut(mark(dots([(70, 50), (70, 70)]), sheets), sheets) is none
}

type Near = Int where -24 <= it <= 24

test "any line around the meeting of three sheets can be cut" (path: List<(Near, Near)>) {
  line = dots([(0, 60), (1, 61)] + path.map(((x, y)) => (Int(x), 60 + y)))
  expect cut(mark(line, sheets), sheets) is not none
}

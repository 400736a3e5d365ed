// Measures the ink in a guest's share, in hundredths of a dot. Each step is rounded down.
import ./geometry { Dot, distance_squared }
import ./joins { Piece }

// The square root, rounded down.
pub spec fn root(square: Int) -> Int {
  claim result >= 0
  claim if square >= 0 { result * result <= square < (result + 1) * (result + 1) }

  if square <= 0 { return 0 }
  below = root(square - 1)
  if (below + 1) * (below + 1) <= square { below + 1 } else { below }
}

// The length of the step from dot i to the next, if there is one.
pub spec fn in_step(dots: [Dot], i: Int) -> Int {
  claim result >= 0

  if 0 <= i < dots.size - 1 { root(10_000 * distance_squared(dots[i], dots[i + 1])) } else { 0 }
}

pub spec fn between(dots: [Dot], first: Int, last: Int) -> Int {
  range_list(first, last).sum(i => in_step(dots, i))
}

pub spec fn in_stroke(dots: [Dot]) -> Int { between(dots, 0, dots.size - 1) }

pub spec fn in_pieces(sheet: Int, line: [Dot], pieces: [Piece]) -> Int {
  pieces.sum(piece => if piece.sheet == sheet { between(line, piece.first, piece.last) } else { 0 })
}

pub fn measure(dots: [Dot], first: Int, last: Int) -> Int {
  claim result == between(dots, first, last)

  var total = 0
  for i in first..last {
    invariant total == between(dots, first, i)

    x = dots[i].x - dots[i + 1].x
    y = dots[i].y - dots[i + 1].y
    length = (10_000 * (x * x + y * y)).isqrt()
    proof is_the_root(length, 10_000 * distance_squared(dots[i], dots[i + 1]))
    total += length
  }

  total
}

pub fn measure_pieces(sheet: Int, line: [Dot], pieces: [Piece]) -> Int {
  claim result == in_pieces(sheet, line, pieces)

  var total = 0
  for piece in pieces {
    if piece.sheet == sheet { total += measure(line, piece.first, piece.last) }
  }

  total
}

// The shares add up to the whole line: no step is left out, or counted for two guests.
pub proof fn shares_add_up(line: [Dot], pieces: [Piece], sheet_count: Int) {
  require joins.is_unbroken(pieces, line.size)
  require every piece in pieces { piece.sheet < sheet_count and piece.first < piece.last }
  claim range_list(0, sheet_count).sum(sheet => in_pieces(sheet, line, pieces)) == in_stroke(line)

  adds_up_to(line, pieces, sheet_count, pieces.size)
}

proof fn adds_up_to(line: [Dot], pieces: [Piece], sheet_count: Int, count: Int) {
  require joins.is_unbroken(pieces, line.size), 1 <= count <= pieces.size
  require every piece in pieces { piece.sheet < sheet_count and piece.first < piece.last }
  claim range_list(0, sheet_count).sum(sheet => in_pieces(sheet, line, pieces[..count]))
    == between(line, 0, pieces[count - 1].last)

  if count > 1 { adds_up_to(line, pieces, sheet_count, count - 1) }
  counted_once(line, pieces, sheet_count, count - 1)
}

proof fn counted_once(line: [Dot], pieces: [Piece], sheet_count: Int, at: Int) {
  require 0 <= at < pieces.size, sheet_count >= 0
  claim range_list(0, sheet_count).sum(sheet => in_pieces(sheet, line, pieces[..at + 1]))
    == range_list(0, sheet_count).sum(sheet => in_pieces(sheet, line, pieces[..at]))
      + if pieces[at].sheet < sheet_count {
        between(line, pieces[at].first, pieces[at].last)
      } else {
        0
      }

  if sheet_count > 0 { counted_once(line, pieces, sheet_count - 1, at) }
}

proof fn is_the_root(length: Int, square: Int) {
  require length >= 0, length * length <= square < (length + 1) * (length + 1)
  claim length == root(square)
}

test "a stroke is as long as its steps, and not as the distance between its ends" {
  dots = [Dot { x: 0, y: 0 }, Dot { x: 3, y: -4 }, Dot { x: 2, y: -3 }, Dot { x: 2, y: 0 }]
  expect measure(dots, 0, 3) == 500 + 141 + 300
  expect measure(dots, 1, 2) == 141
}

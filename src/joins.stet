// Cuts a line that wanders over the block of mats into the pieces that lie on each sheet.
import ./geometry { Dot, Rect }

// The dots of the line from `first` to `last`, with both included.
pub data Piece { sheet: Size, first: Size, last: Size }

// Adds a dot wherever the line comes level with a sheet's edge, so that no step straddles a join.
pub fn mark(take line: List<Dot>, sheets: [Rect]) -> List<Dot> {
  var marked = line
  for y in Set.of(sheets.map(sheet => sheet.top)) { marked = mark_level(marked, y) }
  marked = transposed(marked)
  for x in Set.of(sheets.map(sheet => sheet.left)) { marked = mark_level(marked, x) }
  transposed(marked)
}

fn transposed(line: [Dot]) -> List<Dot> { line.map(dot => Dot { x: dot.y, y: dot.x }) }

fn mark_level(line: [Dot], y: Int) -> List<Dot> {
  var marked = List<Dot>()
  for to in line {
    if marked.last() is some(from) and min(from.y, to.y) < y < max(from.y, to.y) {
      marked.push(Dot { x: from.x + (to.x - from.x) * (y - from.y) / (to.y - from.y), y })
    }

    marked.push(to)
  }

  marked
}

// The pieces take up the whole line, and each begins on the very dot where the one before ended.
pub spec fn is_unbroken(pieces: [Piece], dot_count: Int) -> Bool {
  pieces.size > 0
    and pieces[0].first == 0
    and pieces[pieces.size - 1].last == dot_count - 1
    and every i in 1..pieces.size { pieces[i].first == pieces[i - 1].last }
}

pub spec fn lies_on_its_sheet(piece: Piece, line: [Dot], sheets: [Rect]) -> Bool {
  piece.sheet < sheets.size
    and piece.first < piece.last < line.size
    and every i in piece.first..=piece.last { sheets[piece.sheet].has(line[i]) }
}

// Returns none if some step of the line isn't wholly on one sheet.
pub fn cut(line: [Dot], sheets: [Rect]) -> List<Piece>? {
  require line.size >= 2
  claim if result is some(pieces) { is_unbroken(pieces, line.size) }
  claim if result is some(pieces) {
    every piece in pieces { lies_on_its_sheet(piece, line, sheets) }
  }

  claim if result is none {
    any i in 1..line.size {
      every sheet in sheets { not (sheet.has(line[i - 1]) and sheet.has(line[i])) }
    }
  }

  var pieces = List<Piece>(), first = 0
  while first < line.size - 1 {
    invariant first == 0 and pieces.is_empty() or is_unbroken(pieces, first + 1)
    invariant every piece in pieces { lies_on_its_sheet(piece, line, sheets) }

    sheet = try sheets.find_where(rect => rect.has(line[first]) and rect.has(line[first + 1]))
    var last = first + 1
    while last + 1 < line.size and sheets[sheet].has(line[last + 1]) { last += 1 }

    pieces.push(Piece { sheet, first, last })
    first = last
  }

  pieces
}

// Browns the dosa in streaks, from cream at the center to crisp at the edge.
import random { Rng }
import ./dosa { Dosa, Pore }
import ./geometry { Dot, Vec, vec }
import ./joins { Piece }
import ./noise { Noise }
import ./outline { Outline }
import ./pens { Pen }
import ./scale { Scale }
import ./svg { Stroke }

// A pen is kept for at least this many steps, so that the plotter isn't asked for specks.
const shortest_streak = 16

// What the pen does from dot `first` to dot `last`, as the two ends of each step.
pub spec fn moves(dots: [Dot], first: Int, last: Int) -> List<(Dot, Dot)> {
  if not 0 <= first < last < dots.size { return [] }
  moves(dots, first, last - 1) + [(dots[last - 1], dots[last])]
}

pub spec fn drawn(strokes: [Stroke]) -> List<(Dot, Dot)> {
  strokes.flat_map(stroke => moves(stroke.dots, 0, stroke.dots.size - 1))
}

pub spec fn poured(sheet: Int, line: [Dot], pieces: [Piece], pores: [Pore]) -> List<(Dot, Dot)> {
  pieces.flat_map(piece => if piece.sheet == sheet {
    moves(line, piece.first, piece.last)
  } else {
    []
  })
    + pores.flat_map(pore => if pore.sheet == sheet {
      moves(pore.dots, 0, pore.dots.size - 1)
    } else {
      []
    })
}

// Each sheet's strokes make every step of its share once, and no other.
pub spec fn draws_just(batter: [List<Stroke>], dosa: Dosa) -> Bool {
  batter.size == dosa.terms.sheets.size and every sheet, strokes in batter {
    drawn(strokes) == poured(sheet, dosa.line, dosa.pieces, dosa.pores)
  }
}

// Returns the strokes of the dosa on each sheet.
pub fn brown(dosa: Dosa, outline: Outline, scale: Scale, edit rng: Rng) -> List<List<Stroke>> {
  claim draws_just(result, dosa)

  heat = Noise(0.4 * scale.page, edit rng)
  List.filled_by(dosa.terms.sheets.size, sheet => brown_sheet(sheet, dosa, outline, heat, scale))
}

fn brown_sheet(
  sheet: Int,
  dosa: Dosa,
  outline: Outline,
  heat: Noise,
  scale: Scale,
) -> List<Stroke> {
  claim drawn(result) == poured(sheet, dosa.line, dosa.pieces, dosa.pores)

  var strokes = List<Stroke>()
  for i, piece in dosa.pieces {
    invariant drawn(strokes) == poured(sheet, dosa.line, dosa.pieces[..i], [])

    if piece.sheet != sheet { continue }
    dots = dosa.line[piece.first..=piece.last]
    pens = dots.map(dot => line_pen(doneness(dot.vec(), outline, heat, scale)))
    proof moves_of_part(dosa.line, piece.first, piece.last, dots, dots.size - 1)
    strokes.append(streaks(dots, pens))
  }

  for i, pore in dosa.pores {
    invariant drawn(strokes) == poured(sheet, dosa.line, dosa.pieces, dosa.pores[..i])

    if pore.sheet != sheet { continue }
    pen = pore_pen(doneness(pore.dots[0].vec(), outline, heat, scale))
    strokes.push(Stroke { pen, dots: pore.dots })
  }

  strokes
}

fn doneness(point: Vec, outline: Outline, heat: Noise, scale: Scale) -> F64 {
  // The heat changes quickly from one turn to the next, and slowly along each.
  offset = point - outline.plate.center
  outness = outline.outness(point, scale)
  outness + min(outness, 0.3) * heat.at(offset + vec(4.0 * scale.page * outness, 0.0))
}

fn line_pen(doneness: F64) -> Pen {
  if doneness < 0.12 { :cream } else if doneness < 0.68 { :golden } else { :crisp }
}

// Pores are paler than the line beside them, which keeps the lace light and the arcs clear.
fn pore_pen(doneness: F64) -> Pen {
  if doneness < 0.7 { :cream } else { :golden }
}

// Splits a piece of the line where its pen changes. Each streak starts where the last one ended.
fn streaks(dots: [Dot], pens: [Pen]) -> List<Stroke> {
  claim drawn(result) == moves(dots, 0, dots.size - 1)

  var strokes = List<Stroke>(), first = 0
  for i in 1..dots.size {
    invariant 0 <= first < i and drawn(strokes) == moves(dots, 0, first)
    invariant i < dots.size or first == i - 1

    is_change = pens[i] != pens[first] and min(i - first, dots.size - i) >= shortest_streak
    if is_change or i == dots.size - 1 {
      proof moves_of_part(dots, first, i, dots[first..=i], i - first)
      proof moves_join(dots, first, i)
      strokes.push(Stroke { pen: pens[first], dots: copy dots[first..=i] })
      first = i
    }
  }

  strokes
}

proof fn moves_of_part(dots: [Dot], first: Int, last: Int, part: [Dot], count: Int) {
  require 0 <= first <= last < dots.size, part == dots[first..=last], 0 <= count <= last - first
  claim moves(part, 0, count) == moves(dots, first, first + count)

  if count > 0 { moves_of_part(dots, first, last, part, count - 1) }
}

proof fn moves_join(dots: [Dot], middle: Int, last: Int) {
  require 0 <= middle <= last < dots.size
  claim moves(dots, 0, middle) + moves(dots, middle, last) == moves(dots, 0, last)

  if last > middle { moves_join(dots, middle, last - 1) }
}

test "streaks join up into the piece that they came from" (runs: List<(Pen, u8)>) {
  pens: List<Pen> =
    [:cream, :cream] + runs.flat_map(((pen, length)) => List.filled(length % 40, pen))
  dots = List.filled_by(pens.size, i => Dot { x: i, y: 0 })
  var joined: List<Dot> = [dots[0]]
  for stroke in streaks(dots, pens) {
    expect stroke.dots.first() == joined.last() and stroke.pen == pens[stroke.dots[0].x]
    joined.extend(stroke.dots[1..])
  }

  expect joined == dots
}

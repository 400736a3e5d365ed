// Browns the dosa in streaks, from cream at the center to crisp at the edge.
import random { Rng }
import ./dosa { Dosa }
import ./geometry { Dot, Vec, vec }
import ./noise { Noise }
import ./outline { Outline }
import ./scale { Scale }
import ./svg { Pen, Stroke }

// A pen is kept for at least this many steps, so that the plotter isn't asked for specks.
const shortest_streak = 16

// Returns the strokes of the dosa on each sheet.
pub fn brown(dosa: Dosa, outline: Outline, scale: Scale, edit rng: Rng) -> List<List<Stroke>> {
  heat = Noise(0.4 * scale.page, edit rng)
  var strokes = List.filled(dosa.terms.sheets.size, List<Stroke>())
  for piece in dosa.pieces {
    dots = dosa.line[piece.first..=piece.last]
    pens = dots.map(dot => line_pen(doneness(dot.vec(), outline, heat, scale)))
    strokes[piece.sheet].append(streaks(dots, pens))
  }

  // Pores are paler than the line beside them, which keeps the lace light and the arcs clear.
  for pore in dosa.pores {
    pen: Pen = if doneness(pore.dots[0].vec(), outline, heat, scale) < 0.7 {
      :cream
    } else {
      :golden
    }

    strokes[pore.sheet].push(Stroke { pen, dots: pore.dots })
  }

  strokes
}

fn doneness(point: Vec, outline: Outline, heat: Noise, scale: Scale) -> F64 {
  // The heat changes quickly from one turn to the next, and slowly along each.
  offset = point - outline.plate.center
  outness = outline.outness(point, scale)
  outness + min(outness, 0.3) * heat.at(offset + vec(4.0 * scale.page * outness, 0.0))
}

fn line_pen(doneness: F64) -> Pen {
  if doneness < 0.12 { :cream } else if doneness < 0.68 { :golden } else { :crisp }
}

// Splits a piece of the line where its pen changes. Each streak starts where the last one ended.
fn streaks(dots: [Dot], pens: [Pen]) -> List<Stroke> {
  var strokes = List<Stroke>(), first = 0
  for i in 1..dots.size {
    is_change = pens[i] != pens[first] and min(i - first, dots.size - i) >= shortest_streak
    if is_change or i == dots.size - 1 {
      strokes.push(Stroke { pen: pens[first], dots: copy dots[first..=i] })
      first = i
    }
  }

  strokes
}

test "streaks join up into the piece that they came from" (runs: List<(Pen, u8)>) {
  pens: List<Pen> =
    [:cream, :cream] + runs.flat_map(((pen, length)) => List.filled(length % 40, pen))
  dots = List.filled_by(pens.size, i => Dot { x: i, y: 0 })
  var joined: List<Dot> = [dots[0]]
  for stroke in streaks(dots, pens) {
    expect stroke.dots.first() == joined.last() and stroke.pen == pens[stroke.dots[0].x]
    joined.extend(stroke.dots[1..])
  }

  expect joined == dots
}

// Frills the last few turns. Each has a lane of its own, half way to its neighbors, and winds from
// side to side in it.
import math { tau }
import random { Rng }
import ./geometry { Disc, Vec, ease, whole }
import ./noise { Noise }
import ./outline { Outline }
import ./scale { Scale }
import ./spiral { Spiral }

const frilled_turns = 6.0

pub fn frill(
  spiral: Spiral,
  outline: Outline,
  standing: [Disc],
  scale: Scale,
  edit rng: Rng,
) -> List<Vec> {
  points = spiral.points()
  swings = swings_of(spiral, points, outline, standing, scale)
  stretch = Noise(11.0 * scale.grain, edit rng)
  shrink = Noise(17.0 * scale.grain, edit rng)
  var line = List<Vec>(), phase = 0.0
  for i in 1..points.size {
    from = points[i - 1]
    if swings[i] == 0.0 {
      line.push(from)
      continue
    }

    length = (points[i] - from).length()
    ahead = (points[i] - from) / length
    swing = swings[i] * (0.8 + 0.2 * shrink.at(from))
    wavelength = 9.0 * scale.grain * (0.45 * stretch.at(from)).exp()
    parts = whole(length / (0.2 * scale.grain) + 0.51)
    for part in 0..parts {
      // Running ahead on the crests and lagging between them rounds a zigzag into scallops.
      lead = -swing * (0.15 * (2.0 * phase).sin() + 0.4 * phase.cos())
      on_turn = from.mix(points[i], F64(part) / F64(parts))
      line.push(on_turn + ahead * lead - ahead.perpendicular() * (swing * phase.sin()))
      phase += tau * length / F64(parts) / wavelength
    }
  }

  line
}

// How far the line may swing to each side of each point.
fn swings_of(
  spiral: Spiral,
  points: [Vec],
  outline: Outline,
  standing: [Disc],
  scale: Scale,
) -> List<F64> {
  count = spiral.spokes.size
  var swings = List.filled_by(points.size, i => {
    turns_left = F64(points.size - i) / F64(count)
    crispness =
      ease(2.0 * outline.outness(points[i], scale) - 1.0) * ease(1.0 - turns_left / frilled_turns)
    if crispness == 0.0 { return 0.0 }

    to_turns = min(
      distance_to_turn(spiral, points, i, i - count),
      distance_to_turn(spiral, points, i, i + count),
    )
    var swing = min(crispness * scale.lace_width(), (to_turns - scale.spacing()) / 2.0)
    for disc in standing {
      swing = min(swing, disc.distance(points[i]) - scale.spacing())
    }

    max(swing, 0.0)
  })

  // A lane narrows gradually, well before whatever is in its way.
  for i in 1..swings.size {
    swings[i] = min(swings[i], swings[i - 1] + 0.2 * (points[i] - points[i - 1]).length())
  }

  for i in reverse 1..swings.size {
    swings[i - 1] = min(swings[i - 1], swings[i] + 0.2 * (points[i] - points[i - 1]).length())
  }

  swings
}

// The distance from point i to the turn that crosses its spoke at index `other`, if there's one.
fn distance_to_turn(spiral: Spiral, points: [Vec], i: Int, other: Int) -> F64 {
  radius = spiral.radii[other.clamp(0, points.size - 1)]
  if not 0 <= other < points.size + spiral.spokes.size / 8 { return F64.infinity() }
  span =
    min((radius - spiral.radii[i]).abs() / spiral.radii[i], 0.7) / tau * F64(spiral.spokes.size)
  var nearest = F64.infinity()
  for probe in -8..=8 {
    at = (other + whole(span * F64(probe) / 10.0)).clamp(0, points.size - 1)
    nearest = min(nearest, (points[at] - points[i]).length_squared())
  }

  nearest.sqrt()
}

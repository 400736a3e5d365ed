// Frills the outer turns into lace. Each turn has a lane of its own, half way to its neighbors, and
// winds from side to side in it. The tighter it winds, the more ink it takes.
import math { tau }
import random { Rng }
import ./geometry { Disc, Vec, ease, whole }
import ./noise { Noise }
import ./outline { Outline }
import ./scale { Scale }
import ./spiral { Spiral }

// A point of the plain spiral, with what the lace needs to know there.
pub data Stitch {
  point: Vec,
  length: F64,     // The distance from the stitch before.
  width: F64,      // How far the line may swing to each side.
  crispness: F64,  // From 0 in the creamy center to 1 at the edge.
  stride: F64,     // How much longer than usual a frill is here.
}

pub fn stitches(
  spiral: Spiral,
  outline: Outline,
  standing: [Disc],
  scale: Scale,
  edit rng: Rng,
) -> List<Stitch> {
  points = spiral.points()
  count = spiral.spokes.size
  unevenness = Noise(9.0 * scale.grain, edit rng)
  var stitches = List<Stitch>()
  for i, point in points {
    to_turns = min(
      distance_to_turn(spiral, points, i, i - count),
      distance_to_turn(spiral, points, i, i + count),
    )
    var width = min((to_turns - scale.spacing()) / 2.0, scale.lace_width())
    for disc in standing { width = min(width, disc.distance(point) - scale.spacing()) }

    outness =
      (spiral.radii[i] - outline.plate.radius) / (outline.reach[i % count] - outline.plate.radius)
    stitches.push(Stitch {
      point,
      length: (point - points[max(i - 1, 0)]).length(),
      width: max(width, 0.0),
      crispness: ease((outness - 0.4) / 0.6),
      stride: (0.4 * unevenness.at(point)).exp(),
    })
  }

  // A lane narrows gradually, well before whatever is in its way.
  for i in 1..stitches.size {
    stitches[i].width = min(stitches[i].width, stitches[i - 1].width + 0.2 * stitches[i].length)
  }

  for i in reverse 1..stitches.size {
    stitches[i - 1].width = min(stitches[i - 1].width, stitches[i].width + 0.2 * stitches[i].length)
  }

  stitches
}

// The distance from point i to the turn that crosses its spoke at index `other`, if there's one.
fn distance_to_turn(spiral: Spiral, points: [Vec], i: Int, other: Int) -> F64 {
  radius = spiral.radii[other.clamp(0, points.size - 1)]
  if not 0 <= other < points.size + spiral.spokes.size / 8 { return F64.infinity() }
  span =
    min((radius - spiral.radii[i]).abs() / spiral.radii[i], 0.7) / tau * F64(spiral.spokes.size)
  var nearest = F64.infinity()
  for probe in -8..=8 {
    at = (other + whole(span * F64(probe) / 10.0)).clamp(0, points.size - 1)
    nearest = min(nearest, (points[at] - points[i]).length_squared())
  }

  nearest.sqrt()
}

// Returns the lacy line. `frills` has a number for each stitch, which is roughly the extra length
// that's wanted at full crispness, as a share of the plain length.
pub fn weave(stitches: [Stitch], frills: [F64], scale: Scale) -> List<Vec> {
  var line = List<Vec>(), phase = 0.0
  for i in 1..stitches.size {
    stitch = stitches[i]
    from = stitches[i - 1].point
    ahead = (stitch.point - from) / stitch.length
    (swing, wavelength) = frill_shape(stitch, frills[i], scale)
    steepness = min(2.6 * swing / wavelength, 1.0)
    parts = whole(stitch.length / (0.1 * scale.grain) + 0.51)
    for part in 0..parts {
      // Running ahead on the crests and lagging between them rounds a zigzag into scallops.
      lead = steepness * wavelength * (0.085 * -(2.0 * phase).sin() - 0.06 * phase.cos())
      line.push(
        from.mix(stitch.point, F64(part) / F64(parts))
          + ahead * lead
          - ahead.perpendicular() * (swing * phase.sin())
      )
      phase += tau * stitch.length / F64(parts) / wavelength
    }
  }

  line
}

// A frill first swings wider, and once it fills its lane it draws closer together.
fn frill_shape(stitch: Stitch, frill: F64, scale: Scale) -> (F64, F64) {
  stretch = 1.0 + frill * stitch.crispness
  slope = (stretch * stretch - 1.0).sqrt() / 4.6
  longest = 10.0 * scale.grain
  swing = min(stitch.width, slope * longest * stitch.stride)
  wavelength = if slope * longest > stitch.width { stitch.width / slope } else { longest }
  (swing, max(wavelength * stitch.stride, 3.1 * scale.spacing() * max(stitch.stride, 1.0)))
}

// A bowl of chutney for each guest, standing in the midst of their share of the dosa.
import math { tau }
import random { Rng }
import ./geometry { Disc, Rect, Vec }
import ./outline { Outline }
import ./ripples
import ./scale { Scale }
import ./sketch
import ./spiral { Spiral }
import ./svg { Stroke, inked }

// Of the free spots on the sheet that are in the way of the ladle's `path`, chooses the one whose
// worst shortage of room is the least. `others` are the things that already stand on the table.
pub fn place(
  sheet: Rect,
  outline: Outline,
  path: Spiral,
  others: [Disc],
  scale: Scale,
  edit rng: Rng,
) -> Disc? {
  needed = scale.bowl_radius() + scale.spacing()
  var likings = List<(Disc, F64)>()
  for spot in sheet.grid(28) {
    if sheet.depth(spot) < needed or others.any(other => other.distance(spot) < needed) { continue }
    bowl = Disc { center: spot, radius: scale.bowl_radius() }
    if not ripples.would_ripple(path, bowl, outline, scale) { continue }

    whim = 0.04 * scale.page * rng.float()
    likings.push((bowl, elbow_room(spot, sheet, outline, others, scale) + whim))
  }

  likings.max_by(((_, liking)) => liking)?.0
}

fn elbow_room(spot: Vec, sheet: Rect, outline: Outline, others: [Disc], scale: Scale) -> F64 {
  spoke = outline.spoke_at(spot)
  radius = (spot - outline.plate.center).length()
  bowl = scale.bowl_radius()

  // The bump needs turns beyond it to ripple through, and the close turns by the plate can't give
  // way.
  var room =
    min(0.6 * (outline.reach[spoke] - radius - bowl), 0.6 * (radius - outline.plate.radius - bowl))
  room = min(room, 1.3 * (sheet.depth(spot) - bowl))

  // Two things on one spoke squeeze the same turns, so a distance along it counts for less.
  for other in others {
    offset = other.center - spot
    direction = outline.spokes[spoke]
    room =
      min(room, (0.5 * offset.dot(direction)).hypot(offset.cross(direction)) - other.radius - bowl)
  }

  room
}

// A steel bowl from above, with a dollop of chutney, a curry leaf and some mustard seeds.
pub fn draw(bowl: Disc, edit rng: Rng) -> List<Stroke> {
  claim result[0].pen is :steel and result[0].dots.first() == result[0].dots.last()

  // The wall has to end on the very dot where it began, which a sweep may not.
  var wall = sketch.sweep(_ => 1.0)
  wall[wall.size - 1] = wall[0]

  turn = tau * rng.float()
  lumps = tau * rng.float()
  dollop =
    sketch.sweep(angle => 0.71 + 0.035 * (7.0 * angle).sin() + 0.02 * (3.0 * angle + lumps).sin())
  leaf = sketch.parse("M-0.36,0.1 Q-0.2,-0.48 0.36,-0.3 Q0.2,0.24 -0.36,0.1 M-0.45,0.15 0.02,-0.11")
  seeds = sketch.parse("M-0.14,0.42 -0.13,0.42 M0.16,0.36 0.17,0.36 M0.42,0.13 0.43,0.13")
  inked(:steel, sketch.placed([wall], bowl.radius, bowl.center))
    + inked(:chutney, sketch.placed(sketch.turned(leaf + [dollop], turn), bowl.radius, bowl.center))
    + inked(:coffee, sketch.placed(sketch.turned(seeds, turn), bowl.radius, bowl.center))
}

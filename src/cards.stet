// A guest's place card is their name, with a tumbler of coffee standing beside it.
import math { pi }
import ./geometry { Disc, Dot, Vec, bearing, heading, resample, to_mm, vec }
import ./lettering { Lettering }
import ./scale { Scale }
import ./seating { Sheet }
import ./sketch
import ./svg { Caption, Drawing, inked }

// The discs cover all of the drawing, and run from the far end of the name to the tumbler.
pub data Card { drawing: Drawing, discs: List<Disc> }

pub fn Card.name_discs(self) -> [Disc] { @discs[..@discs.size - tumbler_discs.size] }

pub fn Card.tumbler_discs(self) -> [Disc] { @discs[@discs.size - tumbler_discs.size..] }

// The tumbler stands in its davara, with the middle of the base at (0, 0). These are millimeters on
// A4 paper. Each step has to lie inside one of the discs below, so the walls take two.
const tumbler_steel = """
  M-17,-11 17,-11 M-14.3,-11 -14,-5 Q-13.8,0 -8.5,0 8.5,0 Q13.8,0 14,-5 14.3,-11
  M-7.2,-11 -8.8,-21 -9.6,-26 M7.2,-11 8.8,-21 9.6,-26
  M0,-24.6 Q-12.4,-24.6 Q-12.4,-33 Q12.4,-33 Q12.4,-24.6 0,-24.6
  """
const tumbler_coffee = """
  M0,-27.7 Q-8.6,-27.7 Q-8.6,-29.9 Q8.6,-29.9 Q8.6,-27.7 0,-27.7 M-6,-28.8 6,-28.8
  M-3.4,-36.5 Q-5.8,-38.6 Q-1.4,-41 -3.6,-43.4 M3.2,-36.5 Q0.8,-39 Q5.6,-42 3,-45
  """

const tumbler_discs = [
  Disc { center: vec(0.0, -9.5), radius: 17.5 },
  Disc { center: vec(0.0, -31.0), radius: 14.5 },
]

const tumbler_half_width = 17.5
const a4_page = 210.0

// Where a card stands: the middle of its tumbler's base, how far it's turned clockwise, and whether
// the name is to the right of the tumbler.
data Pose { foot: Vec, angle: F64, is_name_right: Bool }

fn Pose.to_table(self, point: Vec) -> Vec { @foot + point.rotate(heading(@angle)) }

// Puts the card as far from the plate as it can go, where it takes the least from the dosa.
pub fn place(name: Lettering, sheet: Sheet, plate: Vec, scale: Scale) -> Card? {
  poses = if sheet.is_outer { corner_poses(sheet, scale) } else { island_poses(sheet, plate) }
  fitting = poses.filter(pose => {
    discs(name, pose, scale).all(disc => sheet.rect.depth(disc.center) >= disc.radius)
  })

  pose = try fitting.max_by(pose => {
    discs(name, pose, scale).map(disc => disc.distance(plate).round()).min()
      else panic("it has a disc")
  })

  Card { drawing: draw(name, pose, scale), discs: discs(name, pose, scale) }
}

// At the edge of the block of mats, a card stands upright in one of the guest's two corners.
fn corner_poses(sheet: Sheet, scale: Scale) -> List<Pose> {
  page = sheet.page()
  inset = (tumbler_half_width + 9.0) * scale.page / a4_page
  angle = bearing(vec(F64(sheet.side.x), F64(sheet.side.y))) - pi / 2.0
  var poses = List<Pose>()
  for lift in [0.055, 0.08, 0.11] {  // A name of several lines needs the higher ones.
    for (x, is_name_right) in [(to_mm(page.right) - inset, false), (inset, true)] {
      foot = sheet.to_table(Dot.nearest(vec(x, to_mm(page.bottom) - lift * scale.page))).vec()
      poses.push(Pose { foot, angle, is_name_right })
    }
  }

  poses
}

// In the middle of a large block, a card lies along the turns, so that few have to go around it.
fn island_poses(sheet: Sheet, plate: Vec) -> List<Pose> {
  sheet.rect.grid(24).flat_map(foot => {
    angle = bearing(foot - plate) - pi / 2.0
    [Pose { foot, angle, is_name_right: false }, Pose { foot, angle, is_name_right: true }]
  })
}

// The top left corner of the name, from the tumbler's foot.
fn name_corner(name: Lettering, pose: Pose, scale: Scale) -> Vec {
  gap = (tumbler_half_width + 3.0) * scale.page / a4_page
  vec(if pose.is_name_right { gap } else { -gap - name.size.x }, 0.018 * scale.page - name.size.y)
}

fn discs(name: Lettering, pose: Pose, scale: Scale) -> List<Disc> {
  // Discs of this radius, half the height apart, cover the name's box and its corners.
  half = name.size.y / 2.0
  left = name_corner(name, pose, scale) + vec(half / 2.0, half)
  right = left + vec(max(name.size.x - half, 0.0), 0.0)
  ends = if pose.is_name_right { [right, left] } else { [left, right] }
  over_name = (resample(ends, half) + [ends[1]]).map(center => Disc { center, radius: 1.12 * half })

  size = scale.page / a4_page
  over_tumbler =
    tumbler_discs.map(disc => Disc { center: disc.center * size, radius: disc.radius * size })
  (over_name + over_tumbler).map(disc => Disc { ..disc, center: pose.to_table(disc.center) })
}

fn draw(name: Lettering, pose: Pose, scale: Scale) -> Drawing {
  size = scale.page / a4_page
  corner = name_corner(name, pose, scale)
  steel = sketch.placed(sketch.parse(tumbler_steel), size, vec(0.0, 0.0))
  coffee = sketch.placed(sketch.parse(tumbler_coffee), size, vec(0.0, 0.0))
    + sketch.placed(name.strokes, 1.0, corner)

  Drawing {
    strokes: inked(:steel, sketch.placed(sketch.turned(steel, pose.angle), 1.0, pose.foot))
      + inked(:coffee, sketch.placed(sketch.turned(coffee, pose.angle), 1.0, pose.foot)),
    captions: name.typeset.map(line => Caption {
      text: line.text,
      from: Dot.nearest(pose.to_table(corner + line.from)),
      to: Dot.nearest(pose.to_table(corner + line.to)),
      size: line.size,
      direction: name.direction,
    }),
  }
}

// Finds how far the dosa can spread from its plate in each direction.
import math { tau }
import ./geometry { Disc, Dot, Vec, bearing, blur_ring, heading, resample, whole }
import ./scale { Scale }
import ./seating { Seating }

// `spokes` are unit vectors at equal angles, and `reach` is the dosa's radius along each. A ripple
// may go beyond that, as far as `room`.
pub data Outline { plate: Disc, spokes: List<Vec>, reach: List<F64>, room: List<F64> }

// `outside` are the things that stand beyond the dosa's edge.
pub fn Outline.new(seating: Seating, plate: Disc, outside: [Disc], scale: Scale) -> Outline {
  center = plate.center
  padded = outside.map(disc => Disc { ..disc, radius: disc.radius + 2.5 * scale.spacing() })
  walls = (edge_of(seating, scale.margin()) + padded).map(disc => Disc {
    ..disc,
    center: disc.center - center,
  })

  farthest = walls.map(disc => disc.center.length()).max() else panic("a table has an edge")
  spoke_count = whole(tau * farthest / scale.grain)
  spokes = List.filled_by(spoke_count, i => heading(tau * F64(i) / F64(spoke_count)))
  room = spokes.map(spoke => {
    walls.filter_map(disc => disc.span(spoke)?.0).min() else panic("the edge is all around")
  })

  Outline { plate, spokes, reach: puddle(room, scale), room }
}

// The spoke that passes nearest to a point.
pub fn Outline.spoke_at(self, point: Vec) -> Int {
  whole(bearing(point - @plate.center) / tau * F64(@spokes.size)).floor_mod(@spokes.size)
}

// Lets a puddle swell as far as the room on each spoke allows. It stays smooth, and so keeps out of
// the corners.
fn puddle(room: [F64], scale: Scale) -> List<F64> {
  // A larger table has to be followed more closely, or its corner sheets would go without.
  size = max(room.sum() / F64(room.size) / scale.page, 1.6)
  stiffness = 0.36 / size  // The width of the blur, in radians.
  swell = 1.0 + (size - 0.9) * stiffness * stiffness / 2.0
  var reach = copy room, walls = copy room
  for _ in 0..120 {
    for i, edit radius in reach { radius = min(radius * swell, walls[i]) }
    reach = blur_ring(reach, whole(stiffness / tau * F64(room.size)))

    // The blur spills over a notch in the table's edge, so the wall there is moved in to allow for
    // it.
    for i, edit wall in walls { wall -= 0.5 * max(reach[i] - room[i], 0.0) }
  }

  fit = List.filled_by(room.size, i => room[i] / reach[i]).min() else panic("there is a spoke")
  reach.map(radius => radius * fit)
}

// Lines the edge of the table with overlapping discs.
fn edge_of(seating: Seating, radius: F64) -> List<Disc> {
  var discs = List<Disc>()
  for sheet in seating.sheets {
    rect = sheet.rect
    corners = [
      Dot { x: rect.left, y: rect.top },
      Dot { x: rect.right, y: rect.top },
      Dot { x: rect.right, y: rect.bottom },
      Dot { x: rect.left, y: rect.bottom },
    ]

    for i, corner in corners {
      for center in resample([corner.vec(), corners[(i + 1) % 4].vec()], radius / 2.0) {
        if is_on_edge(Dot.nearest(center), seating) { discs.push(Disc { center, radius }) }
      }
    }
  }

  discs
}

fn is_on_edge(dot: Dot, seating: Seating) -> Bool {
  [(-1, -1), (-1, 1), (1, -1), (1, 1)].any(((x, y)) => {
    not seating.sheets.any(sheet => sheet.rect.has(Dot { x: dot.x + x, y: dot.y + y }))
  })
}

// Finds how far the dosa can spread from its plate in each direction.
import math { tau }
import ./geometry { Disc, Dot, Vec, bearing, heading, resample, vec, whole }
import ./scale { Scale }
import ./seating { Seating }

// `spokes` are unit vectors at equal angles, and `reach` is the dosa's radius along each. A ripple
// may go beyond that, as far as `room`.
pub data Outline { plate: Disc, spokes: List<Vec>, reach: List<F64>, room: List<F64> }

// `outside` are the things that stand beyond the dosa's edge.
pub fn Outline.new(seating: Seating, plate: Disc, outside: [Disc], scale: Scale) -> Outline {
  center = plate.center
  padded = outside.map(disc => Disc { ..disc, radius: disc.radius + 2.5 * scale.spacing() })
  walls = (edge_of(seating, scale.margin()) + padded).map(disc => Disc {
    ..disc,
    center: disc.center - center,
  })

  farthest = walls.map(disc => disc.center.length()).max() else panic("a table has an edge")
  spoke_count = whole(tau * farthest / scale.grain)
  spokes = List.filled_by(spoke_count, i => heading(tau * F64(i) / F64(spoke_count)))
  room = spokes.map(spoke => {
    walls.filter_map(disc => disc.span(spoke)?.0).min() else panic("the edge is all around")
  })

  Outline { plate, spokes, reach: oval(spokes, room, scale), room }
}

// The spoke that passes nearest to a point.
pub fn Outline.spoke_at(self, point: Vec) -> Int {
  whole(bearing(point - @plate.center) / tau * F64(@spokes.size)).floor_mod(@spokes.size)
}

// Fits an oval into the room. Each quarter is that of a superellipse, so the shape is always
// convex, whatever stands around it.
fn oval(spokes: [Vec], room: [F64], scale: Scale) -> List<F64> {
  // A larger table has to be followed more closely, or its corner sheets would go without.
  squareness = max(2.3, 1.6 * room.sum() / F64(room.size) / scale.page)
  shares = spokes.map(spoke => spoke.abs().map(part => part.pow(squareness)))

  // The half-axes go right, down, left and up. They start at full stretch, and each round draws in
  // the two beside the spoke that sticks out most.
  var axes = List.filled_by(4, i => room[i * room.size / 4])
  loop {
    weights = axes.map(axis => axis.pow(-squareness))
    pulls = List.filled_by(spokes.size, i => {
      (across, along) = axes_beside(spokes[i])
      shares[i].times(vec(weights[across], weights[along]))
    })

    reach = pulls.map(pull => (pull.x + pull.y).pow(-1.0 / squareness))
    excess = List.filled_by(room.size, i => reach[i] / room[i])
    worst = excess.find_max_by(ratio => ratio) else panic("there is a spoke")
    if excess[worst] <= 1.0 { return reach }

    (across, along) = axes_beside(spokes[worst])
    shrink = pulls[worst] * ((0.001 + 0.2 * excess[worst].ln()) / (pulls[worst].x + pulls[worst].y))
    axes[across] /= 1.0 + shrink.x
    axes[along] /= 1.0 + shrink.y
  }
}

fn axes_beside(spoke: Vec) -> (Int, Int) {
  (if spoke.x >= 0.0 { 0 } else { 2 }, if spoke.y >= 0.0 { 1 } else { 3 })
}

// Lines the edge of the table with overlapping discs.
fn edge_of(seating: Seating, radius: F64) -> List<Disc> {
  var discs = List<Disc>()
  for sheet in seating.sheets {
    rect = sheet.rect
    corners = [
      Dot { x: rect.left, y: rect.top },
      Dot { x: rect.right, y: rect.top },
      Dot { x: rect.right, y: rect.bottom },
      Dot { x: rect.left, y: rect.bottom },
    ]

    for i, corner in corners {
      for center in resample([corner.vec(), corners[(i + 1) % 4].vec()], radius / 2.0) {
        if is_on_edge(Dot.nearest(center), seating) { discs.push(Disc { center, radius }) }
      }
    }
  }

  discs
}

fn is_on_edge(dot: Dot, seating: Seating) -> Bool {
  [(-1, -1), (-1, 1), (1, -1), (1, 1)].any(((x, y)) => {
    not seating.sheets.any(sheet => sheet.rect.has(Dot { x: dot.x + x, y: dot.y + y }))
  })
}

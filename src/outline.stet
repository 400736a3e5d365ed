// Finds how far the dosa can spread from its plate in each direction.
import math { tau }
import ./geometry { Disc, Dot, Vec, bearing, blur_ring, heading, resample, vec, whole }
import ./scale { Scale }
import ./seating { Seating }

// `spokes` are unit vectors at equal angles, and `reach` is the dosa's radius along each. `room` is
// how far the last turn may really go, which is less beside a tumbler and more in a corner.
pub data Outline { plate: Disc, spokes: List<Vec>, reach: List<F64>, room: List<F64> }

// Names and tumblers stand outside the dosa, at the edge of the block of mats. The outline keeps
// clear of the names, but a tumbler may take a bite out of it. With a `spill` of 1 it's an oval.
// With more, that oval is enlarged and pressed against the block's edge, which feeds the sheets in
// the corners. `stretch` enlarges it only to the left and right, which feeds the ends of a long
// block. Returns none if there's no room around the plate.
pub fn Outline.new(
  seating: Seating,
  plate: Disc,
  names: [Disc],
  tumblers: [Disc],
  spill: F64,
  scale: Scale,
  stretch: F64 = 1.0,
) -> Outline? {
  hard_walls = edge_of(seating, scale.margin()) + padded(names, scale)
  walls = hard_walls + padded(tumblers, scale)
  middle = seating.middle()
  if walls.any(disc => min(disc.distance(plate.center), disc.distance(middle)) <= 0.0) {
    return none
  }

  farthest = walls.map(disc => disc.distance(plate.center)).max() else panic("a block has an edge")
  spokes = spread_spokes(whole(tau * farthest / scale.grain))
  shape = Oval.fit(middle, hard_walls, scale).stretched(stretch)
  spilled = spokes.map(spoke => spill * shape.reach(plate.center, spoke))
  hard_room = room_around(plate.center, spokes, hard_walls)
  Outline {
    plate,
    spokes,
    reach: press(spilled, hard_room, whole(0.16 * scale.page / scale.grain)),
    room: room_around(plate.center, spokes, walls),
  }
}

// Returns a smooth shape near to `wanted`, and all but inside `room`.
fn press(wanted: [F64], room: [F64], blur: Int) -> List<F64> {
  var rough = List.filled_by(room.size, i => min(wanted[i], room[i]))
  for _ in 0..30 {
    // The blur bulges over a notch in the block's edge, so the shape is dug back there to allow for
    // it.
    for i, radius in blur_ring(rough, blur) { rough[i] -= max(radius - room[i], 0.0) }
  }

  blur_ring(rough, blur)
}

fn padded(discs: [Disc], scale: Scale) -> List<Disc> {
  discs.map(disc => Disc { ..disc, radius: disc.radius + 2.0 * scale.spacing() })
}

fn spread_spokes(count: Int) -> List<Vec> {
  List.filled_by(count, i => heading(tau * F64(i) / F64(count)))
}

// How far each spoke goes before it meets a wall. A long block has very many of both, so each wall
// is only tried against the spokes that point at it.
fn room_around(from: Vec, spokes: [Vec], walls: [Disc]) -> List<F64> {
  var room = List.filled(spokes.size, F64.infinity())
  spokes_per_radian = F64(spokes.size) / tau
  for wall in walls {
    disc = Disc { ..wall, center: wall.center - from }
    middle = whole(bearing(disc.center) * spokes_per_radian)
    half = whole((disc.radius / disc.center.length()).asin() * spokes_per_radian) + 1
    for i in middle - half..=middle + half {
      spoke = i.floor_mod(spokes.size)
      (near, _) = disc.span(spokes[spoke]) else continue
      room[spoke] = min(room[spoke], near)
    }
  }

  if room.has(F64.infinity()) { panic("the edge is all around") }
  room
}

// The spoke that passes nearest to a point.
pub fn Outline.spoke_at(self, point: Vec) -> Int {
  whole(bearing(point - @plate.center) / tau * F64(@spokes.size)).floor_mod(@spokes.size)
}

// How far a point is toward the edge, from 0 throughout the creamy center to 1 on the outline.
pub fn Outline.outness(self, point: Vec, scale: Scale) -> F64 {
  reach = @reach[@spoke_at(point)]
  creamy = min(0.35 * scale.page, 0.5 * reach)
  (((point - @plate.center).length() - creamy) / (reach - creamy)).clamp(0.0, 1.0)
}

// Each quarter is that of a superellipse, so the shape is always convex. The half-axes go right,
// down, left and up.
data Oval { center: Vec, axes: List<F64>, squareness: F64 }

// Starts at full stretch, and keeps drawing in the two axes beside the spoke that sticks out most.
fn Oval.fit(center: Vec, walls: [Disc], scale: Scale) -> Oval {
  spokes = spread_spokes(720)
  room = room_around(center, spokes, walls)

  // A larger block has to be followed more closely, or its corner sheets would go without.
  squareness = max(2.4, 1.7 * room.sum() / F64(room.size) / scale.page)
  var oval = Oval { center, axes: List.filled_by(4, i => room[i * room.size / 4]), squareness }
  loop {
    pulls = List.filled_by(room.size, i => oval.pull(spokes[i] * room[i]))
    worst = pulls.find_min_by(pull => pull.x + pull.y) else panic("there is a spoke")
    total = pulls[worst].x + pulls[worst].y
    if total >= 1.0 { return oval }

    (across, along) = axes_beside(spokes[worst])
    shrink = pulls[worst] / total * (0.002 - 0.2 * total.ln() / squareness)
    oval.axes[across] /= 1.0 + shrink.x
    oval.axes[along] /= 1.0 + shrink.y
  }
}

fn Oval.stretched(self, stretch: F64) -> Oval {
  Oval { ..self, axes: [stretch * @axes[0], @axes[1], stretch * @axes[2], @axes[3]] }
}

// The two terms of the superellipse's equation, which add up to less than 1 inside it.
fn Oval.pull(self, offset: Vec) -> Vec {
  (across, along) = axes_beside(offset)
  offset.abs().over(vec(@axes[across], @axes[along])).map(part => part.pow(@squareness))
}

// The distance to the oval's edge from a point inside it, found by bisection.
fn Oval.reach(self, from: Vec, spoke: Vec) -> F64 {
  var inside = 0.0, outside = @axes.sum()
  for _ in 0..32 {
    halfway = (inside + outside) / 2.0
    pull = @pull(from + spoke * halfway - @center)
    if pull.x + pull.y < 1.0 { inside = halfway } else { outside = halfway }
  }

  inside
}

fn axes_beside(offset: Vec) -> (Int, Int) {
  (if offset.x >= 0.0 { 0 } else { 2 }, if offset.y >= 0.0 { 1 } else { 3 })
}

// Lines the edge of the block of mats with overlapping discs.
fn edge_of(seating: Seating, radius: F64) -> List<Disc> {
  var discs = List<Disc>()
  for sheet in seating.sheets {
    rect = sheet.rect
    corners = [
      Dot { x: rect.left, y: rect.top },
      Dot { x: rect.right, y: rect.top },
      Dot { x: rect.right, y: rect.bottom },
      Dot { x: rect.left, y: rect.bottom },
    ]

    for i, corner in corners {
      for center in resample([corner.vec(), corners[(i + 1) % 4].vec()], radius / 2.0) {
        if is_on_edge(Dot.nearest(center), seating) { discs.push(Disc { center, radius }) }
      }
    }
  }

  discs
}

fn is_on_edge(dot: Dot, seating: Seating) -> Bool {
  [(-1, -1), (-1, 1), (1, -1), (1, 1)].any(((x, y)) => {
    not seating.sheets.any(sheet => sheet.rect.has(Dot { x: dot.x + x, y: dot.y + y }))
  })
}

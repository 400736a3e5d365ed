// Judges whether the plate shows, from the strokes that are drawn for its rim.
import ./clearance { Trail, are_apart }
import ./dosa { Dosa }
import ./geometry { Circle, Dot, distance_squared, rounding }
import ./svg { Stroke }

// The way to each hour of a clock face, from twelve around to twelve again.
const hours: List<(Int, Int)> = [
  (0, -7),
  (4, -7),
  (7, -4),
  (7, 0),
  (7, 4),
  (4, 7),
  (0, 7),
  (-4, 7),
  (-7, 4),
  (-7, 0),
  (-7, -4),
  (-4, -7),
  (0, -7),
]

// The batter runs over the rim once, which can hide it on both sides of an hour.
pub const least_hours = 10

// The rim is drawn most of the way around the very plate that the dosa was judged against.
pub spec fn shows(rim: [Stroke], dosa: Dosa) -> Bool {
  range_list(0, 12).count(hour => shows_at(hour, rim, dosa.terms.plate)) >= least_hours
    and every stroke in rim { is_bare(stroke.dots, dosa) }
}

// A whole step of the rim runs along the plate's edge between this hour and the next.
pub spec fn shows_at(hour: Int, rim: [Stroke], plate: Circle) -> Bool {
  any stroke in rim, i in 1..stroke.dots.size {
    stroke.dots[i - 1] != stroke.dots[i]
      and is_on_edge(stroke.dots[i - 1], hour, plate)
      and is_on_edge(stroke.dots[i], hour, plate)
  }
}

pub spec fn is_on_edge(dot: Dot, hour: Int, plate: Circle) -> Bool {
  if not 0 <= hour < 12 { return false }
  x = dot.x - plate.center.x
  y = dot.y - plate.center.y
  inner = plate.radius - rounding
  outer = plate.radius + rounding
  inner * inner <= distance_squared(dot, plate.center) <= outer * outer
    and hours[hour].0 * y >= hours[hour].1 * x
    and hours[hour + 1].0 * y < hours[hour + 1].1 * x
}

// The dots are no farther out than the plate's edge, and a nib or more from those of the batter.
pub spec fn is_bare(dots: [Dot], dosa: Dosa) -> Bool {
  outer = dosa.terms.plate.radius + rounding
  (every dot in dots {
    distance_squared(dot, dosa.terms.plate.center) <= outer * outer
  })
    and are_apart(dots, dosa.line, dosa.terms.nib)
    and every pore in dosa.pores { are_apart(dots, pore.dots, dosa.terms.nib) }
}

pub fn is_showing(rim: [Stroke], dosa: Dosa) -> Bool {
  claim result == shows(rim, dosa)

  var showing = 0
  for hour in 0..12 {
    invariant showing == range_list(0, hour).count(each => shows_at(each, rim, dosa.terms.plate))

    if rim.any(stroke => runs_along(stroke.dots, hour, dosa.terms.plate)) { showing += 1 }
  }

  showing >= least_hours and are_all_bare(rim, dosa)
}

fn runs_along(dots: [Dot], hour: Int, plate: Circle) -> Bool {
  require 0 <= hour < 12
  claim result == any i in 1..dots.size {
    dots[i - 1] != dots[i]
      and is_on_edge(dots[i - 1], hour, plate)
      and is_on_edge(dots[i], hour, plate)
  }

  for i in 1..dots.size {
    if dots[i - 1] != dots[i] and marks(dots[i - 1], hour, plate) and marks(dots[i], hour, plate) {
      return true
    }
  }

  false
}

fn marks(dot: Dot, hour: Int, plate: Circle) -> Bool {
  require 0 <= hour < 12
  claim result == is_on_edge(dot, hour, plate)

  Circle { center, radius } = plate
  is_past =
    [hours[hour], hours[hour + 1]].map(((x, y)) => x * (dot.y - center.y) >= y * (dot.x - center.x))
  is_past[0]
    and not is_past[1]
    and (radius - rounding) * (radius - rounding)
      <= dot.squared_distance_to(center)
      <= (radius + rounding) * (radius + rounding)
}

fn are_all_bare(rim: [Stroke], dosa: Dosa) -> Bool {
  claim result == every stroke in rim { is_bare(stroke.dots, dosa) }

  spiral = Trail(dosa.line)
  rings = dosa.pores.map(pore => Trail(pore.dots))
  outer = dosa.terms.plate.radius + rounding
  rim.all(stroke => {
    arc = Trail(stroke.dots)
    stroke.dots.all(dot => dot.squared_distance_to(dosa.terms.plate.center) <= outer * outer)
      and arc.avoids(spiral, dosa.terms.nib)
      and rings.all(ring => arc.avoids(ring, dosa.terms.nib))
  })
}

test "each hour is a twelfth of the plate's edge" {
  plate = Circle { center: Dot { x: 700, y: -900 }, radius: 3_000 }
  for degrees in 1..360 by 2 {
    dot = Dot.nearest(plate.center.vec() + geometry.heading(F64(degrees - 90).to_radians()) * 30.0)
    for hour in 0..12 { expect marks(dot, hour, plate) == (hour == degrees / 30) }
  }
}

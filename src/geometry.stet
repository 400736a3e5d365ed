// Shapes are designed as `Vec`s, in millimeters. What goes on paper is rounded to `Dot`s, in whole
// hundredths of a millimeter, so that joins and gaps can be judged exactly. In both, y points down.
import vectors

pub const dots_per_mm = 100

pub type Vec = vectors.Vec2<F64>
pub data Dot { x: Int, y: Int }

// In dots. No sheet is larger than this, and the limit keeps the arithmetic in range.
pub type Length = Int where 0 <= it <= 10_000_000

pub data Circle { center: Dot, radius: Length }

// A rectangle of dots, which includes its edges.
pub data Rect { left: Int, top: Int, right: Int, bottom: Int }

pub fn vec(x: F64, y: F64) -> Vec { vectors.vec2(x, y) }

pub fn to_mm(dots: Int) -> F64 { F64(dots) / F64(dots_per_mm) }

pub fn to_dots(mm: F64) -> Int {
  (mm * F64(dots_per_mm)).round().to_int() else panic("a length isn't a finite number")
}

pub fn Dot.nearest(point: Vec) -> Dot { Dot { x: to_dots(point.x), y: to_dots(point.y) } }

pub fn Dot.vec(self) -> Vec { vec(to_mm(@x), to_mm(@y)) }

pub spec fn distance_squared(a: Dot, b: Dot) -> Int {
  (a.x - b.x) * (a.x - b.x) + (a.y - b.y) * (a.y - b.y)
}

pub fn Dot.squared_distance_to(self, other: Dot) -> Int {
  claim result == distance_squared(self, other)

  (@x - other.x) * (@x - other.x) + (@y - other.y) * (@y - other.y)
}

pub fn Rect.at(left: Int, top: Int, width: Int, height: Int) -> Rect {
  Rect { left, top, right: left + width, bottom: top + height }
}

pub fn Rect.width(self) -> Int { @right - @left }

pub fn Rect.height(self) -> Int { @bottom - @top }

pub fn Rect.padded(self, margin: Int) -> Rect {
  Rect {
    left: @left - margin,
    top: @top - margin,
    right: @right + margin,
    bottom: @bottom + margin,
  }
}

pub fn Rect.has(self, dot: Dot) -> Bool { @left <= dot.x <= @right and @top <= dot.y <= @bottom }

pub spec fn lies_within(inner: Rect, outer: Rect) -> Bool {
  outer.left <= inner.left < inner.right <= outer.right
    and outer.top <= inner.top < inner.bottom <= outer.bottom
}

// The distance from a point inside to the nearest edge, which is negative outside.
pub fn Rect.depth(self, point: Vec) -> F64 {
  min(
    min(point.x - to_mm(@left), to_mm(@right) - point.x),
    min(point.y - to_mm(@top), to_mm(@bottom) - point.y),
  )
}

// The middles of the cells of a grid over the rectangle, with this many to a side.
pub fn Rect.grid(self, cells: Int) -> List<Vec> {
  corner = vec(to_mm(@left), to_mm(@top))
  cell = vec(to_mm(@width()), to_mm(@height())) / F64(cells)
  List.filled_by(cells * cells, i => corner + cell.times(vec(F64(i % cells), F64(i / cells)) + 0.5))
}

pub fn Rect.center(self) -> Vec { vec(to_mm(@left + @right), to_mm(@top + @bottom)) / 2.0 }

// The unit vector at this angle, clockwise from the right.
pub fn heading(angle: F64) -> Vec { vec(angle.cos(), angle.sin()) }

pub fn bearing(direction: Vec) -> F64 { direction.y.atan2(direction.x) }

// Goes smoothly from 0 to 1 as t does, and stays level before and after.
pub fn ease(t: F64) -> F64 {
  inside = t.clamp(0.0, 1.0)
  inside * inside * (3.0 - 2.0 * inside)
}

// Rounds a count or a position that was worked out in floats.
pub fn whole(number: F64) -> Int { number.round().to_int() else panic("a count isn't finite") }

pub data Disc { center: Vec, radius: F64 }

// How many dots a point on a disc's edge can be from that of the nearest circle, once it's rounded.
pub const rounding = 2

pub fn Circle.nearest(disc: Disc) -> Circle {
  Circle { center: Dot.nearest(disc.center), radius: to_dots(disc.radius) }
}

// Whether the dot is inside, allowing for rounding.
pub fn Circle.covers(self, dot: Dot) -> Bool {
  dot.squared_distance_to(@center) <= (@radius + rounding) * (@radius + rounding)
}

// The distance from the disc's edge to the point, which is negative inside it.
pub fn Disc.distance(self, point: Vec) -> F64 { (point - @center).length() - @radius }

// Returns how far along a ray from the origin it enters the disc and leaves it, or none if it
// misses. `direction` is a unit vector, and the origin is outside the disc.
pub fn Disc.span(self, direction: Vec) -> (F64, F64)? {
  along = @center.dot(direction)
  aside = @center.cross(direction).abs()
  if along <= 0.0 or aside >= @radius { return none }
  half = (@radius * @radius - aside * aside).sqrt()
  (along - half, along + half)
}

// Returns points at equal distances along the path, starting with its first.
pub fn resample(path: [Vec], step: F64) -> List<Vec> {
  var points: List<Vec> = [path[0]], ahead = step
  for i in 1..path.size {
    length = (path[i] - path[i - 1]).length()
    while ahead <= length {
      points.push(path[i - 1].mix(path[i], ahead / length))
      ahead += step
    }

    ahead -= length
  }

  points
}

// Replaces each value by a bell-shaped average, which is roughly `radius` values wide to each side.
// The values form a ring, with the last next to the first.
pub fn blur_ring(values: [F64], radius: Int) -> List<F64> {
  average_ring(average_ring(average_ring(values, radius), radius), radius)
}

fn average_ring(values: [F64], radius: Int) -> List<F64> {
  var total = 0.0, averages = List<F64>()
  for i in -radius..=radius { total += values[i.floor_mod(values.size)] }
  for i in 0..values.size {
    averages.push(total / F64(2 * radius + 1))
    total += values[(i + radius + 1) % values.size] - values[(i - radius).floor_mod(values.size)]
  }

  averages
}

test "a ray enters and leaves a disc, or misses it" {
  disc = Disc { center: vec(10.0, 3.0), radius: 5.0 }
  expect disc.span(vec(1.0, 0.0)) == (6.0, 14.0)
  expect disc.span(each(vec(-1.0, 0.0), vec(0.0, 1.0))) is none
}

test "resampling carries its stride around a corner" {
  expect resample([vec(0.0, 0.0), vec(4.0, 0.0), vec(4.0, 4.0)], 3.0)
    == [vec(0.0, 0.0), vec(3.0, 0.0), vec(4.0, 2.0)]
}

test "a blur spreads a spike both ways around the ring" {
  expect blur_ring([27.0, 0.0, 0.0, 0.0, 0.0, 0.0, 0.0, 0.0], 1)
    == [7.0, 6.0, 3.0, 1.0, 0.0, 1.0, 3.0, 6.0]
}

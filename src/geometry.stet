// Shapes are designed as `Vec`s, in millimeters. What goes on paper is rounded to `Dot`s, in whole
// hundredths of a millimeter, so that joins and gaps can be judged exactly. In both, y points down.
import vectors

pub const dots_per_mm = 100

pub type Vec = vectors.Vec2<F64>
pub data Dot { x: Int, y: Int }

// A rectangle of dots, which includes its edges.
pub data Rect { left: Int, top: Int, right: Int, bottom: Int }

pub fn vec(x: F64, y: F64) -> Vec { vectors.vec2(x, y) }

pub fn to_mm(dots: Int) -> F64 { F64(dots) / F64(dots_per_mm) }

pub fn to_dots(mm: F64) -> Int {
  (mm * F64(dots_per_mm)).round().to_int() else panic("a length isn't a finite number")
}

pub fn Dot.nearest(point: Vec) -> Dot { Dot { x: to_dots(point.x), y: to_dots(point.y) } }

pub fn Dot.vec(self) -> Vec { vec(to_mm(@x), to_mm(@y)) }

pub fn Rect.has(self, dot: Dot) -> Bool { @left <= dot.x <= @right and @top <= dot.y <= @bottom }

pub fn Rect.center(self) -> Vec { vec(to_mm(@left + @right), to_mm(@top + @bottom)) / 2.0 }

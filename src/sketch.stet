// A small notation for pen strokes. "M0,0" puts the pen down, and "4,0" draws a straight line.
// "Q4,0" is a point that a curve bends toward, and the curve passes midway between two in a row.
import math { tau }
import ./geometry { Vec, heading, vec }

pub type Sketch = List<List<Vec>>

const curve_steps = 8
const sweep_steps = 96

// The notation is only ever the program's own, so a mistake in it is a bug.
pub fn parse(notation: Str) -> Sketch {
  var strokes = Sketch(), bend: Vec? = none
  for word in notation.words() {
    (x, some(y)) =
      word.trim_prefix("M").trim_prefix("Q").cut(',') else panic("a point needs a comma")
    point = vec(x.to_float() else panic("x is a number"), y.to_float() else panic("y is a number"))
    if word.starts_with("M") {
      strokes.push([point])
      continue
    }

    edit stroke = strokes[strokes.size - 1]
    is_bend = word.starts_with("Q")
    if bend is some(toward) {
      add_curve(edit stroke, toward, if is_bend { toward.mix(point, 0.5) } else { point })
    } else if not is_bend {
      stroke.push(point)
    }

    bend = if is_bend { point } else { none }
  }

  strokes
}

fn add_curve(edit stroke: List<Vec>, toward: Vec, to: Vec) {
  from = stroke[stroke.size - 1]
  for i in 1..=curve_steps {
    t = F64(i) / F64(curve_steps)
    stroke.push(from.mix(toward, t).mix(toward.mix(to, t), t))
  }
}

// One full turn about the origin, with a radius for each angle. It isn't closed: its last point is
// a hair from its first, which can be enough to round to another dot.
pub fn sweep(radius: fn(F64) -> F64) -> List<Vec> {
  List.filled_by(sweep_steps + 1, i => {
    angle = tau * F64(i) / F64(sweep_steps)
    heading(angle) * radius(angle)
  })
}

// Turns the strokes clockwise about the origin.
pub fn turned(strokes: [List<Vec>], angle: F64) -> Sketch {
  strokes.map(stroke => stroke.map(point => point.rotate(heading(angle))))
}

// Scales the strokes about the origin, and then moves them.
pub fn placed(strokes: [List<Vec>], size: F64, offset: Vec) -> Sketch {
  strokes.map(stroke => stroke.map(point => point * size + offset))
}

test "reads lines and curves" {
  expect parse("M0,0 4,0 M1,-1 1,2.5")
    == [[vec(0.0, 0.0), vec(4.0, 0.0)], [vec(1.0, -1.0), vec(1.0, 2.5)]]
  curve = parse("M0,0 Q4,0 Q4,8 0,8")[0]
  expect [curve[4], curve[8], curve[16]] == [vec(3.0, 1.0), vec(4.0, 4.0), vec(0.0, 8.0)]
}

// What several modules' tests start from.
import unicode { Script }
import ./geometry { Dot, Rect }
import ./outline { Outline }
import ./paper
import ./plate
import ./scale { Scale }
import ./seating
import ./spiral { Spiral }

pub const on_a4 = Scale(paper.a4, 2.0)

// The closest that the dots of two strokes may be with that nib, in millimeters.
pub const least_gap = 3.1

// The sheet at the far left when six are seated on A4.
pub const far_corner = Rect { left: -31_500, top: 0, right: -10_500, bottom: 29_700 }

pub type SmallCount = Int where 1 <= it <= 40

// As of Unicode 17.
pub const right_to_left_scripts: List<Script> = [
  :adlam,
  :arabic,
  :avestan,
  :chorasmian,
  :cypriot,
  :elymaic,
  :garay,
  :hanifi_rohingya,
  :hatran,
  :hebrew,
  :imperial_aramaic,
  :inscriptional_pahlavi,
  :inscriptional_parthian,
  :kharoshthi,
  :lydian,
  :mandaic,
  :manichaean,
  :mende_kikakui,
  :meroitic_cursive,
  :meroitic_hieroglyphs,
  :nabataean,
  :nko,
  :old_hungarian,
  :old_north_arabian,
  :old_sogdian,
  :old_south_arabian,
  :old_turkic,
  :old_uyghur,
  :palmyrene,
  :phoenician,
  :psalter_pahlavi,
  :samaritan,
  :sidetic,
  :sogdian,
  :syriac,
  :thaana,
  :yezidi,
]

pub fn bare_outline(count: seating.GuestCount) -> Outline {
  layout = seating.options(count, paper.a4)[0]
  Outline(layout, plate.place(layout, on_a4), [], [], 1.0, on_a4) else panic("there is room on A4")
}

pub fn plain_spiral(outline: Outline) -> Spiral {
  Spiral(outline, on_a4, 3.0) else panic("there is room on A4")
}

pub fn dots(pairs: [(Int, Int)]) -> List<Dot> { pairs.map(((x, y)) => Dot { x, y }) }

// Joins the corners by level and upright steps of up to 5 dots, which are short for a nib of 10.
pub fn walk(corners: [(Int, Int)]) -> List<Dot> {
  var at = Dot { x: corners[0].0, y: corners[0].1 }
  var trail: List<Dot> = [at]
  for (x, y) in corners {
    while at != Dot { x, y } {
      at = if at.x != x {
        Dot { x: at.x + (x - at.x).clamp(-5, 5), y: at.y }
      } else {
        Dot { x, y: at.y + (y - at.y).clamp(-5, 5) }
      }

      trail.push(at)
    }
  }

  trail
}

// A square spiral that goes clockwise around (0, 0), with its turns 20 dots apart. It starts at
// (10, -10), and ends straight above that.
pub fn coil(turns: Int) -> List<Dot> {
  var corners: List<(Int, Int)> = [(10, -10)]
  for turn in 0..turns {
    out = 10 + 20 * turn
    corners.extend([(out, out), (-out, out), (-out, -out - 20)])
  }

  walk(corners + [(10, -10 - 20 * turns)])
}

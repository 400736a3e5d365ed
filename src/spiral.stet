// The path of the ladle, as a radius on each spoke for each turn.
import math { tau }
import ./geometry { Vec, whole }
import ./outline { Outline }
import ./scale { Scale }

// The radius at index i is on spoke `i % spokes.size`, so the next turn is `spokes.size` later.
// The line is on the plate before index `plate_end`.
pub data Spiral { center: Vec, spokes: List<Vec>, radii: List<F64>, plate_end: Int }

// The batter has done half of its thinning after this many turns beyond the plate.
const thinning_turns = 9.0

// Starts round and close, and opens out until it takes the outline's shape. `openness` is how much
// wider, in spacings, the gaps finally grow where the outline is nearest.
pub fn Spiral.new(outline: Outline, scale: Scale, openness: F64) -> Spiral {
  pitch = 1.08 * scale.spacing()
  start = 0.4 * pitch
  plate_turns = scale.plate_radius() / pitch
  nearest = outline.reach.min() else panic("there is a spoke")
  var turns = plate_turns + 1.0
  while start + pitch * turns + openness * scale.spacing() * opening(turns - plate_turns)
      < nearest {
    turns += 0.05
  }

  spoke_count = outline.spokes.size
  radii = List.filled_by(whole(turns * F64(spoke_count)), i => {
    turn = F64(i) / F64(spoke_count)
    spare = outline.reach[i % spoke_count] - start - pitch * turns
    start + pitch * turn + spare * opening(turn - plate_turns) / opening(turns - plate_turns)
  })

  Spiral {
    center: outline.center,
    spokes: outline.spokes,
    radii,
    plate_end: whole(plate_turns * F64(spoke_count)),
  }
}

// The sum of all the widening up to this turn. Each turn adds more than the last, but less than 1.
fn opening(turn: F64) -> F64 {
  if turn <= 0.0 { 0.0 } else { turn - thinning_turns * (turn / thinning_turns).atan() }
}

pub fn Spiral.point(self, i: Int) -> Vec { @center + @spokes[i % @spokes.size] * @radii[i] }

pub fn Spiral.points(self) -> List<Vec> { List.filled_by(@radii.size, i => @point(i)) }

// How much longer a gap is along the spoke than straight across, where the line arrives at index i.
pub fn Spiral.slant(self, i: Int) -> F64 {
  ((@radii[i] - @radii[i - 1]) * F64(@spokes.size) / (tau * @radii[i])).hypot(1.0)
}

// The path of the ladle, as a radius on each spoke for each turn.
import math { tau }
import random { Rng }
import ./geometry { Vec, blur_ring, ease, vec, whole }
import ./noise { Noise }
import ./outline { Outline }
import ./plate
import ./scale { Scale }

// The radius at index i is on spoke `i % spokes.size`, so the next turn is `spokes.size` later.
// The line is on the plate, or going around its rim, before index `plate_end`.
pub data Spiral { center: Vec, spokes: List<Vec>, radii: List<F64>, plate_end: Int }

// The part of a turn in which the line crosses the plate's rim.
const crossing_turns = 0.14

// Starts round and close, and opens out until it takes the outline's shape. `openness` is how much
// wider, in spacings, the gaps finally grow where the outline is nearest. Returns none if there's
// no room for a turn on the plate, or for a few beyond it.
pub fn Spiral.new(outline: Outline, scale: Scale, openness: F64) -> Spiral? {
  pitch = 1.08 * scale.spacing()
  start = 0.4 * pitch
  (well, beyond_rim) = plate.bare_band(outline.plate, scale)
  plate_turns = (well - start) / pitch
  tightest = outline.reach.find_min_by(radius => radius) else panic("there is a spoke")
  nearest = outline.reach[tightest]
  if plate_turns < 1.0 or nearest < beyond_rim + 4.0 * pitch { return none }

  // The line ends just past the nearest part of the outline, on the host's side, where there's ink
  // to spare. `last` counts the turns beyond the plate.
  spoke_count = outline.spokes.size
  var last = (plate_turns + 1.0).ceil() - plate_turns + F64(tightest) / F64(spoke_count) + 0.05
  loop {
    widening = openness * scale.spacing() * opening(last + 1.0, last + 1.0, scale)
    if beyond_rim + pitch * (last + 1.0) + widening > nearest { break }
    last += 1.0
  }

  // The inner turns follow a rounder shape, and only the last has all the outline's corners.
  // That shape fits inside the outline, or the gaps would close up again toward the edge.
  blurred = blur_ring(outline.reach, spoke_count / 24)
  fit = List.filled_by(spoke_count, i => outline.reach[i] / blurred[i]).min()
    else panic("there is a spoke")
  rounder = blurred.map(radius => radius * fit)
  radii = List.filled_by(whole((plate_turns + last) * F64(spoke_count)), i => {
    turn = F64(i) / F64(spoke_count) - plate_turns
    progress = opening(turn, last, scale) / opening(last, last, scale)
    spoke = i % spoke_count
    reach = rounder[spoke] + (outline.reach[spoke] - rounder[spoke]) * progress
    over_rim = (beyond_rim - well) * ease(turn / crossing_turns + 0.5)
    well + pitch * turn + over_rim + (reach - beyond_rim - pitch * last) * progress
  })

  plate_end = whole((plate_turns + 0.5) * F64(spoke_count))
  Spiral { center: outline.plate.center, spokes: outline.spokes, radii, plate_end }
}

// Gives the line an unsteady hand. Neighboring turns sway together, and each also strays a little
// on its own, by a share of the room that it has.
pub fn Spiral.wobble(edit self, scale: Scale, edit rng: Rng) {
  sway = Noise(0.55 * scale.page, edit rng)
  tremor = Noise(0.25 * scale.page, edit rng)
  count = @spokes.size
  steady = copy @radii
  for i in @plate_end + count / 2..steady.size {
    point = @spokes[i % count] * steady[i]
    room = max(steady[i] - steady[i - count] - scale.spacing(), 0.0)
    confidence = ease(F64(i - @plate_end - count) / F64(count))
    drift = vec(0.11 * scale.page * F64(i) / F64(count), 0.0)
    swing = min(0.035 * (steady[i] - steady[@plate_end]), 0.018 * scale.page)
    @radii[i] += confidence
      * (swing * sway.at(point) + min(0.16 * room, scale.grain) * tremor.at(point + drift))
  }
}

// The sum of all the widening up to this turn beyond the plate. Each turn adds more than the one
// before, but less than 1. The widening stops during the `last` turn, which tucks the end in.
fn opening(turn: F64, last: F64, scale: Scale) -> F64 {
  thinning_turns = scale.page / scale.grain / 17.5  // By then, the widening is half way.
  tail = max(turn - (last - 0.8), 0.0)
  slowed = turn - tail * tail / 1.6
  if slowed <= 0.0 { 0.0 } else { slowed - thinning_turns * (slowed / thinning_turns).atan() }
}

pub fn Spiral.point(self, i: Int) -> Vec { @center + @spokes[i % @spokes.size] * @radii[i] }

pub fn Spiral.points(self) -> List<Vec> { List.filled_by(@radii.size, i => @point(i)) }

// How much longer a gap is along the spoke than straight across, where the line arrives at index i.
pub fn Spiral.slant(self, i: Int) -> F64 {
  ((@radii[i] - @radii[i - 1]) * F64(@spokes.size) / (tau * @radii[i])).hypot(1.0)
}

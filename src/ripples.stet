// Parts the turns around whatever stands in the dosa's way. Each turn that's pushed aside passes a
// lower and wider bump on to the next.
import math { tau }
import ./geometry { Disc, blur_ring, ease, whole }
import ./outline { Outline }
import ./scale { Scale }
import ./spiral { Spiral }

// Something that the line goes around, with no turn passing between its discs.
pub type Island = List<Disc> where it.size > 0

// `memory` is how much of a bump the next turn keeps, and `softening` is how fast it widens.
table Way | sign: Int | memory: F64 | softening: F64 {
  inward  | -1        | 0.55        | 0.25
  outward | 1         | 0.88        | 0.4
}

// A push smaller than this many spacings isn't worth making.
const negligible = 0.02

// A steep flank needs a wider gap, which makes the next flank steeper. This stops that running
// away.
const steepest = 1.9

// One island's ripples can wash a turn back against another, so all are gone over several times.
// On crowded sheets that may not be enough, which the inspection will find.
const rounds = 6

pub fn ease_around(edit spiral: Spiral, islands: [Island], outline: Outline, scale: Scale) {
  insides = islands.map(island => last_turn_inside(spiral, island, outline, scale))
  for _ in 0..rounds {
    for i, island in islands {
      clear(edit spiral, insides[i] + spiral.spokes.size, :outward, island, scale)
    }

    keep_on_sheets(edit spiral, outline, scale)
    for i, island in islands { clear(edit spiral, insides[i], :inward, island, scale) }
  }
}

// Parts the turns around one island, with no regard for the others or for the edge of the block of
// mats.
pub fn part_around(edit spiral: Spiral, island: Island, outline: Outline, scale: Scale) {
  inside = last_turn_inside(spiral, island, outline, scale)
  clear(edit spiral, inside + spiral.spokes.size, :outward, island, scale)
  clear(edit spiral, inside, :inward, island, scale)
}

// Whether a turn would be pushed well out by the bowl, with a later turn to remember it. On a thin
// dosa, a bowl could otherwise sit between two turns and disturb neither.
pub fn would_ripple(spiral: Spiral, bowl: Disc, outline: Outline, scale: Scale) -> Bool {
  count = spiral.spokes.size
  pushed = last_turn_inside(spiral, [bowl], outline, scale) + count

  // The later turn has to go on for a while past the bowl, and not end beside it.
  pushed + count + count / 24 < spiral.radii.size
    and spiral.radii[pushed] < (bowl.center - spiral.center).length() + 0.5 * bowl.radius
}

// Returns the index at which the line last passes on the plate's side of the island. The turns part
// short of its middle, so that the bump beyond it is larger than the dent before it. They part
// sooner if no more would fit between the island and the plate.
fn last_turn_inside(spiral: Spiral, island: Island, outline: Outline, scale: Scale) -> Int {
  middle = island[0].center.mix(island[island.size - 1].center, 0.5)
  parting = (middle - spiral.center).length() - 0.55 * island[0].radius
  clearing = island.map(disc => disc.distance(spiral.center)).min() else panic("it has a disc")
  count = spiral.spokes.size
  var at = outline.spoke_at(middle)
  while at + count < spiral.radii.size and spiral.radii[at + count] < parting {
    squeezed_turns = F64(at + count - spiral.plate_end) / F64(count)
    if outline.plate.radius + (1.25 * squeezed_turns + 3.8) * scale.spacing() > clearing
        and squeezed_turns > 0.0 {
      break
    }

    at += count
  }

  at
}

// Pushes the turn that passes index `at` off the island.
fn clear(edit spiral: Spiral, at: Int, way: Way, island: Island, scale: Scale) {
  discs = island.map(disc => {
    Disc { center: disc.center - spiral.center, radius: disc.radius + 1.2 * scale.spacing() }
  })

  window = Window.around(spiral, at, discs[0].center.length(), scale)
  need = window.measure(spiral, i => {
    var most = 0.0
    for disc in discs {
      (near, far) = disc.span(spiral.spokes[i % spiral.spokes.size]) else continue
      most = max(most, if way is :outward { far - spiral.radii[i] } else { spiral.radii[i] - near })
    }

    most
  })

  push(edit spiral, window, way, need, scale)
}

fn keep_on_sheets(edit spiral: Spiral, outline: Outline, scale: Scale) {
  count = spiral.spokes.size
  for at in max(spiral.radii.size - count, 0)..spiral.radii.size {
    if spiral.radii[at] - outline.room[at % count] < 0.25 * scale.spacing() { continue }
    window = Window.around(spiral, at, spiral.radii[at], scale)
    need = window.measure(spiral, i => spiral.radii[i] - outline.room[i % count])
    push(edit spiral, window, :inward, need, scale)
  }
}

// A stretch of one turn. `blur` is the number of spokes over which a bump eases in.
data Window { first: Int, size: Int, blur: F64 }

fn Window.around(spiral: Spiral, at: Int, radius: F64, scale: Scale) -> Window {
  spokes_per_mm = F64(spiral.spokes.size) / (tau * radius)
  half = min(whole(1.1 * scale.page * spokes_per_mm), spiral.spokes.size / 2)
  Window { first: at - half, size: 2 * half, blur: 0.06 * scale.page * spokes_per_mm }
}

// Asks how far each point has to move. It's never less than 0, and is 0 beyond the line's ends.
fn Window.measure(self, spiral: Spiral, need: fn(Int) -> F64) -> List<F64> {
  List.filled_by(@size, offset => {
    if 0 <= @first + offset < spiral.radii.size { max(need(@first + offset), 0.0) } else { 0.0 }
  })
}

// Moves a stretch of one turn by at least `need`, and then the turns beyond it, until the bump has
// died away. The turns on the plate never move.
fn push(edit spiral: Spiral, start: Window, way: Way, need: [F64], scale: Scale) {
  stride = way.sign * spiral.spokes.size
  sign = F64(way.sign)
  var window = start, bump = cover(need, whole(start.blur), scale)
  while bump.any(height => height > negligible * scale.spacing()) {
    if window.first >= spiral.radii.size or window.first + window.size <= spiral.plate_end {
      return
    }

    for i in max(window.first, spiral.plate_end)..min(
      window.first + window.size,
      spiral.radii.size,
    ) {
      freedom = ease(8.0 * F64(i - spiral.plate_end) / F64(spiral.spokes.size))
      spiral.radii[i] += sign * freedom * bump[i - window.first]
        * fade(i - window.first, window.size)
    }

    window.first += stride
    remembered =
      blur_ring(bump, whole(way.softening * window.blur)).map(height => height * way.memory)
    crowding = window.measure(spiral, i => {
      if not 1 <= i - stride < spiral.radii.size { return 0.0 }
      gap = sign * (spiral.radii[i] - spiral.radii[i - stride])
      scale.spacing() * min(spiral.slant(i - stride), steepest) - gap - remembered[i - window.first]
    })

    bump = cover(crowding, whole(window.blur), scale)
    for offset, edit height in bump { height += remembered[offset] }
  }
}

// Goes smoothly to 0 at both ends of a window, so that a wide bump leaves no step there.
fn fade(offset: Int, size: Int) -> F64 {
  ease(F64(min(offset, size - 1 - offset)) / (0.15 * F64(size)))
}

// Returns a smooth bump that's about as high as `need` everywhere, or higher.
fn cover(need: [F64], blur: Int, scale: Scale) -> List<F64> {
  var bump = List.filled(need.size, 0.0)
  for _ in 0..8 {
    lacking = List.filled_by(need.size, i => max(need[i] - bump[i], 0.0))
    worst = lacking.find_max_by(height => height) else break
    if lacking[worst] <= negligible * scale.spacing() { break }
    smooth = blur_ring(lacking, blur)
    peak = smooth.max() else panic("it isn't empty")
    for i, edit height in bump { height += smooth[i] * lacking[worst] / peak }
  }

  bump
}

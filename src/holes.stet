// Judges whether a ring is still open once it's inked, or only makes a blot.
import ./clearance { Trail }
import ./geometry { Dot, Rect }
import ./steps
import ./winding

// A round spot, a quarter of a nib across, is inside the ring and gets none of its ink.
pub spec fn has_hole(ring: [Dot], nib: Int) -> Bool {
  any center: Dot { is_hole(center, ring, nib) }
}

pub spec fn is_hole(center: Dot, ring: [Dot], nib: Int) -> Bool {
  winding.encircles(ring, center)
    and every i in 0..ring.size - 1 { steps.leaves_spot_bare(ring[i], ring[i + 1], center, nib) }
}

// The places that are tried for a hole, to each nib's width. One that's barely large enough can
// fall between them.
const tries_per_nib = 16

pub fn is_open(ring: [Dot], nib: Size) -> Bool {
  require ring.size > 0
  claim if result { has_hole(ring, nib) }

  Rect { left, top, right, bottom } = Trail(ring).box
  if fits_hole(Dot { x: (left + right) / 2, y: (top + bottom) / 2 }, ring, nib) { return true }

  // A dented ring may have its hole to one side.
  stride = max(nib / tries_per_nib, 1)
  for x in left..right by stride {
    for y in top..bottom by stride {
      if fits_hole(Dot { x, y }, ring, nib) { return true }
    }
  }

  false
}

fn fits_hole(center: Dot, ring: [Dot], nib: Size) -> Bool {
  require ring.size > 0
  claim if result { is_hole(center, ring, nib) }

  for i in 0..ring.size - 1 {
    if not steps.misses_spot(ring[i], ring[i + 1], center, nib) { return false }
  }

  winding.goes_once_around(ring, center)
}

// Pores are the little rings that bubbles leave between the outer turns, where the batter is thin.
// Together they make the lace.
import math { tau }
import random { Rng }
import ./geometry { Disc, Rect, Vec, blur_ring, heading, resample, whole }
import ./outline { Outline }
import ./scale { Scale }
import ./spiral { Spiral }

// A place between two turns where a bubble might form. `along` is the way that the turns run there,
// and `size` is the largest radius that the bubble would like.
pub data Site { center: Vec, along: Vec, size: F64, outness: F64 }

const sides = 28

// These are in grains.
const least_radius = 0.95
const most_radius = 4.4

// Pores are first scattered this many grains apart at the edge, and more thinly further in. If that
// isn't ink enough, they're packed closer.
const scatters = [7.0, 5.0, 3.2]

// A bubble is up to this many times as long as it's wide, from being dragged by the ladle.
const drag = 1.45

// Returns the sites in the order that they should be used, which is roughly from the edge inward.
pub fn sites(spiral: Spiral, outline: Outline, scale: Scale, edit rng: Rng) -> List<Site> {
  var ranked = List<(F64, Site)>(), walked = 0.0
  for i in spiral.plate_end + 1..spiral.radii.size - spiral.spokes.size {
    step = spiral.point(i) - spiral.point(i - 1)
    walked += step.length()
    if walked < scale.grain { continue }
    walked = 0.0

    inner = spiral.point(i)
    outer = spiral.point(i + spiral.spokes.size)
    leeway = max(1.0 - 10.0 * scale.grain / (outer - inner).length(), 0.0)
    center = inner.mix(outer, 0.5 + leeway * (rng.float() - 0.5))
    outness = outline.outness(center, scale)
    if outness == 0.0 { continue }

    size = least_radius
      + (most_radius - least_radius) * (0.3 + 0.7 * outness) * (0.15 + 0.85 * rng.float())
    site = Site { center, along: step.normalize_or_zero(), size: size * scale.grain, outness }

    // A few sites jump well ahead of their turn, so that the lace has no hard inner edge.
    ranked.push((-outness - 0.5 * rng.float().powi(12), site))
  }

  ranked.sort_by(((rank, _)) => rank)
  ranked.map(((_, site)) => site)
}

// Adds pores to a sheet until they come to `wanted` millimeters of ink, or there's no more room.
// `taken` has the points of the line that are on the sheet or near it.
pub fn bubble(
  wanted: F64,
  sheet: Rect,
  sites: [Site],
  taken: [Vec],
  standing: [Disc],
  scale: Scale,
) -> List<List<Vec>> {
  var pores = List<List<Vec>>(), ink = 0.0
  var inked = InkMap { cell: (most_radius * drag + 2.0) * scale.grain, points: Map() }
  inked.add(taken)
  on_sheet = sites.filter(site => sheet.depth(site.center) > 0.0)
  var centers = List<Vec>()
  for scatter in scatters {
    for site in on_sheet {
      if ink >= wanted { return pores }
      distance = scatter * scale.grain * (1.0 + 1.5 * (1.0 - site.outness))
      if centers.any(center => (center - site.center).length_squared() < distance * distance) {
        continue
      }

      var room = sheet.depth(site.center) - scale.spacing() / 2.0
      for disc in standing {
        room = min(room, disc.distance(site.center) - scale.spacing())
      }

      pore = blow(site, room, inked, scale) else continue
      inked.add(pore)
      centers.push(site.center)
      ink += scale.step() * (F64(pore.size) - 1.5)
      pores.push(pore)
    }
  }

  pores
}

// Swells a bubble until it's as large as it likes, or presses on its neighbors. It returns a closed
// ring, or none if the pen would only make a blot.
fn blow(site: Site, room: F64, inked: InkMap, scale: Scale) -> List<Vec>? {
  least = least_radius * scale.grain
  if room < least { return none }
  walls = inked.near(site.center)
    .map(point => Disc { center: point - site.center, radius: scale.spacing() })
  if walls.any(wall => wall.center.length_squared() < (wall.radius + least).powi(2)) { return none }

  spokes = List.filled_by(sides, i => heading(tau * F64(i) / F64(sides)))
  limits = spokes.map(spoke => {
    var limit = min(room, site.size / (spoke.dot(site.along) / drag).hypot(spoke.cross(site.along)))
    for wall in walls { limit = min(limit, wall.span(spoke)?.0 else limit) }
    limit
  })

  var radii = copy limits
  for _ in 0..3 {
    radii = blur_ring(List.filled_by(sides, i => min(radii[i], limits[i])), 1)
  }

  fit = List.filled_by(sides, i => limits[i] / radii[i]).min() else panic("it has sides")
  ring = List.filled_by(sides + 1, i => site.center + spokes[i % sides] * (fit * radii[i % sides]))
  resample(ring, scale.step()) + [ring[0]]
}

// Finds the ink that's within `cell` of a place, without looking at the rest.
data InkMap { cell: F64, points: Map<(Int, Int), List<Vec>> }

fn InkMap.key(self, point: Vec) -> (Int, Int) { (whole(point.x / @cell), whole(point.y / @cell)) }

fn InkMap.add(edit self, points: [Vec]) {
  for point in points { @points.get_or_insert(@key(point), []).push(point) }
}

fn InkMap.near(self, place: Vec) -> List<Vec> {
  (column, row) = @key(place)
  var found = List<Vec>()
  for i in 0..9 {
    in_cell = @points.get((column + i % 3 - 1, row + i / 3 - 1)) else continue
    for point in in_cell {
      if (point - place).length_squared() < @cell * @cell { found.push(point) }
    }
  }

  found
}

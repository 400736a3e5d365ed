// The one modest plate.
import ./geometry { Disc, Dot, Vec, to_mm, vec }
import ./scale { Scale }
import ./seating { Seating }
import ./sketch { Sketch }
import ./svg { Stroke, inked }

// The plate stands against an edge of the host's sheet, as near as it can to the middle of the
// block of mats. That shares out the closest turns, and leaves the host some room for dishes.
pub fn place(seating: Seating, scale: Scale) -> Disc {
  host = seating.sheets[0].rect
  sheet_area = to_mm(host.width()) * to_mm(host.height())
  modest = min(0.14 * scale.page, 0.07 * (sheet_area * F64(seating.sheets.size)).sqrt())
  radius = max(modest, 7.0 * scale.grain)  // That has room for the rim and one turn.
  middle = seating.middle()
  if seating.sheets.size == 1 { return Disc { center: middle, radius } }

  inset = radius + 1.5 * scale.spacing()
  low = vec(to_mm(host.left) + inset, to_mm(host.top) + inset)
  high = vec(to_mm(host.right) - inset, to_mm(host.bottom) - inset)
  near = middle.max(low).min(high)
  choices = [vec(near.x, low.y), vec(near.x, high.y), vec(low.x, near.y), vec(high.x, near.y)]
  center =
    choices.min_by(choice => (choice - middle).length().round()) else panic("there is a choice")
  Disc { center, radius }
}

// The spiral keeps off the rim, between these two radii, except for one stroke across it.
pub fn bare_band(plate: Disc, scale: Scale) -> (F64, F64) {
  (plate.radius - scale.rim_width() - scale.spacing(), plate.radius + 1.15 * scale.spacing())
}

// Draws the two circles of the rim, and lifts the pen where the batter runs over them.
pub fn draw(plate: Disc, line: [Dot], scale: Scale) -> List<Stroke> {
  batter = line.map(dot => dot.vec()).filter(point => plate.distance(point) < scale.spacing())
  var arcs = Sketch()
  for radius in [plate.radius, plate.radius - scale.rim_width()] {
    var arc = List<Vec>()
    for offset in sketch.sweep(_ => radius) {
      point = plate.center + offset
      if batter.all(other => (other - point).length() >= 1.2 * scale.grain) {
        arc.push(point)
      } else {
        arcs.push(replace(edit arc, []))
      }
    }

    arcs.push(arc)
  }

  inked(:steel, arcs.filter(arc => arc.size >= 2))
}

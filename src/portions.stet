// Makes up each guest's share with pores. Those who sit far from the plate get fewer turns of the
// line, and so more of the lace.
import ./dosa { Pore }
import ./geometry { Disc, Dot, Rect, Vec }
import ./pores { Site }
import ./scale { Scale }

// Everyone is topped up to this part of the most line that anyone has. It's a little short, since
// fewer pores make a quieter placemat.
const top_up = 0.98

// Even the guest with the most line gets this much more in pores.
const least_lace = 0.04

// `line` has its points a step apart. A sheet that runs out of room gets what fits.
pub fn share_out(
  line: [Vec],
  sites: [Site],
  sheets: [Rect],
  standing: [Disc],
  scale: Scale,
) -> List<Pore> {
  inks = sheets.map(sheet => scale.step() * F64(line.count(point => sheet.depth(point) >= 0.0)))
  most = inks.max() else panic("there is a sheet")
  var made = List<Pore>()
  for seat, sheet in sheets {
    wanted = max(top_up * most - inks[seat], least_lace * inks[seat])
    taken = line.filter(point => sheet.depth(point) > -scale.spacing())
    nearby = standing.filter(disc => sheet.depth(disc.center) > -disc.radius - scale.spacing())
    for ring in pores.bubble(wanted, sheet, sites, taken, nearby, scale) {
      var dots = ring.map(point => Dot.nearest(point))
      dots.dedup()  // The step that closes a ring can round to nothing.
      made.push(Pore { sheet: seat, dots })
    }
  }

  made
}

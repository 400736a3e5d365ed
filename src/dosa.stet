// A dosa that has passed inspection.
import ./clearance { Trail, are_apart }
import ./detours
import ./geometry { Circle, Dot, Length, Rect, distance_squared, to_mm }
import ./holes
import ./ink
import ./joins { Piece }
import ./steps
import ./winding

// A ring of the lace, which stands alone between two turns of the line.
pub data Pore { sheet: Size, dots: List<Dot> }

// The width that a dosa is inspected for, from a tenth of a millimeter.
pub type NibInDots = Length where it >= 10

// What a dosa is judged against. Lengths are in dots. The circles of `keep_out` cover the names and
// the dishes, and the batter keeps its distance from their edges. It has to go around `bowls`.
pub data Terms {
  sheets: List<Rect>,
  nib: NibInDots,
  keep_out: List<Circle>,
  bowls: List<Circle>,
  plate: Circle,
}

// The least distance between the dots of two strokes.
pub fn Terms.gap(self) -> Size { steps.gap_for(@nib) }

pub type Dosa {
  pub readonly line: List<Dot>,
  pub readonly pieces: List<Piece>,
  pub readonly pores: List<Pore>,
  pub readonly terms: Terms,
  pub readonly inks: List<Int>,  // Each sheet's share.
}
  claim joins.is_unbroken(@pieces, @line.size)
  claim every piece in @pieces { joins.lies_on_its_sheet(piece, @line, @terms.sheets) }
  claim clearance.never_crosses(@line) and clearance.has_room(@line, @terms.gap())
  claim clearance.has_short_steps(@line, @terms.nib)
  claim every pore in @pores { clearance.has_short_steps(pore.dots, @terms.nib) }
  claim every pore in @pores { clearance.is_simple_ring(pore.dots) }
  claim every pore in @pores { holes.has_hole(pore.dots, @terms.nib) }
  claim pores_have_room(@pores, @line, @terms)
  claim keeps_out(@line, @pores, @terms)
  claim every bowl in @terms.bowls { detours.skirts(@line, @terms.plate.center, bowl, @terms.nib) }
  claim @line.size > 0 and is_in_the_middle(@line[0], @terms.plate)
  claim winding.winds_around(@line, @terms.plate.center)
  claim winding.opens_outward(@line, @terms.plate.center)
  claim dwarfs_its_plate(@line, @terms)
  claim @inks.size == @terms.sheets.size
  claim every sheet, share in @inks { share == share_of(sheet, @line, @pieces, @pores) }
  claim every mine in @inks, yours in @inks { mine > 0 and 10 * yours <= 11 * mine }
  claim every sheet, share in @inks { 10 * ink.in_pieces(sheet, @line, @pieces) >= share }

pub type Flaw =
  | off_the_sheets
  | crowded
  | in_a_dish
  | too_modest
  | unfair
  | all_lace
  | coarse
  | tangled
  | blotted
  | off_the_plate
  | not_a_spiral
  | missed_a_bowl

// The length of the line and the pores on one sheet, in hundredths of a dot.
pub spec fn share_of(sheet: Int, line: [Dot], pieces: [Piece], pores: [Pore]) -> Int {
  ink.in_pieces(sheet, line, pieces)
    + pores.sum(pore => if pore.sheet == sheet { ink.in_stroke(pore.dots) } else { 0 })
}

pub spec fn pores_have_room(pores: [Pore], line: [Dot], terms: Terms) -> Bool {
  every i, pore in pores {
    pore.sheet < terms.sheets.size
      and (every dot in pore.dots { terms.sheets[pore.sheet].has(dot) })
      and are_apart(pore.dots, line, terms.gap())
      and every j in 0..i { are_apart(pores[j].dots, pore.dots, terms.gap()) }
  }
}

pub spec fn keeps_out(line: [Dot], pores: [Pore], terms: Terms) -> Bool {
  every place in terms.keep_out {
    are_apart([place.center], line, place.radius + terms.gap()) and every pore in pores {
      are_apart([place.center], pore.dots, place.radius + terms.gap())
    }
  }
}

pub spec fn is_in_the_middle(dot: Dot, plate: Circle) -> Bool {
  4 * distance_squared(dot, plate.center) <= plate.radius * plate.radius
}

// The plate's width includes the stroke of its rim.
pub spec fn dwarfs_its_plate(line: [Dot], terms: Terms) -> Bool {
  any a in line, b in line {
    max(a.x - b.x, a.y - b.y) >= 5 * (2 * terms.plate.radius + terms.nib)
  }
}

pub fn inspect(line: [Dot], pores: [Pore], terms: Terms) -> Dosa {
  require line.size >= 2
  claim if succeeds {
    result.line == line and result.pores == pores and result.terms == terms
  }

  pieces = joins.cut(line, terms.sheets) else fail Flaw.off_the_sheets
  inks = List.filled_by(terms.sheets.size, sheet => measure_share(sheet, line, pieces, pores))
  if not is_fair(inks) { fail Flaw.unfair }
  if not reaches_everyone(line, pieces, inks) { fail Flaw.all_lace }
  if not spans(line, 5 * (2 * terms.plate.radius + terms.nib)) { fail Flaw.too_modest }
  if not stays_out(line, pores, terms) { fail Flaw.in_a_dish }
  if not clearance.is_clear(line, terms.gap()) { fail Flaw.crowded }
  if not pores_fit(pores, line, terms) { fail Flaw.crowded }
  if not clearance.is_finely_stepped(line, terms.nib) { fail Flaw.coarse }
  if not pores.all(pore => clearance.is_finely_stepped(pore.dots, terms.nib)) { fail Flaw.coarse }
  if not pores.all(pore => clearance.is_clear_ring(pore.dots)) { fail Flaw.tangled }
  if not pores.all(pore => holes.is_open(pore.dots, terms.nib)) { fail Flaw.blotted }
  Circle { center, radius } = terms.plate
  if 4 * line[0].squared_distance_to(center) > radius * radius { fail Flaw.off_the_plate }
  if not winding.is_spiral(line, center) { fail Flaw.not_a_spiral }
  if not terms.bowls.all(bowl => detours.goes_around(line, center, bowl, terms.nib)) {
    fail Flaw.missed_a_bowl
  }

  Dosa { line: copy line, pieces, pores: copy pores, terms, inks }
}

fn measure_share(sheet: Int, line: [Dot], pieces: [Piece], pores: [Pore]) -> Int {
  claim result == share_of(sheet, line, pieces, pores)

  var total = ink.measure_pieces(sheet, line, pieces)
  for pore in pores {
    if pore.sheet == sheet { total += ink.measure(pore.dots, 0, pore.dots.size - 1) }
  }

  total
}

pub fn Dosa.meters_on(self, sheet: Int) -> F64 { to_mm(@inks[sheet]) / 100.0 / 1000.0 }

fn is_fair(inks: [Int]) -> Bool {
  least = inks.min() else return true
  least > 0 and inks.all(share => 10 * share <= 11 * least)
}

// Pores can top up a share, but at least a tenth of it has to be the line itself.
fn reaches_everyone(line: [Dot], pieces: [Piece], inks: [Int]) -> Bool {
  claim result == every sheet, share in inks { 10 * ink.in_pieces(sheet, line, pieces) >= share }

  for sheet, share in inks {
    if 10 * ink.measure_pieces(sheet, line, pieces) < share { return false }
  }

  true
}

fn spans(line: [Dot], width: Int) -> Bool {
  left = line.min_by(dot => dot.x) else return false
  top = line.min_by(dot => dot.y) else return false
  line.any(dot => dot.x - left.x >= width or dot.y - top.y >= width)
}

fn stays_out(line: [Dot], pores: [Pore], terms: Terms) -> Bool {
  claim result == keeps_out(line, pores, terms)

  spiral = Trail(line)
  rings = pores.map(pore => Trail(pore.dots))
  terms.keep_out.all(place => {
    center = Trail([place.center])
    center.avoids(spiral, place.radius + terms.gap())
      and rings.all(ring => center.avoids(ring, place.radius + terms.gap()))
  })
}

fn pores_fit(pores: [Pore], line: [Dot], terms: Terms) -> Bool {
  claim result == pores_have_room(pores, line, terms)

  spiral = Trail(line)
  rings = pores.map(pore => Trail(pore.dots))
  for i, pore in pores {
    sheet = terms.sheets.get(pore.sheet) else return false
    if not pore.dots.all(dot => sheet.has(dot)) { return false }
    if not rings[i].avoids(spiral, terms.gap()) { return false }
    if not rings[..i].all(ring => ring.avoids(rings[i], terms.gap())) { return false }
  }

  true
}

// The sizes of things, in millimeters. Dishes go by the paper, and the line goes by the pens.
import ./geometry { to_dots, to_mm }
import ./paper { Paper }

// `widest_pen` is the widest of --nib and the pens in --pens. `grain` is the width that the line is
// spaced for. It's more than `widest_pen` only if that's very fine, so that the work per sheet is
// bounded. `page` is the paper's short edge, or a little less if it's squarer than A4.
pub data Scale { widest_pen: F64, grain: F64, page: F64 }

pub fn Scale.new(paper: Paper, widest_pen: F64) -> Scale {
  short = to_mm(paper.short)
  page = min(short, (short * to_mm(paper.long) / 1.414).sqrt())
  Scale { widest_pen, grain: max(widest_pen, page / 200.0), page }
}

// The distance between two dots along the line.
pub fn Scale.step(self) -> F64 { 0.4 * @grain }

// The closest that two lines are designed to come, from the middle of one to that of the other.
pub fn Scale.spacing(self) -> F64 { 1.8 * @grain }

// The nib that the line is inspected for, in dots. It's never finer than the widest pen.
pub fn Scale.inspected_nib(self) -> Int {
  rounded = to_dots(@grain)
  if F64(rounded) >= 100.0 * @widest_pen { rounded } else { rounded + 1 }
}

// The farthest that the lace swings to each side of a turn.
pub fn Scale.lace_width(self) -> F64 { 2.0 * @grain }

// The distance from the edge of the block of mats to the last turn, before that is frilled.
pub fn Scale.margin(self) -> F64 { 0.03 * @page + @lace_width() }

pub fn Scale.rim_width(self) -> F64 { max(2.1 * @grain, 0.02 * @page) }

pub fn Scale.bowl_radius(self) -> F64 { 0.09 * @page }

type Microns = Int where 100 <= it <= 1_000_000

test "the line is never inspected for a finer nib than it's drawn with" (
  size: Paper,
  nib: Microns,
) {
  expect 10 * Scale(size, F64(nib) / 1000.0).inspected_nib() >= nib
}

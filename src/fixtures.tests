// What several modules' tests start from.
import ./outline { Outline }
import ./paper
import ./plate
import ./scale { Scale }
import ./seating
import ./spiral { Spiral }

pub const on_a4 = Scale(paper.a4, 2.0)

pub fn bare_outline(count: seating.GuestCount) -> Outline {
  layout = seating.options(count, paper.a4)[0]
  Outline(layout, plate.place(layout, on_a4), [], [], 1.0, on_a4) else panic("there is room on A4")
}

pub fn plain_spiral(outline: Outline) -> Spiral {
  Spiral(outline, on_a4, 3.0) else panic("there is room on A4")
}

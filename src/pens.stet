// The six pens, and how wide each one is.

pub table Pen | color: Str {
  cream       | "#efcb80"
  golden      | "#dfa040"
  crisp       | "#b56a26"
  coffee      | "#4d2c17"
  steel       | "#8495a3"
  chutney     | "#62993f"
}

pub type Nib = F64 where 0.1 <= it <= 1000.0, "must be from 0.1 to 1000 millimeters"

pub data Entry { pen: Pen, width: Nib }

// A pen that isn't named has the width of `nib`.
pub data Pens { nib: Nib, named: List<Entry> = [] }

pub fn Pens.width(self, pen: Pen) -> Nib {
  @named.first_where(entry => entry.pen == pen)?.width else @nib
}

// Fits the rows of mats on a real table.
import ./geometry { Rect, lies_within, to_mm }
import ./paper { Edge, Paper }
import ./rows { Rows }
import ./seating { GuestCount }

// As with paper, half of an edge is a whole number of dots, so the mats can be centered exactly.
pub data Tabletop { short: Edge, long: Edge } where short <= long, short % 10 == 0, long % 10 == 0

pub Tabletop is Shown {
  fn text(self) -> Text { "{to_mm(@long)}x{to_mm(@short)}" }
}

pub Tabletop is FromText {
  misfit = "must be millimeters such as 1800x900"

  fn read(text: Str) -> Tabletop? {
    (short, long) = try paper.read_edges(text)
    Tabletop { short, long }
  }
}

// Rows that fit the table, and the tabletop's edge around them.
pub type Plan { pub readonly rows: Rows, pub readonly edge: Rect }
  claim lies_within(@rows.bounds(), @edge)

// `needed` has the bounds of each layout that the party was allowed.
pub data TooSmall { needed: List<Rect> }

spec fn fits(mats: Rect, top: Tabletop) -> Bool {
  width = mats.right - mats.left
  height = mats.bottom - mats.top
  min(width, height) <= top.short and max(width, height) <= top.long
}

// The edge has the tabletop's size, and the mats have the same room on opposite sides.
spec fn is_centered(mats: Rect, edge: Rect, top: Tabletop) -> Bool {
  width = edge.right - edge.left
  height = edge.bottom - edge.top
  min(width, height) == top.short
    and max(width, height) == top.long
    and mats.left - edge.left == edge.right - mats.right
    and mats.top - edge.top == edge.bottom - mats.bottom
}

// Chooses the first layout that fits. The table's longer side runs along the rows if it can.
pub fn Tabletop.plan(self, count: GuestCount, paper: Paper) -> Plan {
  claim fails == rows.allowed(count, paper).all(layout => not fits(layout.bounds(), self))
  claim if succeeds {
    result.rows.count == count
      and result.rows.paper == paper
      and is_centered(result.rows.bounds(), result.edge, self)
  }

  layouts = rows.allowed(count, paper)
  for layout in layouts {
    mats = layout.bounds()
    if (around(mats, @long, @short) else around(mats, @short, @long)) is some(edge) {
      return Plan { rows: layout, edge }
    }
  }

  fail TooSmall { needed: layouts.map(layout => layout.bounds()) }
}

// Centers a rectangle of this size on the mats, or returns none if they would stick out.
fn around(mats: Rect, width: Int, height: Int) -> Rect? {
  if mats.width() > width or mats.height() > height { return none }
  Rect.at(
    mats.left - (width - mats.width()) / 2,
    mats.top - (height - mats.height()) / 2,
    width,
    height,
  )
}

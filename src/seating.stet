// Lays the placemats edge to edge, in centered rows, and seats a guest at each. Together they're
// "the block", which may lie well inside a real table.
import math { tau }
import ./geometry { Dot, Rect, Vec, bearing, vec }
import ./paper { Paper }

pub type GuestCount = Int where it >= 1

// The edge of a sheet at which its guest sits. North is the top of the table.
pub table Side | x: Int | y: Int {
  south        | 0      | 1
  north        | 0      | -1
  west         | -1     | 0
  east         | 1      | 0
}

// `is_outer` says that the guest's edge of the sheet is also the edge of the block.
pub data Sheet { rect: Rect, side: Side, is_outer: Bool }

// The first sheet is the host's, in the middle of the block. The others follow clockwise.
pub data Seating { sheets: List<Sheet> }

// The size of each sheet in a row.
data Row { width: Int, height: Int }

// Returns the ways to lay the sheets, best first.
pub fn options(count: GuestCount, paper: Paper) -> List<Seating> {
  var seatings = List<Seating>()
  landscape = Row { width: paper.long, height: paper.short }
  portrait = Row { width: paper.short, height: paper.long }
  for row_count in 1..=min(count, 2 * count.isqrt() + 1) {
    // Turning some rows can even out their lengths, as three portraits nearly match two landscapes.
    for turned in 0..=row_count {
      rows = List.filled(turned, portrait) + List.filled(row_count - turned, landscape)
      seatings.push(seat_guests(lay_rows(count, rows)))
    }
  }

  // A layout and the same one turned sideways tie, and the one with fewer rows stays.
  seatings.sort_by(seating => seating.awkwardness())
  seatings.dedup_by(seating => seating.awkwardness())
  seatings
}

// A good block is compact, has few notches in its edge, and leaves nobody sitting in the middle.
fn Seating.awkwardness(self) -> F64 {
  middle = @middle()
  bounds = @bounds()
  spread = @sheets.sum(sheet => (sheet.rect.center() - middle).length_squared()).round()
  area = F64(bounds.width()) * F64(bounds.height())
  spread * area * area * if @sheets.all(sheet => sheet.is_outer) { 1.0 } else { 1.25 }
}

// Gives every row a sheet, and adds each of the rest where it keeps the rows most even. The longest
// rows then go in the middle, so that the block has no waist.
fn lay_rows(count: Int, rows: [Row]) -> List<Rect> {
  var counted = rows.map(row => (row, 1))
  for _ in rows.size..count {
    shortest =
      counted.find_min_by(((row, size)) => (2 * size + 1) * row.width) else panic("there is a row")
    counted[shortest].1 += 1
  }

  var stacked = List<(Row, Int)>()
  for i, entry in counted.sorted_by(((row, size)) => -size * row.width) {
    stacked.insert(if i % 2 == 0 { i } else { 0 }, entry)
  }

  var rects = List<Rect>(), top = 0
  for (row, size) in stacked {
    for column in 0..size {
      left = (2 * column - size) * (row.width / 2)
      rects.push(Rect { left, top, right: left + row.width, bottom: top + row.height })
    }

    top += row.height
  }

  rects
}

fn middle_of(rects: [Rect]) -> Vec {
  var total = vec(0.0, 0.0)
  for rect in rects { total += rect.center() }
  total / F64(rects.size)
}

fn seat_guests(rects: [Rect]) -> Seating {
  middle = middle_of(rects)
  host = rects.min_by(rect => {
    (not rect.has(Dot.nearest(middle)), (rect.center() - middle).length().round(), -rect.top)
  }) else panic("there is a sheet")

  bearing_of_host = bearing(host.center() - middle)
  in_order = rects.sorted_by(rect => {
    (rect != host, (bearing(rect.center() - middle) - bearing_of_host).floor_mod(tau))
  })

  Seating { sheets: in_order.map(rect => seat_guest(rect, rects, middle)) }
}

// A guest sits at a free edge if there is one, and a long one for choice. Otherwise they face the
// middle as nearly as possible.
fn seat_guest(rect: Rect, rects: [Rect], middle: Vec) -> Sheet {
  outward = rect.center() - middle
  side = Side.all.min_by(side => {
    is_long = (side.x == 0) == (rect.width() >= rect.height())
    rank = if not is_free(rect, side, rects) { 2 } else if is_long { 0 } else { 1 }
    (rank, -outward.dot(vec(F64(side.x), F64(side.y))).round())
  }) else panic("there is a side")

  Sheet { rect, side, is_outer: is_free(rect, side, rects) }
}

fn is_free(rect: Rect, side: Side, rects: [Rect]) -> Bool {
  nudged = Rect {
    left: rect.left + side.x,
    top: rect.top + side.y,
    right: rect.right + side.x,
    bottom: rect.bottom + side.y,
  }

  not rects.any(other => other != rect and overlaps(nudged, other))
}

pub fn overlaps(a: Rect, b: Rect) -> Bool {
  a.left < b.right and b.left < a.right and a.top < b.bottom and b.top < a.bottom
}

pub fn Seating.middle(self) -> Vec { middle_of(@sheets.map(sheet => sheet.rect)) }

pub fn Seating.seats_outward_from(self, point: Vec) -> List<Int> {
  List
    .filled_by(@sheets.size, seat => seat)
    .sorted_by(seat => (@sheets[seat].rect.center() - point).length())
}

pub fn Seating.row_count(self) -> Int { Set.of(@sheets.map(sheet => sheet.rect.top)).size }

pub fn Seating.bounds(self) -> Rect {
  var bounds = @sheets[0].rect
  for sheet in @sheets {
    bounds = Rect {
      left: min(bounds.left, sheet.rect.left),
      top: min(bounds.top, sheet.rect.top),
      right: max(bounds.right, sheet.rect.right),
      bottom: max(bounds.bottom, sheet.rect.bottom),
    }
  }

  bounds
}

// A sheet's page is the sheet as its guest sees it, with (0, 0) at the far left corner.
pub fn Sheet.page(self) -> Rect {
  width = @rect.width()
  height = @rect.height()
  match @side {
    :south | :north => Rect { left: 0, top: 0, right: width, bottom: height }
    :west | :east => Rect { left: 0, top: 0, right: height, bottom: width }
  }
}

pub fn Sheet.to_page(self, dot: Dot) -> Dot {
  claim @page().has(result) == @rect.has(dot)
  claim @to_table(result) == dot

  // Down the page is toward the guest, and across it is to their right, so it's never mirrored.
  spec corner = @to_table(Dot { x: 0, y: 0 })
  claim result.y == (dot.x - corner.x) * @side.x + (dot.y - corner.y) * @side.y
  claim result.x == (dot.x - corner.x) * @side.y - (dot.y - corner.y) * @side.x

  match @side {
    :south => Dot { x: dot.x - @rect.left, y: dot.y - @rect.top }
    :north => Dot { x: @rect.right - dot.x, y: @rect.bottom - dot.y }
    :west => Dot { x: dot.y - @rect.top, y: @rect.right - dot.x }
    :east => Dot { x: @rect.bottom - dot.y, y: dot.x - @rect.left }
  }
}

pub fn Sheet.to_table(self, dot: Dot) -> Dot {
  match @side {
    :south => Dot { x: @rect.left + dot.x, y: @rect.top + dot.y }
    :north => Dot { x: @rect.right - dot.x, y: @rect.bottom - dot.y }
    :west => Dot { x: @rect.right - dot.y, y: @rect.top + dot.x }
    :east => Dot { x: @rect.left + dot.y, y: @rect.bottom - dot.x }
  }
}

// Lays the placemats edge to edge, in centered rows, and seats a guest at each.
import math { tau }
import ./geometry { Dot, Rect, Vec, bearing, vec }
import ./paper { Paper }

pub type GuestCount = Int where it >= 1

// The edge of a sheet at which its guest sits. North is the top of the table.
pub table Side | x: Int | y: Int {
  south        | 0      | 1
  north        | 0      | -1
  west         | -1     | 0
  east         | 1      | 0
}

// `is_outer` says that the guest's edge of the sheet is also the edge of the table.
pub data Sheet { rect: Rect, side: Side, is_outer: Bool }

// The first sheet is the host's, in the middle of the table. The others follow clockwise.
pub data Seating { sheets: List<Sheet> }

// The size of each sheet in a row.
data Row { width: Int, height: Int }

// Returns the ways to lay the table, best first.
pub fn options(count: GuestCount, paper: Paper) -> List<Seating> {
  var seatings = List<Seating>()
  landscape = Row { width: paper.long, height: paper.short }
  portrait = Row { width: paper.short, height: paper.long }
  for row_count in 1..=min(count, 2 * count.isqrt() + 1) {
    for usual in [landscape, portrait] {
      // Turning the middle row can even out the rows, as three portraits match two landscapes.
      for middle in [landscape, portrait] {
        rows = List.filled_by(row_count, row => if row == row_count / 2 { middle } else { usual })
        seatings.push(seat_guests(lay_rows(count, rows)))
      }
    }
  }

  // A layout and the same one turned sideways tie, and the one with fewer rows stays.
  seatings.sort_by(seating => seating.awkwardness())
  seatings.dedup_by(seating => seating.awkwardness())
  seatings
}

// A good table is compact, has few notches in its edge, and leaves nobody sitting in the middle.
fn Seating.awkwardness(self) -> F64 {
  middle = @middle()
  bounds = @bounds()
  spread = @sheets.sum(sheet => (sheet.rect.center() - middle).length_squared()).round()
  area = F64(bounds.right - bounds.left) * F64(bounds.bottom - bounds.top)
  spread * area * if @sheets.all(sheet => sheet.is_outer) { 1.0 } else { 1.25 }
}

// Gives every row a sheet, and then adds each of the rest where it's nearest to the middle.
fn lay_rows(count: Int, rows: [Row]) -> List<Rect> {
  tops = List.filled_by(rows.size + 1, i => rows[..i].sum(row => row.height))
  var sizes = List.filled(rows.size, 1)
  for _ in rows.size..count {
    distances = List.filled_by(rows.size, i => {
      F64(sizes[i] * rows[i].width).hypot(F64(tops[i] + tops[i + 1] - tops[rows.size]))
    })

    nearest = distances.find_min_by(distance => distance) else panic("there is a row")
    sizes[nearest] += 1
  }

  var rects = List<Rect>()
  for i, row in rows {
    for column in 0..sizes[i] {
      left = (2 * column - sizes[i]) * (row.width / 2)
      rects.push(Rect { left, top: tops[i], right: left + row.width, bottom: tops[i + 1] })
    }
  }

  rects
}

fn middle_of(rects: [Rect]) -> Vec {
  var total = vec(0.0, 0.0)
  for rect in rects { total += rect.center() }
  total / F64(rects.size)
}

fn seat_guests(rects: [Rect]) -> Seating {
  middle = middle_of(rects)
  host = rects.min_by(rect => {
    (not rect.has(Dot.nearest(middle)), (rect.center() - middle).length().round(), -rect.top)
  }) else panic("there is a sheet")

  bearing_of_host = bearing(host.center() - middle)
  in_order = rects.sorted_by(rect => {
    (rect != host, (bearing(rect.center() - middle) - bearing_of_host).floor_mod(tau))
  })

  Seating { sheets: in_order.map(rect => seat_guest(rect, rects, middle)) }
}

// A guest sits at a free edge if there is one, and faces the middle as nearly as possible.
fn seat_guest(rect: Rect, rects: [Rect], middle: Vec) -> Sheet {
  outward = rect.center() - middle
  side = Side.all.min_by(side => {
    (not is_free(rect, side, rects), -outward.dot(vec(F64(side.x), F64(side.y))).round())
  }) else panic("there is a side")

  Sheet { rect, side, is_outer: is_free(rect, side, rects) }
}

fn is_free(rect: Rect, side: Side, rects: [Rect]) -> Bool {
  nudged = Rect {
    left: rect.left + side.x,
    top: rect.top + side.y,
    right: rect.right + side.x,
    bottom: rect.bottom + side.y,
  }

  not rects.any(other => other != rect and overlaps(nudged, other))
}

fn overlaps(a: Rect, b: Rect) -> Bool {
  a.left < b.right and b.left < a.right and a.top < b.bottom and b.top < a.bottom
}

pub fn Seating.middle(self) -> Vec { middle_of(@sheets.map(sheet => sheet.rect)) }

pub fn Seating.bounds(self) -> Rect {
  var bounds = @sheets[0].rect
  for sheet in @sheets {
    bounds = Rect {
      left: min(bounds.left, sheet.rect.left),
      top: min(bounds.top, sheet.rect.top),
      right: max(bounds.right, sheet.rect.right),
      bottom: max(bounds.bottom, sheet.rect.bottom),
    }
  }

  bounds
}

// A sheet's page is the sheet as its guest sees it, with (0, 0) at the far left corner.
pub fn Sheet.page(self) -> Rect {
  width = @rect.right - @rect.left
  height = @rect.bottom - @rect.top
  match @side {
    :south | :north => Rect { left: 0, top: 0, right: width, bottom: height }
    :west | :east => Rect { left: 0, top: 0, right: height, bottom: width }
  }
}

pub fn Sheet.to_page(self, dot: Dot) -> Dot {
  claim @page().has(result) == @rect.has(dot)
  claim @to_table(result) == dot

  match @side {
    :south => Dot { x: dot.x - @rect.left, y: dot.y - @rect.top }
    :north => Dot { x: @rect.right - dot.x, y: @rect.bottom - dot.y }
    :west => Dot { x: dot.y - @rect.top, y: @rect.right - dot.x }
    :east => Dot { x: @rect.bottom - dot.y, y: dot.x - @rect.left }
  }
}

pub fn Sheet.to_table(self, dot: Dot) -> Dot {
  match @side {
    :south => Dot { x: @rect.left + dot.x, y: @rect.top + dot.y }
    :north => Dot { x: @rect.right - dot.x, y: @rect.bottom - dot.y }
    :west => Dot { x: @rect.right - dot.y, y: @rect.top + dot.x }
    :east => Dot { x: @rect.left + dot.y, y: @rect.bottom - dot.x }
  }
}

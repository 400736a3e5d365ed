// Seats a party as at a dining table: in two facing rows, with any odd guest at the head.
import ./geometry { Rect, lies_within }
import ./paper { Paper }
import ./seating { GuestCount, Seating, Sheet, Side }

// A place in a row counts from 0 at the left.
pub type Place = near(Int) | far(Int) | head

pub Place is Shown {
  fn text(self) -> Text {
    match self {
      :near(column) => "near row, {column + 1} from the left"
      :far(column) => "far row, {column + 1} from the left"
      :head => "head"
    }
  }
}

// A landscape mat has its long edge toward the guest.
pub type Orientation = landscape | portrait

// The rows start at x = 0, and their join is at y = 0.
pub data Rows { count: GuestCount, paper: Paper, orientation: Orientation }

const most_in_landscape = 7

// The layouts that a party may have, best first.
pub fn allowed(count: GuestCount, paper: Paper) -> List<Rows> {
  landscape = Rows { count, paper, orientation: :landscape }
  portrait = Rows { count, paper, orientation: :portrait }
  if count == 1 { return [landscape] }
  if count <= most_in_landscape { [landscape, portrait] } else { [portrait] }
}

fn Rows.per_row(self) -> Int { max(@count / 2, 1) }

fn Rows.has_head(self) -> Bool { @count > 1 and @count % 2 == 1 }

// The size of a mat in a row: along the row, and then across it.
fn Rows.mat_size(self) -> (Int, Int) {
  match @orientation {
    :landscape => (@paper.long, @paper.short)
    :portrait => (@paper.short, @paper.long)
  }
}

// Seat 0 is in the middle of the near row, and the others follow clockwise.
pub fn Rows.place(self, seat: Int) -> Place {
  require 0 <= seat < @count

  host = @per_row() / 2
  if seat <= host { return :near(host - seat) }
  past_corner = seat - host - 1
  if past_corner < @per_row() { return :far(past_corner) }
  if past_corner == @per_row() and @has_head() { return :head }
  :near(host + @count - seat)
}

fn Rows.sheet_at(self, place: Place) -> Sheet {
  (width, depth) = @mat_size()
  (rect, side) = match place {
    :near(column) => (Rect.at(column * width, 0, width, depth), Side.south)
    :far(column) => (Rect.at(column * width, -depth, width, depth), Side.north)
    :head => (Rect.at(@per_row() * width, -@paper.long / 2, @paper.short, @paper.long), Side.east)
  }

  Sheet { rect, side, is_outer: true }
}

// Whether any part of `other` lies between a sheet and its guest's edge of the table.
pub spec fn is_in_the_way(other: Rect, sheet: Sheet) -> Bool {
  mine = sheet.rect
  shares_columns = other.left < mine.right and mine.left < other.right
  shares_rows = other.top < mine.bottom and mine.top < other.bottom
  match sheet.side {
    :south => shares_columns and other.bottom > mine.bottom
    :north => shares_columns and other.top < mine.top
    :west => shares_rows and other.left < mine.left
    :east => shares_rows and other.right > mine.right
  }
}

// Whether a guest who's told this place would find the sheet there, facing them.
pub spec fn is_found_at(place: Place, sheet: Sheet, mats: Rect) -> Bool {
  Rect { left, top, right, bottom } = sheet.rect
  match place {
    :near(column) =>
      sheet.side is :south and top == 0 and left == mats.left + column * (right - left)
    :far(column) =>
      sheet.side is :north and bottom == 0 and left == mats.left + column * (right - left)
    :head => sheet.side is :east and top == -bottom and right == mats.right
  }
}

pub fn Rows.seating(self) -> Seating {
  claim result.sheets.size == @count
  claim every sheet in result.sheets { lies_within(sheet.rect, @bounds()) }
  claim every seat, sheet in result.sheets { is_found_at(@place(seat), sheet, @bounds()) }

  // The bounds are no larger than they have to be.
  claim any sheet in result.sheets { sheet.rect.left == @bounds().left }
  claim any sheet in result.sheets { sheet.rect.top == @bounds().top }
  claim any sheet in result.sheets { sheet.rect.right == @bounds().right }
  claim any sheet in result.sheets { sheet.rect.bottom == @bounds().bottom }

  // Everyone can sit.
  claim every sheet in result.sheets, other in result.sheets {
    sheet.is_outer and not is_in_the_way(other.rect, sheet)
  }

  sheets = List.filled_by(@count, seat => @sheet_at(@place(seat)))

  // These are the mats that touch the bounds.
  spec corner = @per_row() / 2
  prove sheets[corner] == @sheet_at(:near(0))
  prove if @count > 1 {
    sheets[corner + @per_row()] == @sheet_at(:far(@per_row() - 1))
  }

  prove if @has_head() { sheets[corner + @per_row() + 1] == @sheet_at(:head) }
  Seating { sheets }
}

// The rectangle around the mats. On very narrow paper, the head's is deeper than both rows.
pub fn Rows.bounds(self) -> Rect {
  (width, depth) = @mat_size()
  if @count == 1 { return Rect.at(0, 0, width, depth) }
  if not @has_head() { return Rect.at(0, -depth, @per_row() * width, 2 * depth) }
  half = max(depth, @paper.long / 2)
  Rect.at(0, -half, @per_row() * width + @paper.short, 2 * half)
}

// Seats a party as at a dining table: in two facing rows, with any odd guest at the head.
import ./geometry { Rect }
import ./paper { Paper }
import ./seating { GuestCount, Seating, Sheet, Side }

// A place in a row counts from 0 at the left.
pub type Place = near(Int) | far(Int) | head

pub Place is Shown {
  fn text(self) -> Text {
    match self {
      :near(column) => "near row, {column + 1} from the left"
      :far(column) => "far row, {column + 1} from the left"
      :head => "head"
    }
  }
}

// A landscape mat has its long edge toward the guest.
pub type Orientation = landscape | portrait

// The rows start at x = 0, and their join is at y = 0.
pub data Rows { count: GuestCount, paper: Paper, orientation: Orientation }

const most_in_landscape = 7

// The layouts that a party may have, best first.
pub fn allowed(count: GuestCount, paper: Paper) -> List<Rows> {
  landscape = Rows { count, paper, orientation: :landscape }
  portrait = Rows { count, paper, orientation: :portrait }
  if count == 1 { return [landscape] }
  if count <= most_in_landscape { [landscape, portrait] } else { [portrait] }
}

fn Rows.per_row(self) -> Int { max(@count / 2, 1) }

fn Rows.has_head(self) -> Bool { @count > 1 and @count % 2 == 1 }

// The size of a mat in a row: along the row, and then across it.
fn Rows.mat_size(self) -> (Int, Int) {
  match @orientation {
    :landscape => (@paper.long, @paper.short)
    :portrait => (@paper.short, @paper.long)
  }
}

// Seat 0 is in the middle of the near row, and the others follow clockwise.
pub fn Rows.place(self, seat: Int) -> Place {
  require 0 <= seat < @count

  host = @per_row() / 2
  if seat <= host { return :near(host - seat) }
  past_corner = seat - host - 1
  if past_corner < @per_row() { return :far(past_corner) }
  if past_corner == @per_row() and @has_head() { return :head }
  :near(host + @count - seat)
}

fn Rows.sheet_at(self, place: Place) -> Sheet {
  (width, depth) = @mat_size()
  (rect, side) = match place {
    :near(column) => (Rect.at(column * width, 0, width, depth), Side.south)
    :far(column) => (Rect.at(column * width, -depth, width, depth), Side.north)
    :head => (Rect.at(@per_row() * width, -@paper.long / 2, @paper.short, @paper.long), Side.east)
  }

  Sheet { rect, side, is_outer: true }
}

pub fn Rows.seating(self) -> Seating {
  Seating { sheets: List.filled_by(@count, seat => @sheet_at(@place(seat))) }
}

// The rectangle around the mats. On very narrow paper, the head's is deeper than both rows.
pub fn Rows.bounds(self) -> Rect {
  (width, depth) = @mat_size()
  if @count == 1 { return Rect.at(0, 0, width, depth) }
  if not @has_head() { return Rect.at(0, -depth, @per_row() * width, 2 * depth) }
  half = max(depth, @paper.long / 2)
  Rect.at(0, -half, @per_row() * width + @paper.short, 2 * half)
}

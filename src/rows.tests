import math { tau }
import ./fixtures { SmallCount }
import ./geometry { bearing }
import ./paper

fn places_for(count: GuestCount) -> List<Place> {
  List.filled_by(count, seat => allowed(count, paper.a4)[0].place(seat))
}

test "the host is in the middle of the near row, or just right of it" {
  expect places_for(1) == [:near(0)]
  expect places_for(2) == [:near(0), :far(0)]
  expect places_for(3) == [:near(0), :far(0), :head]
  expect places_for(4) == [:near(1), :near(0), :far(0), :far(1)]
  expect places_for(7) == [:near(1), :near(0), :far(0), :far(1), :far(2), :head, :near(2)]
  expect places_for(11)[0] == :near(2)
    and places_for(11)[7..] == [:far(4), :head, :near(4), :near(3)]
  expect places_for(12)[0] == :near(3) and places_for(12)[9..] == [:far(5), :near(5), :near(4)]
}

test "a place is told from 1 at the left" {
  expect "{Place.near(0)}; {Place.far(2)}; {Place.head}"
    == "near row, 1 from the left; far row, 3 from the left; head"
}

test "up to seven may have landscape rows, and a lone guest has nothing else" {
  expect allowed(1, paper.a4).map(rows => rows.orientation) == [:landscape]
  expect allowed(each(2..=7), paper.a4).map(rows => rows.orientation) == [:landscape, :portrait]
  expect allowed(each(8, 9, 100), paper.a4).map(rows => rows.orientation) == [:portrait]
}

test "each row faces outward, and the head's long edge is centered on their join" {
  sheets = Rows { count: 3, paper: paper.a4, orientation: :portrait }.seating().sheets
  expect sheets.map(sheet => sheet.side) == [:south, :north, :east]
  expect sheets.map(sheet => sheet.rect) == [
    Rect { left: 0, top: 0, right: 21_000, bottom: 29_700 },
    Rect { left: 0, top: -29_700, right: 21_000, bottom: 0 },
    Rect { left: 21_000, top: -14_850, right: 42_000, bottom: 14_850 },
  ]
}

test "the guests go once around the table, clockwise" {
  seating =
    Rows { count: each(3..=20), paper: paper.a4, orientation: each(Orientation.all) }.seating()
  angles = seating.sheets.map(sheet => bearing(sheet.rect.center() - seating.middle()))
  expect angles.map(angle => (angle - angles[0]).floor_mod(tau)).is_sorted()
}

test "the bounds are just those of the mats" (
  count: SmallCount,
  size: Paper,
  orientation: Orientation,
) {
  rows = Rows { count, paper: size, orientation }
  expect rows.bounds() == rows.seating().bounds()
}

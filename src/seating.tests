import ./fixtures { SmallCount }
import ./paper

test "six guests make a block that's nearly square, with an edge for each" {
  seating = options(6, paper.a4)[0]
  expect seating.bounds() == Rect { left: -31_500, top: 0, right: 31_500, bottom: 59_400 }
  expect seating.sheets.map(sheet => sheet.side) == [:south, :west, :west, :north, :east, :east]
  expect seating.sheets.all(sheet => sheet.is_outer)
}

test "five guests make a block that's nearly a rectangle, with one row turned" {
  expect options(5, paper.a4)[0].bounds()
    == Rect { left: -31_500, top: 0, right: 31_500, bottom: 50_700 }
}

test "the middle sheet of three rows of three has no free edge, and is the host's" {
  sheets = seat_guests(lay_rows(9, List.filled(3, Row { width: 29_700, height: 21_000 }))).sheets
  expect not sheets[0].is_outer and sheets[1..].all(sheet => sheet.is_outer)
}

test "at a family's table, everyone has an edge to sit at" {
  expect options(each(1..9), paper.a4)[0].sheets.all(sheet => sheet.is_outer)
}

test "every guest has a whole sheet, and no two overlap" (count: SmallCount, size: Paper) {
  for seating in options(count, size) {
    expect seating.sheets.size == count
    for i, sheet in seating.sheets {
      width = sheet.rect.right - sheet.rect.left
      height = sheet.rect.bottom - sheet.rect.top
      expect (min(width, height), max(width, height)) == (size.short, size.long)
      expect not seating.sheets[..i].any(other => overlaps(sheet.rect, other.rect))
    }
  }
}

test "a page is its sheet turned to face the guest, and never mirrored" {
  rect = Rect { left: 10, top: 20, right: 40, bottom: 90 }
  sheet = Sheet { rect, side: each(Side.all), is_outer: true }
  origin = sheet.to_table(Dot { x: 0, y: 0 }).vec()
  rightward = sheet.to_table(Dot { x: 100, y: 0 }).vec() - origin
  downward = sheet.to_table(Dot { x: 0, y: 100 }).vec() - origin
  expect (downward - vec(F64(sheet.side.x), F64(sheet.side.y))).length() < 1e-9
  expect rightward.cross(downward).is_near(1.0, 1e-9)
}

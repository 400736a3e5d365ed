fn plan_for(count: GuestCount, size: Str, sheet: Paper = paper.a4) -> Plan {
  (Tabletop.read(size) else panic("it's a size")).plan(count, sheet)
}

test "reads millimeters either way round, with paper's rounding and limits" {
  expect Tabletop.read(each("1800x900", "900X1800", "899.96x1800.04"))
    == Tabletop { short: 90_000, long: 180_000 }
  expect Tabletop.read("0.96x100000.04") == Tabletop { short: 100, long: 10_000_000 }
  expect Tabletop.read(
    each("a0", "letter", "", "900", "900x", "0.94x900", "900x100000.1", "nanx5", "1x2x3")
  ) is none
}

// Six on A4 take 891 by 420 mm in landscape rows, and 630 by 594 in portrait ones.
test "the rows are landscape if that fits, even exactly" {
  expect plan_for(6, each("891x420", "420x891", "891x891")).rows.orientation == :landscape
  expect plan_for(6, each("890.9x890.9", "630x594")).rows.orientation == :portrait
  expect plan_for(6, each("891x419.9", "629.9x594", "890.9x593.9")) fails TooSmall { .. }
}

test "eight guests are refused a table that only landscape rows would fit" {
  expect plan_for(7, "2000x500").rows.orientation == :landscape
  expect plan_for(8, "2000x500") fails TooSmall { .. }
  expect plan_for(8, "2000x2000").rows.orientation == :portrait
}

test "the head's mat has to fit, even where it sticks out past the rows" {
  narrow = Paper { short: 15_000, long: 40_000 }
  expect plan_for(3, "550x400", narrow) succeeds
  expect plan_for(3, "550x399.9", narrow) fails TooSmall { .. }
}

// Two on A4 take 297 mm along the rows, and 420 across them.
test "the mats are centered, with the longer side along the rows unless only the other way fits" {
  expect plan_for(2, "420x500.1").edge == Rect.at(-10_155, -21_000, 50_010, 42_000)
  expect plan_for(2, "419.9x500").edge == Rect.at(-6_145, -25_000, 41_990, 50_000)
  expect plan_for(1, "310x397").edge == Rect.at(-5_000, -5_000, 39_700, 31_000)
}

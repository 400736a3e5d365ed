const two_sheets = [
  Rect { left: -100, top: 0, right: 0, bottom: 60 },
  Rect { left: 0, top: 0, right: 100, bottom: 60 },
]

fn dots(pairs: [(Int, Int)]) -> List<Dot> { pairs.map(((x, y)) => Dot { x, y }) }

const terms = Terms { sheets: copy two_sheets, gap: 5, keep_out: [], plate_width: 20 }
const straight = dots([(-50, 9), (0, 9), (50, 9)])

test "a line passes inspection unless it has a flaw" {
  expect inspect(straight, [], terms).pieces.size == 2
  expect inspect(dots([(-50, 9), (0, 9), (50, 61)]), [], terms) fails :off_the_table
  expect inspect(straight + dots([(49, 10), (49, 8)]), [], terms) fails :crowded
  expect inspect(straight, [], Terms { ..terms, plate_width: 21 }) fails :too_modest

  bowl = KeepOut { center: Dot { x: 47, y: 13 }, radius: 6 }
  expect inspect(straight, [], Terms { ..terms, keep_out: [bowl] }) fails :in_a_dish
}

test "a pore keeps to its sheet, and clear of the line, the dishes and the other pores" {
  pore = Pore { sheet: 0, dots: dots([(-50, 14), (-49, 15)]) }
  expect inspect(straight, [pore], terms).pores == [pore]
  expect inspect(straight, [Pore { ..pore, sheet: each(1, 2) }], terms) fails :crowded
  expect inspect(straight, [pore], Terms { ..terms, gap: 6 }) fails :crowded
  expect inspect(straight, [pore, Pore { sheet: 0, dots: dots([(-46, 18)]) }], terms) fails :crowded

  bowl = KeepOut { center: Dot { x: -49, y: 18 }, radius: 4 }
  expect inspect(straight, [pore], Terms { ..terms, keep_out: [bowl] }) fails :in_a_dish
}

test "a share may be a tenth larger than another, and no more" {
  tiny_plate = Terms { ..terms, plate_width: 1 }
  expect inspect(dots([(-50, 9), (0, 9), (33, 53)]), [], tiny_plate).inks == [5_000, 5_500]
  expect inspect(dots([(-50, 9), (0, 9), (56, 9)]), [], terms) fails :unfair
  expect inspect(dots([(-100, 9), (0, 9)]), [], terms) fails :unfair
}

test "pores count toward a share" {
  pore = Pore { sheet: 0, dots: dots([(-50, 30), (-46, 33), (-50, 30)]) }
  expect inspect(dots([(-50, 9), (0, 9), (60, 9)]), [pore], terms).inks == [6_000, 6_000]
}

test "a tenth of a share has to be the line, however many pores there are" {
  pore = Pore { sheet: 1, dots: dots([(20, 30), (65, 30), (20, 30)]) }
  expect inspect(dots([(-100, 9), (0, 9), (10, 9)]), [pore], terms).inks == [10_000, 10_000]
  expect inspect(dots([(-99, 9), (0, 9), (9, 9)]), [pore], Terms {
    ..terms,
    plate_width: 1,
  }) fails :all_lace

  expect inspect(dots([(-90, 9), (0, 9)]), [pore], Terms {
    ..terms,
    plate_width: 1,
  }) fails :all_lace
}

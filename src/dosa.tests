import ./fixtures { coil, walk }

const two_sheets = [
  Rect { left: -300, top: -300, right: 0, bottom: 300 },
  Rect { left: 0, top: -300, right: 400, bottom: 300 },
]

// The line goes from x = -190 to 190, and from y = -210 to 190. The gap is 16.
const plate = Circle { center: Dot { x: 0, y: 0 }, radius: 35 }
const terms = Terms { sheets: copy two_sheets, nib: 10, keep_out: [], bowls: [], plate }
const line = coil(10)

// The line, going on from its end at (10, -210).
fn line_then(corners: [(Int, Int)]) -> List<Dot> { line + walk([(10, -210)] + corners)[1..] }

// A square pore on the right sheet, with its top left corner here.
fn pore_at(x: Int, y: Int, side: Int = 14) -> Pore {
  Pore { sheet: 1, dots: walk([(x, y), (x + side, y + side), (x, y)]) }
}

fn with_bowl(x: Int, y: Int) -> Terms {
  Terms { ..terms, keep_out: [Circle { center: Dot { x, y }, radius: 6 }] }
}

test "a line passes inspection unless it has a flaw" {
  expect inspect(line, [], terms).pieces.size == 21
  expect inspect(line_then([(10, -301)]), [], terms) fails :off_the_sheets
  expect inspect(line_then([(10, -205), (5, -215)]), [], terms) fails :crowded
  expect inspect(line, [], Terms {
    ..terms,
    plate: Circle { ..plate, radius: 36 },
  }) fails :too_modest

  expect inspect(line, [], with_bowl(212, 0)) succeeds
  expect inspect(line, [], with_bowl(211, 0)) fails :in_a_dish
}

test "the line is a spiral that starts in the middle of the plate" {
  expect inspect(line, [], Terms { ..terms, plate: Circle { ..plate, radius: 29 } }) succeeds
  expect inspect(line, [], Terms {
    ..terms,
    plate: Circle { ..plate, radius: 28 },
  }) fails :off_the_plate

  expect inspect(line.reversed(), [], terms) fails :off_the_plate

  straight = walk([(-200, 0), (200, 0)])
  at_its_start = Circle { ..plate, center: straight[0] }
  expect inspect(straight, [], Terms { ..terms, plate: at_its_start }) fails :not_a_spiral
}

test "a bowl has to be among the turns" {
  inside = Circle { center: Dot { x: 160, y: 0 }, radius: 6 }
  expect inspect(line, [], Terms { ..terms, bowls: [inside] }) succeeds

  outside = Circle { ..inside, center: Dot { x: 212, y: 0 } }
  expect inspect(line, [], Terms { ..terms, bowls: [inside, outside] }) fails :missed_a_bowl
}

test "a pore keeps to its sheet, and clear of the line, the dishes and the other pores" {
  pore = pore_at(206, 0)
  expect inspect(line, [pore, pore_at(206, 30)], terms).pores == [pore, pore_at(206, 30)]
  expect inspect(line, [Pore { ..pore, sheet: each(0, 2) }], terms) fails :crowded
  expect inspect(line, [pore_at(205, 0)], terms) fails :crowded
  expect inspect(line, [pore, pore_at(206, 29)], terms) fails :crowded
  expect inspect(line, [pore], with_bowl(241, 0)) fails :in_a_dish
}

test "a long step can't slip between the dots that are measured" {
  expect inspect(line + [Dot { x: 15, y: -212 }], [], terms) succeeds
  expect inspect(line + [Dot { x: 15, y: -213 }], [], terms) fails :coarse

  // Its dots are all well clear of the line, but its steps cut right across the last turn.
  corners = [(206, 150), (150, 206), (206, 206), (206, 150)]
  across = Pore { sheet: 1, dots: corners.map(((x, y)) => Dot { x, y }) }
  expect inspect(line, [across], terms) fails :coarse
}

test "a pore is a closed ring that doesn't cross itself" {
  open = walk([(210, 0), (220, 10), (210, 5)])
  figure_of_eight = walk([(210, 0), (220, 20), (230, 10), (210, 0)])
  there_and_back = walk([(210, 0), (220, 0), (210, 0)])
  dots = each(open, figure_of_eight, there_and_back, walk([(210, 0)]))
  expect inspect(line, [Pore { sheet: 1, dots }], terms) fails :tangled
}

test "a pore that the nib would fill in is a blot" {
  expect inspect(line, [pore_at(206, 0), pore_at(206, 50, 14)], terms) succeeds
  expect inspect(line, [pore_at(206, 0), pore_at(206, 50, each(5, 10, 12))], terms) fails :blotted
}

test "a share may be a tenth larger than another, and no more" {
  expect inspect(line, [], terms).inks == [420_000, 400_000]
  expect is_fair([5_000, 5_500]) and not is_fair([5_000, 5_501]) and not is_fair([10_000, 0])
  expect inspect(line, [pore_at(206, 0, 155)], terms).inks == [420_000, 462_000]
  expect inspect(line, [pore_at(206, 0, 156)], terms) fails :unfair
}

test "pores count toward a share" {
  expect inspect(line, [pore_at(206, 0)], terms).inks == [420_000, 405_600]
}

test "a tenth of a share has to be the line, however many pores there are" {
  pieces = [Piece { sheet: 0, first: 0, last: 2 }]
  expect reaches_everyone(line, pieces, [10_000]) and not reaches_everyone(line, pieces, [10_001])

  // A third guest gets as much ink as the others, but all of it is one huge pore.
  beyond = Rect { left: 400, top: -300, right: 1_500, bottom: 800 }
  pore = Pore { ..pore_at(450, -250, 1_000), sheet: 2 }
  expect inspect(line, [pore], Terms { ..terms, sheets: terms.sheets + [beyond] }) fails :all_lace
}

import ./fixtures { on_a4 }
import ./paper
import ./plate
import ./seating

test "the outline stays on the sheets, and reaches every sheet" {
  layout = seating.options(each(1..=12), paper.a4)[0]
  outline =
    Outline(layout, plate.place(layout, on_a4), [], [], 1.0, on_a4) else panic("there is room")
  dots = List.filled_by(outline.spokes.size, i => {
    Dot.nearest(outline.plate.center + outline.spokes[i] * outline.reach[i])
  })

  expect dots.all(dot => layout.sheets.any(sheet => sheet.rect.has(dot)))
  expect layout.sheets.all(sheet => not sheet.is_outer or dots.any(dot => sheet.rect.has(dot)))
}

test "the outline has no dent, even beside a name" {
  layout = seating.options(6, paper.a4)[0]
  name = Disc { center: vec(80.0, 550.0), radius: 18.0 }
  outline =
    Outline(layout, plate.place(layout, on_a4), [name], [], 1.0, on_a4) else panic("there is room")
  points = List.filled_by(outline.spokes.size, i => outline.spokes[i] * outline.reach[i])
  for i in 2..points.size {
    expect (points[i - 1] - points[i - 2]).cross(points[i] - points[i - 1]) > 0.0
    expect name.distance(outline.plate.center + points[i]) > 0.0
  }
}

type Place = Int where -500 <= it <= 500

test "each spoke stops at the first wall, as if every wall were tried" (
  others: List<(Place, Place, u8)>,
  spoke_count: u8,
) {
  from = vec(30.0, -20.0)
  fence = spread_spokes(8).map(way => Disc { center: way * 900.0, radius: 400.0 })
  walls = fence
    + others
      .map(((x, y, radius)) => Disc { center: vec(F64(x), F64(y)), radius: F64(radius) })
      .filter(wall => wall.distance(from) > 0.0)
  spokes = spread_spokes(Int(spoke_count) + 1)
  expect room_around(from, spokes, walls) == spokes.map(spoke => {
    walls.filter_map(wall => Disc { ..wall, center: wall.center - from }.span(spoke)?.0).min()
      else panic("the fence is all around")
  })
}

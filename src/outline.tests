import ./paper
import ./seating

test "the outline stays on the table, and reaches every sheet" {
  layout = seating.options(each(1..=12), paper.a4)[0]
  outline = Outline(layout, [], Scale(paper.a4, 2.0))
  dots = List.filled_by(outline.spokes.size, i => {
    Dot.nearest(outline.center + outline.spokes[i] * outline.reach[i])
  })

  expect dots.all(dot => layout.sheets.any(sheet => sheet.rect.has(dot)))
  expect layout.sheets.all(sheet => not sheet.is_outer or dots.any(dot => sheet.rect.has(dot)))
}

test "the whole plate is on the host's sheet" {
  layout = seating.options(each(1..=12), paper.a4)[0]
  scale = Scale(paper.a4, 2.0)
  rim = heading(tau * F64(each(0..4)) / 4.0) * scale.plate_radius()
  expect layout.sheets[0].rect.has(Dot.nearest(plate_center(layout, scale) + rim))
}

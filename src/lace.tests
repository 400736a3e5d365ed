import ./clearance
import ./fixtures { bare_outline, least_gap, on_a4, plain_spiral }
import ./geometry { Dot, resample, to_dots }

test "the center stays smooth, and the frills keep their distance" {
  outline = bare_outline(each(1, 2, 6))
  spiral = plain_spiral(outline)
  var rng = random.new(each(0..3))
  line = frill(spiral, outline, [], on_a4, edit rng)
  plain = spiral.points()
  expect line[..plain.size / 2] == plain[..plain.size / 2]

  dots = resample(line, on_a4.step()).map(point => Dot.nearest(point))
  expect dots.size * 100 > resample(plain, on_a4.step()).size * 104
  expect clearance.is_clear(dots, to_dots(least_gap))
}

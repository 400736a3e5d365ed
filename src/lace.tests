import ./clearance
import ./fixtures { bare_outline, on_a4, plain_spiral }
import ./geometry { Dot, resample, to_dots }

fn stitches_for(count: Int) -> List<Stitch> {
  outline = bare_outline(count)
  var rng = random.new(1)
  stitches(plain_spiral(outline), outline, [], on_a4, edit rng)
}

fn woven(stitches: [Stitch], frill: F64) -> List<Vec> {
  resample(weave(stitches, List.filled(stitches.size, frill), on_a4), on_a4.step())
}

test "more frill takes more ink, and leaves the center smooth" {
  all = stitches_for(2)
  expect woven(all, 0.0).size < woven(all, 0.5).size < woven(all, 1.5).size

  center = all[..all.size / 2]
  expect woven(center, 1.5) == woven(center, 0.0)
}

test "the tightest lace still keeps its distance" {
  line = woven(stitches_for(each(1, 2, 6)), each(0.3, 1.0, 10.0)).map(point => Dot.nearest(point))
  expect clearance.is_clear(line, to_dots(on_a4.least_gap()))
}

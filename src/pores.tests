import ./fixtures { bare_outline, far_corner, least_gap, on_a4, plain_spiral }
import ./geometry { Dot }
import ./holes

fn pores_for(wanted: F64, standing: [Disc]) -> (List<List<Vec>>, List<Vec>) {
  outline = bare_outline(6)
  spiral = plain_spiral(outline)
  line = resample(spiral.points(), on_a4.step()).filter(point => far_corner.depth(point) > -10.0)
  var rng = random.new(1)
  (bubble(wanted, far_corner, sites(spiral, outline, on_a4, edit rng), line, standing, on_a4), line)
}

fn length_of(ring: [Vec]) -> F64 {
  List.filled_by(ring.size - 1, i => (ring[i + 1] - ring[i]).length()).sum()
}

test "pores come to the ink that's wanted, give or take one" {
  wanted = each(0.0, 300.0, 2000.0)
  expect wanted * 0.98 <= pores_for(wanted, []).0.sum(ring => length_of(ring)) < wanted + 80.0
}

test "a sheet that's packed full has closed rings, clear of the line, a bowl and the joins" {
  bowl = Disc { center: far_corner.center(), radius: 19.0 }
  (rings, line) = pores_for(1e9, [bowl])
  expect rings.size > 100 and rings.all(ring => ring.first() == ring.last())
  for point in rings.flat_map(ring => ring) {
    expect far_corner.depth(point) > least_gap / 2.0
    expect bowl.distance(point) > least_gap
    expect line.all(other => (other - point).length_squared() > least_gap.powi(2))
  }
}

test "even the smallest pores of a sheet that's packed full have their holes" {
  for ring in pores_for(1e9, []).0 {
    expect holes.is_open(ring.map(point => Dot.nearest(point)), on_a4.inspected_nib())
  }
}

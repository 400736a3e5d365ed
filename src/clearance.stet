// Judges a finished line exactly, dot by dot, with no regard for how it was made.
import ./geometry { Dot, Rect }
import ./steps

// Dots that are at most this many steps apart along the line are one stroke of the pen, and not two
// turns, so they needn't keep their distance.
pub const neighbors = 12

pub spec fn has_room(line: [Dot], gap: Int) -> Bool {
  every i in 0..line.size, j in i + neighbors + 1..line.size {
    x = line[i].x - line[j].x
    y = line[i].y - line[j].y
    x * x + y * y >= gap * gap
  }
}

// No step touches any other, apart from the one before it and the one after.
pub spec fn never_crosses(line: [Dot]) -> Bool {
  every i in 0..line.size - 1, j in i + 2..line.size - 1 {
    not steps.meet(line[i], line[i + 1], line[j], line[j + 1])
  }
}

pub spec fn has_short_steps(dots: [Dot], nib: Int) -> Bool {
  every i in 0..dots.size - 1 { steps.is_short(dots[i], dots[i + 1], nib) }
}

pub fn is_finely_stepped(dots: [Dot], nib: Size) -> Bool {
  claim result == has_short_steps(dots, nib)

  for i in 0..dots.size - 1 {
    x = dots[i].x - dots[i + 1].x
    y = dots[i].y - dots[i + 1].y
    if 400 * (x * x + y * y) > 121 * nib * nib { return false }
  }

  true
}

// The larger of the distances along x and along y.
fn apart(a: Dot, b: Dot) -> Int { max((a.x - b.x).abs(), (a.y - b.y).abs()) }

pub fn is_clear(line: [Dot], gap: Size) -> Bool {
  claim result == (has_room(line, gap) and never_crosses(line))

  stride = stride_of(line)
  for i in 0..line.size {
    if not is_clear_from(line, i, gap, stride) { return false }
  }

  true
}

// It ends where it began, and no step touches any other, apart from its two neighbors on the ring.
pub spec fn is_simple_ring(dots: [Dot]) -> Bool {
  dots.size >= 5
    and dots[0] == dots[dots.size - 1]
    and every i in 0..dots.size - 1, j in i + 2..dots.size - 1 {
      j - i == dots.size - 2 or not steps.meet(dots[i], dots[i + 1], dots[j], dots[j + 1])
    }
}

// The first step meets the last, so the ring is judged once without each.
pub fn is_clear_ring(dots: [Dot]) -> Bool {
  claim if result { is_simple_ring(dots) }

  dots.size >= 5
    and dots[0] == dots[dots.size - 1]
    and is_clear(dots[1..], 0)
    and is_clear(dots[..dots.size - 1], 0)
}

// Every dot of one is at least `gap` from every dot of the other.
pub spec fn are_apart(ones: [Dot], others: [Dot], gap: Int) -> Bool {
  every one in ones, other in others { is_away(one, other, gap) }
}

pub spec fn is_away(a: Dot, b: Dot, gap: Int) -> Bool {
  (a.x - b.x) * (a.x - b.x) + (a.y - b.y) * (a.y - b.y) >= gap * gap
}

// Dots that are joined in order, measured once so that they can be compared with many others.
pub type Trail { pub readonly dots: List<Dot>, stride: Int, pub readonly box: Rect }
  claim @stride >= 1 and has_stride(@dots, @stride)
  claim every dot in @dots { @box.has(dot) }

pub fn Trail.new(dots: [Dot]) -> Trail {
  claim result.dots == dots

  start = dots.first() else Dot { x: 0, y: 0 }
  var box = Rect { left: start.x, top: start.y, right: start.x, bottom: start.y }
  for dot in dots {
    box = Rect {
      left: min(box.left, dot.x),
      top: min(box.top, dot.y),
      right: max(box.right, dot.x),
      bottom: max(box.bottom, dot.y),
    }
  }

  Trail { dots: copy dots, stride: stride_of(dots), box }
}

// It's quickest if `other` is the longer one.
pub fn Trail.avoids(self, other: Trail, gap: Size) -> Bool {
  claim result == are_apart(@dots, other.dots, gap)

  across = max(@box.left - other.box.right, other.box.left - @box.right)
  down = max(@box.top - other.box.bottom, other.box.top - @box.bottom)
  if max(across, down) > gap {
    prove every one in @dots, dot in other.dots { is_away(one, dot, gap) } by {
      far_is_away(one, dot, gap)
    }

    return true
  }

  for dot in @dots {
    if not dot_avoids(dot, other.dots, gap, other.stride) { return false }
  }

  true
}

fn dot_avoids(dot: Dot, line: [Dot], gap: Size, stride: Int) -> Bool {
  proved require stride >= 1 and has_stride(line, stride)
  claim result == every other in line { is_away(dot, other, gap) }

  var j = 0
  while j < line.size {
    invariant every k in 0..min(j, line.size) { is_away(dot, line[k], gap) }

    distance = apart(dot, line[j])
    if distance > gap {
      skipped = (distance - gap - 1) / stride
      prove every k in j..min(j + skipped + 1, line.size) { is_away(dot, line[k], gap) } by {
        drifts_slowly(line, j, k, stride)
        prove (k - j) * stride <= skipped * stride
        far_is_away(dot, line[k], gap)
      }

      j += skipped + 1
    } else {
      x = dot.x - line[j].x
      y = dot.y - line[j].y
      if x * x + y * y < gap * gap { return false }
      j += 1
    }
  }

  true
}

fn stride_of(line: [Dot]) -> Int {
  claim result >= 1 and has_stride(line, result)

  var stride = 1
  for i in 1..line.size { stride = max(stride, apart(line[i - 1], line[i])) }
  stride
}

spec fn is_far(a: Dot, b: Dot, distance: Int) -> Bool {
  (a.x - b.x).abs() > distance or (a.y - b.y).abs() > distance
}

spec fn has_stride(line: [Dot], stride: Int) -> Bool {
  every i in 1..line.size { not is_far(line[i - 1], line[i], stride) }
}

spec fn is_clear_pair(line: [Dot], i: Int, j: Int, gap: Int) -> Bool {
  x = line[i].x - line[j].x
  y = line[i].y - line[j].y
  (j <= i + neighbors or x * x + y * y >= gap * gap)
    and (j + 1 >= line.size or not steps.meet(line[i], line[i + 1], line[j], line[j + 1]))
}

// Compares dot i with all that follow it. No step is longer than `stride`, so a dot that's far away
// clears the next few as well, and most are never looked at.
fn is_clear_from(line: [Dot], i: Size, gap: Size, stride: Int) -> Bool {
  proved require i < line.size and stride >= 1 and has_stride(line, stride)
  claim result == every j in i + 2..line.size { is_clear_pair(line, i, j, gap) }

  safe = max(gap, 2 * stride)
  var j = i + 2
  while j < line.size {
    invariant every k in i + 2..min(j, line.size) { is_clear_pair(line, i, k, gap) }

    distance = apart(line[i], line[j])
    if distance > safe {
      skipped = (distance - safe - 1) / stride
      prove every k in j..min(j + skipped + 1, line.size) { is_clear_pair(line, i, k, gap) } by {
        drifts_slowly(line, j, k, stride)
        prove (k - j) * stride <= skipped * stride
        far_is_clear(line, i, k, gap, stride)
      }

      j += skipped + 1
    } else {
      x = line[i].x - line[j].x
      y = line[i].y - line[j].y
      if j > i + neighbors and x * x + y * y < gap * gap { return false }
      if j + 1 < line.size and steps.touch(line[i], line[i + 1], line[j], line[j + 1]) {
        return false
      }

      j += 1
    }
  }

  true
}

proof fn drifts_slowly(line: [Dot], from: Int, to: Int, stride: Int) {
  require 0 <= from <= to < line.size, has_stride(line, stride)
  claim not is_far(line[from], line[to], (to - from) * stride)

  if to > from { drifts_slowly(line, from, to - 1, stride) }
}

proof fn far_is_clear(line: [Dot], i: Int, j: Int, gap: Int, stride: Int) {
  require 0 <= i < j < line.size, gap >= 0, has_stride(line, stride)
  require is_far(line[i], line[j], max(gap, 2 * stride))
  claim is_clear_pair(line, i, j, gap)

  if j + 1 < line.size {
    steps.meeting_overlaps(line[i], line[i + 1], line[j], line[j + 1])
  }
}

proof fn far_is_away(a: Dot, b: Dot, gap: Int) {
  require gap >= 0, is_far(a, b, gap)
  claim is_away(a, b, gap)
}

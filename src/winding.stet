// Judges whether a line is a spiral or a ring around a center, by the quarters that it passes
// through.
import ./geometry { Dot, distance_squared }

pub const least_turns = 3

// The quarters go clockwise from 0, which is to the right of the center and below it.
pub spec fn quarter(center: Dot, dot: Dot) -> Int {
  if dot.x > center.x and dot.y >= center.y { return 0 }
  if dot.y > center.y { return 1 }
  if dot.x < center.x { 2 } else { 3 }
}

// How many quarters clockwise the line has gone by dot i. A step across the center counts as 2.
pub spec fn turned(line: [Dot], center: Dot, i: Int) -> Int {
  if not 0 < i < line.size { return 0 }
  change = quarter(center, line[i]) - quarter(center, line[i - 1])
  turned(line, center, i - 1) + (change + 1).floor_mod(4) - 1
}

pub spec fn enters_quarter(line: [Dot], center: Dot, i: Int) -> Bool {
  turned(line, center, i) > turned(line, center, i - 1)
}

// It goes around through each quarter in order. A frill may slip back into the quarter before, but
// the line never turns back further.
pub spec fn winds_around(line: [Dot], center: Dot) -> Bool {
  turned(line, center, line.size - 1) >= 4 * least_turns
    and (every i in 1..line.size { turned(line, center, i) <= turned(line, center, i - 1) + 1 })
    and every j in 0..line.size, i in 0..j {
      turned(line, center, j) >= turned(line, center, i) - 1
    }
}

// It enters each quarter farther out than it did a turn before.
pub spec fn opens_outward(line: [Dot], center: Dot) -> Bool {
  every i in 1..line.size, j in 1..line.size {
    if enters_quarter(line, center, i)
        and enters_quarter(line, center, j)
        and turned(line, center, j) == turned(line, center, i) + 4 {
      distance_squared(line[j], center) > distance_squared(line[i], center)
    }
  }
}

pub fn is_spiral(line: [Dot], center: Dot) -> Bool {
  require line.size > 0
  claim result == (winds_around(line, center) and opens_outward(line, center))

  counts = count_quarters(line, center)
  keeps_on(counts) and widens(line, center, counts)
}

// It goes once around the center, in either direction, and never steps across it.
pub spec fn encircles(ring: [Dot], center: Dot) -> Bool {
  turned(ring, center, ring.size - 1).abs() == 4
    and every i in 1..ring.size { turned(ring, center, i) <= turned(ring, center, i - 1) + 1 }
}

pub fn goes_once_around(ring: [Dot], center: Dot) -> Bool {
  require ring.size > 0
  claim result == encircles(ring, center)

  counts = count_quarters(ring, center)
  for i in 1..counts.size {
    if counts[i] > counts[i - 1] + 1 { return false }
  }

  counts[counts.size - 1].abs() == 4
}

fn count_quarters(line: [Dot], center: Dot) -> List<Int> {
  require line.size > 0
  claim result.size == line.size
  claim every i in 0..line.size { result[i] == turned(line, center, i) }

  var counts: List<Int> = [0]
  for i in 1..line.size {
    counts.push(
      counts[i - 1] + match quarter_of(line[i], center) - quarter_of(line[i - 1], center) {
        0 => 0
        1 | -3 => 1
        -1 | 3 => -1
        else => 2
      }
    )
  }

  counts
}

fn quarter_of(dot: Dot, center: Dot) -> Int {
  if dot.y == center.y {
    return if dot.x > center.x { 0 } else if dot.x < center.x { 2 } else { 3 }
  }

  if dot.y > center.y {
    if dot.x > center.x { 0 } else { 1 }
  } else if dot.x < center.x {
    2
  } else {
    3
  }
}

fn keeps_on(counts: [Int]) -> Bool {
  require counts.size > 0
  claim result
    == (counts[counts.size - 1] >= 4 * least_turns
      and (every i in 1..counts.size { counts[i] <= counts[i - 1] + 1 })
      and every j in 0..counts.size, i in 0..j { counts[j] >= counts[i] - 1 })

  var farthest = 0
  for j in 1..counts.size {
    invariant 0 <= farthest < j and every i in 0..j { counts[i] <= counts[farthest] }

    if counts[j] > counts[j - 1] + 1 or counts[j] < counts[farthest] - 1 { return false }
    if counts[j] > counts[farthest] { farthest = j }
  }

  counts[counts.size - 1] >= 4 * least_turns
}

fn widens(line: [Dot], center: Dot, counts: [Int]) -> Bool {
  proved require counts.size == line.size
  proved require every i in 0..line.size { counts[i] == turned(line, center, i) }
  claim result == opens_outward(line, center)

  var entries = List<Int>()
  for i in 1..line.size {
    invariant every k in entries { 1 <= k < i and counts[k] > counts[k - 1] }
    invariant every k in 1..i {
      if counts[k] > counts[k - 1] { entries.has(k) }
    }

    if counts[i] > counts[i - 1] { entries.push(i) }
  }

  entries.all(i => entries.all(j => {
    counts[j] != counts[i] + 4
      or center.squared_distance_to(line[j]) > center.squared_distance_to(line[i])
  }))
}

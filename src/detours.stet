// Judges whether the line goes around a bowl, and doesn't just miss it. Near and far are as seen
// from the plate's center.
import ./geometry { Circle, Dot }

// The line comes close to the bowl's far side, and passes behind it on two turns or more.
pub spec fn skirts(line: [Dot], plate: Dot, bowl: Circle, nib: Int) -> Bool {
  (any dot in line {
    is_beyond(dot, plate, bowl.center) and is_close(dot, bowl, nib)
  }) and is_behind_twice(line, plate, bowl.center)
}

// In between, the line goes around to the other side of the plate, so a frill doesn't count twice.
spec fn is_behind_twice(line: [Dot], plate: Dot, bowl: Dot) -> Bool {
  any i in 0..line.size, across in i + 1..line.size, j in across + 1..line.size {
    passes_behind(line, i, plate, bowl)
      and toward(line[across], plate, bowl) < 0
      and passes_behind(line, j, plate, bowl)
  }
}

// The dot is no farther from the bowl's edge than half its radius and one and a half nibs.
fn is_close(dot: Dot, bowl: Circle, nib: Int) -> Bool {
  4 * dot.squared_distance_to(bowl.center) <= 9 * (bowl.radius + nib) * (bowl.radius + nib)
}

// The step to dot i goes clockwise across the ray from the plate through the bowl, beyond the bowl.
fn passes_behind(line: [Dot], i: Int, plate: Dot, bowl: Dot) -> Bool {
  0 < i < line.size
    and aside(line[i - 1], plate, bowl) < 0 <= aside(line[i], plate, bowl)
    and is_beyond(line[i - 1], plate, bowl)
    and is_beyond(line[i], plate, bowl)
}

fn is_beyond(dot: Dot, plate: Dot, bowl: Dot) -> Bool {
  toward(dot, plate, bowl) > toward(bowl, plate, bowl)
}

// How far the dot is along that ray, times the bowl's distance. It's negative across the plate.
fn toward(dot: Dot, plate: Dot, bowl: Dot) -> Int {
  (bowl.x - plate.x) * (dot.x - plate.x) + (bowl.y - plate.y) * (dot.y - plate.y)
}

// How far the dot is clockwise of that ray, times the bowl's distance.
fn aside(dot: Dot, plate: Dot, bowl: Dot) -> Int {
  (bowl.x - plate.x) * (dot.y - plate.y) - (bowl.y - plate.y) * (dot.x - plate.x)
}

pub fn goes_around(line: [Dot], plate: Dot, bowl: Circle, nib: Int) -> Bool {
  claim result == skirts(line, plate, bowl, nib)

  line.any(dot => is_beyond(dot, plate, bowl.center) and is_close(dot, bowl, nib))
    and passes_twice(line, plate, bowl.center)
}

fn passes_twice(line: [Dot], plate: Dot, bowl: Dot) -> Bool {
  claim result == is_behind_twice(line, plate, bowl)

  first = next_behind(line, 0, plate, bowl)
  var across = first + 1
  while across < line.size and toward(line[across], plate, bowl) >= 0 {
    invariant across > first and every k in first + 1..across { toward(line[k], plate, bowl) >= 0 }

    across += 1
  }

  next_behind(line, across + 1, plate, bowl) < line.size
}

// Returns the first step from here on that passes behind the bowl, or else is past the line's end.
fn next_behind(line: [Dot], from: Size, plate: Dot, bowl: Dot) -> Int {
  claim result >= from
  claim result >= line.size or passes_behind(line, result, plate, bowl)
  claim every i in from..result { not passes_behind(line, i, plate, bowl) }

  var i = from
  while i < line.size and not passes_behind(line, i, plate, bowl) { i += 1 }

  i
}

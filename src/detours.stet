// Judges whether the line goes around a bowl, and doesn't just miss it. Near and far are as seen
// from the plate's center.
import ./geometry { Circle, Dot }

// The line comes close to the bowl's far side, and passes behind it on two turns or more.
pub spec fn skirts(line: [Dot], plate: Dot, bowl: Circle, nib: Int) -> Bool {
  (any dot in line {
    is_beyond(dot, plate, bowl.center) and is_close(dot, bowl, nib)
  })
    and any i in 0..line.size, across in i + 1..line.size, j in across + 1..line.size {
      passes_behind(line, i, plate, bowl.center)
        and toward(line[across], plate, bowl.center) < 0
        and passes_behind(line, j, plate, bowl.center)
    }
}

// The dot is no farther from the bowl's edge than half its radius and one and a half nibs.
fn is_close(dot: Dot, bowl: Circle, nib: Int) -> Bool {
  4 * dot.squared_distance_to(bowl.center) <= 9 * (bowl.radius + nib) * (bowl.radius + nib)
}

// The step to dot i goes clockwise across the ray from the plate through the bowl, beyond the bowl.
fn passes_behind(line: [Dot], i: Int, plate: Dot, bowl: Dot) -> Bool {
  0 < i < line.size
    and aside(line[i - 1], plate, bowl) < 0 <= aside(line[i], plate, bowl)
    and is_beyond(line[i - 1], plate, bowl)
    and is_beyond(line[i], plate, bowl)
}

fn is_beyond(dot: Dot, plate: Dot, bowl: Dot) -> Bool {
  toward(dot, plate, bowl) > toward(bowl, plate, bowl)
}

// How far the dot is along that ray, times the bowl's distance. It's negative across the plate.
fn toward(dot: Dot, plate: Dot, bowl: Dot) -> Int {
  (bowl.x - plate.x) * (dot.x - plate.x) + (bowl.y - plate.y) * (dot.y - plate.y)
}

// How far the dot is clockwise of that ray, times the bowl's distance.
fn aside(dot: Dot, plate: Dot, bowl: Dot) -> Int {
  (bowl.x - plate.x) * (dot.y - plate.y) - (bowl.y - plate.y) * (dot.x - plate.x)
}

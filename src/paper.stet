import ./geometry { to_dots, to_mm }

// In dots, from a millimeter to 100 meters. The upper limit only keeps the arithmetic in range.
pub type Edge = Int where 100 <= it <= 10_000_000

// Both edges are whole tenths of a millimeter, so half of one is still a whole number of dots.
pub data Paper { short: Edge, long: Edge } where short <= long, short % 10 == 0, long % 10 == 0

table Standard | size: Str {
  a0           | "841x1189"
  a1           | "594x841"
  a2           | "420x594"
  a3           | "297x420"
  a4           | "210x297"
  a5           | "148x210"
  a6           | "105x148"
  letter       | "215.9x279.4"
  legal        | "215.9x355.6"
  tabloid      | "279.4x431.8"
}

pub const a4 = Paper { short: 21_000, long: 29_700 }

fn read_edge(text: Str) -> Edge? {
  tenths = try ((try text.to_float()) * 10.0).round().to_int(10, 1_000_000)
  tenths * 10
}

// Reads millimeters such as 300x450, either way round, and returns the shorter edge first.
pub fn read_edges(text: Str) -> (Edge, Edge)? {
  size = text.lower_ascii()
  (first, second) = size.cut('x')
  a = try read_edge(first)
  b = try read_edge(try second)
  (min(a, b), max(a, b))
}

pub Paper is Shown {
  fn text(self) -> Text { "{to_mm(@short)}x{to_mm(@long)}" }
}

pub Paper is FromText {
  misfit = "must be a0 to a6, letter, legal, tabloid, or millimeters such as 300x450"

  fn read(text: Str) -> Paper? {
    name = text.lower_ascii()
    size = if Standard.from_name(name) is some(standard) { standard.size } else { name[..] }
    (short, long) = try read_edges(size)
    Paper { short, long }
  }
}

test "reads a name or a size, either way round" {
  expect Paper.read(each("a4", "A4", "210x297", "297X210")) == a4
  expect Paper.read("letter") == Paper { short: 21_590, long: 27_940 }
  expect Paper.read(each(Standard.all).name) is not none
}

test "refuses what isn't a size" {
  expect Paper.read(each("", "a", "210", "210x", "0x297", "-1x5", "nanx5", "1e99x5", "1x2x3"))
    is none
}

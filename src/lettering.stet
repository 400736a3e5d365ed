// Letters a guest's name so that it fits on the placemat, and can be read with the fat nib.
import unicode
import ./alphabet
import ./geometry { Vec, vec }
import ./scale { Scale }
import ./sketch { Sketch }
import ./svg { Direction }

// A line of text that the alphabet can't draw, which is left to a font. It's made to fill the
// baseline between two points.
pub data Typeset { text: Text, from: Vec, to: Vec, size: F64 }

// Everything lies between (0, 0) and `size`. All the lines read in the one direction.
pub data Lettering { strokes: Sketch, typeset: List<Typeset>, size: Vec, direction: Direction }

pub data NameTooLong { name: Text }

// A name is either drawn with the alphabet's strokes, or left to a font.
type Style = drawn | typeset

const max_lines = 3

// These are in the alphabet's units. A line has room for accents above and below its capitals.
const letter_gap = 2.5
const space_width = 1.5
const overhang = 2.2  // An accent can stick out this far from a narrow letter.
const headroom = 3.2
const line_height = 13.6
const font_size = 9.0

const blank_braille = '\u{2800}'

// Spaces aren't the only characters that leave nothing to read.
pub fn is_visible(name: Str) -> Bool {
  name.char_list().any(char => {
    not (char.is_space()
      or char.is_unsafe_to_print()
      or unicode.is_default_ignorable(char)
      or char == blank_braille
      or unicode.category(char) is :nonspacing_mark | :spacing_mark | :enclosing_mark)
  })
}

pub fn letter(name: Str, scale: Scale) -> Lettering {
  require not unicode.words(name).is_empty()

  capitals = unicode.nfd(unicode.upper(name))
  style: Style = if can_draw(capitals) { :drawn } else { :typeset }
  words = unicode.words(if style is :drawn { capitals[..] } else { name })
  Fitted { lines, unit } = Frame(style, scale).fit(words) else fail NameTooLong { name }

  width = lines.map(line => style.width_of(line)).max() else panic("a name isn't blank")
  var strokes = Sketch(), typeset = List<Typeset>()
  for i, line in lines {
    top = headroom + line_height * F64(i)
    if style is :drawn {
      left = (width - style.width_of(line)) / 2.0
      strokes.append(sketch.placed(draw(line).0, unit, vec(left, top) * unit))
    } else {
      middle = vec(width / 2.0, top + alphabet.height - 1.0) * unit
      half = vec(likely_width(line) / 2.0, 0.0) * unit
      typeset.push(Typeset {
        text: line,
        from: middle - half,
        to: middle + half,
        size: font_size * unit,
      })
    }
  }

  size = vec(width, line_height * F64(lines.size)) * unit
  Lettering { strokes, typeset, size, direction: direction_of(name) }
}

// A name goes by its first letter. These are the blocks that Unicode keeps for right-to-left
// scripts.
fn direction_of(name: Str) -> Direction {
  first = name.char_list().first_where(char => unicode.is_letter(char)) else return :left_to_right
  match Int(first) {
    0x590..=0x8FF | 0xFB1D..=0xFDFF | 0xFE70..=0xFEFF => :right_to_left
    0x10800..=0x10FFF | 0x1E800..=0x1EFFF => :right_to_left
    else => :left_to_right
  }
}

// Two accents on one letter would be drawn on top of each other, so they're left to a font too.
fn can_draw(capitals: Str) -> Bool {
  unicode.words(capitals).all(word => unicode.graphemes(word).all(grapheme => {
    match grapheme.char_list() {
      [base] => alphabet.letter(base) is not none
      [base, mark] => alphabet.letter(base) is not none and alphabet.accent(mark) is not none
      else => false
    }
  }))
}

// The room for a name. Lengths are in millimeters, and a unit is the size of the alphabet's.
data Frame { style: Style, width: F64, smallest_unit: F64, largest_unit: F64 }

data Fitted { lines: List<Text>, unit: F64 }

// A stretch of a name that stays on one line. It has a space before it only if it begins a word.
data Part { text: Text, begins_word: Bool }

fn Frame.new(style: Style, scale: Scale) -> Frame {
  smallest_unit = max(0.55 * scale.widest_pen, 0.003 * scale.page)
  largest_unit = max(0.0075 * scale.page, smallest_unit)
  Frame { style, width: 0.67 * scale.page, smallest_unit, largest_unit }
}

fn Frame.fit(self, words: [Str]) -> Fitted? {
  @break_at_spaces(words) else @break_at_hyphens(words) else @break_anywhere(words)
}

fn Frame.break_at_spaces(self, words: [Str]) -> Fitted? {
  @shrink_and_wrap(words.map(word => Part { text: word, begins_word: true }))
}

// This is only for a name with a word that's too wide. A part that's still too wide is cut.
fn Frame.break_at_hyphens(self, words: [Str]) -> Fitted? {
  if not words.any(word => @is_too_wide(word)) { return none }
  parts = words.flat_map(word => parts_of(word))
  @shrink_and_wrap(parts) else @wrap_smallest(parts.flat_map(part => @cut_part(part)))
}

// Cutting whole words fills the lines, so it may take fewer.
fn Frame.break_anywhere(self, words: [Str]) -> Fitted? {
  pieces = words.flat_map(word => @cut(word))
  @wrap_smallest(pieces.map(text => Part { text, begins_word: true }))
}

// Takes as few lines as it can, and then the largest letters that fit on those.
fn Frame.shrink_and_wrap(self, parts: [Part]) -> Fitted? {
  for line_count in 1..=max_lines {
    for shrink in 0..=8 {
      unit = @largest_unit + (@smallest_unit - @largest_unit) * F64(shrink) / 8.0
      lines = @wrap(parts, unit)
      if lines.size <= line_count and lines.all(line => @style.width_of(line) * unit <= @width) {
        return Fitted { lines, unit }
      }
    }
  }

  none
}

fn Frame.wrap_smallest(self, parts: [Part]) -> Fitted? {
  lines = @wrap(parts, @smallest_unit)
  if lines.size <= max_lines { Fitted { lines, unit: @smallest_unit } } else { none }
}

fn Frame.wrap(self, parts: [Part], unit: F64) -> List<Text> {
  var lines = List<Text>()
  for part in parts {
    addition = if part.begins_word { " {part.text}" } else { part.text }
    if lines.last() is some(line) and @holds("{line}{addition}", unit) {
      lines[lines.size - 1].add(addition)
    } else {
      lines.push(part.text)
    }
  }

  lines
}

fn Frame.holds(self, line: Str, unit: F64) -> Bool { @style.width_of(line) <= @width / unit }

fn Frame.is_too_wide(self, text: Str) -> Bool { not @holds(text, @smallest_unit) }

// Each of the word's own hyphens ends a part, and keeps any accent that's on it.
fn parts_of(word: Str) -> List<Part> {
  var parts = List<Part>(), text = ""
  for grapheme in unicode.graphemes(word) {
    text.add(grapheme)
    if grapheme.contains("-") {
      parts.push(Part { text, begins_word: parts.is_empty() })
      text.clear()
    }
  }

  if not text.is_empty() { parts.push(Part { text, begins_word: parts.is_empty() }) }
  parts
}

// Cuts text that's too wide into pieces that fit, and adds a hyphen to each but the last.
fn Frame.cut(self, text: Str) -> List<Text> {
  if not @is_too_wide(text) { return [text] }
  var pieces = List<Text>(), piece = ""
  for grapheme in unicode.graphemes(text) {
    if not piece.is_empty() and @is_too_wide("{piece}{grapheme}-") {
      pieces.push("{piece.trim_suffix("-")}-")
      piece.clear()
    }

    piece.add(grapheme)
  }

  pieces + [piece]
}

fn Frame.cut_part(self, part: Part) -> List<Part> {
  var pieces = @cut(part.text)

  // If only the part's own hyphen is left over, the one that was added stands for it.
  if pieces.size > 1 and pieces.last() == "-" { _ = pieces.pop() }
  List.filled_by(pieces.size, i => Part {
    text: pieces[i],
    begins_word: part.begins_word and i == 0,
  })
}

// In the alphabet's units. Text that's left to a font gets generous room, in case a program ignores
// the width that it's given.
fn Style.width_of(self, line: Str) -> F64 {
  match self {
    :drawn => draw(line).1
    :typeset => font_size * F64(line.char_count())
  }
}

// The font isn't known, so text is stretched or squeezed to a width that's usual for its script.
// That's never more than `width_of` keeps for it.
fn likely_width(line: Str) -> F64 {
  sizes = line.char_list().sum(char => match unicode.char_width(char) {
    0 => 0.0
    1 => if unicode.script(char) is :tamil | :malayalam { 0.85 } else { 0.58 }
    else => 1.0
  })

  font_size * max(sizes, 0.5)
}

// Returns the strokes of one line, and its width.
fn draw(line: Str) -> (Sketch, F64) {
  var strokes = Sketch(), left = 0.0, middle = 0.0
  for char in line.chars {
    if alphabet.accent(char) is some(notation) {
      strokes.append(sketch.placed(sketch.parse(notation), 1.0, vec(middle, 0.0)))
    } else if alphabet.letter(char) is some(notation) {
      shape = sketch.parse(notation)
      width = shape.flat_map(stroke => stroke.map(point => point.x)).max() else panic("it has ink")
      strokes.append(sketch.placed(shape, 1.0, vec(left + overhang, 0.0)))
      middle = left + overhang + width / 2.0
      left += width + letter_gap
    } else {
      left += space_width + letter_gap
    }
  }

  (strokes, left - letter_gap + 2.0 * overhang)
}

// Letters a guest's name so that it fits on the placemat, and can be read with the fat nib.
import unicode
import ./alphabet
import ./geometry { Vec, vec }
import ./scale { Scale }
import ./sketch { Sketch }
import ./svg { Direction }

// A line of text that the alphabet can't draw, which is left to a font. It's made to fill the
// baseline between two points.
pub data Typeset { text: Text, from: Vec, to: Vec, size: F64 }

// Everything lies between (0, 0) and `size`. All the lines read in the one direction.
pub data Lettering { strokes: Sketch, typeset: List<Typeset>, size: Vec, direction: Direction }

pub data NameTooLong { name: Text }

const max_lines = 3

// These are in the alphabet's units. A line has room for accents above and below its capitals.
const letter_gap = 2.5
const space_width = 1.5
const overhang = 2.2  // An accent can stick out this far from a narrow letter.
const headroom = 3.2
const line_height = 13.6
const font_size = 9.0

const blank_braille = '\u{2800}'

// Spaces aren't the only characters that leave nothing to read.
pub fn is_visible(name: Str) -> Bool {
  name.char_list().any(char => {
    not (char.is_space()
      or char.is_unsafe_to_print()
      or unicode.is_default_ignorable(char)
      or char == blank_braille
      or unicode.category(char) is :nonspacing_mark | :spacing_mark | :enclosing_mark)
  })
}

pub fn letter(name: Str, scale: Scale) -> Lettering {
  require not unicode.words(name).is_empty()

  capitals = unicode.nfd(unicode.upper(name))
  is_drawn = can_draw(capitals)
  words = unicode.words(if is_drawn { capitals[..] } else { name })
  (lines, unit) = fit(words, is_drawn, scale) else fail NameTooLong { name }

  width = lines.map(line => width_of(line, is_drawn)).max() else panic("a name isn't blank")
  var strokes = Sketch(), typeset = List<Typeset>()
  for i, line in lines {
    top = headroom + line_height * F64(i)
    if is_drawn {
      left = (width - width_of(line, is_drawn)) / 2.0
      strokes.append(sketch.placed(draw(line).0, unit, vec(left, top) * unit))
    } else {
      middle = vec(width / 2.0, top + alphabet.height - 1.0) * unit
      half = vec(likely_width(line) / 2.0, 0.0) * unit
      typeset.push(Typeset {
        text: line,
        from: middle - half,
        to: middle + half,
        size: font_size * unit,
      })
    }
  }

  size = vec(width, line_height * F64(lines.size)) * unit
  Lettering { strokes, typeset, size, direction: direction_of(name) }
}

// A name goes by its first letter. These are the blocks that Unicode keeps for right-to-left
// scripts.
fn direction_of(name: Str) -> Direction {
  first = name.char_list().first_where(char => unicode.is_letter(char)) else return :left_to_right
  match Int(first) {
    0x590..=0x8FF | 0xFB1D..=0xFDFF | 0xFE70..=0xFEFF => :right_to_left
    0x10800..=0x10FFF | 0x1E800..=0x1EFFF => :right_to_left
    else => :left_to_right
  }
}

// Two accents on one letter would be drawn on top of each other, so they're left to a font too.
fn can_draw(capitals: Str) -> Bool {
  unicode.words(capitals).all(word => unicode.graphemes(word).all(grapheme => {
    match grapheme.char_list() {
      [base] => alphabet.letter(base) is not none
      [base, mark] => alphabet.letter(base) is not none and alphabet.accent(mark) is not none
      else => false
    }
  }))
}

// A stretch of a name that stays on one line. It has a space before it only if it begins a word.
data Part { text: Text, begins_word: Bool }

// Returns the lines, and the size of the alphabet's unit in millimeters. It prefers one line, then
// smaller letters, then the name's own hyphens, and cuts a word only as a last resort.
fn fit(words: [Str], is_drawn: Bool, scale: Scale) -> (List<Text>, F64)? {
  whole = words.map(word => Part { text: word, begins_word: true })
  if fit_uncut(whole, is_drawn, scale) is some(fitted) { return fitted }

  unit = smallest_unit(scale)
  room = longest_line(scale) / unit
  if words.any(word => width_of(word, is_drawn) > room) {
    parts = words.flat_map(word => break_at_hyphens(word))
    if fit_uncut(parts, is_drawn, scale) is some(fitted) { return fitted }

    lines = wrap(parts.flat_map(part => part.cut(room, is_drawn)), room, is_drawn)
    if lines.size <= max_lines { return (lines, unit) }
  }

  // Cutting whole words fills the lines, so it may take fewer.
  pieces = words.flat_map(word => split(word, room, is_drawn))
  lines = wrap(pieces.map(text => Part { text, begins_word: true }), room, is_drawn)
  if lines.size <= max_lines { (lines, unit) } else { none }
}

fn longest_line(scale: Scale) -> F64 { 0.67 * scale.page }

fn smallest_unit(scale: Scale) -> F64 { max(0.55 * scale.nib, 0.003 * scale.page) }

fn fit_uncut(parts: [Part], is_drawn: Bool, scale: Scale) -> (List<Text>, F64)? {
  room = longest_line(scale)
  smallest = smallest_unit(scale)
  largest = max(0.0075 * scale.page, smallest)
  for line_count in 1..=max_lines {
    for shrink in 0..=8 {
      unit = largest + (smallest - largest) * F64(shrink) / 8.0
      lines = wrap(parts, room / unit, is_drawn)
      if lines.size <= line_count and lines.all(line => width_of(line, is_drawn) * unit <= room) {
        return (lines, unit)
      }
    }
  }

  none
}

fn wrap(parts: [Part], room: F64, is_drawn: Bool) -> List<Text> {
  var lines = List<Text>()
  for part in parts {
    addition = if part.begins_word { " {part.text}" } else { part.text }
    if lines.last() is some(line) and width_of("{line}{addition}", is_drawn) <= room {
      lines[lines.size - 1].add(addition)
    } else {
      lines.push(part.text)
    }
  }

  lines
}

// Each hyphen ends a part, and keeps any accent that's on it.
fn break_at_hyphens(word: Str) -> List<Part> {
  var parts = List<Part>(), text = ""
  for grapheme in unicode.graphemes(word) {
    text.add(grapheme)
    if grapheme.contains("-") {
      parts.push(Part { text, begins_word: parts.is_empty() })
      text.clear()
    }
  }

  if not text.is_empty() { parts.push(Part { text, begins_word: parts.is_empty() }) }
  parts
}

fn Part.cut(self, room: F64, is_drawn: Bool) -> List<Part> {
  var pieces = split(@text, room, is_drawn)

  // If only the part's own hyphen is left over, the one that was added stands for it.
  if pieces.size > 1 and pieces.last() == "-" { _ = pieces.pop() }
  List.filled_by(pieces.size, i => Part { text: pieces[i], begins_word: @begins_word and i == 0 })
}

// Cuts a word that's too wide into parts that fit, with a hyphen after each but the last.
fn split(word: Str, room: F64, is_drawn: Bool) -> List<Text> {
  if width_of(word, is_drawn) <= room { return [word] }
  var parts = List<Text>(), part = ""
  for grapheme in unicode.graphemes(word) {
    if not part.is_empty() and width_of("{part}{grapheme}-", is_drawn) > room {
      parts.push("{part.trim_suffix("-")}-")
      part.clear()
    }

    part.add(grapheme)
  }

  parts + [part]
}

// Text that's left to a font gets generous room, in case a program ignores the width that it's
// given.
fn width_of(line: Str, is_drawn: Bool) -> F64 {
  if is_drawn { draw(line).1 } else { font_size * F64(line.char_count()) }
}

// The font isn't known, so text is stretched or squeezed to a width that's usual for its script.
// That's never more than `width_of` keeps for it.
fn likely_width(line: Str) -> F64 {
  sizes = line.char_list().sum(char => match unicode.char_width(char) {
    0 => 0.0
    1 => if unicode.script(char) is :tamil | :malayalam { 0.85 } else { 0.58 }
    else => 1.0
  })

  font_size * max(sizes, 0.5)
}

// Returns the strokes of one line, and its width.
fn draw(line: Str) -> (Sketch, F64) {
  var strokes = Sketch(), left = 0.0, middle = 0.0
  for char in line.chars {
    if alphabet.accent(char) is some(notation) {
      strokes.append(sketch.placed(sketch.parse(notation), 1.0, vec(middle, 0.0)))
    } else if alphabet.letter(char) is some(notation) {
      shape = sketch.parse(notation)
      width = shape.flat_map(stroke => stroke.map(point => point.x)).max() else panic("it has ink")
      strokes.append(sketch.placed(shape, 1.0, vec(left + overhang, 0.0)))
      middle = left + overhang + width / 2.0
      left += width + letter_gap
    } else {
      left += space_width + letter_gap
    }
  }

  (strokes, left - letter_gap + 2.0 * overhang)
}

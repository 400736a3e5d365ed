import ./fixtures { on_a4 }
import ./paper

fn lines_of(name: Str) -> List<Text> {
  (Frame(:drawn, on_a4).fit(unicode.words(name)) else panic("it fits")).lines
}

fn is_in_its_box(lettering: Lettering) -> Bool {
  lettering.size.x <= 141.0 and lettering.strokes.all(stroke => stroke.all(point => {
    0.0 <= point.x <= lettering.size.x and 0.0 <= point.y <= lettering.size.y
  }))
}

test "every letter is drawn inside its box, with any accent" {
  for base in "abcdefghijklmnopqrstuvwxyzæøłđ0123456789.,-'’!?()&".chars {
    for code in 0x300..0x330 {
      mark = Char.of(u32(code)) else panic("it's a character")
      if alphabet.accent(mark) is none { continue }
      lettering = letter("{base}{mark}", on_a4)
      expect lettering.typeset.is_empty() and lettering.strokes.size >= 2
      expect is_in_its_box(lettering)
    }
  }
}

test "a long name shrinks, then wraps, and then is hyphenated" {
  expect lines_of("MEERA KRISHNAN") == ["MEERA KRISHNAN"]
  expect lines_of("MEENAKSHI SUNDARAM IYER") == ["MEENAKSHI", "SUNDARAM IYER"]
  expect lines_of("VENKATANARASIMHARAJU") == ["VENKATANARASIMHA-", "RAJU"]
  expect letter("Ravi ".repeat(20), on_a4) fails NameTooLong { .. }
}

test "a name breaks at its own hyphen, just as it does with a space there" {
  expect lines_of("CHRISTOPHER-ALEXANDER") == ["CHRISTOPHER-", "ALEXANDER"]

  on_a5 = Scale(paper.Paper { short: 14_800, long: 21_000 }, 2.0)
  (name, scale) =
    each(("Christopher-Alexander", on_a4), ("Jean-Christophe", on_a5), ("Римский-Корсаков", on_a4))
  expect letter(name, scale) == letter(name.replace("-", "- "), scale)
}

fn font_lines_of(name: Str) -> List<Text> { letter(name, on_a4).typeset.map(line => line.text) }

test "a name that needs no cut doesn't break at its hyphens" {
  expect lines_of("SARAH PARKER-BOWLES") == ["SARAH", "PARKER-BOWLES"]

  // This would take three lines if it did.
  expect letter("Мария Анна-Мария Анна-Мария Анна-Ия", on_a4) fails NameTooLong { .. }
}

// On A4, a line that's left to a font holds 14 characters.
test "once a word needs a cut, the name may break at any of its hyphens" {
  expect font_lines_of("Анна-Мария-Луиза") == ["Анна-Мария-", "Луиза"]
  expect font_lines_of("Ева-Ия Римская-Корсакова") == ["Ева-Ия", "Римская-", "Корсакова"]
  expect font_lines_of("Елизавета Ева-Ия Римская-Корсакова")
    == ["Елизавета Ева-", "Ия Римская-", "Корсакова"]
  expect font_lines_of("Римская-\u{301}Корсакова") == ["Римская-\u{301}", "Корсакова"]
}

test "only a part that's still too wide is cut" {
  expect lines_of("SRI-VENKATANARASIMHARAJU-IYER") == ["SRI-", "VENKATANARASIMHA-", "RAJU-IYER"]

  // The part's own hyphen just fits the second line, and isn't doubled on the third.
  thirteen = "я".repeat(13)
  expect font_lines_of("{thirteen}{thirteen}-Ия") == ["{thirteen}-", "{thirteen}-", "Ия"]
}

test "whole words are cut if the hyphens would take a fourth line" {
  expect font_lines_of("Ааааааааа-Ббббббббб-Ввввввввв-Ггггггггг")
    == ["Ааааааааа-Ббб-", "бббббб-Вввввв-", "ввв-Ггггггггг"]
}

// Whether the lines are the name, with nothing changed but a break at a space, after a hyphen, or
// with a hyphen added.
fn spells(lines: [Text], name: Str) -> Bool {
  var rest = name
  for line in lines {
    if rest.strip_prefix(line) is some(after) {
      if not (after.is_empty() or after.starts_with(" ") or line.ends_with("-")) { return false }
      rest = after.trim_prefix(" ")
    } else {
      rest = rest.strip_prefix(line.strip_suffix("-") else return false) else return false
    }
  }

  rest.is_empty()
}

type PartLength = Int where 1 <= it <= 28
type PartCount = Int where 1 <= it <= 5

test "no part of a name is cut if it fits a line, and its hyphens would do" (
  shapes: [(PartLength, Bool); 5],
  count: PartCount,
  style: Style,
) {
  // Each part has a letter of its own, and all but the last end in a hyphen or a space.
  parts: List<Text> = List.filled_by(count, i => {
    (length, has_hyphen) = shapes[i]
    ending = if i == count - 1 { "" } else if has_hyphen { "-" } else { " " }
    ["A", "I", "W", "E", "M"][i].repeat(length) + ending
  })

  name = parts.join("")
  words = unicode.words(name)
  frame = Frame(style, on_a4)
  room = 0.67 * on_a4.page / 1.1  // This is at the smallest size.
  needs_cut = words.any(word => style.width_of(word) > room)
  would_do = frame.fit(parts.map(part => part.trim())) is not none
  Fitted { lines, unit } = frame.fit(words) else {
    expect not (needs_cut and would_do)
    return
  }

  expect lines.size <= 3 and lines.all(line => style.width_of(line) * unit <= 141.0)
  expect lines.join("").replace("-", "").replace(" ", "") == name.replace("-", "").replace(" ", "")
  if not needs_cut {
    expect lines.join(" ") == name
  } else if would_do {
    expect spells(lines, name)
    for part in parts {
      expect style.width_of(part.trim()) > room or lines.any(line => line.contains(part.trim()))
    }
  }
}

test "a name in another script is left to a font, as it was written" {
  name = each("அம்மா", "Nguyễn", "李明")
  lettering = letter(name, on_a4)
  expect lettering.strokes.is_empty() and lettering.typeset.map(line => line.text) == [name]
}

test "any name fits its box or is refused" (name: Text) {
  if unicode.words(name).is_empty() { return }
  lettering = letter(name, on_a4) catch _ { return }
  expect is_in_its_box(lettering)
  for line in lettering.typeset { expect 0.0 <= line.from.x < line.to.x <= lettering.size.x }
}

// All that a name can't be read from, by Unicode's own lists.
fn blank_chars() -> List<Char> {
  var chars: List<Char> = ['\u{2800}']
  for property in ["White_Space", "Control", "Default_Ignorable_Code_Point", "Combining_Mark"] {
    ranges = unicode.property_ranges(property) else panic("it's a property")
    for range in ranges.chunks(2) {
      for code in range[0]..=range[1] {
        chars.push(Char.of(u32(code)) else panic("it's a character"))
      }
    }
  }

  chars
}

test "of all Unicode's characters, just the blank ones are no name" {
  blanks = Set.of(blank_chars())

  // The planes above these are for private use.
  for code in 0..0xF0000 {
    char = Char.of(u32(code)) else continue
    expect (char, is_visible("{char}")) == (char, not blanks.has(char))
  }
}

test "of all Unicode's letters, just those of right-to-left scripts turn a name around" {
  tatweel = '\u{640}'  // It has no script of its own, since Arabic shares it with several others.
  for code in 0..0xF0000 {
    char = Char.of(u32(code)) else continue
    expected = char == tatweel
      or (unicode.is_letter(char) and fixtures.right_to_left_scripts.has(unicode.script(char)))
    expect (char, direction_of("{char}") is :right_to_left) == (char, expected)
  }
}

test "no mixture of blanks is a name, until it has a letter" (picks: List<u16>, place: u8) {
  blanks = blank_chars()
  var parts: List<Text> = picks.map(pick => "{blanks[pick % blanks.size]}")
  expect not is_visible(parts.join(""))

  parts.insert(place % (parts.size + 1), each("e", "ம", "\u{2801}"))
  expect is_visible(parts.join(""))
}

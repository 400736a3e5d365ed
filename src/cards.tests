import unicode
import ./breakfast
import ./fixtures { on_a4 }
import ./geometry { Circle }
import ./paper
import ./pens { Pens }
import ./plate
import ./seating

test "a card is on its own sheet, and under its discs" {
  layout = seating.options(each(1, 6, 12), paper.a4)[0]
  name = lettering.letter(each("I", "Zoë", "Sri Venkatanarasimharaju Varipeta", "அம்மா"), on_a4)
  for sheet in layout.sheets {
    card = place(name, sheet, plate.place(layout, on_a4).center, on_a4) else panic("it fits")
    dots = card.drawing.strokes.flat_map(stroke => stroke.dots)
      + card.drawing.captions.flat_map(caption => [caption.from, caption.to])
    for dot in dots {
      expect sheet.rect.has(dot) and card.discs.any(disc => disc.distance(dot.vec()) <= 0.0)
    }
  }
}

// Otherwise the inspection would turn a guest away for the spelling of their name.
test "each step of any letter is inside one disc, wherever it falls in the name" {
  (size, nib) = each((paper.a4, 2.0), (paper.Paper { short: 1_200, long: 1_700 }, 0.1))
  sizes = Scale(size, nib)
  sheet = seating.options(1, size)[0].sheets[0]
  for letter in "abcdefghijklmnopqrstuvwxyzæøłđ0123456789.,-'!?()&àéîõāĭżüåšạçę".chars {
    for text in [
      "{letter}",
      "i{letter}{letter}",
      "{letter}{letter}{letter}{letter}{letter}{letter} ".repeat(3),
    ] {
      card = place(lettering.letter(text, sizes), sheet, sheet.rect.center(), sizes)
        else panic("it fits")
      circles = card.discs.map(disc => Circle.nearest(disc))
      expect card.drawing.strokes.all(stroke => breakfast.covers(circles, stroke.dots))
    }
  }
}

test "at the block's edge, the name reads from left to right for its guest" {
  sheet = seating.options(6, paper.a4)[0].sheets[each(0..6)]
  card = place(lettering.letter("李明", on_a4), sheet, vec(0.0, 297.0), on_a4) else panic("it fits")
  from = sheet.to_page(card.drawing.captions[0].from)
  to = sheet.to_page(card.drawing.captions[0].to)
  expect from.x < to.x and from.y == to.y and from.y > sheet.page().bottom * 3 / 4
}

table Filler  | text: Str {
  space       | " "
  period      | "."
  apostrophe  | "'"
  hyphen      | "-"
  bracket     | "("
  digit       | "7"
  arabic_one  | "\u{661}"
  hebrew_mark | "\u{5F3}"
}

table Word | text: Str {
  latin    | " Smith Jr."
  hebrew   | " שרה כ."
  arabic   | "عبدالرحمنبنعبد"
  han      | "李明"
}

fn written_lines(name: Lettering) -> List<Text> {
  sheet = seating.options(1, paper.a4)[0].sheets[0]
  card = place(name, sheet, sheet.rect.center(), on_a4) else panic("it fits")
  document = svg.document("", sheet.page(), Pens { nib: 2.0 }, card.drawing)
  document.lines().filter_map(line => "{try line.strip_prefix("<text ")}")
}

test "every line of a name is written in the direction of its first letter's script" (
  lead: [Filler; 2],
  rest: (Word, Word, Filler),
  pick: u16,
) {
  for script in unicode.Script.all {
    ranges = unicode.property_ranges("sc={script.label}") else continue
    range = ranges.chunks(2).get(pick % max(ranges.size / 2, 1)) else continue
    first = Char.of(u32(range[0] + pick % (range[1] - range[0] + 1))) else continue
    if script is :common or not unicode.is_letter(first) { continue }

    name = "{lead[0].text}{lead[1].text}{first}{rest.0.text}{rest.1.text}{rest.2.text}"
    is_right_to_left = fixtures.right_to_left_scripts.has(script)
    for line in written_lines(lettering.letter(name, on_a4) catch _ { continue }) {
      expect (name, line.contains(` direction="rtl"`)) == (name, is_right_to_left)
    }
  }
}

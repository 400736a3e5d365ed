import ./breakfast
import ./geometry { Circle }
import ./paper
import ./plate
import ./seating

test "a card is on its own sheet, and under its discs" {
  on_a4 = Scale(paper.a4, 2.0)
  layout = seating.options(each(1, 6, 12), paper.a4)[0]
  name = lettering.letter(each("I", "Zoë", "Sri Venkatanarasimharaju Varipeta", "அம்மா"), on_a4)
  for sheet in layout.sheets {
    card = place(name, sheet, plate.place(layout, on_a4).center, on_a4) else panic("it fits")
    dots = card.drawing.strokes.flat_map(stroke => stroke.dots)
      + card.drawing.captions.flat_map(caption => [caption.from, caption.to])
    for dot in dots {
      expect sheet.rect.has(dot) and card.discs.any(disc => disc.distance(dot.vec()) <= 0.0)
    }
  }
}

// Otherwise the inspection would turn a guest away for the spelling of their name.
test "each step of any letter is inside one disc, wherever it falls in the name" {
  (size, nib) = each((paper.a4, 2.0), (paper.Paper { short: 1_200, long: 1_700 }, 0.1))
  sizes = Scale(size, nib)
  sheet = seating.options(1, size)[0].sheets[0]
  for letter in "abcdefghijklmnopqrstuvwxyzæøłđ0123456789.,-'!?()&àéîõāĭżüåšạçę".chars {
    for text in [
      "{letter}",
      "i{letter}{letter}",
      "{letter}{letter}{letter}{letter}{letter}{letter} ".repeat(3),
    ] {
      card = place(lettering.letter(text, sizes), sheet, sheet.rect.center(), sizes)
        else panic("it fits")
      circles = card.discs.map(disc => Circle.nearest(disc))
      expect card.drawing.strokes.all(stroke => breakfast.covers(circles, stroke.dots))
    }
  }
}

test "at the table's edge, the name reads from left to right for its guest" {
  on_a4 = Scale(paper.a4, 2.0)
  sheet = seating.options(6, paper.a4)[0].sheets[each(0..6)]
  card = place(lettering.letter("李明", on_a4), sheet, vec(0.0, 297.0), on_a4) else panic("it fits")
  from = sheet.to_page(card.drawing.captions[0].from)
  to = sheet.to_page(card.drawing.captions[0].to)
  expect from.x < to.x and from.y == to.y and from.y > sheet.page().bottom * 3 / 4
}

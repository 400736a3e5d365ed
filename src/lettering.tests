import ./paper

const on_a4 = Scale(paper.a4, 2.0)

fn lines_of(name: Str) -> List<Text> {
  (fit(unicode.words(name), true, on_a4) else panic("it fits")).0
}

fn is_in_its_box(lettering: Lettering) -> Bool {
  lettering.size.x <= 141.0 and lettering.strokes.all(stroke => stroke.all(point => {
    0.0 <= point.x <= lettering.size.x and 0.0 <= point.y <= lettering.size.y
  }))
}

test "every letter is drawn inside its box, with any accent" {
  for base in "abcdefghijklmnopqrstuvwxyzæøłđ0123456789.,-'’!?()&".chars {
    for code in 0x300..0x330 {
      mark = Char.of(u32(code)) else panic("it's a character")
      if alphabet.accent(mark) is none { continue }
      lettering = letter("{base}{mark}", on_a4)
      expect lettering.typeset.is_empty() and lettering.strokes.size >= 2
      expect is_in_its_box(lettering)
    }
  }
}

test "a long name shrinks, then wraps, and then is hyphenated" {
  expect lines_of("MEERA KRISHNAN") == ["MEERA KRISHNAN"]
  expect lines_of("MEENAKSHI SUNDARAM IYER") == ["MEENAKSHI", "SUNDARAM IYER"]
  expect lines_of("VENKATANARASIMHARAJU") == ["VENKATANARASIMHA-", "RAJU"]
  expect letter("Ravi ".repeat(20), on_a4) fails NameTooLong { .. }
}

test "a name in another script is left to a font, as it was written" {
  name = each("அம்மா", "Nguyễn", "李明")
  lettering = letter(name, on_a4)
  expect lettering.strokes.is_empty() and lettering.typeset.map(line => line.text) == [name]
}

test "any name fits its box or is refused" (name: Text) {
  if unicode.words(name).is_empty() { return }
  lettering = letter(name, on_a4) catch _ { return }
  expect is_in_its_box(lettering)
  for line in lettering.typeset { expect 0.0 <= line.from.x < line.to.x <= lettering.size.x }
}

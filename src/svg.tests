import ./pens { Entry, NibInMm }

test "a drawing has its true size, exact numbers and an escaped title" {
  page = Rect { left: 0, top: 0, right: 21_590, bottom: 27_940 }
  stroke = Stroke { pen: :golden, dots: [Dot { x: 0, y: 7 }, Dot { x: 21_590, y: -1_001 }] }
  text = document("<Ravi & Meera>", page, Pens { nib: 2.5 }, Drawing { strokes: [stroke] })
  expect text.contains(`width="215.9mm" height="279.4mm" viewBox="0 0 215.9 279.4"`)
  expect text.contains(`stroke-width="2.5"`)
  expect text.contains(`<path d="M0,0.07 L215.9,-10.01"/>`)
  expect text.contains("<title>&lt;Ravi &amp; Meera&gt;</title>")
}

// Up to 10 km each way, which is a hundred of the largest sheets.
type Coordinate = Int where -1_000_000_000 <= it <= 1_000_000_000
data Point { x: Coordinate, y: Coordinate }

// Reads millimeters digit by digit, and panics at anything but whole hundredths.
fn read_dots(number: Str) -> Int {
  (whole, fraction) = number.cut('.')
  if (fraction else "").size > 2 { panic("it has at most two places") }
  "{whole}{(fraction else "").pad_end(2, '0')}".to_int() else panic("it's a plain decimal")
}

test "any strokes read back exactly, in their own pens' layers" (
  paths: List<(Pen, Point, List<Point>)>,
) {
  strokes = paths.map(((pen, first, rest)) => {
    Stroke { pen, dots: ([first] + rest).map(point => Dot { x: point.x, y: point.y }) }
  })

  page = Rect { left: 0, top: 0, right: 21_000, bottom: 29_700 }
  var found = List<Stroke>(), pen: Pen? = none
  for line in document("Jo", page, Pens { nib: 2.0 }, Drawing { strokes }).lines() {
    if line.strip_prefix(`<g id="`) is some(rest) { pen = Pen.from_name(rest.cut('"').0) }
    path = line.strip_prefix(`<path d="M`) else continue
    dots = path.cut('"').0.words().map(word => {
      (x, y) = word.trim_prefix("L").cut(',')
      Dot { x: read_dots(x), y: read_dots(y else "") }
    })

    found.push(Stroke { pen: pen else panic("it's in a layer"), dots })
  }

  expect found == strokes.sorted_by(stroke => Int(stroke.pen))
}

test "each layer reads back with its own pen's width, or else the nib's" (
  nib: NibInMm,
  widths: Map<Pen, NibInMm>,
) {
  pens = Pens { nib, named: widths.map((pen, width) => Entry { pen, width }) }
  strokes = Pen.all.map(pen => Stroke { pen, dots: [Dot { x: 0, y: 0 }, Dot { x: 1, y: 1 }] })
  page = Rect { left: 0, top: 0, right: 21_000, bottom: 29_700 }
  found = document("Jo", page, pens, Drawing { strokes }).lines().filter_map(line => {
    rest = try line.strip_prefix(`<g id="`)
    width = try rest.cut_text(` stroke-width="`).1
    (try Pen.from_name(rest.cut('"').0), try width.cut('"').0.to_float())
  })

  expect found == Pen.all.map(pen => (pen, F64(widths.get(pen) else nib)))
}

test "a caption is centered between its ends, and runs along them" {
  name = Caption {
    text: "李明",
    from: Dot { x: 100, y: 200 },
    to: Dot { x: 100, y: 600 },
    size: 9.0,
    direction: :left_to_right,
  }

  page = Rect { left: 0, top: 0, right: 21_000, bottom: 29_700 }
  coffee = Stroke { pen: :coffee, dots: [name.from, name.to] }
  text = document("", page, Pens { nib: 2.0 }, Drawing { strokes: [coffee], captions: [name] })
  expect text.contains(`<text transform="translate(1 4) rotate(90)"`)
    and text.contains(`textLength="4" lengthAdjust="spacingAndGlyphs"`)
    and text.contains(">李明</text>")
}

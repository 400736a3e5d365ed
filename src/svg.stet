// Writes drawings as SVG at their true size, with an Inkscape layer for each pen. Plotters'
// software reads the number that begins a layer's name.
import markup
import ./geometry { Dot, Rect, Vec, bearing, to_mm }
import ./pens { Pen, Pens }

pub data Stroke { pen: Pen, dots: List<Dot> }

pub type Direction = left_to_right | right_to_left

// Text in the coffee pen, which fills the baseline between two dots. `size` is in millimeters.
pub data Caption { text: Text, from: Dot, to: Dot, size: F64, direction: Direction }

pub data Drawing { strokes: List<Stroke> = [], captions: List<Caption> = [] }

pub spec fn are_within(strokes: [Stroke], rect: Rect) -> Bool {
  every stroke in strokes, dot in stroke.dots { rect.has(dot) }
}

pub spec fn is_within(drawing: Drawing, rect: Rect) -> Bool {
  are_within(drawing.strokes, rect)
    and every caption in drawing.captions { rect.has(caption.from) and rect.has(caption.to) }
}

pub fn Drawing.add(edit self, other: Drawing) {
  @strokes.extend(other.strokes)
  @captions.extend(other.captions)
}

pub fn Drawing.moved(self, move: fn(Dot) -> Dot) -> Drawing {
  Drawing {
    strokes: @strokes.map(stroke => Stroke { pen: stroke.pen, dots: stroke.dots.map(move) }),
    captions: @captions.map(caption => Caption {
      ..caption,
      from: move(caption.from),
      to: move(caption.to),
    }),
  }
}

pub fn inked(pen: Pen, sketch: [List<Vec>]) -> List<Stroke> {
  sketch.map(points => Stroke { pen, dots: points.map(point => Dot.nearest(point)) })
}

// `sheets` are outlined faintly under the drawing, as a guide to laying them out, and a `tabletop`
// more boldly.
pub fn document(
  title: Str,
  page: Rect,
  pens: Pens,
  drawing: Drawing,
  sheets: [Rect] = [],
  tabletop: Rect? = none,
) -> Text {
  width = to_mm(page.width())
  height = to_mm(page.height())
  layers = Pen.all
    .filter(pen => drawing.strokes.any(stroke => stroke.pen == pen))
    .map(pen => layer(pen, pens.width(pen), drawing))
  var guides = sheets.map(sheet => guide(sheet, "#cfc5b4", pens.nib / 4.0))
  if tabletop is some(edge) { guides.push(guide(edge, "#7a6a55", pens.nib)) }
  picture: Html = """
    <svg xmlns="http://www.w3.org/2000/svg" xmlns:inkscape="http://www.inkscape.org/namespaces/inkscape" width="{width}mm" height="{height}mm" viewBox="{to_mm(page.left)} {to_mm(page.top)} {width} {height}" style="background:#fffdf7">
    <title>{title}</title>
    {guides}{layers}</svg>

    """
  picture.xml()
}

fn guide(rect: Rect, color: Str, thickness: F64) -> Html {
  """
    <rect x="{to_mm(rect.left)}" y="{to_mm(rect.top)}" width="{to_mm(rect.width())}" height="{to_mm(rect.height())}" fill="none" stroke="{color}" stroke-width="{thickness}"/>

    """
}

fn layer(pen: Pen, nib: F64, drawing: Drawing) -> Html {
  label = markup.attribute_text("{Int(pen) + 1} {pen.name}")
  var paths = List<Html>()
  for stroke in drawing.strokes {
    if stroke.pen == pen { paths.push("<path d=\"{path_data(stroke.dots)}\"/>\n") }
  }

  if pen is :coffee {
    paths.append(drawing.captions.map(caption => text_element(caption)))
  }

  """
    <g id="{pen.name}" inkscape:groupmode="layer" inkscape:label="{label}" fill="none" stroke="{pen.color}" stroke-width="{nib}" stroke-linecap="round" stroke-linejoin="round">
    {paths}</g>

    """
}

fn text_element(caption: Caption) -> Html {
  middle = Dot.nearest(caption.from.vec().mix(caption.to.vec(), 0.5)).vec()
  baseline = caption.to.vec() - caption.from.vec()
  degrees = bearing(baseline).to_degrees().round_to(1)

  // A browser doesn't go by the letters, so it would put a right-to-left line's last mark first.
  // The attribute is left out if it's none.
  direction: Literal? = if caption.direction is :right_to_left { "rtl" } else { none }
  """
    <text transform="translate({middle.x} {middle.y}) rotate({degrees})" font-family="sans-serif" font-size="{caption.size.round_to(2)}" text-anchor="middle" textLength="{baseline.length().round_to(2)}" lengthAdjust="spacingAndGlyphs" fill="{Pen.coffee.color}" stroke="none" direction="{direction}">{caption.text}</text>

    """
}

fn path_data(dots: [Dot]) -> Text {
  var text = ""
  for i, dot in dots {
    text.add(if i == 0 { "M" } else if i == 1 { " L" } else { " " })
    text.add("{to_mm(dot.x)},{to_mm(dot.y)}")
  }

  text
}

// The six pens, and how wide each one is.

pub table Pen | color: Str {
  cream       | "#efcb80"
  golden      | "#dfa040"
  crisp       | "#b56a26"
  coffee      | "#4d2c17"
  steel       | "#8495a3"
  chutney     | "#62993f"
}

pub type NibInMm = F64 where 0.1 <= it <= 1000.0, "must be from 0.1 to 1000 millimeters"

pub data Entry { pen: Pen, width: NibInMm }

// `nib` is --nib, the width of any pen that isn't named. A named one may be wider.
pub data Pens { nib: NibInMm, named: List<Entry> = [] }

pub fn Pens.width(self, pen: Pen) -> NibInMm {
  claim if names_each_once(@named) {
    every entry in @named {
      if entry.pen == pen { result == entry.width }
    }
  }

  claim if every entry in @named { entry.pen != pen } { result == @nib }

  @named.first_where(entry => entry.pen == pen)?.width else @nib
}

// The width that everything is spaced for. It's never finer than `nib`, even if every pen is, so
// that finer pens can finish mats that were begun without them.
pub fn Pens.widest(self) -> NibInMm {
  claim every pen: Pen { @width(pen) <= result }
  claim every entry in @named { entry.width <= result }
  claim if @named.all(entry => entry.width <= @nib) { identical(result, @nib) }

  var widest = @nib
  for entry in @named {
    if entry.width > widest { widest = entry.width }
  }

  widest
}

pub fn Pens.has_wide_pen(self) -> Bool {
  claim result == @named.any(entry => entry.width > @nib)

  @widest() > @nib
}

// What one `--pens` says, such as coffee=0.8,steel=1.
pub data Widths { entries: List<Entry> }

pub Widths is Shown {
  fn text(self) -> Text {
    @entries.map(entry => "{entry.pen.name}={entry.width}").join(",")
  }
}

pub Widths is FromText {
  misfit = "must be pens and widths from 0.1 to 1000 millimeters, such as coffee=0.8,steel=1"

  fn read(text: Str) -> Widths? {
    var entries = List<Entry>()
    for part in text.split(',') {
      (name, some(number)) = part.cut('=') else return none
      entries.push(Entry {
        pen: try Pen.from_name(name),
        width: try NibInMm.of(try number.to_float()),
      })
    }

    Widths { entries }
  }
}

// A space in place of a comma leaves such a word on the command line.
pub fn looks_like_entry(text: Str) -> Bool { Pen.all.any(pen => text.starts_with("{pen.name}=")) }

pub fn entries_of(lists: [Widths]) -> List<Entry> {
  claim every list in lists, entry in list.entries { result.has(entry) }
  claim every entry in result {
    any list in lists { list.entries.has(entry) }
  }

  lists.flat_map(list => list.entries)
}

pub fn names_each_once(entries: [Entry]) -> Bool {
  Pen.all.all(pen => entries.count(entry => entry.pen == pen) <= 1)
}

// Turns a breakfast into files: a placemat for each guest, and a picture of the whole table.
import unicode
import ./breakfast { Breakfast }
import ./geometry { Rect, to_dots }
import ./pens { Pens }
import ./svg { Drawing }

pub data File { name: Text, contents: Text }

pub const picture_name = "table.svg"

pub fn files(guests: [Text], breakfast: Breakfast, pens: Pens, tabletop: Rect?) -> List<File> {
  require guests.size == breakfast.seating.sheets.size
  claim result.size == guests.size + 1
  claim every seat, sheet in breakfast.seating.sheets {
    result[seat].contents
      == svg.document(guests[seat], sheet.page(), pens, page_for(seat, breakfast))
  }

  // Every file, the picture too, is written with these pens.
  claim every file in result {
    any svg.document(_, _, used) returned text { identical(used, pens) and text == file.contents }
  }

  var files = List<File>(), everything = Drawing {}
  for seat, sheet in breakfast.seating.sheets {
    files.push(File {
      name: file_name(seat, guests[seat]),
      contents: svg.document(guests[seat], sheet.page(), pens, page_for(seat, breakfast)),
    })

    everything.add(breakfast.drawing(seat))
  }

  // The margin leaves room for the stroke of the tabletop's outline.
  view = tabletop?.padded(to_dots(pens.nib)) else breakfast.seating.bounds()
  whole_table =
    svg.document("One dosa", view, pens, everything, breakfast.dosa.terms.sheets, tabletop)
  files.push(File { name: picture_name, contents: whole_table })
  files
}

// A sheet's drawing, turned to face its guest.
fn page_for(seat: Int, breakfast: Breakfast) -> Drawing {
  require 0 <= seat < breakfast.seating.sheets.size
  spec sheet = breakfast.seating.sheets[seat]
  spec inspected = breakfast.drawing(seat).strokes
  claim svg.is_within(result, sheet.page())

  // Laid back in its place, it has the very strokes that were inspected.
  claim result.strokes.size == inspected.size
  claim every i, stroke in result.strokes {
    stroke.pen == inspected[i].pen
      and stroke.dots.size == inspected[i].dots.size
      and every j, dot in stroke.dots { sheet.to_table(dot) == inspected[i].dots[j] }
  }

  breakfast.drawing(seat).moved(dot => breakfast.seating.sheets[seat].to_page(dot))
}

// The seat's number keeps namesakes apart. The name is only a hint, so it's kept short and plain.
pub fn file_name(seat: Int, guest: Str) -> Text {
  var name = "{seat + 1}"
  for word in unicode.words(unicode.nfd(guest)) {
    letters = word.lower_ascii().bytes.filter(byte => byte.is_letter() or byte.is_digit())
    if not letters.is_empty() { name.add("-{letters.utf8_lossy()}") }
  }

  "{name.first_bytes(40)}.svg"
}

expect file_name(0, "Zoë O'Neill") == "1-zoe-oneill.svg"
expect file_name(11, "../../etc") == "12-etc.svg"
expect file_name(2, "அம்மா") == "3.svg"

// The placemats among a folder's names that saving `files` there wouldn't replace.
pub fn leftovers(names: [Text], files: [File]) -> List<Text> {
  claim if result.is_empty() {
    every name in names {
      if is_placemat(name) {
        any file in files { file.name == name }
      }
    }
  }

  names.filter(name => is_placemat(name) and not files.any(file => file.name == name))
}

// Whether a file is named like a placemat, whatever is in it.
pub fn is_placemat(name: Str) -> Bool {
  stem = name.strip_suffix(".svg") else return false
  (seat, hint) = stem.cut('-')
  not seat.is_empty()
    and seat.bytes.all(byte => byte.is_digit())
    and (hint else "").bytes.all(byte => byte is 'a'..='z' | '0'..='9' | '-')
}

test "a placemat's name is digits, then perhaps a hyphen and a plain hint, and then .svg" {
  expect is_placemat(
    each("3-meera.svg", "10.svg", "007.svg", "1-.svg", "1--a-2.svg", "2024-trip.svg")
  )
}

test "no other name is a placemat's" {
  for name in ["table.svg", ".svg", "-1.svg", "3a.svg", "a3.svg", "٣.svg", ".3.svg", "3", "3.SVG"] {
    expect not is_placemat(name)
  }

  for ending in [
    "Meera.svg", "zoë.svg", "a_b.svg", "a b.svg", "a.svg.svg", "a.svg.bak", "a.svg\n",
  ] {
    expect not is_placemat("3-{ending}")
  }
}

test "a later run knows any guest's file for a placemat" (seat: u32, guest: Text) {
  expect is_placemat(file_name(seat, guest.repeat(each(1, 40))))
}

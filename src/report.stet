// What a run tells its user: a listing on standard output, and warnings or a refusal on standard
// error. The functions for a refusal return its exit code.
import io
import system
import unicode
import ./breakfast { Breakfast }
import ./geometry { Rect, to_mm }
import ./kitchen { NoRoom }
import ./pens { Pens }
import ./placemats
import ./rows { Rows }

const wont_fit: u8 = 1
const not_saved: u8 = 3

pub fn list_places(guests: [Text], rows: Rows) {
  list_files(guests, rows.bounds(), seat => "{rows.place(seat)}")
}

pub fn list_shares(guests: [Text], breakfast: Breakfast) {
  list_files(guests, breakfast.seating.bounds(), seat => share_of(seat, breakfast))
}

// Lists the files, with a remark on each guest's.
fn list_files(guests: [Text], mats: Rect, remark: fn(Int) -> Text) {
  var lines: List<List<Text>> =
    List.filled_by(guests.size, seat => [placemats.file_name(seat, guests[seat]), remark(seat)])
  lines.push([placemats.picture_name, "how to lay them out, {size_of(mats)}"])
  Console.print(unicode.format_table(lines, [:left, :left]).trim_end())
}

fn share_of(seat: Int, breakfast: Breakfast) -> Text {
  share = "{breakfast.dosa.meters_on(seat).to_fixed(2)} m of dosa"
  if seat == 0 { "{share}, and the plate" } else { share }
}

fn size_of(mats: Rect) -> Text { "{to_mm(mats.width())} by {to_mm(mats.height())} mm" }

pub fn warn_of_wide_pen() {
  Log.line(
    "dosa: a pen in --pens is wider than --nib, so these mats may not join those made without that pen"
  )
}

pub fn warn_of_font(file_name: Str) {
  Log.line("dosa: the name in {file_name} is set in a font; convert it to paths before you plot")
}

pub fn table_too_small(needed: [Rect]) -> u8 {
  sizes = system.unquoted_line(needed.map(mats => size_of(mats)).join(", or "))
  io.report(wont_fit, "dosa: the table is too small; the mats need {sizes}")
}

pub fn name_too_long(name: Str, kit: Pens) -> u8 {
  advice: LogLine = if kit.has_wide_pen() {
    "try a nickname, larger paper or a finer nib in --pens"
  } else {
    "try a nickname, larger paper or a finer nib"
  }

  io.report(wont_fit, "dosa: the name {name} is too long; {advice}")
}

pub fn no_fair_dosa(cause: NoRoom, kit: Pens) -> u8 {
  advice: LogLine = match cause {
    :rows_too_long =>
      "two rows can't be relied on beyond thirteen guests, so try fewer guests or leave out --table"
    :cramped if kit.has_wide_pen() => "try larger paper or a finer nib in --pens"
    :cramped => "try larger paper or a finer nib"
  }

  io.report(wont_fit, "dosa: no fair dosa fits between the dishes; {advice}")
}

pub fn leftovers(names: [Text], folder: Path) -> u8 {
  for name in names { Log.line("dosa: {name} isn't part of this dosa") }
  io.report(not_saved, "dosa: there are leftovers in {folder}; remove them or choose another --out")
}

pub fn unusable_folder(cause: io.Error) -> u8 { io.report(not_saved, "dosa: {cause}") }

pub fn partly_saved(cause: io.Error) -> u8 {
  io.report(not_saved, "dosa: {cause}; the folder may now hold sheets of two dosas")
}

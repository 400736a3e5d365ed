import cli
import io
import system
import unicode
import ./breakfast { Breakfast }
import ./geometry { Rect, lies_within, to_mm }
import ./kitchen
import ./lettering
import ./paper { Paper }
import ./pens { Nib, Pen, Pens, Widths }
import ./placemats
import ./scale { Scale }
import ./tabletop { Plan, Tabletop }
import ./saving

// Nothing is saved but the files made from a breakfast, which has passed inspection.
claim before io.save(_, bytes) {
  any placemats.files returned files {
    any file in files { file.contents.bytes == bytes }
  }
}

// The folder isn't touched unless it's missing, or all its placemats are about to be replaced.
claim before io.make_folders(folder) { was_found_free(folder) }

claim before io.save(_, _) {
  any io.make_folders(folder) returned _ { was_found_free(folder) }
}

spec fn was_found_free(folder: Path) -> Bool {
  io.list_names(folder) failed io.Error { reason: :missing, .. }
    or any io.list_names(listed) returned names {
      identical(listed, folder) and any placemats.files returned files {
        every name in names {
          if placemats.is_placemat(name) {
            any file in files { file.name == name }
          }
        }
      }
    }
}

// With a table, the mats are laid just as its plan has them, and each is wholly on it.
claim before placemats.files(_, breakfast, _, pictured) {
  any cli.read<Options> returned options {
    if options.tabletop is some(top) {
      any Tabletop.plan(planned, count, size) returned plan {
        (planned, count, size) == (top, options.guests.size, options.paper)
          and breakfast.seating == plan.rows.seating()
          and pictured == plan.edge
          and every sheet in breakfast.seating.sheets { lies_within(sheet.rect, plan.edge) }
      }
    }
  }
}

// Each pen has the width that it was given, or else the nib's.
claim before placemats.files(_, _, kit, _) {
  any cli.read<Options> returned options {
    every pen: Pen { has_its_width(pen, kit, options) }
  }
}

spec fn has_its_width(pen: Pen, kit: Pens, options: Options) -> Bool {
  (every list in options.widths, entry in list.entries {
    if entry.pen == pen { kit.width(pen) == entry.width }
  })
    and if every list in options.widths, entry in list.entries { entry.pen != pen } {
      kit.width(pen) == options.nib
    }
}

// No pen is wider than the nib that the breakfast was inspected for.
claim before placemats.files(_, breakfast, kit, _) {
  any Scale.new(_, nib) returned scale {
    breakfast.dosa.terms.nib == scale.inspected_nib() and every pen: Pen { kit.width(pen) <= nib }
  }
}

// Unless a pen is wider than the nib, everything is sized just as it is without --pens.
claim before Scale.new(_, nib) {
  any cli.read<Options> returned options {
    if every list in options.widths, entry in list.entries { entry.width <= options.nib } {
      identical(nib, options.nib)
    }
  }
}

claim never uses files except [io.list_names, io.make_folders, io.save]

// Draws one enormous dosa across a placemat for each guest.
data Options {
  guests: Guests,           // who is coming to breakfast; the first gets the plate
  paper: Paper = paper.a4,  // a0 to a6, letter, legal, tabloid, or millimeters such as 300x450
  // seat everyone in two rows at this table, in millimeters such as 1800x900; two rows can't be
  // relied on beyond thirteen guests
  tabletop: Tabletop?,
  is_plan_only: Bool,  // only list each guest's place at the table, and save nothing
  nib: Nib = 2.0,      // the width of the felt-tip, in millimeters
  // each pen's own width, such as coffee=0.8,steel=1; the pens are cream, golden, crisp, coffee,
  // steel and chutney; any left out go by --nib, and any wider than that thins the dosa
  widths: PenWidths,
  seed: Int = 1,   // another number gives another dosa
  out: cli.File?,  // the folder to save in (placemats by default)
} where not is_plan_only or tabletop is not none, "--plan needs --table"

Options is cli.Cli {
  guests as "GUEST",
  paper as "-p --paper SIZE",
  tabletop as "-t --table SIZE",
  is_plan_only as "--plan",
  nib as "-n --nib MM",
  widths as "--pens LIST",
  seed as "-s --seed N",
  out as "-o --out FOLDER"
}

type Name = Text
  where lettering.is_visible(it), "can't be blank",
    not pens.looks_like_entry(it),
    "can't be a pen's width; give those to --pens, with commas and no spaces"

type Guests = List<Name> where it.size > 0
type PenWidths = List<Widths> where pens.names_each_once(pens.entries_of(it)), "names a pen twice"

// Longer rows may have no fair dosa on any paper. The help and the advice give this in words.
const most_guests_for_rows = 13

fn size_of(mats: Rect) -> Text { "{to_mm(mats.width())} by {to_mm(mats.height())} mm" }

// Lists the files, with a remark on each guest's.
fn listing(guests: [Text], mats: Rect, remark: fn(Int) -> Text) -> Text {
  var lines: List<List<Text>> =
    List.filled_by(guests.size, seat => [placemats.file_name(seat, guests[seat]), remark(seat)])
  lines.push([placemats.picture_name, "how to lay them out, {size_of(mats)}"])
  unicode.format_table(lines, [:left, :left]).trim_end()
}

fn share_of(seat: Int, breakfast: Breakfast) -> Text {
  "{breakfast.dosa.meters_on(seat).to_fixed(2)} m of dosa{if seat == 0 { ", and the plate" } else { "" }}"
}

fn warn_of_wide_pen() {
  Log.line(
    "dosa: a pen in --pens is wider than --nib, so these mats may not join those made without that pen"
  )
}

fn main() -> u8 {
  // No old placemat outlasts a run that succeeds because its replacement was skipped, or failed.
  claim if result == 0 {
    after placemats.files returned files {
      every file in files { io.save(_, file.contents.bytes) returned _ }
    }
  }

  // A run warns of a wide pen just if it has one and saves its mats, and then only once.
  claim warn_of_wide_pen.calls.size <= 1
  claim warn_of_wide_pen called
    == (result == 0 and any cli.read<Options> returned options {
      not options.is_plan_only
        and any list in options.widths, entry in list.entries { entry.width > options.nib }
    })

  // A plan makes no dosa, and neither looks at nor changes the folder.
  claim if any cli.read<Options> returned options { options.is_plan_only } {
    kitchen.serve never called
      and kitchen.serve_at never called
      and io.list_names never called
      and io.make_folders never called
      and io.save never called
  }

  options = cli.read<Options>("dosa") catch e { return cli.report(e) }
  plan = options.tabletop.map(top => top.plan(options.guests.size, options.paper)) catch e {
    sizes = system.unquoted_line(e.needed.map(mats => size_of(mats)).join(", or "))
    return io.report(1, "dosa: the table is too small; the mats need {sizes}")
  }

  if options.is_plan_only {
    rows = plan?.rows else panic("--plan needs --table")
    Console.print(listing(options.guests, rows.bounds(), seat => "{rows.place(seat)}"))
    return 0
  }

  kit = Pens { nib: options.nib, named: pens.entries_of(options.widths) }
  scale = Scale(options.paper, kit.widest())
  finer_nib = if kit.has_wide_pen() { "a finer nib in --pens" } else { "a finer nib" }
  names = options.guests.map(guest => lettering.letter(guest, scale)) catch e {
    return io.report(
      1,
      "dosa: the name {e.name} is too long; try a nickname, larger paper or {system.unquoted_line(finer_nib)}",
    )
  }

  breakfast = match plan {
    some(planned) =>
      kitchen.serve_at(planned.rows.seating(), names, options.paper, scale, options.seed)
    none => kitchen.serve(names, options.paper, scale, options.seed)
  } catch _ {
    advice = if plan is not none and options.guests.size > most_guests_for_rows {
      "two rows can't be relied on beyond thirteen guests, so try fewer guests or leave out --table"
    } else {
      "try larger paper or {finer_nib}"
    }

    return io.report(
      1,
      "dosa: no fair dosa fits between the dishes; {system.unquoted_line(advice)}",
    )
  }

  files = placemats.files(options.guests, breakfast, kit, plan?.edge)
  folder: Path = if options.out is some(out) { out.path() } else { "placemats" }
  saving.save(folder, files) catch e {
    match e {
      io.Error(cause) => Log.line("dosa: {cause}")
      saving.PartlySaved(partly) => {
        Log.line("dosa: {partly.cause}; the folder may now hold sheets of two dosas")
      }
      saving.Leftovers(leftovers) => {
        for name in leftovers.names { Log.line("dosa: {name} isn't part of this dosa") }
        Log.line("dosa: there are leftovers in {folder}; remove them or choose another --out")
      }
    }

    return 3
  }

  if kit.has_wide_pen() { warn_of_wide_pen() }
  for seat, name in names {
    if name.typeset.is_empty() { continue }
    Log.line(
      "dosa: the name in {files[seat].name} is set in a font; convert it to paths before you plot"
    )
  }

  Console.print(
    listing(options.guests, breakfast.seating.bounds(), seat => share_of(seat, breakfast))
  )
  0
}

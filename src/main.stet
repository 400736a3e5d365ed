import cli
import io
import ./geometry { lies_within }
import ./kitchen { NoRoom }
import ./lettering { NameTooLong }
import ./paper { Paper }
import ./pens { NibInMm, Pen, Pens, Widths }
import ./placemats
import ./report
import ./saving { Leftovers, PartlySaved }
import ./scale { Scale }
import ./tabletop { Tabletop, TooSmall }

// Nothing is saved but the files made from a breakfast, which has passed inspection.
claim before io.save(_, bytes) {
  any placemats.files returned files {
    any file in files { file.contents.bytes == bytes }
  }
}

// The folder isn't touched unless it's missing, or all its placemats are about to be replaced.
claim before io.make_folders(folder) { was_found_free(folder) }

claim before io.save(_, _) {
  any io.make_folders(folder) returned _ { was_found_free(folder) }
}

spec fn was_found_free(folder: Path) -> Bool {
  io.list_names(folder) failed io.Error { reason: :missing, .. }
    or any io.list_names(listed) returned names {
      identical(listed, folder) and any placemats.files returned files {
        every name in names {
          if placemats.is_placemat(name) {
            any file in files { file.name == name }
          }
        }
      }
    }
}

// With a table, the mats are laid just as its plan has them, and each is wholly on it.
claim before placemats.files(_, breakfast, _, pictured) {
  any cli.read<Options> returned options {
    if options.tabletop is some(top) {
      any Tabletop.plan(planned, count, size) returned plan {
        (planned, count, size) == (top, options.guests.size, options.paper)
          and breakfast.seating == plan.rows.seating()
          and pictured == plan.edge
          and every sheet in breakfast.seating.sheets { lies_within(sheet.rect, plan.edge) }
      }
    }
  }
}

// Each pen has the width that it was given, or else the nib's.
claim before placemats.files(_, _, kit, _) {
  any cli.read<Options> returned options {
    every pen: Pen { has_its_width(pen, kit, options) }
  }
}

spec fn has_its_width(pen: Pen, kit: Pens, options: Options) -> Bool {
  (every list in options.widths, entry in list.entries {
    if entry.pen == pen { kit.width(pen) == entry.width }
  })
    and if every list in options.widths, entry in list.entries { entry.pen != pen } {
      kit.width(pen) == options.nib
    }
}

// No pen is wider than the nib that the breakfast was inspected for.
claim before placemats.files(_, breakfast, kit, _) {
  any Scale.new(_, nib) returned scale {
    breakfast.dosa.terms.nib == scale.inspected_nib() and every pen: Pen { kit.width(pen) <= nib }
  }
}

// Unless a pen is wider than the nib, everything is sized just as it is without --pens.
claim before Scale.new(_, nib) {
  any cli.read<Options> returned options {
    if every list in options.widths, entry in list.entries { entry.width <= options.nib } {
      identical(nib, options.nib)
    }
  }
}

claim never uses files except [io.list_names, io.make_folders, io.save]

// Draws one enormous dosa across a placemat for each guest.
data Options {
  guests: Guests,           // who is coming to breakfast; the first gets the plate
  paper: Paper = paper.a4,  // a0 to a6, letter, legal, tabloid, or millimeters such as 300x450
  // seat everyone in two rows at this table, in millimeters such as 1800x900; two rows can't be
  // relied on beyond thirteen guests
  tabletop: Tabletop?,
  is_plan_only: Bool,  // only list each guest's place at the table, and save nothing
  nib: NibInMm = 2.0,  // the width of the felt-tip, in millimeters
  // each pen's own width, such as coffee=0.8,steel=1; the pens are cream, golden, crisp, coffee,
  // steel and chutney; any left out go by --nib, and any wider than that thins the dosa
  widths: PenWidths,
  seed: Int = 1,   // another number gives another dosa
  out: cli.File?,  // the folder to save in (placemats by default)
} where not is_plan_only or tabletop is not none, "--plan needs --table"

Options is cli.Cli {
  guests as "GUEST",
  paper as "-p --paper SIZE",
  tabletop as "-t --table SIZE",
  is_plan_only as "--plan",
  nib as "-n --nib MM",
  widths as "--pens LIST",
  seed as "-s --seed N",
  out as "-o --out FOLDER"
}

type Name = Text
  where lettering.is_visible(it), "can't be blank",
    not pens.looks_like_entry(it),
    "can't be a pen's width; give those to --pens, with commas and no spaces"

type Guests = List<Name> where it.size > 0
type PenWidths = List<Widths> where pens.names_each_once(pens.entries_of(it)), "names a pen twice"

fn Options.kit(self) -> Pens {
  claim every pen: Pen { has_its_width(pen, result, self) }

  Pens { nib: @nib, named: pens.entries_of(@widths) }
}

fn Options.folder(self) -> Path {
  if @out is some(out) { out.path() } else { "placemats" }
}

fn main() -> u8 {
  // No old placemat outlasts a run that succeeds because its replacement was skipped, or failed.
  claim if result == 0 {
    after placemats.files returned files {
      every file in files { io.save(_, file.contents.bytes) returned _ }
    }
  }

  // A run warns of a wide pen just if it has one and saves its mats, and then only once.
  claim report.warn_of_wide_pen.calls.size <= 1
  claim report.warn_of_wide_pen called
    == (result == 0 and any cli.read<Options> returned options {
      not options.is_plan_only
        and any list in options.widths, entry in list.entries { entry.width > options.nib }
    })

  // A plan makes no dosa, and neither looks at nor changes the folder.
  claim if any cli.read<Options> returned options { options.is_plan_only } {
    kitchen.serve never called
      and kitchen.serve_at never called
      and io.list_names never called
      and io.make_folders never called
      and io.save never called
  }

  options = cli.read<Options>("dosa") catch e { return cli.report(e) }
  run(options) catch e {
    return match e {
      TooSmall(refusal) => report.table_too_small(refusal.needed)
      NameTooLong(refusal) => report.name_too_long(refusal.name, options.kit())
      NoRoom(cause) => report.no_fair_dosa(cause, options.kit())
      Leftovers(refusal) => report.leftovers(refusal.names, options.folder())
      PartlySaved(failure) => report.partly_saved(failure.cause)
      io.Error(cause) => report.unusable_folder(cause)
    }
  }

  0
}

// Plans, letters, cooks, saves and lists. With --plan, which needs a table, it only plans and
// lists.
fn run(options: Options) {
  plan = options.tabletop.map(top => top.plan(options.guests.size, options.paper))
  if options.is_plan_only and plan is some(planned) {
    report.list_places(options.guests, planned.rows)
    return
  }

  kit = options.kit()
  scale = Scale(options.paper, kit.widest())
  names = options.guests.map(guest => lettering.letter(guest, scale))
  breakfast = match plan {
    some(planned) =>
      kitchen.serve_at(planned.rows.seating(), names, options.paper, scale, options.seed)
    none => kitchen.serve(names, options.paper, scale, options.seed)
  }

  files = placemats.files(options.guests, breakfast, kit, plan?.edge)
  saving.save(options.folder(), files)

  if kit.has_wide_pen() { report.warn_of_wide_pen() }
  for seat, name in names {
    if not name.typeset.is_empty() { report.warn_of_font(files[seat].name) }
  }

  report.list_shares(options.guests, breakfast)
}

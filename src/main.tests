// These tests run the real main on a simulated machine.
import codec
import file_details
import sha256
import server/scenarios { CommandResult, main_host, read_file, run_command, write_file }
import ./pens { Entry, Pen }

fn with_tool(scene: fn()) { scenarios.run(main, autostart: false, scene) }

fn all_files() -> Map<Text, List<u8>> { main_host().edit_disk(disk => copy disk.files) }

fn saved_text(path: Str) -> Text { read_file(path) else panic("{path} wasn't saved") }

// Stands for every byte of every file. A guest may finish mats that an earlier build began, so this
// should only change if the drawing is meant to.
fn digest_of_files() -> Text {
  var hash = sha256.Sha256.new()
  for entry in all_files().entry_list().sorted_by(entry => entry.key[..]) {
    hash.add("{entry.key}\n")
    hash.add(entry.value)
  }

  codec.hex(hash.digest()[..16])
}

test "saves a placemat for each guest, and the whole table" with scenarios {
  with_tool(() => {
    result = run_command("Amma Amma -p a3 -s -5 -o mats")
    expect result.exit_code == 0 and result.stderr == ""
    [host, guest, whole] = result.stdout.lines() else panic("there are three files")
    expect host.starts_with("1-amma.svg ") and host.ends_with(" m of dosa, and the plate")
    expect guest.starts_with("2-amma.svg ") and guest.ends_with(" m of dosa")
    expect whole == "table.svg   how to lay them out, 594 by 420 mm"
    expect saved_text("mats/2-amma.svg").contains(`width="420mm" height="297mm"`)
    expect saved_text("mats/table.svg").contains(`width="594mm" height="420mm"`)
    expect saved_text("mats/table.svg").count("<rect ") == 2
    expect not saved_text("mats/1-amma.svg").contains("<rect ")
  })
}

test "six guests get the dosa that README.md shows" with scenarios {
  with_tool(() => {
    expect run_command("Amma Appa Meera Ravi Paati Thatha") == CommandResult {
      stdout: """
        1-amma.svg    5.48 m of dosa, and the plate
        2-appa.svg    5.15 m of dosa
        3-meera.svg   5.15 m of dosa
        4-ravi.svg    5.16 m of dosa
        5-paati.svg   5.15 m of dosa
        6-thatha.svg  5.14 m of dosa
        table.svg     how to lay them out, 630 by 594 mm

        """,
    }
  })
}

test "says so when it can't save" with scenarios {
  with_tool(() => {
    write_file("placemats", "in the way")
    result = run_command("Amma Appa")
    expect result.exit_code == 3 and result.stdout == "" and result.stderr.contains("placemats")
    expect not result.stderr.contains("two dosas")
  })
}

test "a save that fails part way warns of two dosas" with scenarios {
  with_tool(() => {
    write_file("placemats/2-appa.svg", "old\n")
    path = each("placemats/2-appa.svg", "placemats/table.svg")
    main_host().edit_disk(disk => disk.denied.push(path))
    result = run_command("Amma Appa")
    expect result.exit_code == 3 and result.stdout == "" and result.stderr.contains(path)
    expect result.stderr.contains("the folder may now hold sheets of two dosas")
    expect read_file("placemats/1-amma.svg") is not none
  })
}

test "a smaller party is refused the folder of a larger one" with scenarios {
  with_tool(() => {
    served = CommandResult {
      stdout: """
        1-amma.svg   3.45 m of dosa, and the plate
        2-appa.svg   3.25 m of dosa
        3-meera.svg  3.25 m of dosa
        table.svg    how to lay them out, 420 by 507 mm

        """,
    }

    expect run_command("Amma Appa Meera") == served
    saved = all_files()

    result = run_command("Amma Meera")
    expect result.exit_code == 3 and result.stdout == ""
    expect result.stderr.contains("2-appa.svg") and result.stderr.contains("3-meera.svg")
    expect result.stderr.contains("remove them or choose another --out")
    expect all_files() == saved

    expect run_command("Amma Appa Meera") == served
  })
}

test "after any two runs, the folder holds just the last dosa that was served" with scenarios {
  set_time_limit(120s)
  with_tool(() => {
    expect run_command(each("Jo", "Jo Al", "Jo 李")).exit_code == 0
    earlier = all_files()

    result = run_command("{each("Jo", "Jo Al", "Al Jo", "Jo 明")} --seed 2")
    if result.exit_code == 0 {
      listed = result.stdout.lines().map(line => "placemats/{line.cut(' ').0}")
      expect all_files().keys().sorted() == listed.sorted()
      expect all_files().all((path, contents) => earlier.get(path) != contents)
    } else {
      expect result.exit_code == 3 and all_files() == earlier
    }
  })
}

test "files of the same name are replaced, and others are left alone" with scenarios {
  with_tool(() => {
    replaced = ["2-appa.svg", "table.svg"]
    others = ["menu.svg", "3-meera.svg.bak", "old/3-meera.svg"]
    for name in replaced { write_file("placemats/{name}", "old\n") }
    for name in others { write_file("placemats/{name}", "old\n") }
    expect run_command("Amma Appa --seed 2") == CommandResult {
      stdout: """
        1-amma.svg  5.44 m of dosa, and the plate
        2-appa.svg  5.20 m of dosa
        table.svg   how to lay them out, 420 by 297 mm

        """,
    }

    for name in replaced { expect saved_text("placemats/{name}").contains("<svg ") }

    for name in others { expect read_file("placemats/{name}") == "old\n" }
  })
}

test "a leftover goes by its name alone, even if it's a folder" with scenarios {
  with_tool(() => {
    path = each("10.svg", "2024-trip.svg", "3.svg/notes")
    write_file("brunch/{path}", "old\n")
    earlier = all_files()
    expect run_command("Amma Appa --out brunch") == CommandResult {
      exit_code: 3,
      stderr: """
        dosa: {path.cut('/').0} isn't part of this dosa
        dosa: there are leftovers in brunch; remove them or choose another --out

        """,
    }

    expect all_files() == earlier
  })
}

test "leftovers don't hide another refusal, or stop a run in another folder" with scenarios {
  with_tool(() => {
    write_file("placemats/10.svg", "old\n")
    expect run_command("Amma --nib 0").exit_code == 2
    expect run_command("Amma {"Ravi".repeat(20)}").exit_code == 1
    expect run_command("A B -p a6 -n 6").exit_code == 1
    expect run_command("Amma --out placemats/for/one").exit_code == 0
  })
}

test "saves nothing in a folder that it may write in, but can't list" with scenarios {
  with_tool(() => {
    write_file("placemats/10.svg", "old\n")
    main_host().run_function(() => file_details.chmod("placemats", 0o300))
    result = run_command("Amma")
    expect result.exit_code == 3 and result.stdout == "" and result.stderr.contains("placemats")
    expect all_files().keys() == ["placemats/10.svg"]
  })
}

test "refuses a wrong command line" with scenarios {
  with_tool(() => {
    expect run_command(
      each("", "Amma --paper napkin", "Amma ' '", "Amma --nib 0", "Amma --nib nan", "Amma --ghee")
    ).exit_code == 2
  })
}

// These are invisible characters, blank Braille cells, and accents with no letter.
test "refuses a name that would leave no mark" with scenarios {
  with_tool(() => {
    name = each(
      "\u{200B}",
      "\u{3164}",
      "\u{FEFF} \u{AD}",
      "\u{1}",
      "\u{2800}",
      "\u{301}",
      "\u{2800} \u{301}",
    )
    result = run_command("Amma '{name}'")
    expect result.exit_code == 2 and result.stdout == "" and all_files().is_empty()
    expect result.stderr.contains("can't be blank")
  })
}

test "accepts a name that's typed with a separate accent" with scenarios {
  with_tool(() => {
    expect run_command("Amma Zoe\u{308} --out brunch") == CommandResult {
      stdout: """
        1-amma.svg  5.60 m of dosa, and the plate
        2-zoe.svg   5.27 m of dosa
        table.svg   how to lay them out, 420 by 297 mm

        """,
    }
  })
}

test "refuses a name that can't be read on the page" with scenarios {
  with_tool(() => {
    result = run_command("Amma {"Ravi".repeat(20)}")
    expect result.exit_code == 1 and result.stderr.contains("is too long")
    expect read_file("placemats/1-amma.svg") is none
  })
}

test "warns of a name that's left to a font, and escapes it" with scenarios {
  with_tool(() => {
    result = run_command("Amma 李<明")
    expect result.exit_code == 0 and result.stderr.contains("2.svg is set in a font")
    expect saved_text("placemats/2.svg").contains(">李&lt;明</text>")
  })
}

// Without a direction, a browser puts the last apostrophe, the period and the added hyphen first.
test "George, Sarah K. and a hyphenated Arabic name read from right to left" with scenarios {
  with_tool(() => {
    result = run_command(`"ג'ורג'" "שרה כ." عبدالرحمنبنعبدالعزيز`)
    expect result.exit_code == 0 and result.stderr.contains("font")
    expect result.stdout == """
      1.svg      3.48 m of dosa, and the plate
      2.svg      3.26 m of dosa
      3.svg      3.27 m of dosa
      table.svg  how to lay them out, 420 by 507 mm

      """

    for (file, lines) in [("1.svg", 1), ("2.svg", 1), ("3.svg", 2), ("table.svg", 4)] {
      contents = saved_text("placemats/{file}")
      expect (contents.count("<text "), contents.count(` direction="rtl"`)) == (lines, lines)
    }
  })
}

test "names with hyphens keep their files' names" with scenarios {
  with_tool(() => {
    expect run_command("Christopher-Alexander 'Sarah Parker-Bowles'") == CommandResult {
      stdout: """
        1-christopheralexander.svg  4.75 m of dosa, and the plate
        2-sarah-parkerbowles.svg    4.47 m of dosa
        table.svg                   how to lay them out, 420 by 297 mm

        """,
    }

    expect run_command("Jean-Christophe Amma --paper a5 --out small") == CommandResult {
      stdout: """
        1-jeanchristophe.svg  2.07 m of dosa, and the plate
        2-amma.svg            1.96 m of dosa
        table.svg             how to lay them out, 296 by 210 mm

        """,
    }
  })
}

// In a common font, these are 1.25 and 1.74 times as wide as the font's size.
test "a name of wide characters is held to the 141 mm that a name may have on A4" with scenarios {
  with_tool(() => {
    expect run_command("Amma {each("🥞", "‱").repeat(9)}").exit_code == 0
    (_, some(rest)) =
      saved_text("placemats/2.svg").cut_text(` textLength="`) else panic("the name's width is set")
    expect rest.cut('"').0.to_float() is some(width) and 0.0 < width <= 141.0
  })
}

const six = "Amma Appa Meera Ravi Paati Thatha"

test "at a table, six guests get landscape rows if they fit, and otherwise portrait ones"
    with scenarios {
  set_time_limit(120s)
  with_tool(() => {
    (top, mats, page) = each(
      ("1800x900", "891 by 420 mm", `width="297mm" height="210mm"`),
      ("600x800", "630 by 594 mm", `width="210mm" height="297mm"`),
    )
    result = run_command("{six} --table {top}")
    expect result.exit_code == 0 and result.stderr == ""
    expect result.stdout.lines()[0].ends_with(" m of dosa, and the plate")
    expect result.stdout.lines()[6] == "table.svg     how to lay them out, {mats}"
    for line in result.stdout.lines()[..6] {
      expect saved_text("placemats/{line.cut(' ').0}").contains(page)
    }
  })
}

// Two on A4 take 297 mm along the rows, and 420 across them.
test "the picture shows the whole tabletop, around the mats" with scenarios {
  with_tool(() => {
    (top, edge, view) = each(
      ("900x1800", `x="-751.5" y="-450" width="1800" height="900"`, "-753.5 -452 1804 904"),
      ("420x297", `x="0" y="-210" width="297" height="420"`, "-2 -212 301 424"),
    )
    expect run_command("Amma Appa -t {top}").exit_code == 0
    picture = saved_text("placemats/table.svg")
    expect picture.contains("<rect {edge}") and picture.contains("viewBox=\"{view}\"")
    expect picture.count("<rect ") == 3
    expect not saved_text("placemats/1-amma.svg").contains("<rect ")
  })
}

test "a table that's too small is told the size of each layout that's allowed" with scenarios {
  with_tool(() => {
    (command, sizes) = each(
      ("{six} --table 890.9x593.9", "891 by 420 mm, or 630 by 594 mm"),
      ("{six} Jo Uma -t 2000x500", "840 by 594 mm"),
      ("{"Ravi".repeat(20)} -t 296.9x296.9", "297 by 210 mm"),
    )
    expect run_command(command) == CommandResult {
      exit_code: 1,
      stderr: "dosa: the table is too small; the mats need {sizes}\n",
    }

    expect all_files().is_empty()
  })
}

test "refuses a table that isn't given in millimeters" with scenarios {
  with_tool(() => {
    result = run_command("Amma --table {each("a0", "1800", "0x900", "1800x100001")}")
    expect result.exit_code == 2 and result.stderr.contains("must be millimeters such as 1800x900")
  })
}

test "a plan gives each guest's place" with scenarios {
  with_tool(() => {
    expect run_command("{six} --table 1800x900 --plan") == CommandResult {
      stdout: """
        1-amma.svg    near row, 2 from the left
        2-appa.svg    near row, 1 from the left
        3-meera.svg   far row, 1 from the left
        4-ravi.svg    far row, 2 from the left
        5-paati.svg   far row, 3 from the left
        6-thatha.svg  near row, 3 from the left
        table.svg     how to lay them out, 891 by 420 mm

        """,
    }

    expect all_files().is_empty()
  })
}

test "a plan has portrait rows if landscape ones don't fit" with scenarios {
  with_tool(() => {
    expect run_command("Amma Appa Meera Ravi Paati --paper a3 --table 900x1100 --plan")
      == CommandResult {
        stdout: """
          1-amma.svg   near row, 2 from the left
          2-appa.svg   near row, 1 from the left
          3-meera.svg  far row, 1 from the left
          4-ravi.svg   far row, 2 from the left
          5-paati.svg  head
          table.svg    how to lay them out, 891 by 840 mm

          """,
      }
  })
}

test "in a plan, the head comes between the far row and the rest of the near one" with scenarios {
  with_tool(() => {
    expect run_command("{six} Jo Uma Hari -t 1800x900 --plan") == CommandResult {
      stdout: """
        1-amma.svg    near row, 3 from the left
        2-appa.svg    near row, 2 from the left
        3-meera.svg   near row, 1 from the left
        4-ravi.svg    far row, 1 from the left
        5-paati.svg   far row, 2 from the left
        6-thatha.svg  far row, 3 from the left
        7-jo.svg      far row, 4 from the left
        8-uma.svg     head
        9-hari.svg    near row, 4 from the left
        table.svg     how to lay them out, 1050 by 594 mm

        """,
    }
  })
}

test "a plan gives the size along the rows first, even if they run across the table"
    with scenarios {
  with_tool(() => {
    expect run_command("Amma Appa --paper letter --table 431.8x279.4 --plan") == CommandResult {
      stdout: """
        1-amma.svg  near row, 1 from the left
        2-appa.svg  far row, 1 from the left
        table.svg   how to lay them out, 279.4 by 431.8 mm

        """,
    }
  })
}

test "a plan pays no heed to leftovers" with scenarios {
  with_tool(() => {
    write_file("placemats/4-ravi.svg", "old\n")
    earlier = all_files()
    expect run_command("Amma Appa Meera --paper 150x400 --table 550x400 --plan") == CommandResult {
      stdout: """
        1-amma.svg   near row, 1 from the left
        2-appa.svg   far row, 1 from the left
        3-meera.svg  head
        table.svg    how to lay them out, 550 by 400 mm

        """,
    }

    expect all_files() == earlier
  })
}

test "a plan checks only the command line and the fit" with scenarios {
  with_tool(() => {
    write_file("placemats", "in the way")
    expect run_command("A {each("Ravi".repeat(20), "B -p a6 -n 6", "李明")} -t 1800x900 --plan")
      is CommandResult { exit_code: 0, stderr: "", .. }
    expect run_command("A ' ' -t 1800x900 --plan").exit_code == 2
    expect run_command("A B -t 300x300 --plan") is CommandResult { exit_code: 1, stdout: "", .. }
  })
}

test "a plan needs a table" with scenarios {
  with_tool(() => {
    result = run_command("Amma Appa --plan")
    expect result.exit_code == 2 and result.stdout == "" and result.stderr.contains("--table")
  })
}

test "twelve guests get portrait mats at a table, once the folder has no leftover" with scenarios {
  set_time_limit(120s)
  with_tool(() => {
    command = "{six} Jo Uma Hari Lakshmi Karthik Devi --table 1800x900"
    write_file("placemats/13-mani.svg", "old\n")
    refused = run_command(command)
    expect refused.exit_code == 3 and refused.stdout == ""
    expect refused.stderr.contains("13-mani.svg") and all_files().size == 1

    served = run_command("{command} --out brunch")
    expect served.exit_code == 0
    expect served.stdout.ends_with("how to lay them out, 1260 by 594 mm\n")
    expect all_files().count((_, contents) => contents.contains(`width="210mm" height="297mm"`))
      == 12
  })
}

test "Meera's bowl closes, though its center is midway between two dots" with scenarios {
  with_tool(() => {
    expect run_command("Amma Appa Meera --table 1800x900 --seed 5") == CommandResult {
      stdout: """
        1-amma.svg   3.21 m of dosa, and the plate
        2-appa.svg   3.03 m of dosa
        3-meera.svg  3.04 m of dosa
        table.svg    how to lay them out, 507 by 420 mm

        """,
    }

    // The bowl is the last stroke of steel.
    (earlier, _) = saved_text("placemats/3-meera.svg").cut_text(`<g id="chutney"`)
    path = earlier.lines().last_where(line => line.starts_with("<path ")) else panic("it's drawn")
    dots = path.trim_prefix(`<path d="M`).cut('"').0.words().list()
    expect dots.size == 97 and dots.first() == dots.last()
  })
}

// The saved files, with the width of each of these layers changed from the first to the second.
fn with_widths(files: Map<Text, List<u8>>, from: Str, to: [(Pen, Str)]) -> Map<Text, List<u8>> {
  var changed = copy files
  for path, contents in files {
    var text = contents.utf8_lossy()
    for (pen, width) in to {
      stroke = "stroke=\"{pen.color}\" stroke-width="
      text = text.replace("{stroke}\"{from}\"", "{stroke}\"{width}\"")
    }

    changed[path] = text.into_bytes()
  }

  changed
}

test "a fineliner changes only the coffee layer's width, in all seven files" with scenarios {
  set_time_limit(120s)
  with_tool(() => {
    plain = run_command(six)
    begun = all_files()
    expect run_command("{six} --pens coffee=0.8") == plain
    expect all_files() == with_widths(begun, "2", [(:coffee, "0.8")])
    expect all_files().count((_, contents) => contents.contains(`stroke-width="0.8"`)) == 7
  })
}

test "at a table, finer pens change only their layers' widths" with scenarios {
  set_time_limit(120s)
  with_tool(() => {
    command = "Amma Appa Meera Ravi Paati --table 1800x900"
    expect run_command(command).exit_code == 0
    begun = all_files()
    expect run_command("{command} --pens chutney=0.1,steel=1,coffee=2") == CommandResult {
      stdout: """
        1-amma.svg   3.76 m of dosa, and the plate
        2-appa.svg   3.52 m of dosa
        3-meera.svg  3.52 m of dosa
        4-ravi.svg   3.52 m of dosa
        5-paati.svg  3.52 m of dosa
        table.svg    how to lay them out, 804 by 420 mm

        """,
    }

    expect all_files() == with_widths(begun, "2", [(:chutney, "0.1"), (:steel, "1")])
  })
}

test "the dosa stays spaced for the nib, even if no pen is that wide" with scenarios {
  with_tool(() => {
    expect run_command("Amma Appa --nib 3").exit_code == 0
    begun = all_files()
    named: List<Pen> = each([:crisp, :cream, :golden], copy Pen.all)
    list = named.map(pen => "{pen.name}=2.5").join(",")
    expect run_command("Amma Appa --pens {list} --nib 3") == CommandResult {
      stdout: """
        1-amma.svg  3.79 m of dosa, and the plate
        2-appa.svg  3.71 m of dosa
        table.svg   how to lay them out, 420 by 297 mm

        """,
    }

    expect all_files() == with_widths(begun, "3", named.map(pen => (pen, "2.5")))
  })
}

test "any pen that's wider than the nib gets the mats of a nib that wide" with scenarios {
  set_time_limit(120s)
  with_tool(() => {
    wide = each(Pen.all)
    fat = run_command("Amma Appa --nib 3")
    expected =
      with_widths(all_files(), "3", Pen.all.filter(pen => pen != wide).map(pen => (pen, "2")))
    expect fat.stderr == ""
    expect run_command("Amma Appa --pens {wide.name}=3") == CommandResult {
      ..fat,
      stderr: "dosa: a pen in --pens is wider than --nib, so these mats may not join those made without that pen\n",
    }

    for path in ["placemats/1-amma.svg", "placemats/2-appa.svg"] {
      expect all_files().get(path) == expected.get(path)
    }
  })
}

test "a refusal points to --pens only if the widest pen is there" with scenarios {
  with_tool(() => {
    (command, advice) = each(
      ("A B -p a6 --pens golden=6", "try larger paper or a finer nib in --pens\n"),
      ("A B -p a6 -n 6 --pens golden=6", "try larger paper or a finer nib\n"),
      ("Amma --pens coffee=1000", "try a nickname, larger paper or a finer nib in --pens\n"),
      ("Amma -n 1000", "try a nickname, larger paper or a finer nib\n"),
    )
    result = run_command(command)
    expect result.exit_code == 1 and result.stderr.ends_with(advice) and all_files().is_empty()
  })
}

test "no width is lost if --pens is given twice" with scenarios {
  with_tool(() => {
    together = run_command("Amma --pens coffee=0.8,steel=1")
    saved = all_files()
    expect run_command("Amma --pens steel=1 --pens coffee=0.8") == together
    expect together.exit_code == 0 and all_files() == saved
  })
}

test "refuses wrong pens, and saves nothing" with scenarios {
  with_tool(() => {
    result = run_command(
      "Amma Appa " + each(
        "--pens coffee=0.8,sambar=1",
        "--pens coffee=1,steel=1,coffee=1",
        "--pens coffee=1 --pens coffee=2",
        "--table 1800x900 --plan --pens steel=0.09",
        "--pens coffee=1,",
        "--pens ''",
        "--pens",
      )
    )
    expect result.exit_code == 2 and result.stdout == "" and result.stderr.contains("--pens")
    expect all_files().is_empty()
  })
}

test "a pen's width has the form and limits of --nib" with scenarios {
  with_tool(() => {
    (widths, exit_code) = each(
      (["0.1", "1000", ".5", "1.", "+1", "1e0", "1E+3", "002", "0.125"], 0),
      (["0.0999", "1000.01", "0", "-1", "nan", "inf", "1e999", "2mm", "0x1", "1_0", " 1", ""], 2),
    )
    for width in widths {
      expect run_command("A -t 900x900 --plan '--nib={width}'").exit_code == exit_code
      expect run_command("A -t 900x900 --plan --pens 'steel={width}'").exit_code == exit_code
    }
  })
}

test "a plan lists the same places with any pens" with scenarios {
  with_tool(() => {
    expect run_command("Amma Appa Meera --table 1800x900 --plan --pens steel={each("0.5", "1000")}")
      == CommandResult {
        stdout: """
          1-amma.svg   near row, 1 from the left
          2-appa.svg   far row, 1 from the left
          3-meera.svg  head
          table.svg    how to lay them out, 507 by 420 mm

          """,
      }

    expect all_files().is_empty()
  })
}

test "the help describes --pens, and names every pen" with scenarios {
  with_tool(() => {
    help = run_command("--help").stdout
    expect help.contains("\n  --pens LIST") and Pen.all.all(pen => help.contains(pen.name))
  })
}

test "a space for the comma in --pens seats nobody, and leaves the mats alone" with scenarios {
  with_tool(() => {
    expect run_command("Amma").exit_code == 0
    begun = all_files()
    result = run_command(
      each("Amma --pens coffee=1 steel=1", "Amma chutney=fine --table 1800x900 --plan", "-- cream=")
    )
    expect result.exit_code == 2 and result.stdout == "" and result.stderr.contains("--pens")
    expect all_files() == begun
  })
}

test "a guest's name may only resemble a pen's entry" with scenarios {
  with_tool(() => {
    expect run_command("--table 1800x900 --plan Steel=1 steel E=mc2") == CommandResult {
      stdout: """
        1-steel1.svg  near row, 1 from the left
        2-steel.svg   far row, 1 from the left
        3-emc2.svg    head
        table.svg     how to lay them out, 507 by 420 mm

        """,
    }
  })
}

type Seat = Int where 0 <= it <= 2

fn plan_with(guest: Str, seat: Seat, options: Str) -> CommandResult {
  var guests: List<Text> = ["Amma", "Appa"]
  guests.insert(seat, "'{guest}'")
  run_command("-t 1800x900 --plan {options} {guests.join(" ")}")
}

test "nothing that was meant for --pens is taken for a guest, and all other names are" (
  first: Entry,
  rest: List<Entry>,
  seat: Seat,
) with scenarios {
  with_tool(() => {
    options = each("", "--pens coffee=1")
    pen = first.pen.name
    list = "{Widths { entries: [first] + rest }}"
    for stray in [list, "{list},", "{pen}=", "{pen}= 1", "{pen}=fine"] {
      result = plan_with(stray, seat, options)
      expect result.exit_code == 2 and result.stdout == "" and result.stderr.contains("--pens")
    }

    for guest in [list.upper_ascii(), "Mr {list}", "ice{list}", "{pen}", "{pen}y=1", "{pen} =1"] {
      expect plan_with(guest, seat, options).exit_code == 0
    }
  })
}

test "a wide pen that replaces the mats says that they may not join" with scenarios {
  with_tool(() => {
    expect run_command("Amma Appa").stderr == ""
    result = run_command("Amma Appa --pens steel=2.5")
    expect result.exit_code == 0
    expect result.stdout == """
      1-amma.svg  4.50 m of dosa, and the plate
      2-appa.svg  4.41 m of dosa
      table.svg   how to lay them out, 420 by 297 mm

      """

    expect result.stderr.lines().size == 1
    expect result.stderr.contains("--pens") and result.stderr.contains("may not join")
  })
}

fn saved_paths() -> List<Text> {
  lines = saved_text("placemats/table.svg").lines()
  lines.filter_map(line => "{try line.strip_prefix("<path ")}")
}

test "no pen changes the dosa without a warning, and only a wide one gets it" with scenarios {
  set_time_limit(120s)
  with_tool(() => {
    (nib, width) = each((2.0, 1.99), (2.0, 2.0), (2.0, 2.01), (3.0, 2.5), (0.5, 0.6))
    expect run_command("Jo --nib {nib}").stderr == ""
    begun = saved_paths()
    for pen in Pen.all {
      other = if pen is :cream { "steel" } else { "cream" }
      result = run_command("Jo --nib {nib} --pens {other}=0.1 --pens {pen.name}={width}")
      warnings = result.stderr.count("may not join")
      expect result.exit_code == 0 and (saved_paths() == begun or warnings > 0)
      expect warnings == if width > nib { 1 } else { 0 }
    }
  })
}

test "two wide pens get one warning, and a run that doesn't save its mats gets none"
    with scenarios {
  with_tool(() => {
    write_file("stale/10.svg", "old\n")
    write_file("locked/table.svg", "old\n")
    main_host().edit_disk(disk => disk.denied.push("locked/table.svg"))
    (command, exit_code, warnings) = each(
      ("李 -t 900x900", 0, 1),
      ("Jo -t 900x900 --plan", 0, 0),
      ("Jo -t 100x100", 1, 0),
      ("Ravi".repeat(20), 1, 0),
      ("A B -p 60x60", 1, 0),
      ("Jo --ghee", 2, 0),
      ("Jo --out stale", 3, 0),
      ("Jo --out locked", 3, 0),
    )
    result = run_command("{command} --pens steel=2.5,crisp=2.2")
    expect (result.exit_code, result.stderr.count("may not join")) == (exit_code, warnings)
  })
}

test "twenty guests at a table are told that two rows are the trouble" with scenarios {
  set_time_limit(120s)
  with_tool(() => {
    party = "{six} Jo Uma Hari Lakshmi Karthik Devi Mani Sita Arun Priya Vijay Anu Gopal Radha"
    result = run_command("{party} --table 2400x900")
    expect result.exit_code == 1 and result.stdout == "" and all_files().is_empty()
    expect result.stderr.contains("thirteen") and result.stderr.contains("--table")
    expect not result.stderr.contains("larger paper")

    // The advice works.
    expect run_command(party).exit_code == 0
  })
}

test "the help gives the limit of two rows" with scenarios {
  with_tool(() => { expect run_command("--help").stdout.contains("thirteen") })
}

// With this nib, no party gets a dosa on A6, though each fits both tables.
test "if no dosa fits, nothing is saved, and the advice is on the rows just if they're too long"
    with scenarios {
  with_tool(() => {
    guests = each(["A B"] + List.filled_by(30, i => "A ".repeat(i + 1)))
    top = each("", "-t 1800x900", "--table 2400x900")
    (nib, finer) = each(
      ("-n 6", "a finer nib"),
      ("--nib 6", "a finer nib"),
      ("--pens golden=6", "a finer nib in --pens"),
    )
    advice = if top != "" and guests.words().count() >= 14 {
      "two rows can't be relied on beyond thirteen guests, so try fewer guests or leave out --table"
    } else {
      "try larger paper or {finer}"
    }

    expect run_command("{guests} -p a6 {nib} {top}") == CommandResult {
      exit_code: 1,
      stderr: "dosa: no fair dosa fits between the dishes; {advice}\n",
    }

    expect all_files().is_empty()
  })
}

test "fourteen guests at a table still get a dosa if one fits" with scenarios {
  set_time_limit(120s)
  with_tool(() => {
    expect run_command("{"Jo ".repeat(14)} --table 2400x900")
      is CommandResult { exit_code: 0, stderr: "", .. }
  })
}

test "another paper, nib, seed and folder always give the same files" with scenarios {
  set_time_limit(120s)
  with_tool(() => {
    expect run_command("'Meera K.' Zoë Jo --paper 300x450 --nib 3 --seed 7 --out brunch")
      == CommandResult {
        stdout: """
          1-meera-k.svg  5.41 m of dosa, and the plate
          2-zoe.svg      5.13 m of dosa
          3-jo.svg       5.08 m of dosa
          table.svg      how to lay them out, 600 by 750 mm

          """,
      }

    expect digest_of_files() == "35cdec8eec2fa5128a12bf7bdf79327a"
  })
}

test "names that break in each way always give the same files" with scenarios {
  set_time_limit(120s)
  with_tool(() => {
    drawn = "Sri-Venkatanarasimharaju-Iyer 'Meenakshi Sundaram Iyer'"
    typeset = "Ааааааааа-Ббббббббб-Ввввввввв-Ггггггггг Анна-Мария-Луиза"
    expect run_command("{drawn} {typeset}") == CommandResult {
      stdout: """
        1-srivenkatanarasimharajuiyer.svg  3.09 m of dosa, and the plate
        2-meenakshi-sundaram-iyer.svg      2.93 m of dosa
        3.svg                              2.90 m of dosa
        4.svg                              2.92 m of dosa
        table.svg                          how to lay them out, 594 by 420 mm

        """,
      stderr: """
        dosa: the name in 3.svg is set in a font; convert it to paths before you plot
        dosa: the name in 4.svg is set in a font; convert it to paths before you plot

        """,
    }

    expect digest_of_files() == "3ae8400724eb994eb0c7846a69f39004"
  })
}

test "ten guests on squarish paper always get the same files" with scenarios {
  set_time_limit(120s)
  with_tool(() => {
    five = "Amma Jo 'Meenakshi Sundaram' Ravi Thatha"
    expect run_command("{five} {five} --paper 261.9x267.6 --nib 2.61") == CommandResult {
      stdout: """
        1-amma.svg                4.52 m of dosa, and the plate
        2-jo.svg                  4.28 m of dosa
        3-meenakshi-sundaram.svg  4.26 m of dosa
        4-ravi.svg                4.25 m of dosa
        5-thatha.svg              4.26 m of dosa
        6-amma.svg                4.29 m of dosa
        7-jo.svg                  4.25 m of dosa
        8-meenakshi-sundaram.svg  4.26 m of dosa
        9-ravi.svg                4.26 m of dosa
        10-thatha.svg             4.25 m of dosa
        table.svg                 how to lay them out, 1047.6 by 791.4 mm

        """,
    }

    expect digest_of_files() == "601b29739371090a4f6415e3bd748453"
  })
}

test "thirteen guests at a table always get the same files" with scenarios {
  set_time_limit(120s)
  with_tool(() => {
    expect run_command("{six} Jo Uma Hari Lakshmi Karthik Devi Mani --table 1800x900")
      == CommandResult {
        stdout: """
          1-amma.svg      4.09 m of dosa, and the plate
          2-appa.svg      3.85 m of dosa
          3-meera.svg     3.84 m of dosa
          4-ravi.svg      3.80 m of dosa
          5-paati.svg     3.76 m of dosa
          6-thatha.svg    3.84 m of dosa
          7-jo.svg        3.86 m of dosa
          8-uma.svg       3.87 m of dosa
          9-hari.svg      3.84 m of dosa
          10-lakshmi.svg  3.85 m of dosa
          11-karthik.svg  3.85 m of dosa
          12-devi.svg     3.85 m of dosa
          13-mani.svg     3.87 m of dosa
          table.svg       how to lay them out, 1470 by 594 mm

          """,
      }

    expect digest_of_files() == "5204e5e672b2d075e0188035e38ee594"
  })
}

test "a name that's too long for a wide pen is named, with advice on --pens" with scenarios {
  with_tool(() => {
    expect run_command("Amma --pens coffee=1000") == CommandResult {
      exit_code: 1,
      stderr: "dosa: the name Amma is too long; try a nickname, larger paper or a finer nib in --pens\n",
    }
  })
}

test "a folder in the picture's place fails the save, once the mats are saved" with scenarios {
  with_tool(() => {
    write_file("placemats/table.svg/notes", "old\n")
    expect run_command("Amma Appa") == CommandResult {
      exit_code: 3,
      stderr: "dosa: \"placemats/table.svg\": it's a folder; the folder may now hold sheets of two dosas\n",
    }

    expect digest_of_files() == "03742a7368f09e2fe4951d9644ed3104"
  })
}

// The command with --pens: finer pens, then wider ones, and then how the option is read.
import server/scenarios { CommandResult, main_host, run_command, write_file }
import ./main { all_files, saved_text, six, with_tool }
import ./pens { Entry, Pen, Widths }

type Seat = Int where 0 <= it <= 2

// The saved files, with the width of each of these layers changed from the first to the second.
fn with_widths(files: Map<Text, List<u8>>, from: Str, to: [(Pen, Str)]) -> Map<Text, List<u8>> {
  var changed = copy files
  for path, contents in files {
    var text = contents.utf8_lossy()
    for (pen, width) in to {
      stroke = "stroke=\"{pen.color}\" stroke-width="
      text = text.replace("{stroke}\"{from}\"", "{stroke}\"{width}\"")
    }

    changed[path] = text.into_bytes()
  }

  changed
}

fn saved_paths() -> List<Text> {
  lines = saved_text("placemats/table.svg").lines()
  lines.filter_map(line => "{try line.strip_prefix("<path ")}")
}

fn plan_with(guest: Str, seat: Seat, options: Str) -> CommandResult {
  var guests: List<Text> = ["Amma", "Appa"]
  guests.insert(seat, "'{guest}'")
  run_command("-t 1800x900 --plan {options} {guests.join(" ")}")
}

test "a fineliner changes only the coffee layer's width, in all seven files" with scenarios {
  set_time_limit(120s)
  with_tool(() => {
    plain = run_command(six)
    begun = all_files()
    expect run_command("{six} --pens coffee=0.8") == plain
    expect all_files() == with_widths(begun, "2", [(:coffee, "0.8")])
    expect all_files().count((_, contents) => contents.contains(`stroke-width="0.8"`)) == 7
  })
}

test "at a table, finer pens change only their layers' widths" with scenarios {
  set_time_limit(120s)
  with_tool(() => {
    command = "Amma Appa Meera Ravi Paati --table 1800x900"
    expect run_command(command).exit_code == 0
    begun = all_files()
    expect run_command("{command} --pens chutney=0.1,steel=1,coffee=2") == CommandResult {
      stdout: """
        1-amma.svg   3.76 m of dosa, and the plate
        2-appa.svg   3.52 m of dosa
        3-meera.svg  3.52 m of dosa
        4-ravi.svg   3.52 m of dosa
        5-paati.svg  3.52 m of dosa
        table.svg    how to lay them out, 804 by 420 mm

        """,
    }

    expect all_files() == with_widths(begun, "2", [(:chutney, "0.1"), (:steel, "1")])
  })
}

test "the dosa stays spaced for the nib, even if no pen is that wide" with scenarios {
  with_tool(() => {
    expect run_command("Amma Appa --nib 3").exit_code == 0
    begun = all_files()
    named: List<Pen> = each([:crisp, :cream, :golden], copy Pen.all)
    list = named.map(pen => "{pen.name}=2.5").join(",")
    expect run_command("Amma Appa --pens {list} --nib 3") == CommandResult {
      stdout: """
        1-amma.svg  3.79 m of dosa, and the plate
        2-appa.svg  3.71 m of dosa
        table.svg   how to lay them out, 420 by 297 mm

        """,
    }

    expect all_files() == with_widths(begun, "3", named.map(pen => (pen, "2.5")))
  })
}

test "a plan lists the same places with any pens" with scenarios {
  with_tool(() => {
    expect run_command("Amma Appa Meera --table 1800x900 --plan --pens steel={each("0.5", "1000")}")
      == CommandResult {
        stdout: """
          1-amma.svg   near row, 1 from the left
          2-appa.svg   far row, 1 from the left
          3-meera.svg  head
          table.svg    how to lay them out, 507 by 420 mm

          """,
      }

    expect all_files().is_empty()
  })
}

test "any pen that's wider than the nib gets the mats of a nib that wide" with scenarios {
  set_time_limit(120s)
  with_tool(() => {
    wide = each(Pen.all)
    fat = run_command("Amma Appa --nib 3")
    expected =
      with_widths(all_files(), "3", Pen.all.filter(pen => pen != wide).map(pen => (pen, "2")))
    expect fat.stderr == ""
    expect run_command("Amma Appa --pens {wide.name}=3") == CommandResult {
      ..fat,
      stderr: "dosa: a pen in --pens is wider than --nib, so these mats may not join those made without that pen\n",
    }

    for path in ["placemats/1-amma.svg", "placemats/2-appa.svg"] {
      expect all_files().get(path) == expected.get(path)
    }
  })
}

test "a wide pen that replaces the mats says that they may not join" with scenarios {
  with_tool(() => {
    expect run_command("Amma Appa").stderr == ""
    result = run_command("Amma Appa --pens steel=2.5")
    expect result.exit_code == 0
    expect result.stdout == """
      1-amma.svg  4.50 m of dosa, and the plate
      2-appa.svg  4.41 m of dosa
      table.svg   how to lay them out, 420 by 297 mm

      """

    expect result.stderr.lines().size == 1
    expect result.stderr.contains("--pens") and result.stderr.contains("may not join")
  })
}

test "no pen changes the dosa without a warning, and only a wide one gets it" with scenarios {
  set_time_limit(120s)
  with_tool(() => {
    (nib, width) = each((2.0, 1.99), (2.0, 2.0), (2.0, 2.01), (3.0, 2.5), (0.5, 0.6))
    expect run_command("Jo --nib {nib}").stderr == ""
    begun = saved_paths()
    for pen in Pen.all {
      other = if pen is :cream { "steel" } else { "cream" }
      result = run_command("Jo --nib {nib} --pens {other}=0.1 --pens {pen.name}={width}")
      warnings = result.stderr.count("may not join")
      expect result.exit_code == 0 and (saved_paths() == begun or warnings > 0)
      expect warnings == if width > nib { 1 } else { 0 }
    }
  })
}

test "two wide pens get one warning, and a run that doesn't save its mats gets none"
    with scenarios {
  with_tool(() => {
    write_file("stale/10.svg", "old\n")
    write_file("locked/table.svg", "old\n")
    main_host().edit_disk(disk => disk.denied.push("locked/table.svg"))
    (command, exit_code, warnings) = each(
      ("李 -t 900x900", 0, 1),
      ("Jo -t 900x900 --plan", 0, 0),
      ("Jo -t 100x100", 1, 0),
      ("Ravi".repeat(20), 1, 0),
      ("A B -p 60x60", 1, 0),
      ("Jo --ghee", 2, 0),
      ("Jo --out stale", 3, 0),
      ("Jo --out locked", 3, 0),
    )
    result = run_command("{command} --pens steel=2.5,crisp=2.2")
    expect (result.exit_code, result.stderr.count("may not join")) == (exit_code, warnings)
  })
}

test "a refusal points to --pens only if the widest pen is there" with scenarios {
  with_tool(() => {
    (command, advice) = each(
      ("A B -p a6 --pens golden=6", "try larger paper or a finer nib in --pens\n"),
      ("A B -p a6 -n 6 --pens golden=6", "try larger paper or a finer nib\n"),
      ("Amma --pens coffee=1000", "try a nickname, larger paper or a finer nib in --pens\n"),
      ("Amma -n 1000", "try a nickname, larger paper or a finer nib\n"),
    )
    result = run_command(command)
    expect result.exit_code == 1 and result.stderr.ends_with(advice) and all_files().is_empty()
  })
}

test "a name that's too long for a wide pen is named, with advice on --pens" with scenarios {
  with_tool(() => {
    expect run_command("Amma --pens coffee=1000") == CommandResult {
      exit_code: 1,
      stderr: "dosa: the name Amma is too long; try a nickname, larger paper or a finer nib in --pens\n",
    }
  })
}

test "the help describes --pens, and names every pen" with scenarios {
  with_tool(() => {
    help = run_command("--help").stdout
    expect help.contains("\n  --pens LIST") and Pen.all.all(pen => help.contains(pen.name))
  })
}

test "no width is lost if --pens is given twice" with scenarios {
  with_tool(() => {
    together = run_command("Amma --pens coffee=0.8,steel=1")
    saved = all_files()
    expect run_command("Amma --pens steel=1 --pens coffee=0.8") == together
    expect together.exit_code == 0 and all_files() == saved
  })
}

test "refuses wrong pens, and saves nothing" with scenarios {
  with_tool(() => {
    result = run_command(
      "Amma Appa " + each(
        "--pens coffee=0.8,sambar=1",
        "--pens coffee=1,steel=1,coffee=1",
        "--pens coffee=1 --pens coffee=2",
        "--table 1800x900 --plan --pens steel=0.09",
        "--pens coffee=1,",
        "--pens ''",
        "--pens",
      )
    )
    expect result.exit_code == 2 and result.stdout == "" and result.stderr.contains("--pens")
    expect all_files().is_empty()
  })
}

test "a pen's width has the form and limits of --nib" with scenarios {
  with_tool(() => {
    (widths, exit_code) = each(
      (["0.1", "1000", ".5", "1.", "+1", "1e0", "1E+3", "002", "0.125"], 0),
      (["0.0999", "1000.01", "0", "-1", "nan", "inf", "1e999", "2mm", "0x1", "1_0", " 1", ""], 2),
    )
    for width in widths {
      expect run_command("A -t 900x900 --plan '--nib={width}'").exit_code == exit_code
      expect run_command("A -t 900x900 --plan --pens 'steel={width}'").exit_code == exit_code
    }
  })
}

test "a space for the comma in --pens seats nobody, and leaves the mats alone" with scenarios {
  with_tool(() => {
    expect run_command("Amma").exit_code == 0
    begun = all_files()
    result = run_command(
      each("Amma --pens coffee=1 steel=1", "Amma chutney=fine --table 1800x900 --plan", "-- cream=")
    )
    expect result.exit_code == 2 and result.stdout == "" and result.stderr.contains("--pens")
    expect all_files() == begun
  })
}

test "a guest's name may only resemble a pen's entry" with scenarios {
  with_tool(() => {
    expect run_command("--table 1800x900 --plan Steel=1 steel E=mc2") == CommandResult {
      stdout: """
        1-steel1.svg  near row, 1 from the left
        2-steel.svg   far row, 1 from the left
        3-emc2.svg    head
        table.svg     how to lay them out, 507 by 420 mm

        """,
    }
  })
}

test "nothing that was meant for --pens is taken for a guest, and all other names are" (
  first: Entry,
  rest: List<Entry>,
  seat: Seat,
) with scenarios {
  with_tool(() => {
    options = each("", "--pens coffee=1")
    pen = first.pen.name
    list = "{Widths { entries: [first] + rest }}"
    for stray in [list, "{list},", "{pen}=", "{pen}= 1", "{pen}=fine"] {
      result = plan_with(stray, seat, options)
      expect result.exit_code == 2 and result.stdout == "" and result.stderr.contains("--pens")
    }

    for guest in [list.upper_ascii(), "Mr {list}", "ice{list}", "{pen}", "{pen}y=1", "{pen} =1"] {
      expect plan_with(guest, seat, options).exit_code == 0
    }
  })
}

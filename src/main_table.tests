// The command with --table, and then with --plan too.
import server/scenarios { CommandResult, run_command, write_file }
import ./main { all_files, digest_of_files, saved_text, six, with_tool }

test "at a table, six guests get landscape rows if they fit, and otherwise portrait ones"
    with scenarios {
  set_time_limit(120s)
  with_tool(() => {
    (top, mats, page) = each(
      ("1800x900", "891 by 420 mm", `width="297mm" height="210mm"`),
      ("600x800", "630 by 594 mm", `width="210mm" height="297mm"`),
    )
    result = run_command("{six} --table {top}")
    expect result.exit_code == 0 and result.stderr == ""
    expect result.stdout.lines()[0].ends_with(" m of dosa, and the plate")
    expect result.stdout.lines()[6] == "table.svg     how to lay them out, {mats}"
    for line in result.stdout.lines()[..6] {
      expect saved_text("placemats/{line.cut(' ').0}").contains(page)
    }
  })
}

// Two on A4 take 297 mm along the rows, and 420 across them.
test "the picture shows the whole tabletop, around the mats" with scenarios {
  with_tool(() => {
    (top, edge, view) = each(
      ("900x1800", `x="-751.5" y="-450" width="1800" height="900"`, "-753.5 -452 1804 904"),
      ("420x297", `x="0" y="-210" width="297" height="420"`, "-2 -212 301 424"),
    )
    expect run_command("Amma Appa -t {top}").exit_code == 0
    picture = saved_text("placemats/table.svg")
    expect picture.contains("<rect {edge}") and picture.contains("viewBox=\"{view}\"")
    expect picture.count("<rect ") == 3
    expect not saved_text("placemats/1-amma.svg").contains("<rect ")
  })
}

test "a table that's too small is told the size of each layout that's allowed" with scenarios {
  with_tool(() => {
    (command, sizes) = each(
      ("{six} --table 890.9x593.9", "891 by 420 mm, or 630 by 594 mm"),
      ("{six} Jo Uma -t 2000x500", "840 by 594 mm"),
      ("{"Ravi".repeat(20)} -t 296.9x296.9", "297 by 210 mm"),
    )
    expect run_command(command) == CommandResult {
      exit_code: 1,
      stderr: "dosa: the table is too small; the mats need {sizes}\n",
    }

    expect all_files().is_empty()
  })
}

test "refuses a table that isn't given in millimeters" with scenarios {
  with_tool(() => {
    result = run_command("Amma --table {each("a0", "1800", "0x900", "1800x100001")}")
    expect result.exit_code == 2 and result.stderr.contains("must be millimeters such as 1800x900")
  })
}

test "twelve guests get portrait mats at a table, once the folder has no leftover" with scenarios {
  set_time_limit(120s)
  with_tool(() => {
    command = "{six} Jo Uma Hari Lakshmi Karthik Devi --table 1800x900"
    write_file("placemats/13-mani.svg", "old\n")
    refused = run_command(command)
    expect refused.exit_code == 3 and refused.stdout == ""
    expect refused.stderr.contains("13-mani.svg") and all_files().size == 1

    served = run_command("{command} --out brunch")
    expect served.exit_code == 0
    expect served.stdout.ends_with("how to lay them out, 1260 by 594 mm\n")
    expect all_files().count((_, contents) => contents.contains(`width="210mm" height="297mm"`))
      == 12
  })
}

test "thirteen guests at a table always get the same files" with scenarios {
  set_time_limit(120s)
  with_tool(() => {
    expect run_command("{six} Jo Uma Hari Lakshmi Karthik Devi Mani --table 1800x900")
      == CommandResult {
        stdout: """
          1-amma.svg      4.09 m of dosa, and the plate
          2-appa.svg      3.85 m of dosa
          3-meera.svg     3.84 m of dosa
          4-ravi.svg      3.80 m of dosa
          5-paati.svg     3.76 m of dosa
          6-thatha.svg    3.84 m of dosa
          7-jo.svg        3.86 m of dosa
          8-uma.svg       3.87 m of dosa
          9-hari.svg      3.84 m of dosa
          10-lakshmi.svg  3.85 m of dosa
          11-karthik.svg  3.85 m of dosa
          12-devi.svg     3.85 m of dosa
          13-mani.svg     3.87 m of dosa
          table.svg       how to lay them out, 1470 by 594 mm

          """,
      }

    expect digest_of_files() == "5204e5e672b2d075e0188035e38ee594"
  })
}

test "fourteen guests at a table still get a dosa if one fits" with scenarios {
  set_time_limit(120s)
  with_tool(() => {
    expect run_command("{"Jo ".repeat(14)} --table 2400x900")
      is CommandResult { exit_code: 0, stderr: "", .. }
  })
}

test "twenty guests at a table are told that two rows are the trouble" with scenarios {
  set_time_limit(120s)
  with_tool(() => {
    party = "{six} Jo Uma Hari Lakshmi Karthik Devi Mani Sita Arun Priya Vijay Anu Gopal Radha"
    result = run_command("{party} --table 2400x900")
    expect result.exit_code == 1 and result.stdout == "" and all_files().is_empty()
    expect result.stderr.contains("thirteen") and result.stderr.contains("--table")
    expect not result.stderr.contains("larger paper")

    // The advice works.
    expect run_command(party).exit_code == 0
  })
}

test "the help gives the limit of two rows" with scenarios {
  with_tool(() => { expect run_command("--help").stdout.contains("thirteen") })
}

test "a plan gives each guest's place" with scenarios {
  with_tool(() => {
    expect run_command("{six} --table 1800x900 --plan") == CommandResult {
      stdout: """
        1-amma.svg    near row, 2 from the left
        2-appa.svg    near row, 1 from the left
        3-meera.svg   far row, 1 from the left
        4-ravi.svg    far row, 2 from the left
        5-paati.svg   far row, 3 from the left
        6-thatha.svg  near row, 3 from the left
        table.svg     how to lay them out, 891 by 420 mm

        """,
    }

    expect all_files().is_empty()
  })
}

test "a plan has portrait rows if landscape ones don't fit" with scenarios {
  with_tool(() => {
    expect run_command("Amma Appa Meera Ravi Paati --paper a3 --table 900x1100 --plan")
      == CommandResult {
        stdout: """
          1-amma.svg   near row, 2 from the left
          2-appa.svg   near row, 1 from the left
          3-meera.svg  far row, 1 from the left
          4-ravi.svg   far row, 2 from the left
          5-paati.svg  head
          table.svg    how to lay them out, 891 by 840 mm

          """,
      }
  })
}

test "in a plan, the head comes between the far row and the rest of the near one" with scenarios {
  with_tool(() => {
    expect run_command("{six} Jo Uma Hari -t 1800x900 --plan") == CommandResult {
      stdout: """
        1-amma.svg    near row, 3 from the left
        2-appa.svg    near row, 2 from the left
        3-meera.svg   near row, 1 from the left
        4-ravi.svg    far row, 1 from the left
        5-paati.svg   far row, 2 from the left
        6-thatha.svg  far row, 3 from the left
        7-jo.svg      far row, 4 from the left
        8-uma.svg     head
        9-hari.svg    near row, 4 from the left
        table.svg     how to lay them out, 1050 by 594 mm

        """,
    }
  })
}

test "a plan gives the size along the rows first, even if they run across the table"
    with scenarios {
  with_tool(() => {
    expect run_command("Amma Appa --paper letter --table 431.8x279.4 --plan") == CommandResult {
      stdout: """
        1-amma.svg  near row, 1 from the left
        2-appa.svg  far row, 1 from the left
        table.svg   how to lay them out, 279.4 by 431.8 mm

        """,
    }
  })
}

test "a plan pays no heed to leftovers" with scenarios {
  with_tool(() => {
    write_file("placemats/4-ravi.svg", "old\n")
    earlier = all_files()
    expect run_command("Amma Appa Meera --paper 150x400 --table 550x400 --plan") == CommandResult {
      stdout: """
        1-amma.svg   near row, 1 from the left
        2-appa.svg   far row, 1 from the left
        3-meera.svg  head
        table.svg    how to lay them out, 550 by 400 mm

        """,
    }

    expect all_files() == earlier
  })
}

test "a plan checks only the command line and the fit" with scenarios {
  with_tool(() => {
    write_file("placemats", "in the way")
    expect run_command("A {each("Ravi".repeat(20), "B -p a6 -n 6", "李明")} -t 1800x900 --plan")
      is CommandResult { exit_code: 0, stderr: "", .. }
    expect run_command("A ' ' -t 1800x900 --plan").exit_code == 2
    expect run_command("A B -t 300x300 --plan") is CommandResult { exit_code: 1, stdout: "", .. }
  })
}

test "a plan needs a table" with scenarios {
  with_tool(() => {
    result = run_command("Amma Appa --plan")
    expect result.exit_code == 2 and result.stdout == "" and result.stderr.contains("--table")
  })
}

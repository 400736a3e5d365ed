// These tests run the real main on a simulated machine. The files main_*.tests do the same, each
// for one subject, and share the helpers here.
import codec
import sha256
import server/scenarios { CommandResult, main_host, read_file, run_command }

pub const six = "Amma Appa Meera Ravi Paati Thatha"

pub fn with_tool(scene: fn()) { scenarios.run(main, autostart: false, scene) }

pub fn all_files() -> Map<Text, List<u8>> { main_host().edit_disk(disk => copy disk.files) }

pub fn saved_text(path: Str) -> Text { read_file(path) else panic("{path} wasn't saved") }

// Stands for every byte of every file. A guest may finish mats that an earlier build began, so this
// should only change if the drawing is meant to.
pub fn digest_of_files() -> Text {
  var hash = sha256.Sha256.new()
  for entry in all_files().entry_list().sorted_by(entry => entry.key[..]) {
    hash.add("{entry.key}\n")
    hash.add(entry.value)
  }

  codec.hex(hash.digest()[..16])
}

test "saves a placemat for each guest, and the whole table" with scenarios {
  with_tool(() => {
    result = run_command("Amma Amma -p a3 -s -5 -o mats")
    expect result.exit_code == 0 and result.stderr == ""
    [host, guest, whole] = result.stdout.lines() else panic("there are three files")
    expect host.starts_with("1-amma.svg ") and host.ends_with(" m of dosa, and the plate")
    expect guest.starts_with("2-amma.svg ") and guest.ends_with(" m of dosa")
    expect whole == "table.svg   how to lay them out, 594 by 420 mm"
    expect saved_text("mats/2-amma.svg").contains(`width="420mm" height="297mm"`)
    expect saved_text("mats/table.svg").contains(`width="594mm" height="420mm"`)
    expect saved_text("mats/table.svg").count("<rect ") == 2
    expect not saved_text("mats/1-amma.svg").contains("<rect ")
  })
}

test "six guests get the dosa that README.md shows" with scenarios {
  with_tool(() => {
    expect run_command("Amma Appa Meera Ravi Paati Thatha") == CommandResult {
      stdout: """
        1-amma.svg    5.48 m of dosa, and the plate
        2-appa.svg    5.15 m of dosa
        3-meera.svg   5.15 m of dosa
        4-ravi.svg    5.16 m of dosa
        5-paati.svg   5.15 m of dosa
        6-thatha.svg  5.14 m of dosa
        table.svg     how to lay them out, 630 by 594 mm

        """,
    }
  })
}

test "another paper, nib, seed and folder always give the same files" with scenarios {
  set_time_limit(120s)
  with_tool(() => {
    expect run_command("'Meera K.' Zoë Jo --paper 300x450 --nib 3 --seed 7 --out brunch")
      == CommandResult {
        stdout: """
          1-meera-k.svg  5.41 m of dosa, and the plate
          2-zoe.svg      5.13 m of dosa
          3-jo.svg       5.08 m of dosa
          table.svg      how to lay them out, 600 by 750 mm

          """,
      }

    expect digest_of_files() == "35cdec8eec2fa5128a12bf7bdf79327a"
  })
}

test "ten guests on squarish paper always get the same files" with scenarios {
  set_time_limit(120s)
  with_tool(() => {
    five = "Amma Jo 'Meenakshi Sundaram' Ravi Thatha"
    expect run_command("{five} {five} --paper 261.9x267.6 --nib 2.61") == CommandResult {
      stdout: """
        1-amma.svg                4.52 m of dosa, and the plate
        2-jo.svg                  4.28 m of dosa
        3-meenakshi-sundaram.svg  4.26 m of dosa
        4-ravi.svg                4.25 m of dosa
        5-thatha.svg              4.26 m of dosa
        6-amma.svg                4.29 m of dosa
        7-jo.svg                  4.25 m of dosa
        8-meenakshi-sundaram.svg  4.26 m of dosa
        9-ravi.svg                4.26 m of dosa
        10-thatha.svg             4.25 m of dosa
        table.svg                 how to lay them out, 1047.6 by 791.4 mm

        """,
    }

    expect digest_of_files() == "601b29739371090a4f6415e3bd748453"
  })
}

test "Meera's bowl closes, though its center is midway between two dots" with scenarios {
  with_tool(() => {
    expect run_command("Amma Appa Meera --table 1800x900 --seed 5") == CommandResult {
      stdout: """
        1-amma.svg   3.21 m of dosa, and the plate
        2-appa.svg   3.03 m of dosa
        3-meera.svg  3.04 m of dosa
        table.svg    how to lay them out, 507 by 420 mm

        """,
    }

    // The bowl is the last stroke of steel.
    (earlier, _) = saved_text("placemats/3-meera.svg").cut_text(`<g id="chutney"`)
    path = earlier.lines().last_where(line => line.starts_with("<path ")) else panic("it's drawn")
    dots = path.trim_prefix(`<path d="M`).cut('"').0.words().list()
    expect dots.size == 97 and dots.first() == dots.last()
  })
}

test "refuses a wrong command line" with scenarios {
  with_tool(() => {
    expect run_command(
      each("", "Amma --paper napkin", "Amma ' '", "Amma --nib 0", "Amma --nib nan", "Amma --ghee")
    ).exit_code == 2
  })
}

// With this nib, no party gets a dosa on A6, though each fits both tables.
test "if no dosa fits, nothing is saved, and the advice is on the rows just if they're too long"
    with scenarios {
  with_tool(() => {
    guests = each(["A B"] + List.filled_by(30, i => "A ".repeat(i + 1)))
    top = each("", "-t 1800x900", "--table 2400x900")
    (nib, finer) = each(
      ("-n 6", "a finer nib"),
      ("--nib 6", "a finer nib"),
      ("--pens golden=6", "a finer nib in --pens"),
    )
    advice = if top != "" and guests.words().count() >= 14 {
      "two rows can't be relied on beyond thirteen guests, so try fewer guests or leave out --table"
    } else {
      "try larger paper or {finer}"
    }

    expect run_command("{guests} -p a6 {nib} {top}") == CommandResult {
      exit_code: 1,
      stderr: "dosa: no fair dosa fits between the dishes; {advice}\n",
    }

    expect all_files().is_empty()
  })
}

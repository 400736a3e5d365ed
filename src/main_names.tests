// Which names the command accepts, and how it writes them.
import server/scenarios { CommandResult, read_file, run_command }
import ./main { all_files, digest_of_files, saved_text, with_tool }

// These are invisible characters, blank Braille cells, and accents with no letter.
test "refuses a name that would leave no mark" with scenarios {
  with_tool(() => {
    name = each(
      "\u{200B}",
      "\u{3164}",
      "\u{FEFF} \u{AD}",
      "\u{1}",
      "\u{2800}",
      "\u{301}",
      "\u{2800} \u{301}",
    )
    result = run_command("Amma '{name}'")
    expect result.exit_code == 2 and result.stdout == "" and all_files().is_empty()
    expect result.stderr.contains("can't be blank")
  })
}

test "accepts a name that's typed with a separate accent" with scenarios {
  with_tool(() => {
    expect run_command("Amma Zoe\u{308} --out brunch") == CommandResult {
      stdout: """
        1-amma.svg  5.60 m of dosa, and the plate
        2-zoe.svg   5.27 m of dosa
        table.svg   how to lay them out, 420 by 297 mm

        """,
    }
  })
}

test "refuses a name that can't be read on the page" with scenarios {
  with_tool(() => {
    result = run_command("Amma {"Ravi".repeat(20)}")
    expect result.exit_code == 1 and result.stderr.contains("is too long")
    expect read_file("placemats/1-amma.svg") is none
  })
}

test "names with hyphens keep their files' names" with scenarios {
  with_tool(() => {
    expect run_command("Christopher-Alexander 'Sarah Parker-Bowles'") == CommandResult {
      stdout: """
        1-christopheralexander.svg  4.75 m of dosa, and the plate
        2-sarah-parkerbowles.svg    4.47 m of dosa
        table.svg                   how to lay them out, 420 by 297 mm

        """,
    }

    expect run_command("Jean-Christophe Amma --paper a5 --out small") == CommandResult {
      stdout: """
        1-jeanchristophe.svg  2.07 m of dosa, and the plate
        2-amma.svg            1.96 m of dosa
        table.svg             how to lay them out, 296 by 210 mm

        """,
    }
  })
}

test "names that break in each way always give the same files" with scenarios {
  set_time_limit(120s)
  with_tool(() => {
    drawn = "Sri-Venkatanarasimharaju-Iyer 'Meenakshi Sundaram Iyer'"
    typeset = "Ааааааааа-Ббббббббб-Ввввввввв-Ггггггггг Анна-Мария-Луиза"
    expect run_command("{drawn} {typeset}") == CommandResult {
      stdout: """
        1-srivenkatanarasimharajuiyer.svg  3.09 m of dosa, and the plate
        2-meenakshi-sundaram-iyer.svg      2.93 m of dosa
        3.svg                              2.90 m of dosa
        4.svg                              2.92 m of dosa
        table.svg                          how to lay them out, 594 by 420 mm

        """,
      stderr: """
        dosa: the name in 3.svg is set in a font; convert it to paths before you plot
        dosa: the name in 4.svg is set in a font; convert it to paths before you plot

        """,
    }

    expect digest_of_files() == "3ae8400724eb994eb0c7846a69f39004"
  })
}

test "warns of a name that's left to a font, and escapes it" with scenarios {
  with_tool(() => {
    result = run_command("Amma 李<明")
    expect result.exit_code == 0 and result.stderr.contains("2.svg is set in a font")
    expect saved_text("placemats/2.svg").contains(">李&lt;明</text>")
  })
}

// In a common font, these are 1.25 and 1.74 times as wide as the font's size.
test "a name of wide characters is held to the 141 mm that a name may have on A4" with scenarios {
  with_tool(() => {
    expect run_command("Amma {each("🥞", "‱").repeat(9)}").exit_code == 0
    (_, some(rest)) =
      saved_text("placemats/2.svg").cut_text(` textLength="`) else panic("the name's width is set")
    expect rest.cut('"').0.to_float() is some(width) and 0.0 < width <= 141.0
  })
}

// Without a direction, a browser puts the last apostrophe, the period and the added hyphen first.
test "George, Sarah K. and a hyphenated Arabic name read from right to left" with scenarios {
  with_tool(() => {
    result = run_command(`"ג'ורג'" "שרה כ." عبدالرحمنبنعبدالعزيز`)
    expect result.exit_code == 0 and result.stderr.contains("font")
    expect result.stdout == """
      1.svg      3.48 m of dosa, and the plate
      2.svg      3.26 m of dosa
      3.svg      3.27 m of dosa
      table.svg  how to lay them out, 420 by 507 mm

      """

    for (file, lines) in [("1.svg", 1), ("2.svg", 1), ("3.svg", 2), ("table.svg", 4)] {
      contents = saved_text("placemats/{file}")
      expect (contents.count("<text "), contents.count(` direction="rtl"`)) == (lines, lines)
    }
  })
}

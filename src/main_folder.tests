// How the command treats the folder that it saves in.
import file_details
import server/scenarios { CommandResult, main_host, read_file, run_command, write_file }
import ./main { all_files, digest_of_files, saved_text, with_tool }

test "files of the same name are replaced, and others are left alone" with scenarios {
  with_tool(() => {
    replaced = ["2-appa.svg", "table.svg"]
    others = ["menu.svg", "3-meera.svg.bak", "old/3-meera.svg"]
    for name in replaced { write_file("placemats/{name}", "old\n") }
    for name in others { write_file("placemats/{name}", "old\n") }
    expect run_command("Amma Appa --seed 2") == CommandResult {
      stdout: """
        1-amma.svg  5.44 m of dosa, and the plate
        2-appa.svg  5.20 m of dosa
        table.svg   how to lay them out, 420 by 297 mm

        """,
    }

    for name in replaced { expect saved_text("placemats/{name}").contains("<svg ") }

    for name in others { expect read_file("placemats/{name}") == "old\n" }
  })
}

test "a smaller party is refused the folder of a larger one" with scenarios {
  with_tool(() => {
    served = CommandResult {
      stdout: """
        1-amma.svg   3.45 m of dosa, and the plate
        2-appa.svg   3.25 m of dosa
        3-meera.svg  3.25 m of dosa
        table.svg    how to lay them out, 420 by 507 mm

        """,
    }

    expect run_command("Amma Appa Meera") == served
    saved = all_files()

    result = run_command("Amma Meera")
    expect result.exit_code == 3 and result.stdout == ""
    expect result.stderr.contains("2-appa.svg") and result.stderr.contains("3-meera.svg")
    expect result.stderr.contains("remove them or choose another --out")
    expect all_files() == saved

    expect run_command("Amma Appa Meera") == served
  })
}

test "after any two runs, the folder holds just the last dosa that was served" with scenarios {
  set_time_limit(120s)
  with_tool(() => {
    expect run_command(each("Jo", "Jo Al", "Jo 李")).exit_code == 0
    earlier = all_files()

    result = run_command("{each("Jo", "Jo Al", "Al Jo", "Jo 明")} --seed 2")
    if result.exit_code == 0 {
      listed = result.stdout.lines().map(line => "placemats/{line.cut(' ').0}")
      expect all_files().keys().sorted() == listed.sorted()
      expect all_files().all((path, contents) => earlier.get(path) != contents)
    } else {
      expect result.exit_code == 3 and all_files() == earlier
    }
  })
}

test "a leftover goes by its name alone, even if it's a folder" with scenarios {
  with_tool(() => {
    path = each("10.svg", "2024-trip.svg", "3.svg/notes")
    write_file("brunch/{path}", "old\n")
    earlier = all_files()
    expect run_command("Amma Appa --out brunch") == CommandResult {
      exit_code: 3,
      stderr: """
        dosa: {path.cut('/').0} isn't part of this dosa
        dosa: there are leftovers in brunch; remove them or choose another --out

        """,
    }

    expect all_files() == earlier
  })
}

test "leftovers don't hide another refusal, or stop a run in another folder" with scenarios {
  with_tool(() => {
    write_file("placemats/10.svg", "old\n")
    expect run_command("Amma --nib 0").exit_code == 2
    expect run_command("Amma {"Ravi".repeat(20)}").exit_code == 1
    expect run_command("A B -p a6 -n 6").exit_code == 1
    expect run_command("Amma --out placemats/for/one").exit_code == 0
  })
}

test "says so when it can't save" with scenarios {
  with_tool(() => {
    write_file("placemats", "in the way")
    result = run_command("Amma Appa")
    expect result.exit_code == 3 and result.stdout == "" and result.stderr.contains("placemats")
    expect not result.stderr.contains("two dosas")
  })
}

test "saves nothing in a folder that it may write in, but can't list" with scenarios {
  with_tool(() => {
    write_file("placemats/10.svg", "old\n")
    main_host().run_function(() => file_details.chmod("placemats", 0o300))
    result = run_command("Amma")
    expect result.exit_code == 3 and result.stdout == "" and result.stderr.contains("placemats")
    expect all_files().keys() == ["placemats/10.svg"]
  })
}

test "a save that fails part way warns of two dosas" with scenarios {
  with_tool(() => {
    write_file("placemats/2-appa.svg", "old\n")
    path = each("placemats/2-appa.svg", "placemats/table.svg")
    main_host().edit_disk(disk => disk.denied.push(path))
    result = run_command("Amma Appa")
    expect result.exit_code == 3 and result.stdout == "" and result.stderr.contains(path)
    expect result.stderr.contains("the folder may now hold sheets of two dosas")
    expect read_file("placemats/1-amma.svg") is not none
  })
}

test "a folder in the picture's place fails the save, once the mats are saved" with scenarios {
  with_tool(() => {
    write_file("placemats/table.svg/notes", "old\n")
    expect run_command("Amma Appa") == CommandResult {
      exit_code: 3,
      stderr: "dosa: \"placemats/table.svg\": it's a folder; the folder may now hold sheets of two dosas\n",
    }

    expect digest_of_files() == "03742a7368f09e2fe4951d9644ed3104"
  })
}

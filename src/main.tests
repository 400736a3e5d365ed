// These tests run the real main on a simulated machine.
import server/scenarios { CommandResult, run_command }

fn with_tool(scene: fn()) { scenarios.run(main, autostart: false, scene) }

test "lays a table for the guests" with scenarios {
  with_tool(() => {
    expect run_command("Amma Appa -p a3")
      == CommandResult { stdout: "The table is 594 by 420 mm.\n" }
  })
}

test "refuses a wrong command line" with scenarios {
  with_tool(() => {
    expect run_command(each("", "Amma --paper napkin", "Amma --ghee")).exit_code == 2
  })
}

// These tests run the real main on a simulated machine.
import server/scenarios { CommandResult, run_command }

fn with_tool(scene: fn()) { scenarios.run(main, autostart: false, scene) }

test "standard prints just the wording" with scenarios {
  with_tool(() => {
    expect run_command("standard 'per cross or and vert'")
      == CommandResult { stdout: "Quarterly Or and Vert\n" }
  })
}

test "a refusal goes to standard error, and exits with 2" with scenarios {
  with_tool(() => {
    expect run_command("standard 'Per pale'")
      == CommandResult { exit_code: 2, stderr: "blazon: at the end: expected a color\n" }
  })
}

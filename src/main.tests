// These tests run the real main on a simulated machine.
import server/scenarios { CommandResult, run_command, write_file }

fn with_tool(scene: fn()) { scenarios.run(main, autostart: false, scene) }

test "a mistyped table is refused" with scenarios {
  with_tool(() => {
    write_file("models", "a:\na: mul")
    expect run_command("models")
      == CommandResult { exit_code: 2, stderr: "canrun: line 2: 'a' is listed twice\n" }
  })
}

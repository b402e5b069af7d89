// These tests run the real main on a simulated machine.
import server/scenarios { CommandResult, run_command, write_file }

fn with_tool(scene: fn()) { scenarios.run(main, autostart: false, scene) }

fn refusal(message: Str) -> CommandResult {
  CommandResult { exit_code: 2, stderr: "canrun: {message}\n" }
}

test "assemble writes an image, or says what's wrong" with scenarios {
  with_tool(() => {
    write_file("good", "halt")
    write_file("bad", "features 3")
    expect run_command("assemble good") == CommandResult { stdout: "\0\0\0\u{1}" }
    expect run_command("assemble bad") == refusal("bad: line 1: '3' isn't a register")
    expect run_command("assemble missing") == refusal("missing: no such file or folder")
  })
}

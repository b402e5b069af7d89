// These tests run the real main on a simulated machine.
import server/scenarios { CommandResult, run_command, write_file }

fn with_tool(scene: fn()) { scenarios.run(main, autostart: false, scene) }

fn refusal(message: Str) -> CommandResult {
  CommandResult { exit_code: 2, stderr: "canrun: {message}\n" }
}

test "assemble writes an image, or says what's wrong" with scenarios {
  with_tool(() => {
    write_file("good", "halt")
    write_file("bad", "features 3")
    expect run_command("assemble good") == CommandResult { stdout: "\0\0\0\u{1}" }
    expect run_command("assemble bad") == refusal("bad: line 1: '3' isn't a register")
    expect run_command("assemble missing") == refusal("missing: no such file or folder")
  })
}

fn run_check(source: Str, table_text: Str) -> CommandResult {
  write_file("image", assembler.assemble(source))
  write_file("models", table_text)
  run_command("check image models")
}

test "the exit code is 0 only if every model is safe" with scenarios {
  with_tool(() => {
    expect run_check("halt", "a:\nbb: mul") == CommandResult {
      stdout: "Verdicts\n  a   safe\n  bb  safe\n\nOptional instructions\n  none\n",
    }

    expect run_check("mul r1, r1, 2\nhalt", "a:\nbb: mul").exit_code == 1
    expect run_check("in r1, serial, 0\njump r1", "a:").exit_code == 1
  })
}

test "a damaged image or a mistyped table gets no verdicts" with scenarios {
  with_tool(() => {
    expect run_check("halt", "a:\na: mul") == refusal("models: line 2: 'a' is listed twice")
    expect run_check("", "a:") == refusal("image: the image is empty")
    write_file("image", "12345")
    expect run_command("check image models")
      == refusal("image: the image ends partway through a 4-byte word")
  })
}

const demo_source: Str = embed "../demo/firmware.asm"
const demo_models: Str = embed "../demo/models.txt"
const demo_report: Str = embed "../demo/report.txt"

test "the demo's report" with scenarios {
  with_tool(() => {
    expect run_check(demo_source, demo_models)
      == CommandResult { exit_code: 1, stdout: demo_report }
  })
}

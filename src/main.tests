// These tests run the real main on a simulated machine.
import random
import server/scenarios { CommandResult, run_command, write_file }
import ./emulator
import ./fixtures { image_of, traps_of }
import ./printed
import ./random_firmware

fn with_tool(scene: fn()) { scenarios.run(main, autostart: false, scene) }

// Runs `check` or `targets`.
fn run_on(command: Str, source: Str, table_text: Str) -> CommandResult {
  write_file("image", assembler.assemble(source))
  write_file("models", table_text)
  run_command("{command} image models")
}

fn refusal(message: Str) -> CommandResult {
  CommandResult { exit_code: 2, stderr: "canrun: {message}\n" }
}

test "assemble writes an image, or says what's wrong" with scenarios {
  with_tool(() => {
    write_file("good", "halt")
    write_file("bad", "features 3")
    expect run_command("assemble good") == CommandResult { stdout: "\0\0\0\u{1}" }
    expect run_command("assemble bad") == refusal("bad: line 1: '3' isn't a register")
    expect run_command("assemble missing") == refusal("missing: no such file or folder")
  })
}

test "assemble takes labels, constants, comments and data" with scenarios {
  with_tool(() => {
    write_file(
      "good",
      """
        flag = 0x10  # Where the result is kept.
        start: has r1, fan
        store r1, flag
        set r2, start
        jump r2+1
        word 7
        """,
    )
    write_file("bad", "halt\njump nowhere\n")
    expect run_command("assemble good") == CommandResult {
      stdout: "\0\0\u{1a}\u{19}\u{10}\0\u{10}\u{11}\0\0 0\u{1}\0\u{2}\u{3}\u{7}\0\0\0",
    }

    expect run_command("assemble bad")
      == refusal("bad: line 2: 'nowhere' isn't a number or a defined name")
  })
}

test "the exit code is 0 only if every model is safe" with scenarios {
  with_tool(() => {
    expect run_on("check", "halt", "a:\nbb: mul") == CommandResult {
      stdout: "Verdicts\n  a   safe\n  bb  safe\n\nOptional instructions\n  none\n",
    }

    expect run_on("check", "mul r1, r1, 2\nhalt", "a:\nbb: mul").exit_code == 1
    expect run_on("check", "in r1, serial, 0\njump r1", "a:").exit_code == 1
  })
}

test "a damaged image or a mistyped table gets no verdicts" with scenarios {
  with_tool(() => {
    expect run_on("check", "halt", "a:\na: mul") == refusal("models: line 2: 'a' is listed twice")
    expect run_on("check", "halt", "# Site list\nhome: mul\nlink: wfi\n")
      == refusal("models: line 3: 'wfi' isn't one of {emulator.feature_names}")
    expect run_on("check", "", "a:") == refusal("image: the image is empty")
    write_file("image", "12345")
    expect run_command("check image models")
      == refusal("image: the image ends partway through a 4-byte word")
  })
}

test "targets exits with 1 for an unknown list, but not for an unsafe model" with scenarios {
  with_tool(() => {
    expect run_on("targets", "mul r1, r1, 2\nhalt", "a:") == CommandResult { stdout: "none\n" }
    expect run_on("targets", "in r1, serial, 0\njump r1", "a:")
      == CommandResult { exit_code: 1, stdout: "0x0001  jump r1\n  a: unknown\n" }
    expect run_on("targets", "halt", "a:\na: mul") == refusal("models: line 2: 'a' is listed twice")
    expect run_on("targets", "", "a:") == refusal("image: the image is empty")
    write_file("image", "\0\0\0\u{1}\0\0")
    expect run_command("targets image models")
      == refusal("image: the image ends partway through a 4-byte word")
  })
}

test "a marked feature gives the exit code of the model's worst unit" with scenarios {
  with_tool(() => {
    expect run_on(
      "check",
      "has r1, wifi\nbeq r1, r0, 3\nout r2, wifi, 0\nhalt",
      "a: wifi?",
    ).exit_code == 0
    expect run_on("check", "out r2, wifi, 0\nhalt", "a: wifi?").exit_code == 1
    expect run_on("targets", "has r1, wifi\njump r1+2\nhalt\nhalt", "a: wifi?").exit_code == 0
    expect run_on(
      "targets",
      "has r1, wifi\nin r2, meter, 0\nmul r1, r1, r2\njump r1+4\nhalt",
      "a: mul wifi?",
    ).exit_code == 1
  })
}

test "both commands refuse a mistyped mark, and name its line" with scenarios {
  (line, message) = each(
    ("site-8000: fan? display? can? rs485? wifi?", "at most 4 features may be marked with a ?"),
    ("link-900: wifi mul wifi?", "'wifi' is listed both with and without a ?"),
    ("link-900: wifi ?", "'?' isn't a feature's name with one ? directly after it"),
  )

  with_tool(() => {
    expect run_on("check", "halt", "home-1500: wifi?\n{line}\n")
      == refusal("models: line 2: {message}")
    expect run_on("targets", "halt", "home-1500: wifi?\n{line}\n")
      == refusal("models: line 2: {message}")
  })
}

test "a guard is in doubt if a model that lacks the feature reaches an unknown target"
    with scenarios {
  source = "has r1, mul\nbeq r1, r0, wait\nmul r2, r2, 3\nwait: in r3, serial, 0\njump r3"
  report = """
    Verdicts
      mini  unknown  unknown target at 0x0004
      home  unknown  unknown target at 0x0004

    Optional instructions
      0x0002  mul r2, r2, 3  needs mul  guarded by 0x0001 (beq r1, r0, 0x0003), unless an unknown target leads to it

    0x0004  jump r3: unknown target
      Affects mini, home
      Path from reset on mini:
      0x0000-0x0001  beq r1, r0, 0x0003  taken
      0x0003-0x0004  jump r3             <- here
    """
  with_tool(() => {
    expect run_on("check", source, "mini:\nhome: mul\n")
      == CommandResult { exit_code: 1, stdout: "{report}\n" }
  })
}

test "a switch may take one model to data, and another past the image's end" with scenarios {
  source = "features r1\nand r1, r1, 3\nswitch r1, 2\nhalt\njump 90\nword 7"
  report = """
    Verdicts
      mini  safe
      home  unsafe  no instruction at 0x005a
      site  unsafe  no instruction at 0x0005

    Optional instructions
      none

    0x0005  invalid word 0x00000007: no instruction
      Affects site
      Path from reset on site:
      0x0000-0x0002  switch r1, 2             to 0x0005
      0x0005-0x0005  invalid word 0x00000007  <- here

    0x005a  past the end of the image: no instruction
      Affects home
      Path from reset on home:
      0x0000-0x0002  switch r1, 2               to 0x0004
      0x0004-0x0004  jump 0x005a                to 0x005a
      0x005a-0x005a  past the end of the image  <- here
    """
  with_tool(() => {
    expect run_on("check", source, "mini:\nhome: mul\nsite: mul div\n")
      == CommandResult { exit_code: 1, stdout: "{report}\n" }
  })
}

test "a verdict names each missing feature once, and every use of one gets a path" with scenarios {
  source = "call scale\nout r1, fan, 0\nmul r1, r1, 2\nhalt\nscale: mul r1, r1, 10\nret"
  report = """
    Verdicts
      home   unsafe  needs fan at 0x0001
      mini   unsafe  needs fan at 0x0001, needs mul at 0x0002
      solar  safe

    Optional instructions
      0x0001  out r1, fan, 0  needs fan  UNGUARDED
      0x0002  mul r1, r1, 2   needs mul  UNGUARDED
      0x0004  mul r1, r1, 10  needs mul  UNGUARDED

    0x0001  out r1, fan, 0: needs fan
      Affects home, mini
      Path from reset on home:
      0x0000-0x0000  call 0x0004     returns
      0x0001-0x0001  out r1, fan, 0  <- here

    0x0002  mul r1, r1, 2: needs mul
      Affects mini
      Path from reset on mini:
      0x0000-0x0000  call 0x0004    returns
      0x0001-0x0002  mul r1, r1, 2  <- here

    0x0004  mul r1, r1, 10: needs mul
      Affects mini
      Path from reset on mini:
      0x0000-0x0000  call 0x0004     to 0x0004
      0x0004-0x0004  mul r1, r1, 10  <- here
    """
  with_tool(() => {
    expect run_on("check", source, "home: mul\nmini:\nsolar: mul fan\n")
      == CommandResult { exit_code: 1, stdout: "{report}\n" }
    expect run_on("targets", source, "mini:\n") == CommandResult { stdout: "none\n" }
  })
}

const demo_source: Str = embed "../demo/firmware.asm"
const demo_models: Str = embed "../demo/models.txt"
const demo_report: Str = embed "../demo/report.txt"

test "the demo's report" with scenarios {
  with_tool(() => {
    expect run_on("check", demo_source, demo_models)
      == CommandResult { exit_code: 1, stdout: demo_report }
  })
}

test "without inputs or loops, all that's printed and the exit code match the emulator"
    with scenarios {
  set_time_limit(120s)
  names = emulator.feature_names.words().list()
  var approved_fleets = 0, refused_fleets = 0
  with_tool(
    () => for seed in 0..400 {
      var rng = random.new(seed)
      source = random_firmware.source(edit rng, :tame)
      fleet = random_firmware.fleet(edit rng, if seed % 50 == 0 { 70 } else { 1 + seed % 5 })
      outcome = run_on("check", source, random_firmware.table_text(edit rng, fleet))
      shown = printed.parse(outcome.stdout)
      words = image_of(source).words
      traps = fleet.map(variant => traps_of(words, variant.features.word))

      expect outcome.exit_code == if traps.all(found => found.is_empty()) { 0 } else { 1 }
      if outcome.exit_code == 0 { approved_fleets += 1 } else { refused_fleets += 1 }
      expect shown.verdicts.map(row => row.model) == fleet.map(variant => variant.name)
      for position, row in shown.verdicts {
        var first_traps = Map<Str, Int>()
        for address in traps[position] {
          _ = first_traps.get_or_insert(names[emulator.needed_bit(words[address]) else -1], address)
        }

        expect row.verdict == if first_traps.is_empty() { "safe" } else { "unsafe" }
        expect row.reasons
          == first_traps.map((name, at) => "needs {name} at 0x{at.hex(4)}").join(", ")
      }

      var optional = List<(Int, Text, Bool)>(), affected = List<(Int, List<Text>)>()
      for address, word in words {
        bit = emulator.needed_bit(word) else continue
        stopped = List.filled_by(fleet.size, at => at).filter(at => traps[at].has(address))
        optional.push((address, names[bit], not stopped.is_empty()))
        if not stopped.is_empty() { affected.push((address, stopped.map(at => fleet[at].name))) }
      }

      expect shown.uses.map(use => (use.address, use.feature, use.status == "UNGUARDED"))
        == optional
      expect shown.problems.map(problem => (problem.address, problem.affects)) == affected
    }
  )

  expect approved_fleets > 50 and refused_fleets > 50
}

test "with inputs and loops, no model that traps is printed as safe, or lets the exit code be 0"
    with scenarios {
  set_time_limit(480s)
  var verdicts_seen = Set<Text>()
  with_tool(
    () => for seed in 0..400 {
      var rng = random.new(seed)
      source = random_firmware.source(edit rng, :wild)
      fleet = random_firmware.fleet(edit rng, 1 + seed % 5)
      outcome = run_on("check", source, random_firmware.table_text(edit rng, fleet))
      rows = printed.parse(outcome.stdout).verdicts
      words = image_of(source).words

      expect outcome.exit_code == if rows.all(row => row.verdict == "safe") { 0 } else { 1 }
      expect rows.map(row => row.model) == fleet.map(variant => variant.name)
      for position, row in rows {
        verdicts_seen.add(row.verdict)
        for _ in 0..5 {
          run = emulator.run(words, fleet[position].features.word, edit rng, 400)
          expect not (run.trapped and row.verdict == "safe")
        }
      }
    }
  )

  expect verdicts_seen.keys().sorted() == ["safe", "unknown", "unsafe"]
}

test "a comment that ends in a lone CR doesn't hide the next model" with scenarios {
  with_tool(() => {
    expect run_on("check", "mul r1, r1, 2\nhalt", "big: mul # rev B\rsmall:\r")
      == refusal("models: line 1: lines have to end with LF or CR LF")
  })
}

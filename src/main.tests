// These tests run the real main on a simulated machine.
import random
import server/scenarios { CommandResult, run_command, write_file }
import ./emulator
import ./fixtures { image_of }
import ./printed
import ./random_firmware

fn with_tool(scene: fn()) { scenarios.run(main, autostart: false, scene) }

fn refusal(message: Str) -> CommandResult {
  CommandResult { exit_code: 2, stderr: "canrun: {message}\n" }
}

test "assemble writes an image, or says what's wrong" with scenarios {
  with_tool(() => {
    write_file("good", "halt")
    write_file("bad", "features 3")
    expect run_command("assemble good") == CommandResult { stdout: "\0\0\0\u{1}" }
    expect run_command("assemble bad") == refusal("bad: line 1: '3' isn't a register")
    expect run_command("assemble missing") == refusal("missing: no such file or folder")
  })
}

fn run_check(source: Str, table_text: Str) -> CommandResult {
  write_file("image", assembler.assemble(source))
  write_file("models", table_text)
  run_command("check image models")
}

test "the exit code is 0 only if every model is safe" with scenarios {
  with_tool(() => {
    expect run_check("halt", "a:\nbb: mul") == CommandResult {
      stdout: "Verdicts\n  a   safe\n  bb  safe\n\nOptional instructions\n  none\n",
    }

    expect run_check("mul r1, r1, 2\nhalt", "a:\nbb: mul").exit_code == 1
    expect run_check("in r1, serial, 0\njump r1", "a:").exit_code == 1
  })
}

test "a damaged image or a mistyped table gets no verdicts" with scenarios {
  with_tool(() => {
    expect run_check("halt", "a:\na: mul") == refusal("models: line 2: 'a' is listed twice")
    expect run_check("", "a:") == refusal("image: the image is empty")
    write_file("image", "12345")
    expect run_command("check image models")
      == refusal("image: the image ends partway through a 4-byte word")
  })
}

fn run_targets(source: Str, table_text: Str) -> CommandResult {
  write_file("image", assembler.assemble(source))
  write_file("models", table_text)
  run_command("targets image models")
}

test "targets exits with 1 for an unknown list, but not for an unsafe model" with scenarios {
  with_tool(() => {
    expect run_targets("mul r1, r1, 2\nhalt", "a:") == CommandResult { stdout: "none\n" }
    expect run_targets("in r1, serial, 0\njump r1", "a:")
      == CommandResult { exit_code: 1, stdout: "0x0001  jump r1\n  a: unknown\n" }
    expect run_targets("halt", "a:\na: mul") == refusal("models: line 2: 'a' is listed twice")
    expect run_targets("", "a:") == refusal("image: the image is empty")
  })
}

test "a marked feature gives the exit code of the model's worst unit" with scenarios {
  with_tool(() => {
    expect run_check("has r1, wifi\nbeq r1, r0, 3\nout r2, wifi, 0\nhalt", "a: wifi?").exit_code
      == 0
    expect run_check("out r2, wifi, 0\nhalt", "a: wifi?").exit_code == 1
    expect run_targets("has r1, wifi\njump r1+2\nhalt\nhalt", "a: wifi?").exit_code == 0
    expect run_targets(
      "has r1, wifi\nin r2, meter, 0\nmul r1, r1, r2\njump r1+4\nhalt",
      "a: mul wifi?",
    ).exit_code == 1
  })
}

test "both commands refuse a mistyped mark, and name its line" with scenarios {
  (line, message) = each(
    ("site-8000: fan? display? can? rs485? wifi?", "at most 4 features may be marked with a ?"),
    ("link-900: wifi mul wifi?", "'wifi' is listed both with and without a ?"),
    ("link-900: wifi ?", "'?' isn't a feature's name with one ? directly after it"),
  )

  with_tool(() => {
    expect run_check("halt", "home-1500: wifi?\n{line}\n") == refusal("models: line 2: {message}")
    expect run_targets("halt", "home-1500: wifi?\n{line}\n") == refusal("models: line 2: {message}")
  })
}

const demo_source: Str = embed "../demo/firmware.asm"
const demo_models: Str = embed "../demo/models.txt"
const demo_report: Str = embed "../demo/report.txt"

test "the demo's report" with scenarios {
  with_tool(() => {
    expect run_check(demo_source, demo_models)
      == CommandResult { exit_code: 1, stdout: demo_report }
  })
}

// Returns the addresses at which the model would trap, if it ran on past each.
fn traps_of(words: [u32], feature_word: Int) -> List<Int> {
  var unused = random.new(0)
  emulator.run(words, feature_word, edit unused, 100_000, has_traps: false).trail
    .filter(address => emulator.lacks(feature_word, words[address]))
    .sorted()
}

test "without inputs or loops, all that's printed and the exit code match the emulator"
    with scenarios {
  set_time_limit(120s)
  names = emulator.feature_names.words().list()
  var approved_fleets = 0, refused_fleets = 0
  with_tool(
    () => for seed in 0..400 {
      var rng = random.new(seed)
      source = random_firmware.source(edit rng, :tame)
      fleet = random_firmware.fleet(edit rng, if seed % 50 == 0 { 70 } else { 1 + seed % 5 })
      outcome = run_check(source, random_firmware.table_text(edit rng, fleet))
      shown = printed.parse(outcome.stdout)
      words = image_of(source).words
      traps = fleet.map(model => traps_of(words, model.features.word))

      expect outcome.exit_code == if traps.all(found => found.is_empty()) { 0 } else { 1 }
      if outcome.exit_code == 0 { approved_fleets += 1 } else { refused_fleets += 1 }
      expect shown.verdicts.map(row => row.model) == fleet.map(model => model.name)
      for position, row in shown.verdicts {
        var first_traps = Map<Str, Int>()
        for address in traps[position] {
          _ = first_traps.get_or_insert(names[emulator.needed_bit(words[address]) else -1], address)
        }

        expect row.verdict == if first_traps.is_empty() { "safe" } else { "unsafe" }
        expect row.reasons
          == first_traps.map((name, at) => "needs {name} at 0x{at.hex(4)}").join(", ")
      }

      var optional = List<(Int, Text, Bool)>(), affected = List<(Int, List<Text>)>()
      for address, word in words {
        bit = emulator.needed_bit(word) else continue
        stopped = List.filled_by(fleet.size, at => at).filter(at => traps[at].has(address))
        optional.push((address, names[bit], not stopped.is_empty()))
        if not stopped.is_empty() { affected.push((address, stopped.map(at => fleet[at].name))) }
      }

      expect shown.uses.map(use => (use.address, use.feature, use.status == "UNGUARDED"))
        == optional
      expect shown.problems.map(problem => (problem.address, problem.affects)) == affected
    }
  )

  expect approved_fleets > 50 and refused_fleets > 50
}

test "with inputs and loops, no model that traps is printed as safe, or lets the exit code be 0"
    with scenarios {
  set_time_limit(480s)
  var verdicts_seen = Set<Text>()
  with_tool(
    () => for seed in 0..400 {
      var rng = random.new(seed)
      source = random_firmware.source(edit rng, :wild)
      fleet = random_firmware.fleet(edit rng, 1 + seed % 5)
      outcome = run_check(source, random_firmware.table_text(edit rng, fleet))
      rows = printed.parse(outcome.stdout).verdicts
      words = image_of(source).words

      expect outcome.exit_code == if rows.all(row => row.verdict == "safe") { 0 } else { 1 }
      expect rows.map(row => row.model) == fleet.map(model => model.name)
      for position, row in rows {
        verdicts_seen.add(row.verdict)
        for _ in 0..5 {
          run = emulator.run(words, fleet[position].features.word, edit rng, 400)
          expect not (run.trapped and row.verdict == "safe")
        }
      }
    }
  )

  expect verdicts_seen.keys().sorted() == ["safe", "unknown", "unsafe"]
}

test "a comment that ends in a lone CR doesn't hide the next model" with scenarios {
  with_tool(() => {
    expect run_check("mul r1, r1, 2\nhalt", "big: mul # rev B\rsmall:\r")
      == refusal("models: line 1: lines have to end with LF or CR LF")
  })
}

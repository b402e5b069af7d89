import random
import ./emulator { Visit }
import ./fixtures { image_of, printed_report, report_on }
import ./printed { Stretch }
import ./random_firmware

test "invalid words and unknown targets get paths too" {
  source = "features r1; switch r1, 2; jump 90; word 7; in r2, serial, 0; call r2"
  expect report_on(source, "a:\nb: mul\nc: div\nd: div") == """
    Verdicts
      a  unsafe   no instruction at 0x005a
      b  unsafe   no instruction at 0x0003
      c  unknown  unknown target at 0x0005
      d  unknown  unknown target at 0x0005

    Optional instructions
      none

    0x0003  invalid word 0x00000007: no instruction
      Affects b
      Path from reset on b:
      0x0000-0x0001  switch r1, 2             to 0x0003
      0x0003-0x0003  invalid word 0x00000007  <- here

    0x0005  call r2: unknown target
      Affects c, d
      Path from reset on c:
      0x0000-0x0001  switch r1, 2  to 0x0004
      0x0004-0x0005  call r2       <- here

    0x005a  past the end of the image: no instruction
      Affects a
      Path from reset on a:
      0x0000-0x0001  switch r1, 2               to 0x0002
      0x0002-0x0002  jump 0x005a                to 0x005a
      0x005a-0x005a  past the end of the image  <- here
    """
}

test "a use isn't called guarded just because no model lacks its feature" {
  expect report_on("mul r1, r1, 2; halt", "a: mul")
    .ends_with("needs mul  every listed model has it")
}

test "a call through a register that returns names its target, and a plain one doesn't" {
  source = "has r1, div; call r1+idle; call idle; mul r1, r1, 2; halt; idle: ret; ret"
  expect report_on(source, "a: div\nb:").lines().last_items(3) == [
    "  0x0000-0x0001  call r1+0x0005  to 0x0006, returns",
    "  0x0002-0x0002  call 0x0005     returns",
    "  0x0003-0x0003  mul r1, r1, 2   <- here",
  ]
}

test "a gap in a path is shown" {
  source = "set r2, 90; again: add r1, r1, 1; blt r1, r2, again; mul r1, r1, 2; halt"
  expect report_on(source, "a:").lines().last_items(5) == [
    "  0x0000-0x0000  add r2, r0, 90",
    "  ...            (some steps left out)",
    "  0x0001-0x0002  blt r1, r2, 0x0001     taken",
    "  0x0001-0x0002  blt r1, r2, 0x0001     not taken",
    "  0x0003-0x0003  mul r1, r1, 2          <- here",
  ]
}

test "a use isn't called guarded or unreached outright if an unknown target could lead to it" {
  source = "has r1, mul; sub r1, r1, 1; in r2, meter, 0; and r1, r1, r2; jump r1+5;"
    + "mul r1, r1, 2; halt; div r1, r1, 2"
  expect printed_report(source, "a:\nb: mul").uses.map(use => use.status) == [
    "guarded by 0x0004 (jump r1+0x0005), unless an unknown target leads to it",
    "no listed model reaches it, unless an unknown target leads to it",
  ]

  // A model that has the feature may go where it likes.
  source_with_call =
    "has r1, mul; beq r1, r0, end; mul r1, r1, 2; in r1, meter, 0; call r1; end: halt"
  expect printed_report(source_with_call, "a:\nb: mul").uses[0].status
    == "guarded by 0x0001 (beq r1, r0, 0x0005)"
}

test "no real run contradicts what's printed about a use" {
  set_time_limit(1920s)
  var guarded_visits = 0
  for seed in 0..1000 {
    var rng = random.new(seed)
    source = random_firmware.source(edit rng, :wild)
    fleet = random_firmware.fleet(edit rng, 4)
    uses = printed_report(source, random_firmware.table_text(edit rng, fleet)).uses
    words = image_of(source).words
    for variant in fleet {
      trail = emulator.run(words, variant.features.word, edit rng, 400, has_traps: false).trail
      for use in uses {
        if not trail.has(use.address) or use.status.contains("unless") { continue }
        expect use.status != "no listed model reaches it"
        if emulator.lacks(variant.features.word, words[use.address]) {
          expect use.status == "UNGUARDED"
        }

        guarded_visits += Int(use.status.starts_with("guarded by"))
      }
    }
  }

  expect guarded_visits > 100
}

// Returns the inputs that make a forked program take the path.
fn inputs_for(words: [u32], path: [Stretch]) -> List<Int> {
  path
    .filter(stretch => {
      before = stretch.last - 1
      path.any(other => other.first <= before <= other.last) and words[before] >> 24 == 0x1a
    })
    .map(stretch => Int(stretch.outcome != "taken"))
}

// Says what the instruction at `from` did, if the path went on at `to`. No step comes twice.
fn outcome_of(word: u32, from: Visit, to: Visit, steps: [Visit]) -> Text {
  match word >> 24 {
    0x04 if to.calls == from.calls and (word >> 16) & 15 == 0 => "returns"
    0x04 if to.calls == from.calls => {
      called = steps.find(from) else panic("the path is made of these steps")
      "to 0x{steps[called + 1].address.hex(4)}, returns"
    }
    0x03..=0x05 => "to 0x{to.address.hex(4)}"
    0x08..=0x0b if word & 0xffff == (from.address + 1) % 65_536 => "to 0x{to.address.hex(4)}"
    0x08..=0x0b => if to.address == word & 0xffff { "taken" } else { "not taken" }
    else => ""
  }
}

fn is_shown_by(words: [u32], steps: [Visit], path: [Stretch]) -> Bool {
  way = emulator.outline(steps)
  var at = 0
  for stretch in path {
    for address in stretch.first..=stretch.last {
      if way.get(at)?.address != address { return false }
      at += 1
    }

    outcome = if at == way.size {
      "<- here"
    } else {
      outcome_of(words[stretch.last], way[at - 1], way[at], steps)
    }

    if stretch.outcome != outcome { return false }
  }

  at == way.size
}

test "a real run takes each printed path that has no gap" {
  set_time_limit(120s)
  var paths_with_inputs = 0
  for seed in 0..4000 {
    var rng = random.new(seed)
    source = random_firmware.source(edit rng, if seed % 8 == 0 { :tame } else { :forked })
    fleet = random_firmware.fleet(edit rng, 4)
    words = image_of(source).words
    for problem in printed_report(source, random_firmware.table_text(edit rng, fleet)).problems {
      expect problem.path is not none or seed % 8 != 0
      path = problem.path else continue
      variant = fleet.first_where(listed => listed.name == problem.model) else panic("it's listed")
      script = inputs_for(words, path)
      run = emulator.run(words, variant.features.word, edit rng, 100_000, has_traps: false, script)
      visits = emulator.visits(words, run.trail)
      expect any end in 0..visits.size {
        visits[end].address == problem.address and is_shown_by(words, visits[..=end], path)
      }

      paths_with_inputs += Int(not script.is_empty())
    }
  }

  expect paths_with_inputs > 500
}

test "a branch to the next address isn't said to be taken, and either side of it can be followed" {
  expect report_on("bne r0, r0, 1; mul r1, r1, 2; halt", "a:").lines().last_items(2)[0]
    == "  0x0000-0x0000  bne r0, r0, 0x0001  to 0x0001"

  source = "in r1, meter, 0; set r2, 4; blt r1, r2, 3; blt r1, r2, 5; mul r1, r1, 2; halt"
  expect not report_on(source, "a:").contains("...")
}

test "a path never names the wrong side of a branch, wherever its target is" {
  (a, b) = (each(0..3), each(0..3))
  (mnemonic, holds) = each(("beq", a == b), ("bne", a != b), ("blt", a < b), ("bge", a >= b))
  source = "set r1, {a}; set r2, {b}; jump 4; jump 6; {mnemonic} r1, r2, {each(3, 5, 6)};"
    + "set r3, 1; mul r1, r1, 2; halt"
  path = printed_report(source, "a:").problems[0].path else panic("it has no loop")
  expect path[1].last == 4 and path[1].outcome != if holds { "not taken" } else { "taken" }
}

test "64 chains of callers are told apart, and a large table changes no verdict at that limit" {
  callers = each(64, 65, 66)
  source = "set r1, 2; call ask;".repeat(callers - 1)
    + "set r1, 1; call ask; beq r1, r0, end; mul r1, r1, 2; end: halt;"
    + "ask: call pass; ret; pass: call mask; ret; mask: features r2; and r1, r1, r2; ret"
  alone = printed_report(source, "mine: div").verdicts[0]
  if callers == 64 { expect alone.verdict == "safe" }

  var rng = random.new(0)
  others = random_firmware.table_text(edit rng, random_firmware.fleet(edit rng, 1000))
  expect printed_report(source, "{others}mine: div").verdicts.last() == alone
}

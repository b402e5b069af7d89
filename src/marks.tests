// Tests tables that mark the features that only some units have.
import random { Rng }
import ./emulator
import ./fixtures { image_of, printed_report, printed_targets, report_on, targets_in, traps_of }
import ./random_firmware

test "a use of a marked feature is guarded by a test of it" {
  source = "in r2, meter, 0; has r1, wifi; beq r1, r0, done; out r2, wifi, 0; done: halt"
  expect report_on(source, "home-1500: mul battery wifi?") == """
    Verdicts
      home-1500  safe

    Optional instructions
      0x0003  out r2, wifi, 0  needs wifi  guarded by 0x0002 (beq r1, r0, 0x0004)
    """
}

test "an untested use of a marked feature is unsafe" {
  source = "in r2, meter, 0; out r2, wifi, 0; halt"
  expect report_on(source, "link-900: wifi\nhome-1500: mul battery wifi?\nmini-600:") == """
    Verdicts
      link-900   safe
      home-1500  unsafe  needs wifi at 0x0001
      mini-600   unsafe  needs wifi at 0x0001

    Optional instructions
      0x0001  out r2, wifi, 0  needs wifi  UNGUARDED

    0x0001  out r2, wifi, 0: needs wifi
      Affects home-1500, mini-600
      Path from reset on home-1500:
      0x0000-0x0001  out r2, wifi, 0  <- here
    """
}

test "a test of another feature doesn't guard a marked one" {
  source = "in r2, meter, 0; has r1, can; beq r1, r0, done; out r2, rs485, 0; done: halt"
  expect report_on(source, "mini-600: rs485?\nsite-8000: can rs485?") == """
    Verdicts
      mini-600   safe
      site-8000  unsafe  needs rs485 at 0x0003

    Optional instructions
      0x0003  out r2, rs485, 0  needs rs485  UNGUARDED

    0x0003  out r2, rs485, 0: needs rs485
      Affects site-8000
      Path from reset on site-8000:
      0x0000-0x0002  beq r1, r0, 0x0004  not taken
      0x0003-0x0003  out r2, rs485, 0    <- here
    """
}

test "four marked features are followed through RAM, a helper and a loop" {
  source = "has r1, display; store r1, 0x10; loop: in r2, meter, 0; load r1, 0x10;"
    + "beq r1, r0, shown; out r2, display, 0; shown: has r1, crc; call sum_if; has r1, wifi;"
    + "beq r1, r0, sent; out r2, wifi, 0; sent: has r1, fan; beq r1, r0, loop;"
    + "out r2, fan, 0; jump loop; sum_if: beq r1, r0, summed; crc r2, r2, 1; summed: ret"
  expect report_on(source, "barn-2000?: crc? fan? mul display? wifi? fan?  # The label is worn.")
    == """
      Verdicts
        barn-2000?  safe

      Optional instructions
        0x0005  out r2, display, 0  needs display  guarded by 0x0004 (beq r1, r0, 0x0006)
        0x000a  out r2, wifi, 0     needs wifi     guarded by 0x0009 (beq r1, r0, 0x000b)
        0x000d  out r2, fan, 0      needs fan      guarded by 0x000c (beq r1, r0, 0x0002)
        0x0010  crc r2, r2, 1       needs crc      guarded by 0x000f (beq r1, r0, 0x0011)
      """
}

test "a model's list has the targets of all of its units" {
  source = "has r1, wifi; rom r2, r1+senders; call r2; halt; by_serial: out r3, serial, 0; ret;"
    + "by_wifi: out r3, wifi, 0; ret; senders: word by_serial; word by_wifi"
  expect targets_in(source, "mini-600:\nhome-1500: mul battery wifi?\nlink-900: wifi") == """
    0x0002  call r2
      mini-600: 0x0004
      home-1500: 0x0004 0x0006
      link-900: 0x0006
    """
}

test "a model is named once, with the first address of each reason on any of its units" {
  source = "has r1, wifi; beq r1, r0, 4; div r1, r1, 2; halt; mul r1, r1, 2; div r1, r1, 2; halt"
  shown = printed_report(source, "a: fan? wifi?\nb: mul? div wifi?")
  expect shown.verdicts.map(row => row.reasons)
    == ["needs div at 0x0002, needs mul at 0x0004", "needs mul at 0x0004"]
  expect shown.problems.map(problem => problem.affects) == [["a"], ["a", "b"], ["a"]]
}

test "one unit's unknown target is the model's, unless another unit is unsafe" {
  source = "has r1, wifi; beq r1, r0, go; in r1, wifi, 0; go: jump r1+4; mul r1, r1, 2; halt"
  shown = printed_report(source, "a: mul wifi?\nb: wifi?")
  expect shown.verdicts.map(row => "{row.verdict}: {row.reasons}") == [
    "unknown: unknown target at 0x0003",
    "unsafe: unknown target at 0x0003, needs mul at 0x0004",
  ]
  expect targets_in(source, "a: wifi?\nb:") == "0x0003  jump r1+0x0004\n  a: unknown\n  b: 0x0004"
}

test "a unit may have any mix of the marked features, and two tests of one agree" {
  has_just_mix = "features r1; set r2, {each(0..16)}; bne r1, r2, end; crc r1, r1, 2; end: halt"
  expect printed_report(has_just_mix, "a: mul? div? sat? minmax?").verdicts[0].verdict == "unsafe"

  twice = "has r1, wifi; features r2; shr r2, r2, 14; beq r1, r2, end; crc r1, r1, 2; end: halt"
  expect printed_report(twice, "a: wifi?").verdicts[0].verdict == "safe"
}

test "a path is on the unit with none of the marked features, if that's affected" {
  source = "has r1, fan; beq r1, r0, 3; set r2, 1; out r2, wifi, 0; halt"
  expect report_on(source, "a: {each("wifi? fan?", "fan? wifi?")}") == report_on(source, "a:")
}

// A model's features as the table gives them, and the feature word of each kind of unit.
type Drawn { name: Text, written: Text, units: List<Int> }

// Most of its marks are on features that the firmware tests.
fn draw_model(edit rng: Rng, name: Str, source: Str) -> Drawn {
  names = emulator.feature_names.words().list()
  var written = "", units: List<Int> = [0]
  for bit in rng.sample(List.filled_by(16, at => at), 16) {
    if units.size < 16 and rng.chance(if source.contains(", {names[bit]}") { 0.5 } else { 0.05 }) {
      written.add(" {names[bit]}?")
      units = units.flat_map(word => [word, word + (1 << bit)])
    } else if rng.chance(0.75) {
      written.add(" {names[bit]}")
      units = units.map(word => word + (1 << bit))
    }
  }

  Drawn { name, written, units }
}

fn marked_table(listed: [Drawn]) -> Text {
  listed.map(model => "{model.name}:{model.written}").join("\n")
}

test "without inputs or loops, a marked model is refused just where some unit traps" {
  set_time_limit(120s)
  var approved = 0, mixed = 0
  for seed in 0..600 {
    var rng = random.new(seed)
    source = random_firmware.source(edit rng, :tame)
    listed = ["a", "b", "c"].map(name => draw_model(edit rng, name, source))
    shown = printed_report(source, marked_table(listed))
    words = image_of(source).words
    expect shown.verdicts.map(row => row.model) == ["a", "b", "c"]
    for position, model in listed {
      traps = model.units.map(unit => traps_of(words, unit))
      is_safe = traps.all(found => found.is_empty())
      expect shown.verdicts[position].verdict == if is_safe { "safe" } else { "unsafe" }
      reported = shown.problems.filter(problem => problem.affects.has(model.name))
      expect Set.of(reported.map(problem => problem.address))
        == Set.of(traps.flat_map(found => found))
      approved += Int(is_safe and model.units.size > 1)
      mixed += Int(not is_safe and traps.any(found => found.is_empty()))
    }
  }

  expect approved > 200 and mixed > 200
}

// Gives each unit a line with no marks. Model a's are named a0, a1 and so on.
fn unit_table(listed: [Drawn]) -> Text {
  var text = ""
  for model in listed {
    for index, unit in model.units {
      text.add("{model.name}{index}:")
      for bit, feature in emulator.feature_names.words().list() {
        if (unit >> bit) & 1 == 1 { text.add(" {feature}") }
      }

      text.add("\n")
    }
  }

  text
}

test "with inputs and loops, a marked model gets what its units get when each is listed" {
  set_time_limit(480s)
  var mixed_verdicts = 0, mixed_lists = 0
  for seed in 0..300 {
    var rng = random.new(seed)
    source = random_firmware.source(edit rng, :wild)
    listed = ["a", "b"].map(name => draw_model(edit rng, name, source))
    shown = printed_report(source, marked_table(listed))
    apart = printed_report(source, unit_table(listed))
    expect shown.uses == apart.uses
    expect shown.problems.map(problem => (problem.address, problem.affects))
      == apart.problems.map(problem => {
        (problem.address, Set.of(problem.affects.map(name => "{name[..1]}")).keys())
      })

    lists = printed_targets(source, marked_table(listed))
    unit_lists = printed_targets(source, unit_table(listed))
    expect lists.keys() == unit_lists.keys()
    for position, model in listed {
      verdicts = Set.of(
        apart.verdicts.filter(row => row.model.starts_with(model.name)).map(row => row.verdict)
      )
      expect shown.verdicts[position].verdict
        == ["unsafe", "unknown", "safe"].first_where(verdict => verdicts.has(verdict))
      mixed_verdicts += Int(verdicts.size > 1)

      for address, by_unit in unit_lists {
        own = by_unit.keys().filter(name => name.starts_with(model.name)).map(name => by_unit[name])
        taken = Set.of(own.join(" ").words().map(word => "{word}")).keys().sorted().join(" ")
        expect (lists[address].get(model.name) else "")
          == if own.has("unknown") { "unknown" } else { taken }
        mixed_lists += Int(Set.of(own).size > 1)
      }
    }
  }

  expect mixed_verdicts > 30 and mixed_lists > 30
}

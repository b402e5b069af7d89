import random
import ./emulator
import ./fixtures { image_of, targets_in }
import ./random_firmware
import ./table_firmware
import ./variants { Variant }
import ./verdicts { verdicts_in }

test "only a jump or call through a register that some model reaches is listed" {
  expect targets_in("call 2; halt; jump 4; call r1; ret", "a:") == "none"
  expect targets_in("jump 3; call r1+4; halt; jump r1+1; ret", "a:") == """
    0x0001  call r1+0x0004
      a: 0x0004
    0x0003  jump r1+0x0001
      a: 0x0001
    """
}

test "models with the same list share a line, and one that doesn't come there is left out" {
  source = "has r1, div; bne r1, r0, end; has r1, mul; jump r1+end; end: halt; halt"
  expect targets_in(source, "a: mul\nb: div\nc:\nd: mul") == """
    0x0003  jump r1+0x0004
      a, d: 0x0005
      c: 0x0004
    """
}

test "a list covers every pass and caller, in order and without repeats" {
  source = "set r8, 3; again: set r1, r8; call go; sub r8, r8, 1; bne r8, r0, again; set r1, 2;"
    + "call go; halt; go: jump r1+0x20; {"ret;".repeat(30)}"
  expect targets_in(source, "a:") == "0x0008  jump r1+0x0020\n  a: 0x0021 0x0022 0x0023"
}

test "one unknown way makes a model's whole list unknown" {
  source = "call go; has r1, wifi; beq r1, r0, end; in r1, wifi, 0; call go; end: halt;"
    + "go: jump r1+7; ret"
  expect targets_in(source, "a: wifi\nb:") == "0x0006  jump r1+0x0007\n  a: unknown\n  b: 0x0007"
}

// A few chains are enough to share contexts, and keep tangled recursion quick.
fn search(image: Image, fleet: [Variant], seed: Int) -> Graph {
  analysis.explore(image, fleet, u16(seed % 3))
}

fn lists_on(by_address: Map<Address, Ways>, variant: Size) -> Map<Address, Text> {
  Map.of_pairs(by_address.filter_map((address, ways) => (address, try ways.list_on([variant]))))
}

test "unless one of a model's lists is unknown, each target that a real run takes is listed" {
  set_time_limit(480s)
  var choices_taken = 0
  for seed in 0..1500 {
    var rng = random.new(seed)
    image = image_of(table_firmware.wild_source(edit rng))
    fleet = random_firmware.fleet(edit rng, 3)
    by_address = find(search(image, fleet, seed))
    for position, variant in fleet {
      lists = lists_on(by_address, position)
      if lists.any((_, list) => list == "unknown") { continue }
      trail =
        emulator.run(image.words, variant.features.word, edit rng, 400, has_traps: false).trail
      for step in 1..trail.size {
        word = image.words[trail[step - 1]]
        if word >> 24 is not 0x03 | 0x04 or (word >> 16) & 15 == 0 { continue }
        list = lists[u16(trail[step - 1])]
        expect list.contains("0x{trail[step].hex(4)}")
        choices_taken += Int(list.contains(" "))
      }
    }
  }

  expect choices_taken > 1000
}

test "a model gets the same verdict and lists when it's listed alone" {
  set_time_limit(480s)
  for seed in 0..1500 {
    var rng = random.new(seed)
    source = if seed % 30 == 0 {
      table_firmware.draw(edit rng).source
    } else {
      table_firmware.wild_source(edit rng)
    }

    image = image_of(source)
    fleet = random_firmware.fleet(edit rng, 3)
    together = search(image, fleet, seed)
    verdicts = verdicts_in(together)
    by_address = find(together)
    for position in 0..fleet.size {
      only = fleet[position..=position]
      alone = search(image, only, seed)
      expect verdicts_in(alone) == [verdicts[position]]
      expect lists_on(find(alone), 0) == lists_on(by_address, position)
    }
  }
}

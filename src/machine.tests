import random
import ./analysis
import ./blocks { Labels }
import ./emulator { Landing }
import ./random_firmware
import ./fixtures { followed_part, image_of, three_variants }

// Runs the first block on three variants: one with nothing, one with mul, and one with mul and div.
fn exits_of(source: Str) -> List<(Destination, List<Size>)> {
  image = image_of(source)
  fleet = three_variants()
  var machine = Machine.new(image, fleet, [0, 0, 0])
  exits = machine.run(Labels.of(image).block_at(image, 0), VariantSet.of([0, 1, 2]), at_reset)
  exits.map(exit => (exit.to, exit.variants.list()))
}

test "a feature test divides the variants" {
  expect exits_of("has r1, div; beq r1, r0, 9") == [(:jump(9), [0, 1]), (:jump(2), [2])]
  expect exits_of("features r1; and r1, r1, 3; switch r1, 2")
    == [(:jump(3), [0]), (:jump(4), [1]), (:jump(5), [2])]
}

test "a test of an input sends every variant both ways" {
  expect exits_of("in r1, meter, 0; blt r0, r1, 9")
    == [(:jump(9), [0, 1, 2]), (:jump(2), [0, 1, 2])]
}

test "each variant has its own target for a computed jump" {
  expect exits_of("has r1, mul; rom r1, r1+3; call r1; word 20; word 30")
    == [(:call(20), [0]), (:call(30), [1, 2])]
  expect exits_of("has r1, mul; in r2, meter, 0; and r1, r1, r2; jump r1+7")
    == [(:unknown, [1, 2]), (:jump(7), [0])]
}

test "each variant loads and stores at its own address" {
  expect exits_of("has r1, mul; set r2, 9; store r2, r1+4; has r1, div; load r3, r1+4; jump r3")
    == [(:jump(0), [1]), (:jump(9), [0, 2])]
}

test "r0 stays 0" {
  expect exits_of("set r0, 5; jump 9") == [(:jump(9), [0, 1, 2])]
}

fn may_be(known: Known, number: Int) -> Bool {
  list = known.listing else return known.bits.allows(u16(number))
  known.bits.allows(u16(number))
    and list.numbers.spans.any(span => span.first <= number <= span.last)
}

fn Machine.covers(self, state: State, variant: Int, real: Landing) -> Bool {
  for register, number in real.registers {
    if not may_be(@values.on(state.registers[register], variant), number) { return false }
  }

  (real.ram.keys() + [0, 1, 2]).all(address => {
    value = @snapshots.get(state.memory, u16(address))
    may_be(@values.on(value, variant), real.ram.get(address) else 0)
  })
}

// A wrong value seldom changes a verdict, so this finds mistakes far sooner than verdicts do.
test "whatever a real run holds in its registers and RAM, the analysis allows" {
  set_time_limit(480s)
  for seed in 0..2000 {
    var rng = random.new(seed)
    image = image_of(random_firmware.source(edit rng, :wild))
    fleet = random_firmware.fleet(edit rng, 4)
    found = analysis.explore(image, fleet, chains_per_call: u16(seed % 3))
    for position, variant in fleet {
      run = emulator.run(image.words, variant.features.word, edit rng, 201)
      followed = followed_part(found, position, run.trail).size
      for real in run.landings {
        if real.steps_done == followed { break }
        expect found.nodes.any(node => {
          node.block.first == real.pc
            and node.entry.variants.has(position)
            and found.machine.covers(node.entry.state, position, real)
        })
      }
    }
  }
}

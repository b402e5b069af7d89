// The proofs are about this model of the processor, so it's compared with the emulator.
import random
import ./emulator { Landing }
import ./fixtures { image_of }
import ./random_firmware

data Sample {
  image: Image,
  features: FeatureSet,
  input: u16,
  steps: Size,
  landing: Landing?,
  trapped: Bool,
}

spec fn after_steps(sample: Sample, steps: Int) -> Processor {
  after(sample.image, sample.features, range_list(0, steps).map(_ => sample.input))
}

// Runs a random program on the emulator, with one number for all of its inputs.
fn sample(take rng: random.Rng) -> Sample {
  tested claim if result.landing is some(landing) {
    real = after_steps(result, landing.steps_done)
    real.pc == landing.pc
      and (every register in 0..16 { real.core.registers[register] == landing.registers[register] })
      and every address, number in landing.ram { real.core.ram[address] == number }
  }

  tested claim can_run(result.image, result.features, after_steps(result, result.steps - 1).pc)
    != result.trapped

  image = image_of(random_firmware.source(edit rng, :wild)) catch e { panic("{e}") }
  features = random_firmware.fleet(edit rng, 1)[0].features
  input = u16(rng.below(4))
  run = emulator.run(image.words, features.word, edit rng, 40, script: List.filled(40, Int(input)))
  Sample {
    image,
    features,
    input,
    steps: run.trail.size,
    landing: run.landings.last(),
    trapped: run.trapped,
  }
}

test "the model of the processor goes where the emulator does, and traps where it does" {
  set_time_limit(120s)
  var traps = 0
  for seed in 0..256 { traps += Int(sample(random.new(seed)).trapped) }

  // Both kinds of run are tried.
  expect 25 < traps < 230
}

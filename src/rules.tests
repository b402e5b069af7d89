// Tests the rules of NOTES.md on random firmware.
import random
import ./analysis
import ./contexts
import ./emulator
import ./fixtures { image_of }
import ./graph { Graph }
import ./random_firmware
import ./verdicts { find_sites, judge }

const programs = 4000

// Small programs seldom share a context unless the limit is small too.
fn chains(seed: Int) -> u16 { [contexts.usual_chains, 0, 1, 2][seed % 4] }

fn addresses_reached(found: Graph, model: Int) -> Set<Int> {
  var reached = Set<Int>()
  for node in found.nodes {
    if not node.entry.models.has(model) { continue }
    for address in node.block.first..=node.block.last { reached.add(address) }
  }

  reached
}

test "no real run goes where the analysis didn't, and no approved model traps" {
  set_time_limit(120s)
  var approvals = 0, traps = 0
  for seed in 0..programs {
    var rng = random.new(seed)
    image = image_of(random_firmware.source(edit rng, is_wild: true))
    fleet = random_firmware.fleet(edit rng, 4)
    found = analysis.explore(image, fleet, chains(seed))
    for position, verdict in judge(find_sites(image, found), fleet) {
      reached = addresses_reached(found, position)
      is_lost = found.nodes.any(node => node.lost.has(position))
      approvals += Int(verdict == :safe)
      for _ in 0..5 {
        run = emulator.run(image.words, fleet[position].features.word, edit rng, 400)
        expect is_lost or reached.has_all(run.visited)
        expect not (run.trapped and verdict == :safe)
        traps += Int(run.trapped)
      }
    }
  }

  expect approvals > programs and traps > programs
}

test "without inputs or loops, just the models that trap are refused" {
  set_time_limit(120s)
  for seed in 0..programs {
    var rng = random.new(seed)
    image = image_of(random_firmware.source(edit rng, is_wild: false))
    fleet = random_firmware.fleet(edit rng, 6)
    for position, verdict in judge(find_sites(image, analysis.explore(image, fleet)), fleet) {
      run = emulator.run(image.words, fleet[position].features.word, edit rng, 100_000)
      expect run.finished and verdict == if run.trapped { :unsafe } else { :safe }
    }
  }
}

test "a model gets the same verdict, and reaches the same code, when it's listed alone" {
  set_time_limit(120s)
  for seed in 0..programs {
    var rng = random.new(seed)
    image = image_of(random_firmware.source(edit rng, is_wild: true))

    // Some fleets need more than one word of a bit set.
    fleet = random_firmware.fleet(edit rng, if seed % 100 == 0 { 70 } else { 4 })
    together = analysis.explore(image, fleet, chains(seed))
    for position, verdict in judge(find_sites(image, together), fleet) {
      only = fleet[position..position + 1]
      alone = analysis.explore(image, only, chains(seed))
      expect judge(find_sites(image, alone), only) == [verdict]
      expect addresses_reached(alone, 0) == addresses_reached(together, position)
    }
  }
}

// Tests the rules of NOTES.md on random firmware.
import random
import ./analysis
import ./contexts
import ./emulator
import ./features { FeatureSet }
import ./fixtures { followed_part, image_of, merged_graph }
import ./graph { Graph }
import ./image { Image }
import ./paths
import ./random_firmware
import ./variants { Variant }
import ./verdicts { find_sites, verdicts_in }

const programs = 4000

// Small programs seldom share a context unless the limit is small too.
fn chains(seed: Int) -> u16 { [contexts.usual_chains, 0, 1, 2][seed % 4] }

fn addresses_reached(found: Graph, variant: Int) -> Set<Int> {
  var reached = Set<Int>()
  for node in found.nodes {
    if not node.entry.variants.has(variant) { continue }
    for address in node.block.first..=node.block.last { reached.add(address) }
  }

  reached
}

// Returns where each block begins on the path to the last site that the variant reaches.
fn last_path(image: Image, edit found: Graph, variant: Size) -> List<u16> {
  sites = find_sites(image, found)
  site = sites.last_where(candidate => candidate.reached_by.has(variant)) else return []
  var finder = paths.Finder.new()
  steps = finder.find(edit found, variant, site.first_node(found, variant))
  steps.map(step => found.nodes[step.node].block.first)
}

test "no real run goes where the analysis didn't, and no approved model traps" {
  set_time_limit(480s)
  var approvals = 0, traps = 0, cut_short = 0
  for seed in 0..programs {
    var rng = random.new(seed)
    image = image_of(random_firmware.source(edit rng, :wild))
    fleet = random_firmware.fleet(edit rng, 4)
    found = analysis.explore(image, fleet, chains(seed))
    for position, verdict in verdicts_in(found) {
      reached = addresses_reached(found, position)
      approvals += Int(verdict == :safe)
      for _ in 0..5 {
        run = emulator.run(image.words, fleet[position].features.word, edit rng, 400)
        followed = followed_part(found, position, run.trail)
        expect followed.all(address => reached.has(address))
        if run.trapped and followed.size == run.trail.size { expect verdict == :unsafe }
        if followed.size < run.trail.size { expect verdict != :safe }
        cut_short += Int(followed.size < run.trail.size)
        expect not (run.trapped and verdict == :safe)
        traps += Int(run.trapped)
      }
    }
  }

  expect approvals > programs and traps > programs and cut_short > programs / 4
}

test "without inputs or loops, just the models that trap are refused" {
  set_time_limit(120s)
  for seed in 0..programs {
    var rng = random.new(seed)
    image = image_of(random_firmware.source(edit rng, :tame))
    fleet = random_firmware.fleet(edit rng, 6)
    for position, verdict in verdicts_in(analysis.explore(image, fleet)) {
      run = emulator.run(image.words, fleet[position].features.word, edit rng, 100_000)
      expect run.finished and verdict == if run.trapped { :unsafe } else { :safe }
    }
  }
}

test "a model gets the same verdict, code and paths when it's listed alone" {
  set_time_limit(1920s)
  for seed in 0..programs {
    var rng = random.new(seed)
    image = image_of(random_firmware.source(edit rng, :wild))

    // Some fleets need more than one word of a bit set.
    fleet = random_firmware.fleet(edit rng, if seed % 100 == 0 { 70 } else { 4 })
    var together = merged_graph(image, fleet, chains(seed))
    for position, verdict in verdicts_in(together) {
      only = fleet[position..position + 1]
      var alone = merged_graph(image, only, chains(seed))
      expect verdicts_in(alone) == [verdict]
      expect addresses_reached(alone, 0) == addresses_reached(together, position)
      expect last_path(image, edit alone, 0) == last_path(image, edit together, position)
    }
  }
}

test "a model isn't approved for a word that it traps on" (
  opcode: u8,
  fields: [u8; 3],
  feature_word: u16,
) {
  image = Image.parse([fields[0], fields[1], fields[2], opcode, 0, 0, 0, 1])
  fleet = [Variant { name: "only", features: FeatureSet { word: feature_word } }]
  var rng = random.new(0)
  if emulator.run(image.words, feature_word, edit rng, 10).trapped {
    expect verdicts_in(analysis.explore(image, fleet)) == [:unsafe]
  }
}

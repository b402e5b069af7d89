import random
import ./contexts
import ./emulator { Visit }
import ./random_firmware
import ./fixtures { followed_part, image_of, merged_graph, three_variants }

fn guards_in(source: Str) -> List<(Address, List<Address>)> {
  image = image_of(source)
  fleet = three_variants()
  found = merged_graph(image, fleet)
  find(found, fleet, verdicts.find_sites(image, found)).into_list()
}

test "the guard is the test that turns models away, and not just the nearest" {
  expect guards_in(
    "has r1, mul; beq r1, r0, end; in r2, meter, 0; beq r2, r0, end; mul r2, r2, 3; end: halt"
  ) == [(4, [1])]
}

test "nested tests guard their own features" {
  expect guards_in(
    "has r1, mul; beq r1, r0, end; has r1, div; beq r1, r0, end; mul r2, r2, 3; div r2, r2, 3; end: halt"
  ) == [(4, [1]), (5, [3])]
}

test "a helper's use has a guard for each caller" {
  expect guards_in(
    "has r8, mul; beq r8, r0, 3; call use; beq r8, r0, 5; call use; halt; use: mul r1, r1, 3; ret"
  ) == [(6, [1, 3])]
}

test "a call that returns only on some models is a guard" {
  expect guards_in("call need; mul r1, r1, 3; halt; need: has r1, mul; beq r1, r0, need; ret")
    == [(1, [0])]
}

test "a use with a way around its test has no guard, and nor has dead code" {
  expect guards_in(
    "in r2, meter, 0; beq r2, r0, use; has r1, mul; beq r1, r0, end; use: mul r2, r2, 3; end: halt; div r1, r1, 2"
  ) == []
}

// Returns true if both runs make the same visit to this address, and then don't go on alike.
fn parts_them(guard: Int, having: [Visit], lacking: [Visit]) -> Bool {
  for index, visit in having {
    if visit.address != guard { continue }
    other = lacking.find(visit) else continue
    if lacking.get(other + 1) != having.get(index + 1) { return true }

    // A call may return for just one of them.
    after = Visit { ..visit, address: guard + 1 }
    if having.has(after) and not lacking.has(after) { return true }
  }

  false
}

test "without inputs or loops, the guards are where the models' real runs part" {
  set_time_limit(120s)
  kind: random_firmware.Kind = each(:tame, :crowded)
  var checked = 0
  for seed in 0..2000 {
    var rng = random.new(seed)
    image = image_of(random_firmware.source(edit rng, kind))
    fleet = random_firmware.fleet(edit rng, 6)
    found = merged_graph(image, fleet)
    guards = find(found, fleet, verdicts.find_sites(image, found))
    runs = fleet.map(variant => {
      run = emulator.run(image.words, variant.features.word, edit rng, 100_000, has_traps: false)
      emulator.visits(image.words, run.trail)
    })

    for address, word in image.words {
      if emulator.needed_bit(word) is none { continue }
      var having = List<List<Visit>>(), lacking = List<List<Visit>>()
      for position, run in runs {
        if emulator.lacks(fleet[position].features.word, word) {
          lacking.push(run)
        } else {
          having.push(run)
        }
      }

      var real = Set<Int>()
      if not lacking.any(run => run.any(visit => visit.address == address)) {
        for run in having {
          for index, visit in run {
            if visit.address != address { continue }
            way = emulator.outline(run[..=index])
            if way.last_where(step => lacking.any(other => other.has(step))) is some(last_shared) {
              real.add(last_shared.address)
            }
          }
        }
      }

      named = (guards.get(u16(address)) else []).map(guard => Int(guard))
      expect named.is_empty() == real.is_empty() and Set.of(named).has_all(real)
      for guard in named {
        expect having.any(run => lacking.any(other => parts_them(guard, run, other)))
      }

      checked += named.size
    }
  }

  expect checked > 300
}

test "a real run passes a named guard on its way to a guarded use" {
  set_time_limit(480s)
  var checked = 0
  for seed in 0..2000 {
    var rng = random.new(seed)
    image = image_of(random_firmware.source(edit rng, :wild))
    fleet = random_firmware.fleet(edit rng, 6)
    found = merged_graph(image, fleet, [contexts.usual_chains, 0, 1, 2][seed % 4])
    for address, named in find(found, fleet, verdicts.find_sites(image, found)) {
      for position, variant in fleet {
        run = emulator.run(image.words, variant.features.word, edit rng, 400, has_traps: false)
        trail = followed_part(found, position, run.trail)
        first = trail.find(Int(address)) else continue
        expect not emulator.lacks(variant.features.word, image.words[address])
        expect named.any(guard => trail[..first].has(Int(guard)))
        checked += 1
      }
    }
  }

  expect checked > 300
}

test "a call isn't a guard just because one model has used up its chains" {
  helpers = "outer: call use; ret; use: has r1, mul; beq r1, r0, end; mul r1, r1, 2; end: ret"
  rest = "{"call outer;".repeat(70)} go: call outer; halt; {helpers}"
  expect guards_in("has r1, mul; bne r1, r0, go; {rest}") == [(78, [77])]

  // Here the first test does guard 70 of the calls.
  expect guards_in("has r1, mul; beq r1, r0, go; {rest}") == [(78, [1, 77])]
}

test "a computed jump isn't a guard for what the models go on to reach together" {
  rest = "has r2, mul; beq r2, r0, end; mul r3, r3, 2; end: halt"
  expect guards_in("has r1, mul; jump r1+2; set r3, 1; {rest}") == [(5, [4])]

  // Here it does guard the use that it skips.
  expect guards_in("has r1, mul; xor r1, r1, 1; jump r1+3; mul r3, r3, 2; {rest}")
    == [(3, [2]), (6, [5])]
}

test "a test isn't a guard if its sides meet again, even once a model has used up its chains" {
  use = "has r1, mul; beq r1, r0, met; set r2, 1; met: beq r1, r0, end; mul r1, r1, 2; end: ret"
  calls = "{"call outer;".repeat(70)} go: call outer; halt; outer: call use; ret"
  expect guards_in("has r1, mul; bne r1, r0, go; {calls}; use: {use}") == [(80, [79])]
}

import random
import ./fixtures { image_of, merged_graph, three_variants }
import ./random_firmware
import ./verdicts { find_sites }

// Lists where each block begins on the basic variant's path to the first hazard.
fn path_in(source: Str) -> Text {
  image = image_of(source)
  fleet = three_variants()
  var found = merged_graph(image, fleet)
  target = find_sites(image, found)[0].nodes[0]
  var finder = Finder.new()
  steps = finder.find(edit found, 0, target)
  steps
    .map(step => "{if step.follows_gap { "... " } else { "" }}{found.nodes[step.node].block.first}")
    .join(" ")
}

test "a path steps over the calls that return, and into the one that has the use" {
  expect path_in("call idle; call use; idle: ret; use: mul r1, r1, 2; halt") == "0 1 3"
}

test "a path takes the side on which a flag goes wrong, whichever was found first" {
  use = "join: store r1, 7; call idle; load r1, 7; beq r1, r0, idle; mul r1, r1, 2; idle: ret"
  expect path_in("in r2, meter, 0; beq r2, r0, 4; has r1, mul; jump join; set r1, 1; {use}")
    == "0 4 5 7 9"
  expect path_in("in r2, meter, 0; beq r2, r0, 4; set r1, 1; jump join; has r1, mul; {use}")
    == "0 2 5 7 9"
}

test "a path takes that side even if the flag passes through a helper" {
  helper = each(
    "ret",
    "store r1, 7; load r1, 7; ret",
    "in r2, timer, 0; beq r2, r0, pass; ret",
    "in r2, meter, 0; beq r2, r0, end; call end; ret",
  )
  use = "join: call pass; beq r1, r0, end; mul r1, r1, 2; end: ret; pass: {helper}"
  expect path_in("in r2, meter, 0; beq r2, r0, 4; has r1, mul; jump join; set r1, 1; {use}")
    == "0 4 5 6 7"
  expect path_in("in r2, meter, 0; beq r2, r0, 4; set r1, 1; jump join; has r1, mul; {use}")
    == "0 2 5 6 7"
}

test "a loop's second pass is shown, and any more are a gap" {
  counting = "again: add r1, r1, 1; blt r1, r2, again; mul r1, r1, 2; halt"
  expect path_in("set r2, 1; {counting}") == "0 1 3"
  expect path_in("set r2, 2; {counting}") == "0 1 1 3"
  expect path_in("set r2, 90; {counting}") == "0 ... 1 1 3"
}

test "a path may come back through address 0" {
  expect path_in("bne r1, r0, 3; set r1, 1; jump 0; mul r1, r1, 2; halt") == "0 1 0 3"
}

test "each hazard that a variant reaches has a path from reset, along that variant's own edges" {
  set_time_limit(1920s)
  for seed in 0..500 {
    var rng = random.new(seed)
    is_wild = seed % 4 != 0
    image = image_of(random_firmware.source(edit rng, if is_wild { :wild } else { :tame }))
    fleet = random_firmware.fleet(edit rng, 3)
    var found = merged_graph(image, fleet), finder = Finder.new()
    for site in find_sites(image, found) {
      target = site.nodes.last_where(node => found.nodes[node].entry.variants.has(1)) else continue
      var previous: NodeId? = none
      for step in finder.find(edit found, 1, target) {
        expect step.source() == previous and (is_wild or not step.follows_gap)
        expect if previous is some(source) {
          found.nodes[step.node].edges_in.any(
            edge => edge.source == source and edge.variants.has(1)
          )
        } else {
          Int(step.node) == 0
        }

        previous = step.node
      }

      expect previous == target
    }
  }
}

test "a call that's too long to replay is still stepped over" {
  helper = "wait: add r2, r2, 1; blt r2, r3, wait; ret"
  expect path_in("set r3, 9000; call wait; mul r1, r1, 2; halt; {helper}") == "0 2"
}

test "a target that's unknown only on a later pass leaves no gap in a path through the first" {
  idling = "call idle;".repeat(each(0..6))
  step = each("jump r1+use", "call r1+use", "call r1+idle")
  rest = "mul r2, r2, 2; in r1, meter, 0; jump again; idle: ret"
  expect not path_in("jump start; use: {idling}{rest}; start: {idling}; again: {step}; jump use")
    .contains("...")
}

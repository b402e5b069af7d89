import ./analysis
import ./fixtures { image_of, three_models, three_variants, verdicts_on }

fn sites_in(source: Str) -> List<Site> {
  image = image_of(source)
  find_sites(image, analysis.explore(image, three_variants()))
}

test "a model is unsafe if it reaches an instruction or a device that it lacks" {
  expect verdicts_on("in r1, meter, 0; halt", three_models) == [:safe, :safe, :safe]
  expect verdicts_on("mulh r0, r0, 3; halt", three_models) == [:unsafe, :safe, :safe]
  expect verdicts_on("{each("in", "out")} r1, wifi, 0; halt", three_models)
    == [:unsafe, :unsafe, :safe]
}

test "a test of the wrong feature protects only some models" {
  expect verdicts_on("has r1, div; beq r1, r0, end; div r2, r2, 3; end: halt", three_models)
    == [:safe, :safe, :safe]
  expect verdicts_on("has r1, mul; beq r1, r0, end; div r2, r2, 3; end: halt", three_models)
    == [:safe, :unsafe, :safe]
}

test "running into data or off the end is unsafe" {
  expect verdicts_on("has r1, mul; bne r1, r0, {each(3, 900)}; halt; word 1", three_models)
    == [:safe, :unsafe, :unsafe]
}

test "a model that may go anywhere isn't approved" {
  expect verdicts_on(
    "mul r1, r1, 2; has r1, div; bne r1, r0, end; in r1, serial, 0; {each("jump", "call")} r1; end: halt",
    three_models,
  ) == [:unsafe, :unknown, :safe]
}

test "uses are found behind an unguarded one, and in dead code" {
  expect sites_in("mul r1, r1, 2; div r1, r1, 2; halt; crc r1, r1, 2")
      .map(site => site.reached_by.count())
    == [3, 3, 0]
}

test "a model is as bad as its worst variant" {
  expect worst([:safe, :safe]) == :safe
  expect worst(each([:safe, :unknown], [:unknown, :safe])) == :unknown
  expect worst(each([:unknown, :unsafe], [:unsafe, :unknown], [:safe, :unsafe])) == :unsafe
}

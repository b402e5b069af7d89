import ./analysis
import ./fixtures { image_of, three_models }

fn guards_in(source: Str) -> List<(Address, List<Address>)> {
  image = image_of(source)
  fleet = three_models()
  found = analysis.explore(image, fleet)
  find(found, fleet, verdicts.find_sites(image, found)).into_list()
}

test "the guard is the test that turns models away, and not just the nearest" {
  expect guards_in(
    "has r1, mul; beq r1, r0, end; in r2, meter, 0; beq r2, r0, end; mul r2, r2, 3; end: halt"
  ) == [(4, [1])]
}

test "nested tests guard their own features" {
  expect guards_in(
    "has r1, mul; beq r1, r0, end; has r1, div; beq r1, r0, end; mul r2, r2, 3; div r2, r2, 3; end: halt"
  ) == [(4, [1]), (5, [3])]
}

test "a helper's use has a guard for each caller" {
  expect guards_in(
    "has r8, mul; beq r8, r0, 3; call use; beq r8, r0, 5; call use; halt; use: mul r1, r1, 3; ret"
  ) == [(6, [1, 3])]
}

test "a call that returns only on some models is a guard" {
  expect guards_in("call need; mul r1, r1, 3; halt; need: has r1, mul; beq r1, r0, need; ret")
    == [(1, [0])]
}

test "a use with a way around its test has no guard, and nor has dead code" {
  expect guards_in(
    "in r2, meter, 0; beq r2, r0, use; has r1, mul; beq r1, r0, end; use: mul r2, r2, 3; end: halt; div r1, r1, 2"
  ) == []
}

import ./fixtures { image_of, three_variants }

// Returns the variants that reach the instruction written as HERE.
fn reaching(source: Str) -> Text {
  image = image_of(source.replace("HERE", "out r0, panel, 99"))
  fleet = three_variants()
  var reached = VariantSet.new()
  for node in explore(image, fleet).nodes {
    for address in node.block.first..=node.block.last {
      if image.instruction_at(address) == :output(0, :panel, 99) {
        reached.add_all(node.entry.variants)
      }
    }
  }

  reached.list().map(variant => fleet[variant].name).join(" ")
}

// Returns the variants on which r1 may not be 0 after `code`.
fn with_r1_set(code: Str, helpers: Str = "") -> Text {
  reaching("{code}; beq r1, r0, end; HERE; end: halt; {helpers}")
}

const everyone = "basic middle top"

test "a test's result is followed through registers and arithmetic" {
  expect with_r1_set("has r1, div") == "top"
  expect with_r1_set("has r2, mul; xor r1, r2, 1") == "basic"
  expect with_r1_set("features r5; shr r5, r5, 14; and r1, r5, 1") == "top"
}

test "a result that's saved in RAM is followed until it's overwritten" {
  expect with_r1_set("has r2, div; store r2, 7; store r0, 8; load r1, 7") == "top"
  expect with_r1_set("has r2, div; store r2, 7; has r2, mul; store r2, 7; load r1, 7")
    == "middle top"
  expect with_r1_set("has r2, div; store r2, 7; in r3, serial, 0; store r3, r3; load r1, 7")
    == everyone
}

test "a flag that's set on one side of a test stands for that test" {
  expect with_r1_set("has r2, mul; beq r2, r0, no; set r1, 77; no: set r2, 0") == "middle top"
}

test "a test that can't be understood goes either way" {
  expect with_r1_set("in r1, meter, 0") == everyone
  expect reaching("in r1, meter, 0; bne r1, r0, end; HERE; end: halt") == everyone
  expect with_r1_set("has r1, div; in r2, meter, 0; beq r2, r0, no; set r1, 1; no:") == everyone
}

test "results are passed to helpers and back, and two callers aren't mixed up" {
  helpers = "ask: call mask; ret; mask: features r2; and r1, r1, r2; ret"
  expect with_r1_set("set r1, 1; call ask; set r1, 2; call ask", helpers) == "top"
  expect with_r1_set("set r1, 2; call ask; set r1, 1; call ask", helpers) == "middle top"
  expect reaching("has r1, div; call use; halt; use: beq r1, r0, end; HERE; end: ret") == "top"
}

test "a call restores r8 to r15, and no others" {
  helper = "spoil: set r7, 1; set r8, 1; ret"
  expect with_r1_set("has r8, div; call spoil; set r1, r8", helper) == "top"
  expect with_r1_set("has r7, div; call spoil; set r1, r7", helper) == everyone
}

test "a result is followed through a stack in RAM" {
  helpers = "outer: sub r15, r15, 1; store r1, r15; call inner; load r1, r15; ret;"
    + "inner: sub r15, r15, 1; set r1, 5; store r1, r15; ret"
  expect with_r1_set("has r1, div; call outer", helpers) == "top"
}

test "a helper may not return, or may be chosen by a test" {
  expect reaching("call need; HERE; halt; need: has r1, mul; beq r1, r0, need; ret") == "middle top"
  expect reaching("has r1, div; call r1+pair; halt; pair: ret; HERE; ret") == "top"
}

test "what happens only after many passes of a loop is reached" {
  expect reaching("set r2, 50000; again: add r1, r1, 1; bne r1, r2, again; HERE; halt") == everyone
}

test "recursion keeps a result, and is followed to any depth" {
  helper = "down: beq r2, r0, done; sub r2, r2, 1; call down; done: ret"
  expect with_r1_set("has r1, div; set r2, 5000; call down", helper) == "top"
}

test "a return with no caller halts" { expect reaching("ret; HERE") == "" }

test "a helper with too many callers to tell apart still leaves saved results alone" {
  helpers = "log: call format; ret; format: call put; ret; put: in r2, timer, 0; store r2, 8; ret"
  busy = "set r1, 1; store r1, 7; {"call log;".repeat(100)} has r1, div; store r1, 7; call log"
  expect with_r1_set("{busy}; load r1, 7", helpers) == "top"
  expect with_r1_set("{busy}; load r1, 8", helpers) == everyone
}

test "a helper that overwrites a saved result on just one of its paths spoils it" {
  helper = "spoil: in r2, meter, 0; beq r2, r0, done; store r2, 7; done: ret"
  expect with_r1_set("has r1, div; store r1, 7; call spoil; load r1, 7", helper) == everyone
}

test "a store whose address has a bound spoils only its own buffer" {
  fill = each(
    "and r2, r4, 31; store r4, r2+0x100",
    "set r3, 32; bge r4, r3, skip; store r4, r4+0x100; skip:",
    "set r3, 31; blt r3, r4, skip; store r4, r4+0x100; skip:",
    "set r3, 32; again: store r4, r2+0x100; add r2, r2, 1; blt r2, r3, again",
    "set r2, 0x100; set r3, 0x120; again: store r4, r2; add r2, r2, 1; blt r2, r3, again",
  )
  code = "has r1, div; store r1, 0xff; store r1, 0x11f; store r1, 0x120; in r4, serial, 0; {fill}"
  expect with_r1_set("{code}; load r1, {each(0xff, 0x120)}") == "top"
  expect with_r1_set("{code}; load r1, 0x11f") == everyone
}

test "a wrapper around a helper is understood however many callers it has" {
  helpers = "ask: call mask; ret; mask: features r2; and r1, r1, r2; ret"
  expect with_r1_set("{"set r1, 1; call ask;".repeat(100)} set r1, 2; call ask", helpers) == "top"
}

import ./fixtures { printed_report, printed_targets }

// A main loop whose counter starts again at 100, or at 101 on a model with div, and is left in r1.
// It's kept in a register or in RAM, and is stepped in the loop or in a helper.
fn main_loop(body: Str) -> Text {
  (fetch, keep) =
    each(("load r1, 7", "store r1, 7"), ("set r1, r7", "set r7, r1"), ("set r1, r6", "set r6, r1"))
  step = "{fetch}; add r1, r1, 1; has r2, div; add r2, r2, 100; bne r1, r2, fits; set r1, 0; fits: {keep}"
  (stepping, helper) = each((step, ""), ("call poll", "poll: call tick; ret; tick: {step}; ret"))
  "jump start; row: {"ret;".repeat(110)} start: has r1, mul; store r1, 0x264;"
    + "main: call idle; {stepping}; call idle; {fetch}; {body}; jump main;"
    + "idle: call nap; ret; nap: in r3, timer, 0; beq r3, r6, nap; ret; {helper}"
}

test "a counter's list is exact, though its loop's callees rest" {
  lists = printed_targets(main_loop("call r1+row"), "a:\nb: div").values()
  expect lists.map(on => (on["a"].words().count(), on["b"].words().count())) == [(100, 101)]
}

test "a counter that no target depends on has an exact list, and a resting callee catches up" {
  source = main_loop("call save; in r1, serial, 0; and r1, r1, 1; call r1+row")
    + "; save: store r1, r1+0x200; load r1, 0x264; beq r1, r0, saved; mul r1, r1, 3; saved: ret"
  verdicts = printed_report(source, "a:\nb: div").verdicts
  expect verdicts.map(row => row.verdict) == ["safe", "unsafe"]
}

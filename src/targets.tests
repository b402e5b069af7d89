import ./fixtures { targets_in }

test "only a jump or call through a register that some model reaches is listed" {
  expect targets_in("call 2; halt; jump 4; call r1; ret", "a:") == "none"
  expect targets_in("jump 3; call r1+4; halt; jump r1+1; ret", "a:") == """
    0x0001  call r1+0x0004
      a: 0x0004
    0x0003  jump r1+0x0001
      a: 0x0001
    """
}

test "models with the same list share a line, and one that doesn't come there is left out" {
  source = "has r1, div; bne r1, r0, end; has r1, mul; jump r1+end; end: halt; halt"
  expect targets_in(source, "a: mul\nb: div\nc:\nd: mul") == """
    0x0003  jump r1+0x0004
      a, d: 0x0005
      c: 0x0004
    """
}

test "a list covers every pass and caller, in order and without repeats" {
  source = "set r8, 3; again: set r1, r8; call go; sub r8, r8, 1; bne r8, r0, again; set r1, 2;"
    + "call go; halt; go: jump r1+0x20; {"ret;".repeat(30)}"
  expect targets_in(source, "a:") == "0x0008  jump r1+0x0020\n  a: 0x0021 0x0022 0x0023"
}

test "one unknown way makes a model's whole list unknown" {
  source = "call go; has r1, wifi; beq r1, r0, end; in r1, wifi, 0; call go; end: halt;"
    + "go: jump r1+7; ret"
  expect targets_in(source, "a: wifi\nb:") == "0x0006  jump r1+0x0007\n  a: unknown\n  b: 0x0007"
}

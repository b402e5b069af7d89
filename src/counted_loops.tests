// Tests that a counted loop costs no model its approval, and hides no mistake.
import random
import ./counted_firmware { Extra }
import ./emulator
import ./fixtures { four_models, image_of, printed_report, report_on, verdicts_on }
import ./models
import ./verdicts { Verdict }

const fill_word = "sub r3, r3, 1; store r4, r3+0x101"

// Returns code that steps the counter back, and tries the pass again, if a timer isn't ready.
fn undoing(reason: Int) -> Text {
  "in r5, timer, {reason}; bne r5, r0, ok{reason}; add r3, r3, 1; jump top; ok{reason}:;"
}

// Returns the verdict on a model without mul, which it saves at 0x100 and tests at USE.
fn verdict_after(code: Str) -> Verdict {
  use = "load r1, 0x100; beq r1, r0, lacks; mul r2, r2, 3; lacks:"
  verdicts_on("has r1, mul; store r1, 0x100; {code.replace("USE", use)}", "a:")[0]
}

// Returns how many of the programs have every model approved.
fn compare_with_written_out(programs: Int, extra: Extra) -> Int {
  var approved_tables = 0
  for seed in 0..programs {
    wanted = verdicts_on(counted_firmware.source(seed, :written_out, extra), four_models)
    shown = printed_report(counted_firmware.source(seed, :looped, extra), four_models)
    for position, row in shown.verdicts {
      if wanted[position] == :safe { expect row.verdict == "safe" }
    }

    if wanted.all(verdict => verdict == :safe) {
      expect shown.uses.all(use => use.status.starts_with("guarded by"))
      approved_tables += 1
    }
  }

  approved_tables
}

// What counts a loop, and what its body may do

test "a loop that counts down leaves a saved result alone" {
  source = """
    has r1, mul; store r1, 0x100; set r3, 16
    loop: sub r3, r3, 1; in r5, meter, 0; store r5, r3+0x200; bne r3, r0, loop; load r1, 0x100
    beq r1, r0, end; mul r2, r2, 3
    end: halt
    """
  expect report_on(source, "mini-600:\nhome-1500: mul battery") == """
    Verdicts
      mini-600   safe
      home-1500  safe

    Optional instructions
      0x0009  mul r2, r2, 3  needs mul  guarded by 0x0008 (beq r1, r0, 0x000a)
    """
}

test "a loop of 256 passes that stops just short of a saved result leaves it alone" {
  source = """
    has r1, mul; store r1, 0x100; set r4, 256
    loop: in r5, meter, 0; store r5, r3; add r3, r3, 1; bne r3, r4, loop; load r1, 0x100
    beq r1, r0, end; mul r2, r2, 3
    end: halt
    """
  expect report_on(source, "mini-600:\nhome-1500: mul battery") == """
    Verdicts
      mini-600   safe
      home-1500  safe

    Optional instructions
      0x0009  mul r2, r2, 3  needs mul  guarded by 0x0008 (beq r1, r0, 0x000a)
    """
}

test "a helper's loop is counted by its arguments, on each call from an endless loop" {
  source = """
    has r1, mul; store r1, 0x100
    main: in r3, meter, 0; set r1, 0x200; set r2, 8; call fill; set r1, 0x101; set r2, 20
    call fill; load r1, 0x100; beq r1, r0, main; mul r2, r2, 3; jump main
    fill: beq r2, r0, done; store r3, r1; add r1, r1, 1; sub r2, r2, 1; jump fill
    done: ret
    """
  expect report_on(source, "mini-600:\nhome-1500: mul battery") == """
    Verdicts
      mini-600   safe
      home-1500  safe

    Optional instructions
      0x000b  mul r2, r2, 3  needs mul  guarded by 0x000a (beq r1, r0, 0x0002)
    """
}

test "a loop may save one result on each pass" {
  source = """
    features r1; set r4, 16
    loop: shr r2, r1, r3; and r2, r2, 1; store r2, r3+0x100; add r3, r3, 1; blt r3, r4, loop
    load r1, 0x10e; beq r1, r0, next; out r2, wifi, 0
    next: load r1, 0x100; beq r1, r0, end; mul r2, r2, 3
    end: halt
    """
  expect report_on(source, "mini-600:\nhome-1500: mul battery\nlink-900: wifi") == """
    Verdicts
      mini-600   safe
      home-1500  safe
      link-900   safe

    Optional instructions
      0x0009  out r2, wifi, 0  needs wifi  guarded by 0x0008 (beq r1, r0, 0x000a)
      0x000c  mul r2, r2, 3    needs mul   guarded by 0x000b (beq r1, r0, 0x000d)
    """
}

test "a counted loop may call a helper that waits, and an input may end it sooner" {
  source = """
    has r1, mul; store r1, 0x100; set r3, 0x101; set r4, 80; set r6, 10
    loop: call get; beq r5, r6, got; store r5, r3; add r3, r3, 1; sub r4, r4, 1
    bne r4, r0, loop
    got: load r1, 0x100; beq r1, r0, end; mul r2, r2, 3
    end: halt
    get: in r5, serial, 1; beq r5, r0, get; in r5, serial, 0; ret
    """
  expect report_on(source, "mini-600:\nhome-1500: mul battery") == """
    Verdicts
      mini-600   safe
      home-1500  safe

    Optional instructions
      0x000d  mul r2, r2, 3  needs mul  guarded by 0x000c (beq r1, r0, 0x000e)
    """
}

test "any known numbers may count a loop" {
  code = each(
    "set r2, 1; top: {fill_word}; shl r2, r2, 1; bne r2, r0, top; USE halt",
    "top: {fill_word}; and r2, r3, 15; bne r2, r0, top; USE halt",
    "top: {fill_word}; switch r3, 1; jump done; jump top; done: USE halt",
    "top: {fill_word}; rom r2, r3+text; bne r2, r0, top; USE halt; text: word 0; {"word 7;".repeat(15)}",
    "top: {fill_word}; in r2, meter, 0; blt r2, r3, top; USE halt",
    "top: {fill_word}; call step; jump top; step: beq r3, r0, done; ret; done: USE halt",
    "jump check; top: call step; check: bne r3, r0, top; USE halt; step: {fill_word}; ret",
  )
  expect verdict_after("set r4, 1; set r3, 16; {code}") == :safe
}

test "code on the way out of a loop knows which pass it's leaving" {
  ending = each("store r6, r3", "call put", "pad: store r6, r3; add r3, r3, 1; bne r3, r4, pad")
  (start, verdict) = each((0x101, Verdict.safe), (0xff, Verdict.unsafe))
  expect verdict_after(
    "set r3, {start}; set r4, 0x190; set r6, 10; more: in r5, serial, 0; bne r5, r6, keep; {ending};"
      + "jump done; keep: add r3, r3, 1; bne r3, r4, more; done: USE halt; put: store r6, r3; ret"
  ) == verdict
}

test "a model that's approved with a counted loop's passes written out is approved with the loop" {
  set_time_limit(1920s)
  expect compare_with_written_out(500, :nothing) > 350
}

// Mistakes that must still be found

test "a counted loop that overwrites a saved result is unsafe, and its path is short" {
  source = """
    has r1, mul; store r1, 0x100; set r3, 16
    loop: sub r3, r3, 1; in r5, meter, 0; store r5, r3+0x100; bne r3, r0, loop; load r1, 0x100
    beq r1, r0, end; mul r2, r2, 3
    end: halt
    """
  expect report_on(source, "mini-600:\nhome-1500: mul battery") == """
    Verdicts
      mini-600   unsafe  needs mul at 0x0009
      home-1500  safe

    Optional instructions
      0x0009  mul r2, r2, 3  needs mul  UNGUARDED

    0x0009  mul r2, r2, 3: needs mul
      Affects mini-600
      Path from reset on mini-600:
      0x0000-0x0002  add r3, r0, 16
      ...            (some steps left out)
      0x0003-0x0006  bne r3, r0, 0x0003     taken
      0x0003-0x0006  bne r3, r0, 0x0003     not taken
      0x0007-0x0008  beq r1, r0, 0x000a     not taken
      0x0009-0x0009  mul r2, r2, 3          <- here
    """
}

test "a loop isn't cut short before a 257th pass that overwrites a saved result" {
  source = """
    has r1, mul; store r1, 0x100; set r4, 257
    loop: in r5, meter, 0; store r5, r3; add r3, r3, 1; bne r3, r4, loop; load r1, 0x100
    beq r1, r0, end; mul r2, r2, 3
    end: halt
    """
  expect report_on(source, "mini-600:\nhome-1500: mul battery") == """
    Verdicts
      mini-600   unsafe  needs mul at 0x0009
      home-1500  safe

    Optional instructions
      0x0009  mul r2, r2, 3  needs mul  UNGUARDED

    0x0009  mul r2, r2, 3: needs mul
      Affects mini-600
      Path from reset on mini-600:
      0x0000-0x0002  add r4, r0, 257
      ...            (some steps left out)
      0x0003-0x0006  bne r3, r4, 0x0003     taken
      0x0003-0x0006  bne r3, r4, 0x0003     not taken
      0x0007-0x0008  beq r1, r0, 0x000a     not taken
      0x0009-0x0009  mul r2, r2, 3          <- here
    """
}

test "other loops have their passes merged, and are never cut short" {
  // The two registers are equal on each pass, but that's lost once passes are merged.
  paired = "top: bne r2, r3, spoil; set r2, 1; set r3, 1; {each("", "add r8, r8, 1")}; jump top"
  expect verdict_after("{paired}; spoil: mul r2, r2, 3; halt") == :unsafe

  ending = each("bne r3, r4, top", "in r5, meter, 0; bne r5, r0, top")
  expect verdict_after(
    "set r3, 9000; set r4, 1; top: sub r3, r3, 1; store r4, r3; {ending}; USE halt"
  ) == :unsafe
}

// Loops inside loops

test "nested loops may make more passes on one model than on another" {
  source = """
    has r1, mul; store r1, 0x100; set r3, 0x101; has r6, generator; shl r6, r6, 1; add r6, r6, 1
    phase: set r4, 20
    loop: in r5, meter, 0; store r5, r3; add r3, r3, 1; sub r4, r4, 1; bne r4, r0, loop
    sub r6, r6, 1; bne r6, r0, phase; load r1, 0x100; beq r1, r0, end; mul r2, r2, 3
    end: halt
    """
  expect report_on(source, "mini-600:\nhome-1500: mul battery\nfarm-5000: generator") == """
    Verdicts
      mini-600   safe
      home-1500  safe
      farm-5000  safe

    Optional instructions
      0x0010  mul r2, r2, 3  needs mul  guarded by 0x000f (beq r1, r0, 0x0011)
    """
}

test "a counted loop may begin where another loop does, even with a way out of both" {
  out = each("", "in r5, serial, 1; beq r5, r0, stop")
  again = "{fill_word}; bne r3, r0, top"
  code = each(
    "{again}; USE set r3, 200; jump top",
    "{again}; set r3, 8; sub r4, r4, 1; bne r4, r0, top; USE halt",
    "in r5, serial, 0; set r6, 1; bne r5, r6, top; {again}; USE halt",
    "add r7, r7, 1; in r5, serial, 0; beq r5, r0, top; {again}; USE halt",
    "sub r4, r4, 1; beq r4, r0, stop; in r5, serial, 0; beq r5, r0, top; set r4, 5; {again}; USE halt",
  )
  expect verdict_after("set r4, 5; set r3, 200; top: {out}; {code}; stop: halt") == :safe
}

test "a counted loop is followed inside any other, and through shallow recursion" {
  code = each(
    "set r8, 1000; top: call fill; sub r8, r8, 1; bne r8, r0, top",
    "set r8, 200; top: call fill; sub r8, r8, 1; bne r8, r0, top",
    "top: call fill; add r8, r8, 1; in r5, meter, 0; bne r5, r0, top",
    "call fill;".repeat(70),
    "set r3, 14; set r9, 3; call walk",
  )
  fill = "fill: set r3, 100; again: call put; bne r3, r0, again; ret; put: {fill_word}; ret"
  walk =
    "walk: beq r9, r0, up; sub r9, r9, 1; set r8, 2; child: call put; call walk; sub r8, r8, 1;"
      + "bne r8, r0, child; up: ret"
  expect verdict_after("set r4, 1; {code}; USE halt; {fill}; {walk}") == :safe
}

test "nested loops are followed though a patch has moved the inner one's start" {
  expect verdict_after(
    "main: set r8, 2; outer: set r9, 2; jump inner; back: sub r9, r9, 1; bne r9, r0, inner;"
      + "in r1, serial, 0; beq r1, r0, done; store r1, r8+0x1ff; sub r8, r8, 1; bne r8, r0, outer;"
      + "done: USE jump main; inner: out r0, watchdog, 0; jump back"
  ) == :safe
}

test "a counted loop may hold a loop that only an input ends" {
  source = """
    has r1, mul; store r1, 0x100; set r7, 32
    next: in r2, serial, 0; shr r2, r2, 8; set r3, 0
    byte: bge r3, r2, save; in r4, serial, 1; add r3, r3, 1; jump byte
    save: store r2, r7+0x200; sub r7, r7, 1; bne r7, r0, next
    load r1, 0x100; beq r1, r0, end; mul r1, r1, 3
    end: halt
    """
  expect report_on(source, "mini:\nhome: mul") == """
    Verdicts
      mini  safe
      home  safe

    Optional instructions
      0x000f  mul r1, r1, 3  needs mul  guarded by 0x000e (beq r1, r0, 0x0010)
    """
}

test "holding a loop that only an input ends costs no approval that written-out passes get" {
  set_time_limit(1920s)
  expect compare_with_written_out(20, :packets) >= 10
}

test "a model that's approved by known bits stays so, if lists put a loop over the limit" {
  // Only a list shows that the inner loop makes 100 passes.
  inner = "in r5, serial, 0; and r5, r5, 1; rom r5, r5+counts; nap: sub r5, r5, 1; bne r5, r0, nap"
  expect verdict_after(
    "set r7, idle; call r7; set r3, 100; set r4, 0x101; top: {inner}; store r4, r4; add r4, r4, 1;"
      + "sub r3, r3, 1; bne r3, r0, top; USE halt; idle: ret; counts: word 100; word 100"
  ) == :safe
}

// Passes that are tried again

test "a counted loop may try a pass again for two reasons" {
  reasons = each(
    "in r1, timer, 0; beq r1, r0, top; in r1, meter, 0; set r2, 5; blt r1, r2, top",
    "in r1, meter, 0; set r2, 5; blt r1, r2, top; set r2, 600; bge r1, r2, top",
  )
  source = "has r1, mul; store r1, 0x100; set r7, 4; top: beq r7, r0, done; {reasons};"
    + "store r1, r7+0x200; sub r7, r7, 1; jump top;"
    + "done: load r1, 0x100; beq r1, r0, end; mul r1, r1, 3; end: halt"
  expect report_on(source, "mini:\nhome: mul") == """
    Verdicts
      mini  safe
      home  safe

    Optional instructions
      0x000e  mul r1, r1, 3  needs mul  guarded by 0x000d (beq r1, r0, 0x000f)
    """
}

test "a pass may be tried again however its counter is kept, and within a limit on all tries" {
  wait = "in r5, timer, 0; beq r5, r0, top; in r5, meter, 0; set r6, 5; blt r5, r6, top"
  code = each(
    "set r8, 90; top: sub r8, r8, 1; beq r8, r0, done; {wait}; {fill_word}; bne r3, r0, top",
    "top: beq r3, r0, done; {wait}; call step; jump top",
    "top: beq r3, r0, done; store r3, 7; set r3, 0; load r3, 7; {wait}; {fill_word}; jump top",
    "top: beq r3, r0, done; {fill_word}; {undoing(1)} {undoing(2)} {"out r4, panel, 0;".repeat(3)} jump top",
  )
  expect verdict_after("set r4, 1; set r3, 9; {code}; done: USE halt; step: {fill_word}; ret")
    == :safe
}

test "a wrong guess at one loop's counter doesn't cost an approval that another loop's brings" {
  sifting = "set r8, 9; set r9, 0x200; sift: sub r8, r8, 1; beq r8, r0, sifted; in r5, meter, 0;"
    + "beq r5, r0, sift; store r5, r8+0x100; store r5, r9; add r9, r9, 1; jump sift; sifted:"
  wait = "in r5, timer, 0; beq r5, r0, top; in r5, meter, 0; set r6, 5; blt r5, r6, top"
  expect verdict_after(
    "{sifting} set r4, 1; set r3, 9; top: beq r3, r0, done; {wait}; {fill_word}; jump top;"
      + "done: USE halt"
  ) == :safe
}

test "a loop that tries passes again is followed however many callers it has" {
  wait = "in r5, timer, 0; beq r5, r0, top; in r5, meter, 0; set r6, 5; blt r5, r6, top"
  expect verdict_after(
    "set r4, 1; {"call outer;".repeat(70)} USE halt; outer: call middle; ret; middle: call fill; ret;"
      + "fill: set r3, 9; top: beq r3, r0, done; {wait}; {fill_word}; jump top; done: ret"
  ) == :safe
}

test "trying a pass again for up to six reasons costs no approval that written-out passes get" {
  set_time_limit(1920s)
  expect compare_with_written_out(50, :retries) >= 30
}

// Tables and chains of callers

test "a counted loop may jump or call through a table, or be closed by a computed jump" {
  code = each(
    "again: {fill_word}; jump r3+cases; cases: jump met; jump met; set r5, 1; set r5, 2; met: bne r3, r0, again",
    "again: {fill_word}; call r3+helpers; bne r3, r0, again",
    "set r7, again; again: beq r3, r0, done; {fill_word}; jump r7; done:",
  )
  expect verdict_after("set r4, 1; set r3, 4; {code}; USE halt; helpers: ret; ret; ret; ret")
    == :safe
}

test "a counted loop costs no approval for being reached through a table" {
  set_time_limit(480s)
  for seed in 0..60 {
    source = counted_firmware.source(seed, :looped)
    picking = source.replace("call work", "in r1, serial, 0; and r1, r1, 1; call r1+row")
    found = verdicts_on("{picking}; row: jump work; jump work", four_models)
    for position, verdict in verdicts_on(source, four_models) {
      if verdict == :safe { expect found[position] == :safe }
    }
  }
}

test "a counted loop's passes use up no chains of callers" {
  expect verdict_after(
    "set r8, 200; top: set r1, 1; call ask; sub r8, r8, 1; bne r8, r0, top; set r1, 0; call ask;"
      + "USE halt; ask: call pass; ret; pass: call save; ret; save: store r1, 0x100; ret"
  ) == :safe
}

// Other models in the table

test "a model's loop is followed, however many passes it makes on the others" {
  source = "has r1, mul; store r1, 0x100; features r3; shr r3, r3, 1; set r4, 1; top: {fill_word};"
    + "bne r3, r0, top; load r1, 0x100; beq r1, r0, end; mul r2, r2, 3; end: halt"
  table_text = "257: div relay\n256: relay\n65536:\n3: div sat"
  expect verdicts_on(source, table_text) == [:safe, :safe, :unsafe, :safe]
}

test "with counted loops, no model that traps is approved, and no verdict depends on the table" {
  set_time_limit(1920s)
  listed = models.parse(four_models)
  var traps = 0
  for seed in 0..300 {
    var rng = random.new(seed)
    source = counted_firmware.source(seed, :looped)
    words = image_of(source).words
    for position, verdict in verdicts_on(source, four_models)[..2] {
      expect verdicts_on(source, four_models.lines()[position]) == [verdict]

      // A 1 ends every wait, and never ends a loop early.
      script = List.filled(2000, 1)
      run = emulator.run(words, listed[position].features.word, edit rng, 5000, script: script)
      expect not (run.trapped and verdict == :safe)
      traps += Int(run.trapped)
    }
  }

  expect traps > 30
}

test "no verdict depends on the table where passes are tried again, or read packets" {
  set_time_limit(1920s)
  extra = each(Extra.retries, Extra.packets)
  for seed in 0..8 {
    source = counted_firmware.source(seed, :looped, extra)
    for position, verdict in verdicts_on(source, four_models)[..2] {
      expect verdicts_on(source, four_models.lines()[position]) == [verdict]
    }
  }
}

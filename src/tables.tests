// Tests that jumps and calls through tables and pointers are followed to just their targets.
import random
import ./fixtures { four_models, printed_report, printed_targets, report_on, targets_in }
import ./table_firmware

const inverters = "mini-600:\nhome-1500: mul battery\nsolar-3000: mul div battery fan wifi"

// Returns the list of the code's last jump or call, on one model. The row begins at 0x100.
fn list_after(code: Str) -> Text {
  row = "halt;".repeat(0x100 - 1) + "ret;".repeat(600)
  lines = targets_in("jump start; {row} start:; {code}", "a: mul div").lines()
  lines[lines.size - 1].trim_prefix("  a: ")
}

fn list_text(targets: [Int]) -> Text { targets.map(target => "0x{target.hex(4)}").join(" ") }
fn row_at(offsets: [Int]) -> Text { list_text(offsets.map(offset => 0x100 + offset)) }

// Returns what each call does on the path to a model's first unguarded use, and any gaps.
fn calls_on_path(source: Str) -> List<Text> {
  report_on(source, "a:")
    .lines()
    .filter(line => line.contains("  call ") and line.contains("-0x") or line.starts_with("  ..."))
    .map(line => "{line.split_text("  ").last() else ""}".trim())
}

// Returns a program that runs the first n tasks, where n is an input. The sixth uses mul.
fn first_tasks(most: Int) -> Text {
  "in r6, serial, 0; set r2, {most}; blt r2, r6, end; top: bge r7, r6, end; call r7+row;"
    + "add r7, r7, 1; jump top; end: halt; row: ret; ret; ret; ret; ret; mul r1, r1, 3; ret"
}

// Kinds of table and pointer

test "a table in the image is followed as far as its bound, and no further" {
  source = """
    has r1, mul; store r1, 0x100
    main: in r1, serial, 0; set r4, 3; bge r1, r4, main; rom r2, r1+table; call r2; jump main
    status: out r3, panel, 0; ret
    scale: load r1, 0x100; beq r1, r0, scaled; mul r3, r3, 10
    scaled: ret
    cool: has r1, fan; beq r1, r0, cooled; out r3, fan, 0
    cooled: ret
    table: word status; word scale; word cool; word 0x7777
    """
  expect report_on(source, inverters) == """
    Verdicts
      mini-600    safe
      home-1500   safe
      solar-3000  safe

    Optional instructions
      0x000c  mul r3, r3, 10  needs mul  guarded by 0x000b (beq r1, r0, 0x000d)
      0x0010  out r3, fan, 0  needs fan  guarded by 0x000f (beq r1, r0, 0x0011)
    """
}

test "each model may fill its own table in RAM, and skip the empty slots" {
  source = """
    set r2, status; store r2, 0x200; has r1, battery; beq r1, r0, next; set r2, charge
    store r2, 0x201
    next: has r1, wifi; beq r1, r0, main; set r2, upload; store r2, 0x202
    main: in r1, serial, 0; set r4, 3; bge r1, r4, main; load r2, r1+0x200; beq r2, r0, main
    call r2; jump main
    status: out r3, panel, 0; ret
    charge: out r3, battery, 0; ret
    upload: out r3, wifi, 0; ret
    """
  expect report_on(source, inverters) == """
    Verdicts
      mini-600    safe
      home-1500   safe
      solar-3000  safe

    Optional instructions
      0x0013  out r3, battery, 0  needs battery  guarded by 0x000f (call r2)
      0x0015  out r3, wifi, 0     needs wifi     guarded by 0x000f (call r2)
    """
}

test "a state machine's pointer has just the states that each model comes to" {
  source = """
    set r1, idle; store r1, 0x100
    main: load r2, 0x100; call r2; jump main
    idle: in r1, meter, 0; beq r1, r0, stay; set r1, run; store r1, 0x100
    stay: ret
    run: set r2, idle; has r1, battery; beq r1, r0, chosen; set r2, charge
    chosen: store r2, 0x100; ret
    charge: out r3, battery, 0; set r1, idle; store r1, 0x100; ret
    """
  expect targets_in(source, inverters) == """
    0x0003  call r2
      mini-600: 0x0005 0x000a
      home-1500, solar-3000: 0x0005 0x000a 0x0010
    """
}

test "a call into a row is followed, and a call to an input isn't" {
  source = """
    in r1, serial, 0; and r1, r1, 1; call r1+table; has r1, wifi; beq r1, r0, done
    in r2, wifi, 0; call r2
    done: halt
    table: jump status; jump status
    status: out r3, panel, 0; ret
    """
  expect targets_in(source, inverters) == """
    0x0002  call r1+0x0008
      mini-600, home-1500, solar-3000: 0x0008 0x0009
    0x0006  call r2
      solar-3000: unknown
    """
}

test "a pointer that's set only on an endless loop's first pass has one target" {
  source = "top: bne r2, r0, ready; set r2, idle; ready: call r2; {each("", "add r8, r8, 1")};"
  expect targets_in("jump top; idle: ret; {source} jump top", "a:")
    == "0x0004  call r2\n  a: 0x0001"
}

test "a row's target knows its own index" {
  source = "main: load r1, 7; jump r1+row; row: jump next; jump next; store r0, 7; jump main;"
    + "next: in r2, meter, 0; beq r2, r0, main; add r1, r1, 1; store r1, 7; jump main"
  expect targets_in(source, "a:") == "0x0001  jump r1+0x0002\n  a: 0x0002 0x0003 0x0004"
}

test "a store by a bounded index changes just the slots that it can hit" {
  filling = "in r1, serial, 0; set r2, 3; bge r1, r2, 1; set r2, 7; store r2, r1+0x200"
  (slot, offsets): (Int, List<Int>) = each((2, [0, 7]), (3, [0]))
  expect list_after("{filling}; load r1, {0x200 + slot}; call r1+0x100; halt") == row_at(offsets)
}

test "an empty slot that isn't tested leads to address 0" {
  expect list_after(
    "set r2, 0x100; store r2, 7; in r1, serial, 0; and r1, r1, 1; load r2, r1+7; jump r2"
  ) == "0x0000 0x0100"
}

test "each kind of index and table leads to just its own targets, and its models are approved" {
  set_time_limit(480s)
  for seed in 0..200 {
    var rng = random.new(seed)
    firmware = table_firmware.draw(edit rng)
    lists = printed_targets(firmware.source, "a:\nb: mul div").values()
    expect lists.map(on => (on["a"], on["b"]))
      == [(list_text(firmware.basic), list_text(firmware.full))]
    verdicts = printed_report(firmware.source, "a:\nb: mul div").verdicts
    expect verdicts.map(row => row.verdict) == ["safe", "safe"]
  }
}

// Bounds on an index

test "a bound that lets in one command too many is unsafe" {
  source = """
    in r1, serial, 0; set r4, 2; blt r4, r1, done; rom r2, r1+table; call r2
    done: halt
    status: out r3, panel, 0; ret
    reset: out r0, bridge, 0; ret
    upload: out r3, wifi, 0; ret
    table: word status; word reset; word upload
    """
  expect report_on(source, inverters) == """
    Verdicts
      mini-600    unsafe  needs wifi at 0x000a
      home-1500   unsafe  needs wifi at 0x000a
      solar-3000  safe

    Optional instructions
      0x000a  out r3, wifi, 0  needs wifi  UNGUARDED

    0x000a  out r3, wifi, 0: needs wifi
      Affects mini-600, home-1500
      Path from reset on mini-600:
      0x0000-0x0002  blt r4, r1, 0x0005  not taken
      0x0003-0x0004  call r2             to 0x000a
      0x000a-0x000a  out r3, wifi, 0     <- here
    """
}

test "an index may have a bound on each side, entries of two words and a helper" {
  source = """
    main: in r1, serial, 0; set r4, 65; blt r1, r4, main; has r4, wifi; add r4, r4, 67
    bge r1, r4, main; sub r1, r1, 65; shl r1, r1, 1; rom r2, r1+table; call apply; jump main
    apply: jump r2
    status: out r3, panel, 0; ret
    reset: out r0, bridge, 0; ret
    upload: out r3, wifi, 0; ret
    table: word reset; word 100; word status; word 100; word upload; word 100
    """
  expect targets_in(source, inverters) == """
    0x000b  jump r2
      mini-600, home-1500: 0x000c 0x000e
      solar-3000: 0x000c 0x000e 0x0010
    """
}

test "an index may count and wrap in an endless loop" {
  source = """
    main: load r1, 0x100; rom r2, r1+tasks; add r1, r1, 1; set r4, 3; bne r1, r4, save; set r1, 0
    save: store r1, 0x100; call r2; jump main
    feed: out r0, watchdog, 0; ret
    show: out r3, panel, 0; ret
    share: div r3, r3, 6; ret
    tasks: word feed; word show; word share; word 0x7777
    """
  expect targets_in(source, inverters) == """
    0x0007  call r2
      mini-600, home-1500, solar-3000: 0x0009 0x000b 0x000d
    """
}

test "an index may be taken from a longer counter that wraps" {
  pick = "shr r1, r8, 8; call r1+0x100"
  code = each(
    "main: add r8, r8, 1; bne r8, r9, fits; set r8, 0; fits: {pick}; jump main",
    "main: {pick}; add r8, r8, 1; blt r8, r9, main; set r8, 0; jump main",
    "main: bne r8, r0, fits; set r8, r9; fits: sub r8, r8, 1; {pick}; jump main",
  )
  (limit, count) = each((600, 3), (768, 3), (769, 4), (40_000, 157))
  expect list_after("set r9, {limit}; {code}") == row_at(List.filled_by(count, at => at))
}

test "a switch may bound an index, or wrap a counter" {
  code = each(
    "main: in r1, serial, 0; switch r1, 2; jump go; jump go; jump main; go: jump r1+0x100",
    "main: switch r8, 1; set r8, 2; sub r8, r8, 1; call r8+0x100; jump main",
  )
  expect list_after(code) == row_at([0, 1])
}

test "running the first n of five tasks leads to just those five" {
  expect report_on(first_tasks(5), "mini:") == """
    Verdicts
      mini  safe

    Optional instructions
      0x000d  mul r1, r1, 3  needs mul  no listed model reaches it
    """
  expect targets_in(first_tasks(5), "mini:\nhome: mul") == """
    0x0004  call r7+0x0008
      mini, home: 0x0008 0x0009 0x000a 0x000b 0x000c
    """
  expect targets_in(first_tasks(6), "mini:\nhome: mul") == """
    0x0004  call r7+0x0008
      mini, home: 0x0008 0x0009 0x000a 0x000b 0x000c 0x000d
    """
}

test "a target's bound is exact, whether or not the image has another table" {
  (least, most) = (each(0, 3), each(3, 5, 6, 8, 11, 100))
  bounded = each(
    "in r6, serial, 0; set r2, {most}; blt r2, r6, 1",
    "in r6, serial, 0; set r2, {most + 1}; bge r6, r2, 1; store r6, 7; set r6, 0; load r6, 7",
    "set r6, 0; in r1, timer, 0; beq r1, r0, chosen; set r6, {most}; chosen:",
  )
  running = each(
    "set r7, {least}; top: bge r7, r6, 1; call r7+0x100; add r7, r7, 1; jump top",
    "set r7, {least}; top: bge r7, r6, 1; call task; add r7, r7, 1; jump top; task: jump r7+0x100",
    "set r7, 120; set r8, {least}; top: sub r7, r7, 1; bge r7, r6, next; call r7+0x100;"
      + "next: bne r7, r8, top; halt",
  )
  other = each("", "in r1, serial, 1; and r1, r1, 1; call r1+0x100")
  if least < most {
    expect list_after("{other}; {bounded}; {running}")
      == row_at(List.filled_by(most - least, at => least + at))
  }
}

// The limit of 256 values

test "an index or a pointer may have 256 values where it's used, and no more" {
  (count, list): (Int, Text) = each((256, row_at(List.filled_by(256, at => at))), (257, "unknown"))
  bounded = "in r1, serial, 0; set r4, {count}; bge r1, r4, 1"
  words = List.filled_by(count, at => "word {0x100 + at}").join(";")
  code = each(
    "{bounded}; call r1+0x100; halt",
    "{bounded}; rom r2, r1+table; call r2; halt; table: {words}",
    "in r1, serial, 0; set r4, {count}; blt r4, r1, 1; beq r1, r4, 1; jump r1+0x100",
    "again: call r8+0x100; in r1, timer, 0; beq r1, r0, same; add r8, r8, 1; same: set r4, {count};"
      + "bne r8, r4, again; set r8, 0; jump again",
  )
  expect list_after(code) == list
}

test "a table is unknown if its index has too many values, or an entry may be past the end" {
  code = each(
    "in r1, serial, 0; and r1, r1, 3; rom r2, r1+table; call r2; halt; table: word 1; word 1; word 1",
    "in r1, serial, 0; and r1, r1, 511; rom r2, r1; call r2; halt",
    "set r2, 0x101; store r2, 7; in r1, serial, 0; load r2, r1; beq r2, r0, 1; call r2; halt",
    "again: add r8, r8, 1; call r8+0x100; jump again",
  )
  expect list_after(code) == "unknown"
}

test "a full table may have an empty slot too, and a command may wait in a large buffer" {
  slots =
    List.filled_by(256, at => "in r1, timer, 0; beq r1, r0, no{at}; set r2, {0x100 + at}; no{at}:")
  expect list_after("{slots.join(";")} beq r2, r0, 1; jump r2")
    == row_at(List.filled_by(256, at => at))

  buffer = "in r1, serial, 0; and r1, r1, 255; in r3, timer, 0; store r1, r3; load r1, r3"
  expect list_after("{buffer}; set r4, 3; bge r1, r4, 1; jump r1+0x100") == row_at([0, 1, 2])
}

// Handlers that share code

test "handlers that end in the same code keep their own tests, though it calls a helper" {
  source = """
    in r1, serial, 0; and r1, r1, 1; rom r2, r1+table; call r2; halt
    table: word cmd0; word cmd1
    cmd0: has r1, mul; set r7, do_mul; jump run_if
    cmd1: has r1, div; set r7, do_div
    run_if: call kick; beq r1, r0, skip; call r7
    skip: ret
    kick: out r0, watchdog, 0; ret
    do_mul: mul r3, r3, 3; ret
    do_div: div r3, r3, 3; ret
    """
  expect report_on(source, "home: mul") == """
    Verdicts
      home  safe

    Optional instructions
      0x0012  mul r3, r3, 3  needs mul  every listed model has it
      0x0014  div r3, r3, 3  needs div  no listed model reaches it
    """
  expect targets_in(source, "mini:\nhome: mul\nsolar: div\nsite: mul div") == """
    0x0003  call r2
      mini, home, solar, site: 0x0007 0x000a
    0x000e  call r7
      home: 0x0012
      solar: 0x0014
      site: 0x0012 0x0014
    """
}

test "each target has its own counted loops, even in code that it shares with another" {
  dispatch = "main: in r1, serial, 0; and r1, r1, 1; call r1+row; load r1, 0x100; beq r1, r0, main"
  handlers = "row: jump short; set r3, 20; jump fill; short: set r3, 9;"
    + "fill: store r4, r2+0x101; add r2, r2, 1; sub r3, r3, 1; bne r3, r0, fill; set r2, 0; ret"
  source = "has r1, mul; store r1, 0x100; set r4, 1; {dispatch}; mul r1, r1, 2; halt; {handlers}"
  expect printed_report(source, "a:").verdicts[0].verdict == "safe"
}

test "a table's handlers get each approval and list that they get when they're called by name" {
  set_time_limit(480s)
  var approvals = 0
  for seed in 0..150 {
    by_name = table_firmware.sharing_source(seed, :by_name)
    by_table = table_firmware.sharing_source(seed, :by_table)
    if printed_report(by_name, four_models).verdicts.any(row => row.verdict != "safe") { continue }

    approvals += 1
    expect printed_report(by_table, four_models).verdicts.all(row => row.verdict == "safe")
    lists = printed_targets(by_table, four_models)
    for address, wanted in printed_targets(by_name, four_models) { expect lists[address] == wanted }
  }

  expect approvals > 120
}

// Paths through a table

test "a path names the target that overwrites a saved result" {
  source = """
    has r1, mul; store r1, 0x100; in r1, serial, 0; and r1, r1, 1; rom r2, r1+table; call r2
    load r1, 0x100; beq r1, r0, done; mul r3, r3, 10
    done: halt
    status: out r3, panel, 0; ret
    enable: set r1, 1; store r1, 0x100; ret
    table: word status; word enable
    """
  expect report_on(source, inverters) == """
    Verdicts
      mini-600    unsafe  needs mul at 0x0008
      home-1500   safe
      solar-3000  safe

    Optional instructions
      0x0008  mul r3, r3, 10  needs mul  UNGUARDED

    0x0008  mul r3, r3, 10: needs mul
      Affects mini-600
      Path from reset on mini-600:
      0x0000-0x0005  call r2             to 0x000c, returns
      0x0006-0x0007  beq r1, r0, 0x0009  not taken
      0x0008-0x0008  mul r3, r3, 10      <- here
    """
}

test "in a main loop, a path names the handler that spoils a result, even a long one" {
  wait = each("", "set r3, 9000; again: sub r3, r3, 1; bne r3, r0, again")
  expect calls_on_path(
    "has r1, mul; store r1, 0x100; main: in r1, serial, 0; and r1, r1, 3; call r1+row; jump main;"
      + "row: jump scale; ret; jump enable; ret;"
      + "scale: load r1, 0x100; beq r1, r0, done; mul r3, r3, 10; done: ret;"
      + "enable: {wait}; set r1, 1; store r1, 0x100; ret"
  ) == ["to 0x0008, returns", "to 0x0006"]
}

test "a path names each pass's own target" {
  expect calls_on_path(
    "set r8, 2; again: call r8+5; sub r8, r8, 1; bne r8, r0, again; mul r1, r1, 2; halt; ret; ret"
  ) == ["to 0x0007, returns", "to 0x0006, returns"]
}

test "after a gap, a path names the state that leads on to the next" {
  expect calls_on_path(
    "main: load r2, 0x100; call r2+row; jump main; row: jump idle; jump run; mul r1, r1, 2; halt;"
      + "idle: in r1, meter, 0; beq r1, r0, stay; set r1, 1; store r1, 0x100; stay: ret;"
      + "run: set r1, 2; store r1, 0x100; ret"
  ) == ["(some steps left out)", "to 0x0004, returns", "to 0x0005"]
}

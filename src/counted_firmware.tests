// Random firmware that saves feature results, fills buffers beside them in counted loops, and then
// relies on them. Each program can also be had with its loops' passes written out.
import random { Rng }

pub type Form = looped | written_out

// What each loop's body has besides its usual pieces.
pub type Extra = nothing | retries | packets

// `distant` is the code that's placed after the program's end.
type Writer { form: Form, extra: Extra, code: Text = "", distant: Text = "" }

// Code that sets a counter, steps it, and readies it for a branch that stays or one that leaves.
type Counter { start: Text, step: Text, ready: Text, stay: Text, leave: Text }

// `name` makes a pass's labels its own. `next` and `done` label the next pass and the loop's end.
type Pass { depth: Int, name: Text, next: Text, done: Text }

pub fn source(seed: Int, form: Form, extra: Extra = :nothing) -> Text {
  var rng = random.new(seed), writer = Writer { form, extra }
  counts = if extra == :packets { draw_packet_counts(edit rng) } else { draw_counts(edit rng) }

  // A result is saved at each end of each buffer. A few are just inside it.
  var saved = List<Int>()
  for depth, count in counts {
    saved.extend([buffer(depth) - 1, buffer(depth) + count - Int(rng.chance(0.08))])
  }

  writer.add("has r1, mul")
  for address in saved { writer.add("store r1, {address}") }
  writer.add("main: call work")
  for address in saved {
    writer.add("load r1, {address}; beq r1, r0, lacks{address}; mul r2, r2, 3; lacks{address}:")
  }

  tick = "load r1, 7; add r1, r1, 1; store r1, 7"
  writer.add(match rng.below(12) {
    0 => "{tick}; jump main"
    1 => "{tick}; set r2, 1000; bne r1, r2, main; halt"
    2..=5 => "jump main"
    else => "halt"
  })

  writer.add("work:")
  writer.add_loop(edit rng, counts, 0, "a")
  "{writer.code}ret;{writer.distant}get: in r5, serial, 1; beq r5, r0, get; ret"
}

// Returns the passes of each loop, from the outermost in. Their product is at most 256.
fn draw_counts(edit rng: Rng) -> List<Int> {
  if rng.chance(0.9) {
    return List.filled_by(1 + rng.below(3), _ => 2 + rng.below(4))
  }

  largest: List<List<Int>> = [[256], [255], [16, 16], [2, 128], [128, 2], [4, 8, 8]]
  largest[rng.below(largest.size)]
}

// With a packet's bytes on each innermost pass, these come to more than nested counted loops may.
fn draw_packet_counts(edit rng: Rng) -> List<Int> {
  choices: List<List<Int>> = [[20], [32], [2, 20], [3, 8], [2, 3, 4]]
  choices[rng.below(choices.size)]
}

fn buffer(depth: Int) -> Int { 0x1000 * (depth + 1) + 1 }
fn pointer(depth: Int) -> Text { "r{9 + 2 * depth}" }

fn Writer.add(edit self, code: Str) { @code.add("{code};") }

fn Writer.add_loop(edit self, edit rng: Rng, counts: [Int], depth: Int, name: Str) {
  counter = @draw_counter(edit rng, counts[depth], depth, name)
  (layout, body_seed) = (rng.below(4), rng.below(1 << 30))
  done = "{name}done"
  @add("set {pointer(depth)}, {buffer(depth)}; {counter.start}")
  if layout == 0 { @add("jump {name}_0test") }

  // The extra copy is for a test at the top. No real run goes on past it.
  copies = if @form == :looped { 1 } else { counts[depth] + 1 }
  for number in 0..copies {
    own = "{name}_{number}"
    next = if @form == :looped { own } else { "{name}_{number + 1}" }
    pass = Pass { depth, name: own, next, done }
    again = "{counter.ready}; {counter.stay}, {next}"
    var body_rng = random.new(body_seed)

    @add("{own}:")
    if layout == 1 { @add("{counter.ready}; {counter.leave}, {done}") }
    @add_body(edit body_rng, counts, pass)
    @add(counter.step)
    @add(match layout {
      0 => "{own}test: {again}"
      1 => "in r5, timer, 0; beq r5, r0, {next}; out r5, panel, 0; jump {next}"
      2 => "in r5, timer, 0; beq r5, r0, {own}other; {again}; jump {done}; {own}other: {again}"
      else => again
    })

    if @form == :written_out { @add("jump {done}") }
  }

  if @form == :written_out { @add("{name}_{copies}: halt") }
  @add("{done}:")
}

fn Writer.draw_counter(edit self, edit rng: Rng, count: Int, depth: Int, name: Str) -> Counter {
  is_in_ram = rng.chance(0.3)
  held = if is_in_ram { "r3" } else { "r{8 + 2 * depth}" }
  (stride, low) = ([1, 1, 2, 3, 200][rng.below(5)], [0, 0, 1, 0x1fd][rng.below(4)])
  high = low + count * stride
  (operation, first, end, ordered) = if rng.chance(0.5) {
    ("add", low, high, "{held}, r4")
  } else {
    ("sub", high, low, "r4, {held}")
  }

  (stay, leave) = if rng.chance(0.5) { ("bne", "beq") } else { ("blt", "bge") }
  var counter = Counter {
    start: "set {held}, {first}",
    step: "{operation} {held}, {held}, {stride}",
    ready: "set r4, {end}",
    stay: "{stay} {ordered}",
    leave: "{leave} {ordered}",
  }

  if rng.chance(0.3) {
    counter.start.add("; has r1, div; beq r1, r0, {name}full; {counter.step}; {name}full:")
  }

  if is_in_ram {
    counter.start.add("; store r3, {depth}")
    counter.step = "load r3, {depth}; {counter.step}; store r3, {depth}; set r3, 0"
    counter.ready.add("; load r3, {depth}")
  }

  if rng.chance(0.75) { return counter }

  // A helper makes the test, and returns a flag.
  sooner = if rng.chance(0.5) { "in r5, timer, 0; beq r5, r0, {name}no" } else { "" }
  @distant.add("{name}more: set r2, 0; {sooner}; {counter.ready}; {counter.leave}, {name}no;")
  @distant.add("set r2, 1; {name}no: ret;")
  Counter { ..counter, ready: "call {name}more", stay: "bne r2, r0", leave: "beq r2, r0" }
}

fn Writer.add_body(edit self, edit rng: Rng, counts: [Int], pass: Pass) {
  @add_piece(edit rng, pass, "{pass.name}x")
  if pass.depth + 1 < counts.size { @add_loop(edit rng, counts, pass.depth + 1, "{pass.name}i") }
  if @extra == :retries {
    for reason in 0..1 + rng.below(6) { @add_retry(edit rng, pass, reason) }
  }

  if @extra == :packets and pass.depth + 1 == counts.size { @add_packet(edit rng, pass) }
  at = pointer(pass.depth)
  @add("in r5, meter, 0; store r5, {at}; add {at}, {at}, 1")
  @add_piece(edit rng, pass, "{pass.name}y")
}

fn Writer.add_piece(edit self, edit rng: Rng, pass: Pass, label: Str) {
  poll = "in r5, serial, 0"
  retry = "add r14, r14, 1; bne r14, r0, {label}; halt"
  @add(match rng.below(13) {
    0 => "{label}: {poll}; set r6, 1; bne r5, r6, {label}"
    1 => "{label}: {poll}; set r6, 10; beq r5, r6, {pass.done}; beq r5, r0, {label}"
    2 => "call get"
    3 => "{poll}; beq r5, r0, {pass.done}"
    4 => "{poll}; beq r5, r0, {label}; add r7, r7, 1; {label}:"
    5 => "load r1, {buffer(0) - 1}; beq r1, r0, {label}; mul r5, r5, 3; {label}:"
    6 => "{poll}; switch r5, 2; jump {pass.done}; jump {label}; set r6, 2; {label}:"
    7 => {
      @distant.add("{label}far: out r5, panel, 0; jump {label};")
      "{poll}; beq r5, r0, {label}far; {label}:"
    }
    8 if rng.chance(0.2) => "set r6, 1000; {label}: sub r6, r6, 1; bne r6, r0, {label}"
    9 => "{poll}; bne r5, r0, {label}; store r5, {pointer(pass.depth)}; jump {pass.done}; {label}:"
    10 => "has r6, div; jump r6+{label}; {label}: out r6, panel, 0; set r6, 0"
    11 if rng.chance(0.3) => "{label}: {poll}; bne r5, r0, {label}got; {retry}; {label}got:"
    12 if rng.chance(0.3) => {
      @distant.add("{label}idle: {retry};")
      "{label}: {poll}; beq r5, r0, {label}idle"
    }
    else => ""
  })
}

// Adds one way to go back to the start of the pass.
fn Writer.add_retry(edit self, edit rng: Rng, pass: Pass, reason: Int) {
  (label, again) = ("{pass.name}r{reason}", pass.name)
  poll = "in r5, serial, 0"
  errors = 0x20 + 8 * pass.depth + reason
  tally = "load r6, {errors}; add r6, r6, 1; store r6, {errors}"
  @add(match rng.below(9) {
    0 => "{poll}; beq r5, r0, {again}"
    1 => "{poll}; set r6, {5 + reason}; blt r5, r6, {again}"
    2 => "{poll}; store r5, {pointer(pass.depth)}; set r6, 600; bge r5, r6, {again}"
    3 => "{poll}; beq r5, r0, {pass.done}; set r6, 1; bne r5, r6, {again}"
    4 => "{poll}; bne r5, r0, {label}; add r14, r14, 1; jump {again}; {label}:"
    5 => "{poll}; bne r5, r0, {label}; {tally}; jump {again}; {label}:"
    6 => "{poll}; bne r5, r0, {label}; {tally}; set r5, 3; blt r6, r5, {again}; halt; {label}:"
    7 => "{poll}; switch r5, 2; jump {again}; jump {again}"
    else => {
      @distant.add("{label}: set r7, {reason}; call get; jump {again};")
      "{poll}; beq r5, r0, {label}"
    }
  })
}

// Adds a loop of up to 255 passes, whose count is an input.
fn Writer.add_packet(edit self, edit rng: Rng, pass: Pass) {
  label = "{pass.name}p"
  length = ["shr r2, r2, 8", "and r2, r2, 255", "and r2, r2, 127; add r2, r2, 128"][rng.below(3)]
  byte = ["in r5, serial, 1", "call get", "store r5, r15; add r15, r15, 1"][rng.below(3)]
  body = "{byte}; add r6, r6, 1"
  reading = match rng.below(4) {
    0 => "{label}: bge r6, r2, {label}end; {body}; jump {label}; {label}end:"
    1 => "{label}: {body}; blt r6, r2, {label}"
    2 =>
      "{label}: in r5, timer, 0; beq r5, r0, {label}end; {body}; blt r6, r2, {label}; {label}end:"
    else => {
      @distant.add("{label}more: set r5, 0; bge r6, r2, {label}no; set r5, 1; {label}no: ret;")
      "{label}: {body}; call {label}more; bne r5, r0, {label}"
    }
  }

  code = "in r2, serial, 0; {length}; set r6, 0; set r15, 0x8000; {reading}"
  if rng.chance(0.7) {
    @add(code)
  } else {
    @add("call {label}read")
    @distant.add("{label}read: {code}; ret;")
  }
}

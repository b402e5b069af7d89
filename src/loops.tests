import ./fixtures { image_of }

// Gives each loop's header, latches and body, with a ? if it's uncertain.
fn loops_in(source: Str) -> List<Text> {
  find(image_of(source)).map(found => {
    body = found.body.map(stretch => "{stretch.first}-{stretch.last}").join(" ")
    "{found.header} {found.latches} {body}{if found.certainty == :certain { "" } else { "?" }}"
  })
}

test "a loop may have its test at the top or the bottom, or be entered at its test" {
  expect loops_in("set r1, 1; again: sub r1, r1, 1; bne r1, r0, again; halt") == ["1 [2] 1-2"]
  expect loops_in("again: beq r1, r0, end; sub r1, r1, 1; jump again; end: halt") == ["0 [2] 0-2"]
  expect loops_in("jump check; again: call end; check: bne r1, r0, again; end: ret")
    == ["2 [1] 1-2"]
  expect loops_in("again: switch r1, 2; halt; ret; jump again; halt") == ["0 [3] 0-3"]
}

test "a body may lie elsewhere, and a jump back isn't always a loop" {
  expect loops_in("again: beq r1, r0, far; back: bne r2, r0, again; halt; far: jump back")
    == ["0 [1] 0-1 3-3"]
  expect loops_in("jump 2; halt; call 0; jump 1") == []
}

test "a wait at a loop's start is an inner loop, and a second way to end a pass may be" {
  expect loops_in("again: in r1, meter, 0; beq r1, r0, again; bne r2, r0, again; halt")
    == ["0 [1] 0-1", "0 [2] 0-2"]
  expect loops_in("again: beq r2, r0, end; beq r1, r0, again; jump again; end: halt")
    == ["0 [1] 0-1?", "0 [1, 2] 0-2"]
}

test "a loop that's also entered in its middle lies inside the one around it" {
  expect loops_in(
    "main: beq r1, r0, side; again: set r1, 1; middle: bne r2, r0, again; jump main; side: jump middle"
  ).last() == "0 [3] 0-4"
}

test "the ways back that leave a counter alone may all be tries of one pass" {
  waits = "in r1, timer, 0; beq r1, r0, top; in r1, meter, 0; beq r1, r0, top"
  expect loops_in("top: beq r7, r0, end; {waits}; sub r7, r7, 1; jump top; end: halt")
    == ["0 [2] 0-2?", "0 [2, 4] 0-4?", "0 [2, 4, 6] 0-6"]
}

# Reviews

## 2027-01-08, at cf8d884
I found four bugs. Each refuses a good model. I found no wrong approval, no crash, no verdict or list
that depends on other models, and nothing wrong with the marks.

What I tried:
- 8,000 random programs against an emulator of my own, on eight models and a marked line that stands
  for them all. I compared verdicts, targets, guards and paths, and listed models alone. Five paths
  without `...` weren't real, but each passes a long or recursive call, which NOTES.md allows.
- 3,000 random counted loops that are safe by design. 53 were refused.
- About 30 kinds of index and table, and 24 odd or mistyped tables of models.
- Full-size images, code at 0xffff, an image cut short, 5,000 lines with four marks each, and up to
  1,000 timers, filters or ring buffers in a main loop.

### Bugs
In these sources, `;` stands for a new line.

**1. A counted loop that waits for two things costs an approval.** It stores four readings. For each,
it tries again until the timer is ready and the reading is at least 5. The table is `mini:`.

    has r1, mul; store r1, 0x100; set r8, 4
    top: beq r8, r0, done
    in r1, timer, 0; beq r1, r0, top
    in r1, meter, 0; set r2, 5; blt r1, r2, top
    store r1, r8+0x1ff; sub r8, r8, 1; jump top
    done: load r1, 0x100; beq r1, r0, end; mul r1, r1, 3
    end: halt

- Right: `safe`. It writes only 0x200 to 0x203, and is approved with its four passes written out.
  README.md lets a counted loop wait for a device, and rule 8 of NOTES.md says that it costs no approval.
- Printed: `mini  unsafe  needs mul at 0x000e`. Without the timer's line, it's `safe`.
- A check of the reading's range does the same, in place of the two waits:
  `in r1, meter, 0; set r2, 5; blt r1, r2, top; set r2, 500; bge r1, r2, top`. So do some loops that
  test at the bottom, when one of their waits can time out.

**2. A counted loop costs an approval if it holds a loop that only an input ends.** For each of 32
packets, it reads a length byte and then that many bytes, and saves the length. The table is `mini:`.

    has r1, mul; store r1, 0x100; set r8, 32
    next: in r2, serial, 0; and r2, r2, 255; set r3, 0
    byte: bge r3, r2, save; in r4, serial, 1; add r3, r3, 1; jump byte
    save: store r2, r8+0x1ff; sub r8, r8, 1; bne r8, r0, next
    load r1, 0x100; beq r1, r0, end; mul r1, r1, 3
    end: halt

- Right: `safe`, as it is with the 32 passes written out (rule 8). By README.md, the inner loop isn't
  counted, so the limit on nested counted loops doesn't apply.
- Printed: `mini  unsafe  needs mul at 0x000f`. It's refused with 18 packets too, but not with 17. With
  the looser mask 511 it's `safe`.

**3. A guard is lost when two of a table's handlers share code that calls a helper.** Each handler
tests its own feature, and ends in a common routine that kicks the watchdog. The table is `home: mul`.

    in r1, serial, 0; and r1, r1, 1; rom r2, r1+table; call r2; halt
    table: word cmd0; word cmd1
    cmd0: has r1, mul; set r8, do_mul; jump run_if
    cmd1: has r1, div; set r8, do_div
    run_if: call kick; beq r1, r0, skip; call r8
    skip: ret
    kick: out r0, watchdog, 0; ret
    do_mul: mul r3, r3, 3; ret
    do_div: div r3, r3, 3; ret

- Right: `safe`, and `call r8` leads only to 0x0012. `kick` changes no register, and this is far from
  the limit of 64 chains (rules 5 and 10). It gets that answer if the handlers are called by name, or
  if `call kick` is left out.
- Printed: `home  unsafe  needs div at 0x0014`, and `targets` gives `home: 0x0012 0x0014`.

**4. An input's bound is lost if it goes through 16 operations and is then masked.** The table is
`mini:`, and the second line is written eight times.

    in r1, serial, 0; set r2, 3; bge r1, r2, end
    set r3, r1; set r1, r3
    and r1, r1, 3; call r1+row
    end: halt
    row: ret; ret; ret; mul r1, r1, 3

- Right: `safe`, with the targets 0x0016 to 0x0018. README.md says that a bound is exact. It allows
  extra targets after 16 operations only for a counter, as does the ticket, and this has none.
- Printed: `mini  unsafe  needs mul at 0x0019, no instruction at 0x001a`, and 0x0019 is listed as a
  target. With the line written seven times, it's `safe`.

### For the owner to decide
README.md names or implies each of these gaps. I tried them, and they could hurt a user.
1. **Is a timer beside a table allowed to be this slow?** I gave the main loop of slow/largest.py a
   count in RAM that starts again at 1,000, and a call through a row of two `ret`s. With either alone,
   one model takes 9 s. With both it takes 138 s, and I stopped 200 models at 270 s, where the table
   alone takes 34 s. Much firmware has both. README.md mentions 280 rounds, but gives no time for this.
2. **Should `targets` mark the other lists of a model that has an `unknown` one?** They look whole, but
   may not be. This prints `mini: 0x0008` for `call r2`, though an input of 6 takes it to 0x0009:
   `in r1, serial, 0; set r2, one; beq r1, r0, go; jump r1; go: call r2; halt; set r2, two; jump go;
   one: ret; two: ret`. The exit code is 1.
3. **Does the limit of 256 values cover the size of a queue?** A command that's masked to 0 or 1, and
   passes through a ring buffer on its way to a table, is followed if the buffer has 256 words. With
   512, its target is `unknown`.

Two gaps that the owner has already accepted are still there. Two tests of one input can refuse a good
model, with a path that contradicts itself. So can a loop that counts down through a 512-word buffer.

## 2027-01-08, a second review, at 1b8b58b
I found six more bugs. Each refuses a good model. I saw no wrong approval and no crash, but didn't
compare with an emulator, as the first review did.

What I tried:
- 3,000 random nests of counted loops, each laid out in order and in shuffled pieces, and 8,000 with one
  piece moved to the end. None was refused in order, and 13 were when moved. Also 30 loops by hand.
- 6,000 random tangles of branches, counters, calls and jump tables, on eight models. In 5,979 of them I
  also listed three models alone, and their verdicts and lists were the same. The rest were slow.
- About 50 more kinds of index, most of them with arithmetic before or after the bound.
- The cost of software multiplication, division and CRCs beside a table. None took over 5 s.
- Pipes, a link, a folder, swapped files, lost output, odd names and 22 odd pieces of source text.

### Bugs
In these sources, `;` stands for a new line. The table is `mini:`.

**1. An index that's taken from the sum of two readings gets false targets, or is unknown.** Each
reading is below 600, and the total picks one of five bands.

    in r1, meter, 0; set r3, 600; bge r1, r3, end
    in r2, meter, 1; bge r2, r3, end
    add r1, r1, r2; shr r1, r1, 8; call r1+row
    end: halt
    row: ret; ret; ret; ret; ret; mul r1, r1, 3; ret

- Right: `safe`, with the targets 0x0009 to 0x000d, since the sum is at most 1,198. Rule 10 of NOTES.md
  rules out a mix of the targets' bits, and none of README.md's limits applies. One reading that's
  below 1,199 gets just its five targets.
- Printed: `mini  unsafe  needs mul at 0x000e, no instruction at 0x0010`, and eight targets.
- With 257 for 600 and a shift of 7, the index is still 0 to 4, but the target is `unknown`. With 256
  it's `safe`.

**2. An index that's scaled and then masked is unknown.** It picks one of 32 handlers of 16 words each.
`ret` is written 512 times.

    in r1, serial, 0; shl r1, r1, 4; and r1, r1, 0x1ff; call r1+row; halt
    row: ret

- Right: `safe`, with 32 targets. It's an input bounded by a mask, and has far fewer than 256 values.
  The mask 0x1f0 gives the same index, and gets that answer.
- Printed: `mini  unknown  unknown target at 0x0003`. So it is with a shift of 1 or 2, or with
  `and r1, r1, 0xfffc` in place of the shift.

**3. A counted loop costs an approval if its first pass may skip its first step.**

    has r1, mul; store r1, 0x100; set r8, 4
    in r1, timer, 0; bne r1, r0, kick; jump read
    kick: out r0, watchdog, 0
    read: in r1, meter, 0; store r1, r8+0x1ff; sub r8, r8, 1; bne r8, r0, kick
    load r1, 0x100; beq r1, r0, end; mul r1, r1, 3
    end: halt

- Right: `safe`, as it is with the four passes written out (rule 8). The count is 4 by both ways in,
  and it writes only 0x200 to 0x203.
- Printed: `mini  unsafe  needs mul at 0x000d`. With the same test written as `beq r1, r0, read`, and
  no `jump`, it's `safe`.

**4. Nested counted loops cost an approval if a patch moves one instruction to the image's end.** Each
loop makes two passes.

    has r1, mul; store r1, 0x100
    main: set r8, 2
    outer: set r9, 2; jump inner
    back: sub r9, r9, 1; bne r9, r0, inner
    in r1, serial, 0; beq r1, r0, done
    in r1, meter, 0; store r1, r8+0x1ff; sub r8, r8, 1; bne r8, r0, outer
    done: load r1, 0x100; beq r1, r0, end; mul r1, r1, 3
    end: jump main
    inner: out r0, watchdog, 0; jump back

- Right: `safe`, as it is with the passes written out (rule 8), or with the `out` in place of
  `jump inner`. It writes only 0x200 and 0x201.
- Printed: `mini  unsafe  needs mul at 0x000f`.

**5. An input's bounds are lost if it may lie in any of three wide ranges.** A register number is
checked against three blocks, and the first three of the second block have handlers.

    in r1, serial, 0
    set r2, 1000; blt r1, r2, end; set r2, 2000; blt r1, r2, ok
    set r2, 3000; blt r1, r2, end; set r2, 4000; blt r1, r2, ok
    set r2, 5000; blt r1, r2, end; set r2, 6000; blt r1, r2, ok
    jump end
    ok: set r2, 2000; blt r1, r2, end; set r2, 3003; bge r1, r2, end
    sub r1, r1, 3000; call r1+row
    end: halt
    row: ret; ret; ret

- Right: `safe`, with the targets 0x0015 to 0x0017. README.md says that a bound is exact, and makes an
  exception only for a counter. This has no counter and no loop.
- Printed: `mini  unknown  unknown target at 0x0013`. Without the third block's line, it's `safe`.

**6. A pointer's old value is still followed, if it's replaced through an index that a test has fixed.**

    set r2, fast; store r2, 0x401
    in r1, serial, 0; set r2, 1; bne r1, r2, end
    set r2, slow; store r2, r1+0x400; load r3, 0x401; call r3
    end: halt
    fast: mul r1, r1, 3
    slow: ret

- Right: `safe`, with the one target 0x000b (rule 10). r1 can only be 1, so the store's address isn't
  uncertain. With `store r2, 0x401` in its place, it gets that answer.
- Printed: `mini  unsafe  needs mul at 0x000a`, and `targets` gives `mini: 0x000a 0x000b`. In a case of
  a `switch`, a store through its index likewise leaves an empty slot's 0 as a target.

### For the owner to decide
README.md or NOTES.md names or implies each of these gaps. I tried them, and they could hurt a user.
1. **Should a bound be exact even if no target is unknown?** This runs the first n of five tasks, where
   n is an input of at most 5: `in r9, serial, 0; set r2, 5; blt r2, r9, end; top: bge r8, r9, end;
   call r8+row; add r8, r8, 1; jump top; end: halt; row: ret; ret; ret; ret; ret; mul r1, r1, 3; ret`.
   It's `unsafe`, and `targets` lists seven. Put an unrelated table call before it, such as
   `in r1, serial, 1; and r1, r1, 1; call r1+row`, and it's `safe`, with five.
2. **Should a fault routine that restarts the firmware count as recursion?** A loop of four passes
   loses its approval if its body may `call fault`, and `fault` ends with `jump 0`. With `jump fault`
   it's approved.
3. **Should the limit of 64 chains lose a result that no helper touches?** I wrote
   `has r5, mul; call log; beq r5, r0, skip; mul r1, r1, 3` 70 times, with `div` in every other one.
   `log` calls a helper that calls a third, and none writes a register. `home: mul` is `unsafe`. README.md
   warns only of an argument that's passed down.
4. **Is it all right that a small image without recursion can take minutes?** Six of the random tangles,
   of 128 to 213 words, took over 20 s for eight models. One took 137 s, and I stopped another at 150 s.
   I found no everyday firmware that does this.

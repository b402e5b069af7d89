# Limits

This page has all of canrun's known limits. Where one applies, a good model may be refused, or the
check may be slow. None of them can get a bad model approved.

## Terms
The checker doesn't run the firmware. It works out what each register and each word of RAM could hold,
and where it loses track of a value, it assumes the worst.
- **Known bits** are its quick way to describe a value: each bit is 0, 1 or unknown.
- **A list** is its exact way, which names the numbers that the value could be. A model gets lists, for
  all of its values, if it comes to a jump or a call through a register other than r0. Any other
  model's verdict rests on known bits alone.
- **A pass** is one time around a loop. A loop is **followed** if its passes are analyzed one by one, as
  if they were written out. Otherwise it's **merged**: one description has to cover all of its passes.
  That's less exact, but a merged loop is never cut short.
- **A block** is a run of instructions with no jump, branch or call before its last.
- **A chain** is the series of calls that leads to a routine. The routine is analyzed once for each
  chain, so that what one caller passes isn't mixed with what another does.

## Inputs and saved results
- One input isn't related to another, and two tests of the same input may be taken to disagree.
- Values aren't related to each other, such as two entries that are read by one index, or a tested
  register and its saved copy.
- A store to an uncertain address may spoil any saved result that it could hit. With lists, an index
  that has up to 256 values hits just those. With known bits:
  - A mask, `blt` or `bge` bounds an index, rounded up to a power of two.
  - A merged loop that ends by `bne` or counts down doesn't bound one, and nothing bounds a stack
    pointer in recursion.
  - A pointer that crosses a power of two, as from 0x1f0 to 0x210, may be taken to hit the addresses
    below it too.
- Results that a merged loop saves, one on each pass, are lost.

## Helpers with many callers
Once a call has been reached by 64 chains, further ones are told apart only by their last two calls. So
an argument that's passed down through three helpers may then be lost. So may a result that's left in
r1 to r7 across them, even if none of them touches it.

A loop's passes and a table's targets don't use up those chains. A table's handlers that share code are
kept apart in the helpers that it calls, and in deeper ones by 64 more chains.

## Loops
A loop is **counted** on a model if numbers that are fully known when it's entered end it within 256
passes, even if an input may end it sooner. A counted loop is followed each time that it's entered.
- The numbers may be constants, feature results, saved words or a helper's arguments, and may differ
  between models and between calls.
- It may count up or down by any step, in a register or in RAM, with any test at its top or bottom.
- Its body may branch, call helpers, wait for a device, and go back to try a pass again for any number
  of reasons.

Any other loop is merged. That includes one that's longer or endless, one that only an input ends, and
one whose step depends on an input, as when a retry skips the step and joins the pass's usual way back.
A count isn't fully known if it differs between paths that meet before the loop, or between passes of a
merged loop.

So that endless loops can be given up on, these are merged too, even if they're counted:
- The outer loops of a nest that's too large. Nested counted loops are followed when their innermost
  passes total at most 256, and usually up to 4,096. The passes of a loop that only an input ends don't
  count.
- A loop whose passes and helpers come to over 262,144 blocks, unless it ends by a branch of its own on
  registers that change by a fixed step from one pass to the next. Even then, code in its body that only
  leads out of it is merged. A loop that holds one that an input ends gets 1,048,576 blocks.
- A loop that has already been given up on 8 times by the same chain, on passes of other loops.
- A loop whose body calls its way back to that loop, over 16 calls deep or past the limit of 64 chains.
  That includes one that may call a fault routine which restarts the firmware by `jump 0`.

These may be misread, and then are merged:
- A loop that's entered at two places, as when its first pass may skip its first step.
- A loop that tries a pass again for several reasons, if it lies in recursion that's as deep as above, if
  its only way out is through a helper that never returns, or if it has over two such reasons and
  begins at the same instruction as a loop around it.

## Tables and function pointers
A jump or call through a register is followed to each of its targets on each model. That covers:
- A table in the image or in RAM, with entries of one word or two, and a row of instructions.
- An index that's an input bounded by a mask, by a `switch`, or by `blt` or `bge` on one side or both.
  A bound is exact, and may differ between models. So is one on how many entries a loop goes through.
- An index or pointer that's set differently on different paths or passes, as in a state machine, or
  that counts and wraps in an endless loop.
- Any of these saved in RAM or passed to a helper.
- Handlers that end in the same code. Each is followed through it, and through its helpers, on its own.

`beq` or `bne` against a known number rules that number out on the unequal side, as for an empty slot.
An untested 0 leads to address 0. The limits are these:
- An index or pointer may have up to 256 possible values where it's used. With more, or with an entry
  that may lie past the image's end, the target is unknown.
- A counter of over 272 values is taken to have every value up to a number that it's tested against.
  An index that's taken from it may get targets that no run takes.
- A counter or an input that goes through 16 operations with no test may lose its bound. If it's then
  masked, it's taken to have all that the mask lets through.
- Arithmetic on two values that have over 65,536 pairs between them, such as the sum of two readings
  that are each below 600, keeps only known bits. An index from it may get extra targets, or be unknown.
- An input that's scaled and then masked is unknown if the mask allows over 256 numbers, as 0x1ff does
  after a shift by 4. A mask of just the bits that can be set, such as 0x1f0, is followed.
- An input loses its bounds if it may lie in any of three or more ranges of over 272 values each.
- A store through an index that a test has fixed at one value may leave the word's old value as a
  target too.
- A command loses its bound in a queue of over 256 words, so its target is unknown unless it's bounded
  again.
- If `canrun targets` prints `unknown` for a model, its other targets on that model may be incomplete,
  and aren't marked.

## Printed paths
A path isn't always one that a real run can take, and it isn't marked if it's not. Two tests of one
input can give a path that contradicts itself. A path without `...` is one that a real run takes, unless
it depends on:
- arithmetic with an input
- two tests of one input, or a test of one against itself
- how an input steers a call that returns
- what such a call does when it takes over 500 blocks or has an unknown target
- which entry an index picks

## Time and memory
There's no limit on either. These figures are for a full 256 KB image with 2,500 routines, each with a
counted loop, on a slow machine.

| The image's main loop | 200 models | One model |
|-|-|-|
| Calls 400 routines in turn | 81 s, 480 MB | 24 s, 310 MB |
| Picks among 256 by an input and a `switch` | 94 s, 1.3 GB | 21 s, 460 MB |
| Picks among 256 by a call through a table | 101 s, 1.4 GB | 23 s, 540 MB |

Each `?` doubles what its line counts for, so a model with four costs as much as 16 without. With four on
each of the 200, the image that calls 400 routines takes 220 s and 1.6 GB.

Where it picks among 256, a counter in place of the input costs about the same. A jump in place of the
call takes about 2.4 times as long as the `switch` if a model is refused, and twice as long by a counter.

One counter beside a table adds little. With a timer and a table in the main loop that calls 400
routines, one model or 200 take about 1.1 times as long as with the table alone. So it is for other
kinds of counter, in RAM, in a register or in a helper.

Some images cost much more than their size suggests:
- A model is first analyzed by known bits alone, and again with lists if it needs them. So a plain
  function pointer can double the time.
- With lists, a counter that's tested or masked can take 280 rounds of its loop to settle, where known
  bits take 16. So can any counter, if a target depends on one that never wraps. After 20 rounds, just
  the loop itself and the helpers that still change something are run again. That saves less if most of
  the code does: with a masked counter in every routine, an image takes 4 times as long.
- Each pass of a loop costs as much as if it were written out, and it can take 256 to find that a loop
  isn't counted. A row of 21,000 loops of 256 passes or more takes 5 seconds and 2 GB. Loops around
  tangled recursion can take 40 seconds and 2.5 GB in a small image.
- While a model is refused, the analysis is run again whenever it finds that it misread a loop. A loop
  that jumps through a table can take a run for each entry, and one with several ways back to its start
  can take six more.
- A small image that's a tangle of branches, counters and jump tables can take minutes, even without
  recursion.
- A routine is analyzed for each pair of calls that leads to it. One that calls itself from 60 places
  takes 3 seconds and 250 MB, and from 250 places over 20 seconds and 1 GB.
- A path that depends on 2,000 saved inputs takes 12 seconds. Thousands of switches that each have
  thousands of possible cases take longer.
- Each path is printed in full, so thousands of uses at the end of long paths print hundreds of MB.

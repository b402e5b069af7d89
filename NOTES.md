# Notes

## Open questions
None.

## Rules that must always hold
1. If my model is approved, the firmware never reaches an instruction or a device that it lacks,
   whatever the inputs are, on any pass of any loop and through any target. That holds for every
   unit, whichever of the marked features it has.
2. A test that the checker can't understand is taken to go both ways.
3. Every model that I list gets exactly one verdict, however its units differ. Its verdict and its
   lists of targets are the same whichever other models I list, and in whatever order, even if their
   loops make more passes or fewer.
4. Every optional instruction in the image is listed, and each unguarded one comes with a path from
   reset.
5. An image of an impossible size, or a table with a mistyped line or mark, is refused, and never
   guessed at.
6. Unless one of my model's lists is `unknown`, every target that a real run on any of its units
   takes is listed.

The rest hold within the limits in LIMITS.md, which explains their terms.

7. A feature test still counts as a guard when its result is saved or passed to a helper.
8. A counted loop never costs my model an approval that it would get with the passes written out. It
   may try a pass again for any number of reasons, and hold a loop that only an input ends.
9. A jump or call through a register is followed to each of its targets on my model, and to no
   address that's only a mix of their bits. A target's bound is exact whatever else the image holds,
   and whether or not my model is approved. Targets that share code get what they'd get if they were
   called by name.
10. One counter that no target depends on makes the full-size image with a table take at most three
    times as long.

## Other rules
- If known bits approve a model and exact bounds don't, as when they show that a loop is counted and so
  put another over a limit, the approval stands. That model's lists then rest on known bits.
- A jump into a row of instructions is followed even to a target that's past the image's end, and is
  then unsafe.
- A model is followed on past an instruction that it lacks, so that one run reports all of its uses.
  So a path may pass one, where a real run would already have trapped.
- A verdict names the first address for each reason, on any of the model's units. Every other one is
  listed below the verdicts.
- Guards and uses are described for the listed models. A guard is the branch, jump or call that turns
  away the last model that lacks the feature, even if what it tests is another feature. A marked
  feature counts as one that a listed model has, and also as one that a listed model lacks.
- Guards and paths describe a loop as it's written, and not pass by pass. So a guard inside one is
  the last test on the way that a model without the feature reaches on any pass.
- A use that's called guarded or unreached has the words "unless an unknown target leads to it" if a
  model that could make that false reaches an unknown target.
- Each unguarded use, invalid word and unknown target gets one path, for the first model in the table
  that it affects. To see another model's, list that one first. On a model with marks, it's the path
  of the unit with none of the marked features, if the problem affects that unit. The order of the
  marks on the line makes no difference.
- In a path, a call that returns is one step. If it's through a register other than r0, it names the
  target that this path takes, as in `to 0x000c, returns`.
- `...` marks steps that are left out of a path, such as more passes of a loop. It also appears where
  the checker lost track of a value, and no real run may go that way.
- A branch whose target is the next address is shown as going `to` it, and not as taken or not taken.
- A model's name is any printable text without `:` or `#`, and its case matters. A name that's listed
  twice, an unknown feature or an empty table is refused. Names are the same if they differ only in
  invisible characters, in the kind or number of their spaces, or in how an accent is typed.
- Lines end with LF or CR LF. A table or source text whose lines are parted by anything else, such as
  CR alone, is refused.
- An image has no checksum. One that's cut at a whole word is analyzed as it stands, and is unsafe for
  each model that runs off its end.

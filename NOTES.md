# Notes

## Open questions
- SPEC.md says that the processors are invented, and gives no instruction set or file formats. So
  this project invents them. If the owner has others in mind, they have to replace these.
- The invented processor has no interrupts or DMA, and clears its RAM at reset. A saved test result
  can be trusted only because of that. Is it true of the hardware that the owner means?
- SPEC.md doesn't say what happens at a jump whose target can't be worked out. The model isn't
  approved, and gets a third verdict, `unknown`, since nothing was shown to be wrong either.
- Is it acceptable that a good model is refused in the cases that README.md lists? Some are ordinary
  code, such as clearing a buffer in a loop that counts down. SPEC.md allows it for a test that can't
  be understood. Following ranges, each pass of a loop or more chains would approve more, and be slower.
- Should a path be marked when no real run may take it? Two tests of one input can give one that
  contradicts itself, even where a real path exists. Finding that one would need a solver.
- Should the checker give up at some limit of time or memory? It has none, and README.md lists images
  that need a lot. A limit would have to be each model's own, to keep rule 4.

## Rules that must always hold
1. If my model is approved, the firmware never reaches an instruction or a device that it lacks,
   whatever the inputs are.
2. A test that the checker can't understand is taken to go both ways.
3. Every model that I list gets exactly one verdict.
4. My model's verdict is the same whichever other models I list, and in whatever order.
5. A feature test still counts as a guard when its result is saved or passed to a helper, within
   the limits that README.md lists.
6. Every optional instruction in the image is listed, and each unguarded one comes with a path from
   reset.
7. An image of an impossible size, or a mistyped table, is refused, and never guessed at.

## Other rules
- A model is followed on past an instruction that it lacks, so that one run reports all of its uses.
  So a path may pass one, where a real run would already have trapped.
- A verdict names the first address for each reason. Every other one is listed below the verdicts.
- Guards and uses are described for the listed models. A guard is the branch, jump or call that turns
  away the last model that lacks the feature, even if what it tests is another feature.
- A use that's called guarded or unreached has the words "unless an unknown target leads to it" if a
  model that could make that false reaches an unknown target.
- Each unguarded use, invalid word and unknown target gets one path, for the first model in the table
  that it affects. To see another model's, list that one first.
- In a path, a call that returns is one step. `...` marks steps that are left out, such as more passes
  of a loop. It also appears where the checker lost track of a value, and no real run may go that way.
- A branch whose target is the next address is shown as going `to` it, and not as taken or not taken.
- A path without `...` is one that a real run takes, unless it depends on arithmetic with an input, on
  two tests of one input or one against itself, on how an input steers a call that returns, or on what
  such a call does when it takes over 500 blocks or has an unknown target.
- A model's name is any printable text without `:` or `#`, and its case matters. A name that's listed
  twice, an unknown feature or an empty table is refused. Names are the same if they differ only in
  invisible characters, in the kind or number of their spaces, or in how an accent is typed.
- Lines end with LF or CR LF. A table or source text whose lines are parted by anything else, such as
  CR alone, is refused.
- An image has no checksum. One that's cut at a whole word is analyzed as it stands, and is unsafe for
  each model that runs off its end.

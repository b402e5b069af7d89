# Notes

## Open questions
- SPEC.md says that the processors are invented, and gives no instruction set or file formats. So
  this project invents them. If the owner has others in mind, they have to replace these.
- The invented processor has no interrupts or DMA, and clears its RAM at reset. A saved test result
  can be trusted only because of that. Is it true of the hardware that the owner means?
- SPEC.md doesn't say what happens at a jump whose target can't be worked out. The model isn't
  approved, and gets a third verdict, `unknown`, since nothing was shown to be wrong either.

## Rules that must always hold
1. If my model is approved, the firmware never reaches an instruction or a device that it lacks,
   whatever the inputs are.
2. A test that the checker can't understand is taken to go both ways.
3. Every model that I list gets exactly one verdict.
4. My model's verdict is the same whichever other models I list, and in whatever order.
5. A feature test still counts as a guard when its result is saved or passed to a helper.
6. Every optional instruction in the image is listed, and each unguarded one comes with a path from
   reset.
7. A damaged image or a mistyped table is refused, and never guessed at.

#!/usr/bin/env python3
"""Checks full-size images that repeat one piece of code, so that time mustn't grow as its square."""
import subprocess
import sys

from harness import prepare, run

SECONDS = 10  # The row of loops takes two, and the others less than one.

# Between them they have each way to change the flow. @ stands for the number of the repetition.
PIECES = [
    "switch r0, 65535",
    "set r1, 0; again@: add r1, r1, 1; blt r1, r2, again@",
    "has r1, div; switch r1, 65535; set r3, 1",
    "in r1, meter, 0; and r1, r1, 1; switch r1, 65535; set r3, 1",
    "jump over@; switch r1, 65535; over@: set r3, 1",
    "in r1, meter, 0; beq r1, r0, over@; set r3, @; over@: store r3, 7",
    "has r1, div; beq r1, r0, over@; div r3, r3, 2; over@: store r1, @",
    "has r1, div; jump r1+next@; next@: set r3, 1; set r3, 2",
    "in r1, meter, 0; and r1, r1, 1; jump r1+next@; next@: set r3, 1; set r3, 2",
    "in r1, meter, 0; and r1, r1, 1; call r1+pair@; jump over@; pair@: ret; ret; over@: set r3, 1",
    "call idle",
    "call next@; ret; next@: set r3, 1",
    "in r1, meter, 0; store r1, r1+@; load r3, r1",
    "mul r1, r1, 2",
]


def is_quick(piece):
    repetitions = 65_500 // len(piece.split(";"))
    lines = ["set r2, 90"] + [piece.replace("@", str(n)) for n in range(repetitions)]
    lines += ["mul r1, r1, 2", "idle: ret"]
    prepare(";".join(lines), {"small": [], "big": ["mul", "div"]})
    try:
        report = run("check", 1, SECONDS)
    except subprocess.TimeoutExpired:
        return False
    assert report.verdicts() == [("small", "unsafe"), ("big", "safe")], piece
    assert report.output.endswith("<- here\n"), piece
    return True


slow = [piece for piece in PIECES if not is_quick(piece)]
if slow:
    sys.exit(f"these took over {SECONDS} s: {slow}")

#!/usr/bin/env python3
"""Checks that picking among 256 routines by a table costs about as much as by a switch."""
from harness import prepare, run

TASKS = range(256)

INDEXES = {
    "an input": "in r1, serial, 0; and r1, r1, 255",
    "a counter that wraps": "load r1, 7; add r1, r1, 1; and r1, r1, 255; store r1, 7",
    "a counter that runs on": "load r1, 7; add r1, r1, 1; store r1, 7; and r1, r1, 255",
}
SWITCH = ("switch r1, 255;" + "".join(f"jump case{n};" for n in TASKS)
          + "".join(f"case{n}: call task{n}; jump met;" for n in TASKS) + "met: jump main")
TABLE = "rom r2, r1+table; call r2; jump main; table:;" + ";".join(f"word task{n}" for n in TASKS)

# Each routine counts its own runs, which mustn't take a pass of the main loop for each number.
ROUTINES = "".join(
    f"task{n}: load r4, {0x1000 + n}; add r4, r4, 1; store r4, {0x1000 + n}; {'call work;' * 10}"
    f"load r1, 0x100; beq r1, r0, lacks{n}; mul r2, r2, 3; lacks{n}: ret;" for n in TASKS
) + "work: set r5, 8; fill: store r4, r5+0x100; sub r5, r5, 1; bne r5, r0, fill; ret"


def seconds_to_approve(index, pick):
    source = f"has r1, mul; store r1, 0x100; main: {index}; {pick}; {ROUTINES}"
    prepare(source, {"small": [], "big": ["mul"]})
    return run("check", 0).seconds


for name, index in INDEXES.items():
    by_switch, by_table = seconds_to_approve(index, SWITCH), seconds_to_approve(index, TABLE)
    print(f"{name}: {by_switch:.1f} s by a switch, and {by_table:.1f} s by a table", flush=True)
    assert by_table < 3 * by_switch

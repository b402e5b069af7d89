#!/usr/bin/env python3
"""Checks that a counter which no target depends on costs little beside a table."""
import sys

from large_firmware import TABLE, TIMER, check

MODELS = 8
SHRINK = 16  # slow/largest.py has the full number of routines.


def saved(step, address=0x900):
    return f"load r1, {address}; {step}; store r1, {address}"


def wrap(register, limit, name="keep"):
    return (f"add {register}, {register}, 1; set r2, {limit}; bne {register}, r2, {name};"
            f"set {register}, 0; {name}:")


# Each has code for the main loop, and its helpers.
COUNTERS = {
    "a timer": (TIMER, ""),
    "one that counts down": (saved("bne r1, r0, keep; set r1, 200; keep: sub r1, r1, 1"), ""),
    "a masked one with a step of 3": (saved("add r1, r1, 3; and r1, r1, 1023"), ""),
    "the index of a ring buffer": (saved("add r1, r1, 1; and r1, r1, 255; store r9, r1+0xa00"), ""),
    "one in a register that calls restore": (wrap("r9", 1000), ""),
    "one in a register that they don't": (wrap("r7", 1000), ""),
    "one that's two helpers deep": ("call poll", f"poll: call tick; ret; tick: {TIMER}; ret"),
    "a clock whose seconds carry into minutes": (
        f"{saved(wrap('r1', 200))}; bne r1, r0, same; {saved(wrap('r1', 60, 'hour'), 0x901)}; same:", ""),
    "a timer beside a counter that picks a target": (
        f"{TIMER}; {saved(wrap('r1', 2, 'pick'), 0x901)}; call r1+row", ""),
}

alone = check(MODELS, TABLE, shrink=SHRINK)
slow = []
for name, (code, helpers) in COUNTERS.items():
    beside = check(MODELS, f"{code}; {TABLE}", helpers, shrink=SHRINK)
    print(f"{name}: {beside:.1f} s, against {alone:.1f} s with the table alone", flush=True)
    if beside > 3 * alone:
        slow.append(name)
if slow:
    sys.exit(f"these took over three times as long: {slow}")

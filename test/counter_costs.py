#!/usr/bin/env python3
"""Checks that a counter which no target depends on costs little beside a table."""
from large_firmware import TABLE, TIMER, check

MODELS = 8
SHRINK = 16  # slow/largest.py has the full number of routines.

alone = check(MODELS, TABLE, shrink=SHRINK)
beside = check(MODELS, f"{TIMER}; {TABLE}", shrink=SHRINK)
print(f"{alone:.1f} s with the table alone, and {beside:.1f} s with a timer")
assert beside <= 3 * alone

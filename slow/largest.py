#!/usr/bin/env python3
"""Checks a full 65,536-word image against 200 models, and then with a timer beside a table."""
import os
import sys

sys.path.append(os.path.join(os.path.dirname(__file__), "..", "test"))
from large_firmware import TABLE, TIMER, check

print(f"checked in {check(200):.1f} s", flush=True)
for models in [1, 200]:
    alone, beside = check(models, TABLE), check(models, f"{TIMER}; {TABLE}")
    print(f"{models} listed: {alone:.1f} s with a table, and {beside:.1f} s with a timer too", flush=True)
    assert beside <= 3 * alone

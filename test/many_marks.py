#!/usr/bin/env python3
"""Checks a full-size image against a model for each way to mark four features: 29,120 variants."""
import itertools

from harness import FEATURES, FULL_SIZE, USES, prepare, run

SECONDS = 60

# Each use has its own test, but for the last, which is behind a test of mul.
lines = []
for feature, use in zip(FEATURES, USES):
    lines += [f"has r1, {feature}", f"beq r1, r0, no_{feature}", use, f"no_{feature}: set r3, 1"]
lines += ["has r1, mul", "jump r1+last"]
lines += ["word 0"] * (FULL_SIZE - 3 - len(lines)) + ["last: halt", "div r3, r3, 5", "halt"]

models = {f"m{n}": [f"{feature}?" for feature in marked]
          for n, marked in enumerate(itertools.combinations(FEATURES, 4))}
assert prepare(";".join(lines), models) == FULL_SIZE

with_mul = ", ".join(name for name, marked in models.items() if "mul?" in marked)
without_mul = ", ".join(name for name, marked in models.items() if "mul?" not in marked)

report = run("check", 1, SECONDS)
assert report.verdicts() == [
    (name, "unsafe" if "mul?" in marked else "safe") for name, marked in models.items()]
_, uses, problem = report.sections()
assert ["guarded by" in use for use in uses] == [True] * 16 + [False]
assert problem[0] == f"  Affects {with_mul}"

assert run("targets", 0, SECONDS).output.splitlines()[1:] == [
    f"  {with_mul}: 0xfffd 0xfffe", f"  {without_mul}: 0xfffd"]

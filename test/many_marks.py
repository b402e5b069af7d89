#!/usr/bin/env python3
"""Checks a full-size image against a model for each way to mark four features: 29,120 variants."""
import itertools
import os
import subprocess

PROGRAM = os.environ["PROGRAM"]
SECONDS = 60
FEATURES = ("mul div sat minmax rot crc battery solar generator relay fan display can rs485 wifi "
            "clock").split()
USES = [f"{name} r3, r3, 5" for name in "mul div sadd min rol crc".split()]
USES += [f"out r3, {device}, 0" for device in FEATURES[6:]]

# Each use has its own test, but for the last, which is behind a test of mul.
lines = []
for feature, use in zip(FEATURES, USES):
    lines += [f"has r1, {feature}", f"beq r1, r0, no_{feature}", use, f"no_{feature}: set r3, 1"]
lines += ["has r1, mul", "jump r1+last"]
lines += ["word 0"] * (65_533 - len(lines)) + ["last: halt", "div r3, r3, 5", "halt"]

fleet = list(itertools.combinations(FEATURES, 4))
with open("source", "w") as file:
    file.write("\n".join(lines))
with open("models", "w") as file:
    file.writelines(f"m{n}: {'? '.join(marked)}?\n" for n, marked in enumerate(fleet))
with open("image", "wb") as file:
    subprocess.run([PROGRAM, "assemble", "source"], stdout=file, check=True)
assert os.path.getsize("image") == 4 * 65_536


def run(command, exit_code):
    result = subprocess.run([PROGRAM, command, "image", "models"],
                            capture_output=True, text=True, timeout=SECONDS)
    assert result.returncode == exit_code, result.stderr
    return result.stdout


with_mul = ", ".join(f"m{n}" for n, marked in enumerate(fleet) if "mul" in marked)
without_mul = ", ".join(f"m{n}" for n, marked in enumerate(fleet) if "mul" not in marked)

verdicts, uses, problem = [part.splitlines()[1:] for part in run("check", 1).split("\n\n")]
assert [line.split()[:2] for line in verdicts] == [
    [f"m{n}", "unsafe" if "mul" in marked else "safe"] for n, marked in enumerate(fleet)]
assert ["guarded by" in use for use in uses] == [True] * 16 + [False]
assert problem[0] == f"  Affects {with_mul}"

assert run("targets", 0).splitlines()[1:] == [
    f"  {with_mul}: 0xfffd 0xfffe", f"  {without_mul}: 0xfffd"]

#!/usr/bin/env python3
"""Checks a full 65,536-word image against 200 models, with one planted mistake."""
import os
import random
import subprocess
import time

PROGRAM = os.environ["PROGRAM"]
FEATURES = ("mul div sat minmax rot crc battery solar generator relay fan display can rs485 wifi "
            "clock").split()
USES = [f"{name} r3, r3, 5" for name in "mul div sadd min rol crc".split()]
USES += [f"out r3, {device}, 0" for device in FEATURES[6:]]
LAYERS = [400, 400, 400, 400, 400, 500]  # Each routine calls two of the next layer's.
rng = random.Random(1)


def feature_test(bit):
    """Leaves r1 nonzero if the model has the feature."""
    return rng.choice([
        [f"has r1, {FEATURES[bit]}"],
        [f"load r1, {bit}"],
        [f"set r1, {1 << bit}", "call test_bits"],
    ])


def routine(layer, number):
    name = f"routine_{layer}_{number}"
    counter = 0x1000 + rng.randrange(2000)
    buffer = 0x4000 + 16 * rng.randrange(200)
    lines = [f"{name}: sub r15, r15, 1", "in r3, meter, 0", "store r3, r15",
             f"load r4, {counter}", "add r4, r4, 1", f"store r4, {counter}",
             "set r5, 0", "set r6, 16",
             f"{name}_fill: store r3, r5+{buffer}", "add r5, r5, 1", f"blt r5, r6, {name}_fill"]
    for part in range(2):
        bit = rng.randrange(16)
        lines += feature_test(bit) + [f"beq r1, r0, {name}_lacks{part}", USES[bit]]
        lines += [f"{name}_lacks{part}: load r3, r15"]
        if layer + 1 < len(LAYERS):
            callee = f"routine_{layer + 1}_{rng.randrange(LAYERS[layer + 1])}"
            lines += [f"beq r3, r0, {name}_skip{part}", f"call {callee}",
                      f"{name}_skip{part}: out r3, bridge, 0"]
    return lines + ["ret"]


lines = []
for bit, feature in enumerate(FEATURES):
    lines += [f"has r1, {feature}", f"store r1, {bit}"]
lines += ["loop: out r0, watchdog, 0"] + [f"call routine_0_{n}" for n in range(LAYERS[0])]
lines += ["load r1, 0", "beq r1, r0, loop", "jump mistake"]
lines += ["test_bits: features r2", "and r1, r1, r2", "ret"]
for layer, count in enumerate(LAYERS):
    for number in range(count):
        lines += routine(layer, number)
lines += ["word 0"] * (65_534 - len(lines)) + ["mistake: div r3, r3, 5", "jump loop"]

fleet = [[feature for feature in FEATURES if rng.random() < 0.5] for _ in range(200)]
with open("source", "w") as file:
    file.write("\n".join(lines))
with open("models", "w") as file:
    file.writelines(f"m{n}: {' '.join(features)}\n" for n, features in enumerate(fleet))
with open("image", "wb") as file:
    subprocess.run([PROGRAM, "assemble", "source"], stdout=file, check=True)
assert os.path.getsize("image") == 4 * 65_536

start = time.monotonic()
result = subprocess.run([PROGRAM, "check", "image", "models"], capture_output=True, text=True)
print(f"checked in {time.monotonic() - start:.1f} s")

assert result.returncode == 1, result.stderr
verdicts = [line.split()[:2] for line in result.stdout.split("\n\n")[0].splitlines()[1:]]
assert verdicts == [[f"m{n}", "unsafe" if "mul" in has and "div" not in has else "safe"]
                    for n, has in enumerate(fleet)]
uses = result.stdout.split("\n\n")[1].splitlines()[1:]
assert len(uses) == 2 * sum(LAYERS) + 1
assert [use.split()[0] for use in uses if use.endswith("UNGUARDED")] == ["0xfffe"]

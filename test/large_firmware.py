"""The firmware that README.md times: six layers of routines, with one planted mistake."""
import os
import random
import resource
import subprocess

PROGRAM = os.environ["PROGRAM"]
FEATURES = ("mul div sat minmax rot crc battery solar generator relay fan display can rs485 wifi "
            "clock").split()
USES = [f"{name} r3, r3, 5" for name in "mul div sadd min rol crc".split()]
USES += [f"out r3, {device}, 0" for device in FEATURES[6:]]
LAYERS = [400, 400, 400, 400, 400, 500]  # Each routine calls two of the next layer's.

TABLE = "in r1, serial, 0; and r1, r1, 1; call r1+row"
TIMER = ("load r1, 0x900; add r1, r1, 1; set r2, 1000; blt r1, r2, keep; set r1, 0;"
         "keep: store r1, 0x900")


def feature_test(rng, bit):
    """Leaves r1 nonzero if the model has the feature."""
    return rng.choice([
        [f"has r1, {FEATURES[bit]}"],
        [f"load r1, {bit}"],
        [f"set r1, {1 << bit}", "call test_bits"],
    ])


def routine(rng, layers, layer, number):
    name = f"routine_{layer}_{number}"
    counter = 0x1000 + rng.randrange(5 * layers[0])
    buffer = 0x4000 + 16 * rng.randrange(200)
    lines = [f"{name}: sub r15, r15, 1", "in r3, meter, 0", "store r3, r15",
             f"load r4, {counter}", "add r4, r4, 1", f"store r4, {counter}",
             "set r5, 0", "set r6, 16",
             f"{name}_fill: store r3, r5+{buffer}", "add r5, r5, 1", f"blt r5, r6, {name}_fill"]
    for part in range(2):
        bit = rng.randrange(16)
        lines += feature_test(rng, bit) + [f"beq r1, r0, {name}_lacks{part}", USES[bit]]
        lines += [f"{name}_lacks{part}: load r3, r15"]
        if layer + 1 < len(layers):
            callee = f"routine_{layer + 1}_{rng.randrange(layers[layer + 1])}"
            lines += [f"beq r3, r0, {name}_skip{part}", f"call {callee}",
                      f"{name}_skip{part}: out r3, bridge, 0"]
    return lines + ["ret"]


def check(model_count, main_loop="", helpers="", shrink=1):
    """Checks the image with more code, in which ; parts the lines, and returns the seconds taken."""
    rng = random.Random(1)
    layers = [count // shrink for count in LAYERS]
    lines = []
    for bit, feature in enumerate(FEATURES):
        lines += [f"has r1, {feature}", f"store r1, {bit}"]
    lines += ["loop: out r0, watchdog, 0"] + [line for line in main_loop.split(";") if line]
    lines += [f"call routine_0_{n}" for n in range(layers[0])]
    lines += ["load r1, 0", "beq r1, r0, loop", "jump mistake"]
    lines += ["test_bits: features r2", "and r1, r1, r2", "ret", "row: ret", "ret"]
    lines += [line for line in helpers.split(";") if line]
    for layer, count in enumerate(layers):
        for number in range(count):
            lines += routine(rng, layers, layer, number)
    words = sum(not line.endswith(":") for line in lines)
    lines += ["word 0"] * (65_534 - words) + ["mistake: div r3, r3, 5", "jump loop"]

    fleet = [[feature for feature in FEATURES if rng.random() < 0.5] for _ in range(model_count)]
    with open("source", "w") as file:
        file.write("\n".join(lines))
    with open("models", "w") as file:
        file.writelines(f"m{n}: {' '.join(features)}\n" for n, features in enumerate(fleet))
    with open("image", "wb") as file:
        subprocess.run([PROGRAM, "assemble", "source"], stdout=file, check=True)
    assert os.path.getsize("image") == 4 * 65_536

    before = resource.getrusage(resource.RUSAGE_CHILDREN).ru_utime
    result = subprocess.run([PROGRAM, "check", "image", "models"], capture_output=True, text=True)
    seconds = resource.getrusage(resource.RUSAGE_CHILDREN).ru_utime - before

    wanted = ["unsafe" if "mul" in has and "div" not in has else "safe" for has in fleet]
    assert result.returncode == int("unsafe" in wanted), result.stderr
    verdicts = [line.split()[:2] for line in result.stdout.split("\n\n")[0].splitlines()[1:]]
    assert verdicts == [[f"m{n}", verdict] for n, verdict in enumerate(wanted)]
    uses = result.stdout.split("\n\n")[1].splitlines()[1:]
    assert len(uses) == 2 * sum(layers) + 1
    unguarded = [use.split()[0] for use in uses if use.endswith("UNGUARDED")]
    assert unguarded == ["0xfffe"] * ("unsafe" in wanted)
    return seconds

"""The firmware that LIMITS.md times: six layers of routines, with one planted mistake."""
import random

from harness import FEATURES, FULL_SIZE, USES, prepare, run

LAYERS = [400, 400, 400, 400, 400, 500]  # Each routine calls two of the next layer's.

TABLE = "in r1, serial, 0; and r1, r1, 1; call r1+row"
TIMER = ("load r1, 0x900; add r1, r1, 1; set r2, 1000; blt r1, r2, keep; set r1, 0;"
         "keep: store r1, 0x900")


def feature_test(rng, bit):
    """Leaves r1 nonzero if the model has the feature."""
    return rng.choice([
        [f"has r1, {FEATURES[bit]}"],
        [f"load r1, {bit}"],
        [f"set r1, {1 << bit}", "call test_bits"],
    ])


def routine(rng, layers, layer, number):
    name = f"routine_{layer}_{number}"
    counter = 0x1000 + rng.randrange(5 * layers[0])
    buffer = 0x4000 + 16 * rng.randrange(200)
    lines = [f"{name}: sub r15, r15, 1", "in r3, meter, 0", "store r3, r15",
             f"load r4, {counter}", "add r4, r4, 1", f"store r4, {counter}",
             "set r5, 0", "set r6, 16",
             f"{name}_fill: store r3, r5+{buffer}", "add r5, r5, 1", f"blt r5, r6, {name}_fill"]
    for part in range(2):
        bit = rng.randrange(16)
        lines += feature_test(rng, bit) + [f"beq r1, r0, {name}_lacks{part}", USES[bit]]
        lines += [f"{name}_lacks{part}: load r3, r15"]
        if layer + 1 < len(layers):
            callee = f"routine_{layer + 1}_{rng.randrange(layers[layer + 1])}"
            lines += [f"beq r3, r0, {name}_skip{part}", f"call {callee}",
                      f"{name}_skip{part}: out r3, bridge, 0"]
    return lines + ["ret"]


def check(model_count, main_loop="", helpers="", shrink=1):
    """Checks the image with more code, in which ; parts the lines, and returns the seconds taken."""
    rng = random.Random(1)
    layers = [count // shrink for count in LAYERS]
    lines = []
    for bit, feature in enumerate(FEATURES):
        lines += [f"has r1, {feature}", f"store r1, {bit}"]
    lines += ["loop: out r0, watchdog, 0"] + [line for line in main_loop.split(";") if line]
    lines += [f"call routine_0_{n}" for n in range(layers[0])]
    lines += ["load r1, 0", "beq r1, r0, loop", "jump mistake"]
    lines += ["test_bits: features r2", "and r1, r1, r2", "ret", "row: ret", "ret"]
    lines += [line for line in helpers.split(";") if line]
    for layer, count in enumerate(layers):
        for number in range(count):
            lines += routine(rng, layers, layer, number)
    words = sum(not line.endswith(":") for line in lines)
    lines += ["word 0"] * (FULL_SIZE - 2 - words) + ["mistake: div r3, r3, 5", "jump loop"]

    models = {f"m{n}": [feature for feature in FEATURES if rng.random() < 0.5]
              for n in range(model_count)}
    assert prepare(";".join(lines), models) == FULL_SIZE

    wanted = {name: "unsafe" if "mul" in has and "div" not in has else "safe"
              for name, has in models.items()}
    is_refused = "unsafe" in wanted.values()
    report = run("check", int(is_refused))
    assert report.verdicts() == list(wanted.items())
    uses = report.sections()[1]
    assert len(uses) == 2 * sum(layers) + 1
    unguarded = [use.split()[0] for use in uses if use.endswith("UNGUARDED")]
    assert unguarded == ["0xfffe"] * is_refused
    return report.seconds

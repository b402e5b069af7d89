#!/usr/bin/env python3
"""Checks that costly loops are still followed if they're counted, and given up on if they aren't."""
from harness import prepare, run

SECONDS = 15  # Each takes two at most.


def loop(name, register, passes, body):
    return (f"set r{register}, {passes}; {name}:; {body}; sub r{register}, r{register}, 1;"
            f"bne r{register}, r0, {name}")


def fill(passes, body=""):
    """Leaves the saved result alone, but only if its passes are kept apart."""
    return loop("fill", 15, passes, f"store r15, r15+0x100; {body}")


def nest(depth, passes):
    return loop(f"nest{depth}", 8 + depth, passes, nest(depth - 1, passes)) if depth else ""


def nest_by_calls(depth, passes):
    return ";".join(f"level{n}: {loop(f'again{n}', 8, passes, f'call level{n + 1}')}; ret"
                    for n in range(depth)) + f"; level{depth}: ret"


def packet(name, register, body=""):
    """A loop of up to 255 passes, which only an input ends."""
    length, count = f"r{register}", f"r{register + 1}"
    return (f"in {length}, serial, 0; shr {length}, {length}, 8; set {count}, 0; {name}:; {body};"
            f"add {count}, {count}, 1; blt {count}, {length}, {name}")


def helper(blocks):
    return "large:;" + "call small;" * (blocks // 100) + "ret; small:;" + "call idle;" * 50 + "idle: ret"


USE = "load r1, 0x100; beq r1, r0, lacks; mul r2, r2, 3; lacks:"
TICK = "load r1, 7; add r1, r1, 1; store r1, 7"
PROGRAMS = {
    "a counted loop with a large body": f"{fill(256, 'call large')}; {USE} halt; {helper(2000)}",
    "an endless loop with a larger one":
        f"main: {fill(8)}; call large; {USE} {TICK}; jump main; {helper(100_000)}",
    "a long loop with a larger one":
        f"{loop('main', 8, 1000, f'{fill(8)}; call large; {USE}')}; halt; {helper(100_000)}",
    "a main loop that counts each kind of command":
        f"main: {fill(8)}; {USE} in r1, serial, 0; switch r1, 199;"
        + "".join(f"jump case{n};" for n in range(200))
        + "".join(f"case{n}: {TICK.replace('7', str(n))}; jump main;" for n in range(200)),
    "nested long loops": f"{fill(256, nest(5, 1000))}; {USE} halt",
    "nested counted loops": f"{nest(5, 200)}; {fill(8)}; {USE} halt",
    "a counted loop around one that an input ends": f"{fill(256, packet('byte', 8))}; {USE} halt",
    "a counted loop around two that inputs end":
        f"{fill(256, packet('field', 8, packet('byte', 10)))}; {USE} halt",
    "a loop of packets, beside nested counted loops that an input may end sooner":
        f"{fill(256, packet('byte', 8))}; {USE}"
        + nest(5, 200).replace("; sub", "; in r1, timer, 0; beq r1, r0, end; sub") + "; end: halt",
    "loops nested by calls": f"call level0; {fill(8)}; {USE} halt; {nest_by_calls(8, 16)}",
    "recursion from a loop": f"call down; {fill(8)}; {USE} halt; down: in r1, meter, 0;"
                             f"beq r1, r0, up; {loop('again', 8, 200, 'call down;' * 10)}; up: ret",
}

for name, code in PROGRAMS.items():
    print(name, flush=True)
    prepare(f"has r1, mul; store r1, 0x100; {code}", {"small": [], "big": ["mul"]})
    run("check", 0, SECONDS)

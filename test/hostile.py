#!/usr/bin/env python3
"""Checks that small hostile modules end in seconds and within 2 GB."""
import random
import re
import sys

sys.dont_write_bytecode = True
from harness import FLOODED, PAYMENT_TABLE, UNCHECKED, VIOLATED, assemble, check, quick, write_module
from shapes import STEPS


def expect_refused(title, lines, expected, *options):
    write_module(lines)
    return check(title, expected, quick(memory=2_000_000_000), *options, table=PAYMENT_TABLE, module=assemble())


def shifting_flags(padding):
    """A helper calls itself with another flag each time, so it has a billion variants."""
    def numbers(first):
        return ", ".join(f"n{slot}" for slot in range(first, 30))

    call = f"f({numbers(1)}, n40)"
    yield f"export e()\nf({numbers(0)})\nreturn\nfunction f({numbers(0)})"
    yield f"n40 = load n40\nif n40 goto a\n{call}\na:\n{call}"
    yield from (f"if n{slot} goto b{slot}\nb{slot}:\nn50 = 1" for slot in range(30))
    yield "return"
    yield from ["fail"] * padding


def many_origins(bits, calls):
    """Each of many handles is in its own set of registers, and is lent to `f` by every call."""
    yield "export pay()"
    for origin in range(2 ** bits):
        yield f"n0 = load n0\nif n0 goto a{origin}\nh0 = open()"
        yield from (f"h{bit + 1} = h0" for bit in range(bits) if origin >> bit & 1)
        yield f"goto work\na{origin}:"
    yield "return\nwork:"
    yield from ["f(h0)"] * calls
    yield from (f"if h{bit + 1} goto end" for bit in range(bits))
    yield "end:\nabandon(h0)\nreturn"


def misusing(steps):
    """It returns at once, or else takes the steps in any order, for ever."""
    yield "function f(h0)\nn0 = load n0\nif n0 goto top\nreturn\ntop:"
    for step in steps:
        result = "n1 = " if step == "amount" else ""
        yield f"n0 = load n0\nif n0 goto {step}\n{result}{step}(h0) catch top\n{step}:"
    yield "goto top"


def leaking():
    """It returns at once, or else fails in any of the states that a request goes through."""
    yield "function f(h0)\nn0 = load n0\nif n0 goto on\nreturn\non:"
    for step in ["validate", "screen", "authorize", "hold", "release", "capture"]:
        yield f"n0 = load n0\nif n0 goto out\n{step}(h0)"
    yield "out:\nfail"


def storing():
    yield "function f(h0)\nn0 = load n0\nunless n0 goto out\nstore n0, h0\nout:\nreturn"


def flagged_origins(count, calls):
    """Only what's known tells the handles apart, so their leaks share a few warnings."""
    yield "export pay()"
    for origin in range(count):
        yield f"n0 = load n0\nif n0 goto a{origin}\nh0 = open()\nn1 = {origin}\ngoto work\na{origin}:"
    yield "return\nwork:"
    yield from ["f(h0)"] * calls
    yield "n0 = n1 < n2\nif n0 goto end\nend:\nabandon(h0)\nreturn"


def check_floods(rng):
    """However the warnings multiply, a report holds 100,000 of them, and says that there are more."""
    for title, helper, expected in [
        ("misused", list(misusing(rng.sample(STEPS, 4))), VIOLATED),
        ("leaked", list(leaking()), VIOLATED),
        ("stored", list(storing()), UNCHECKED),
    ]:
        for options in [[], ["--flags"]]:
            bits = rng.randrange(7, 12)
            calls = rng.randrange(3_000_000, 6_000_000) >> bits
            heading = f"{2 ** bits} handles that are {title} by {calls} calls"
            answer = expect_refused(heading, [*helper, *many_origins(bits, calls)], expected, "--steps", "8", *options)
            counts = re.search("([0-9,]+) violations?, ([0-9,]+) unchecked, and more not shown", answer.last_line)
            assert counts and sum(int(count.replace(",", "")) for count in counts.groups()) == 100_000, answer


for bits, calls in [(8, 500), (10, 2000)]:
    lines = [*misusing([*STEPS, "amount"]), *many_origins(bits, calls)]
    expect_refused(f"{2 ** bits} handles that are misused by {calls} calls", lines, FLOODED)

expect_refused("a recursion that shifts its flags", shifting_flags(0), UNCHECKED, "--flags")
expect_refused("the same with dead code", shifting_flags(500_000), UNCHECKED, "--flags")
expect_refused("leaks that share warnings", [*leaking(), *flagged_origins(1000, 3000)], VIOLATED, "--flags", "--steps", "8")
check_floods(random.Random(1))

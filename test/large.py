#!/usr/bin/env python3
"""Runs the built program on large and hostile modules, and checks each verdict and its time."""
import os
import random
import resource
import subprocess
import sys
import time

sys.dont_write_bytecode = True
import payments

EXAMPLES = os.path.join(os.path.dirname(os.path.abspath(__file__)), "../examples")
PROGRAM = os.environ["PROGRAM"]
MAX_SECONDS = 30  # Each takes a few at most, but the machine may be slow or busy.
PASSED = "passed: every handle follows the protocol"
IMPORTS = """import open() -> handle
import validate(h0)
import amount(h0) -> number
import finish(h0)
import abandon(h0)
import charge(n0)
"""


def plugins(planted_bugs):
    """A million instructions: 25,000 exports, over 25 layers of helpers that call one another."""
    rng = random.Random(1)
    width, layers, exports = 1000, 25, 25_000
    for layer in range(layers):
        for index in range(width):
            yield f"function step{layer}_{index}(h0, n0)\nh1 = h0\nn1 = amount(h1)"
            for call in range(4):
                yield f"n2 = n0 < n1\nif n2 goto skip{call}\nn1 = n1 + n0"
                if layer + 1 < layers:
                    yield f"step{layer + 1}_{rng.randrange(width)}(h{call % 2}, n1)"
                else:
                    yield "charge(n1)"
                yield f"skip{call}:"
            yield "n0 = 0\nreturn"
    yield "function drop(h0)\nunless h0 goto done\nabandon(h0)\ndone:\nreturn"
    for index in range(exports):
        yield f"export pay{index}(n0)\nh0 = open()\nif n0 goto alone\nh1 = open()\nalone:"
        yield f"step0_{rng.randrange(width)}(h0, n0) catch undo\nvalidate(h0) catch undo"
        yield "n1 = 100\nn2 = n0 * n1\nn3 = n2 - n0\nn4 = n3 == n1\nh2 = h0"
        yield f"step0_{rng.randrange(width)}(h2, n0) catch undo\ncharge(n0) catch undo"
        yield "finish(h2)\ndrop(h1)\nn0 = 1\nreturn\nundo:\ndrop(h0)"
        yield "drop(h0)\ndrop(h1)\nfail" if index < planted_bugs else "drop(h1)\nfail"


def deep_calls(bottom, depth=100_000):
    """Many callers share one very deep chain of helpers, with a violation at the bottom."""
    for index in range(1000):
        yield f"export pay{index}()\nh0 = open()\nf0(h0)\nreturn"
    for level in range(depth):
        yield f"function f{level}(h0)\nf{level + 1}(h0)\nreturn"
    yield f"function f{depth}(h0)\n{bottom}\nreturn"


def recursion(way_out="if n0 goto out", count=100_000):
    """All the helpers call one another."""
    rng = random.Random(2)
    yield "export pay(n0)\nh0 = open()\nf0(h0, n0) catch undo\nundo:\nabandon(h0)\nreturn"
    for index in range(count):
        yield f"function f{index}(h0, n0)\n{way_out}\nf{(index + 1) % count}(h0, n0)"
        yield f"f{rng.randrange(count)}(h0, n0)\ncharge(n0)\nout:\nreturn"


def backward_jumps(first="abandon(h0)", count=1_000_000):
    """One function, which runs from its last instruction to its first."""
    yield f"export pay()\nh0 = open()\nstart:\ngoto L{count}\nL0:\n{first}\nreturn"
    for index in range(count):
        yield f"L{index + 1}:\ngoto L{index}"


def many_leaks(count=100_000):
    """Every call leaks the handle if it fails, so the whole paths would have 5 billion steps."""
    yield "export pay(n0)\nh0 = open()"
    yield from ["charge(n0)"] * count
    yield "abandon(h0)\nreturn"


def many_halts(count=100_000):
    """Every call may never come back."""
    yield "function require(n0)\nif n0 goto on\nhalt:\ngoto halt\non:\nreturn"
    yield "export pay(n0)\nh0 = open()"
    yield from ["require(n0)"] * count
    yield "abandon(h0)\nreturn"


def nested_loops(count=100_000):
    """The only way out of each loop leads into the one around it."""
    yield f"export pay(n0)\nh0 = open()\ngoto L{count}\nL0:\nabandon(h0)\nreturn"
    for index in range(count):
        yield f"L{index + 1}:\nif n0 goto L{index}\ngoto L{min(index + 2, count)}"


def scattered_copies():
    """A handle may be in any of 2^60 sets of registers, which are all passed to a helper."""
    registers = ", ".join(f"h{slot}" for slot in range(61))
    yield "export pay(n0)\nh0 = open()"
    for slot in range(1, 61):
        yield f"if n0 goto skip{slot}\nh{slot} = h0\nskip{slot}:\nidle({registers})"
    yield f"abandon(h0)\nreturn\nfunction idle({registers})\nreturn"


def run(arguments, output):
    """Returns the exit code."""
    start = time.monotonic()
    with open(output, "wb") as out:
        code = subprocess.run([PROGRAM, *arguments], stdout=out, timeout=MAX_SECONDS).returncode
    print(f"{time.monotonic() - start:5.2f} s  {' '.join(word for word in arguments if '/' not in word)}")
    return code


def expect_verdict(module, expected_code, expected_line, table="request.table", options=()):
    code = run(["check", os.path.join(EXAMPLES, table), module, *options], "report")
    with open("report") as report:
        last_line = report.read().splitlines()[-1]
    assert (code, last_line) == (expected_code, expected_line), (module, code, last_line)


def check_payments(module, max_memory, options=()):
    """Ten million instructions, in both forms. Each planted bug has exactly one warning."""
    with open("payments", "w") as listing:
        module.write(listing)
    unchecked = module.planted["unchecked"]
    verdict = f"failed: {sum(module.planted.values()) - unchecked:,} violations, {unchecked:,} unchecked"
    expect_verdict("payments", 1, verdict, "payment.table", options)

    # No earlier run takes as much as the limit. A search of the whole module takes over 4 GB.
    peak = resource.getrusage(resource.RUSAGE_CHILDREN).ru_maxrss * (1 if sys.platform == "darwin" else 1024)
    assert peak < max_memory, f"checking took {peak >> 20} MB, so the screen seems to have given up"

    assert run(["assemble", "payments"], "payments.bin") == 0
    expect_verdict("payments.bin", 1, verdict, "payment.table", options)


# With --flags, these two test a number that never changes, and so may go on forever.
ENDLESS = ["recursion", "nested_loops"]

if __name__ == "__main__":
    check_payments(payments.Module(270_000), 500 << 20)
    for name, lines, code, last_line in [
        ("plugins", plugins(0), 0, PASSED),
        ("planted_bugs", plugins(500), 1, "failed: 500 violations, 0 unchecked"),
        ("deep_calls", deep_calls("finish(h0)"), 1, "failed: 1,000 violations, 0 unchecked"),
        ("deep_trap", deep_calls("again:\nif h0 goto again"), 1, "failed: 1,000 violations, 0 unchecked"),
        ("recursion", recursion(), 0, PASSED),
        ("endless_recursion", recursion("n0 = 1"), 1, "failed: 1 violation, 0 unchecked"),
        ("backward_jumps", backward_jumps(), 0, PASSED),
        ("endless_jumps", backward_jumps("if h0 goto start"), 1, "failed: 1 violation, 0 unchecked"),
        ("nested_loops", nested_loops(), 0, PASSED),
        ("many_halts", many_halts(), 1, "failed: 100,000 violations, 0 unchecked"),
        ("many_leaks", many_leaks(), 1, "failed: 100,000 violations, 0 unchecked"),
        ("scattered_copies", scattered_copies(), 3, "not passed: 0 violations, 1 unchecked"),
    ]:
        with open(name, "w") as listing:
            listing.write(IMPORTS + "\n".join(lines))
        expect_verdict(name, code, last_line)
        with_flags = (1, "failed: 1 violation, 0 unchecked") if name in ENDLESS else (code, last_line)
        if name == "scattered_copies":  # Its branches all go the same way.
            with_flags = (0, PASSED)
        expect_verdict(name, *with_flags, options=["--flags"])

    assert run(["assemble", "plugins"], "plugins.bin") == 0
    expect_verdict("plugins.bin", 0, PASSED)
    assert run(["list", "plugins.bin"], "listed") == 0
    expect_verdict("listed", 0, PASSED)

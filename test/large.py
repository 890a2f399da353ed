#!/usr/bin/env python3
"""Runs the built program on large and hostile modules, and checks each verdict and its time."""
import random
import sys

sys.dont_write_bytecode = True
from harness import DONE, PASSED, assemble, check, failed, not_passed, patient, run, write_module
from shapes import many_leaks, registers, scatter


def plugins(planted_bugs):
    """A million instructions: 25,000 exports, over 25 layers of helpers that call one another."""
    rng = random.Random(1)
    width, layers, exports = 1000, 25, 25_000
    for layer in range(layers):
        for index in range(width):
            yield f"function step{layer}_{index}(h0, n0)\nh1 = h0\nn1 = amount(h1)"
            for call in range(4):
                yield f"n2 = n0 < n1\nif n2 goto skip{call}\nn1 = n1 + n0"
                if layer + 1 < layers:
                    yield f"step{layer + 1}_{rng.randrange(width)}(h{call % 2}, n1)"
                else:
                    yield "charge(n1)"
                yield f"skip{call}:"
            yield "n0 = 0\nreturn"
    yield "function drop(h0)\nunless h0 goto done\nabandon(h0)\ndone:\nreturn"
    for index in range(exports):
        yield f"export pay{index}(n0)\nh0 = open()\nif n0 goto alone\nh1 = open()\nalone:"
        yield f"step0_{rng.randrange(width)}(h0, n0) catch undo\nvalidate(h0) catch undo"
        yield "n1 = 100\nn2 = n0 * n1\nn3 = n2 - n0\nn4 = n3 == n1\nh2 = h0"
        yield f"step0_{rng.randrange(width)}(h2, n0) catch undo\ncharge(n0) catch undo"
        yield "finish(h2)\ndrop(h1)\nn0 = 1\nreturn\nundo:\ndrop(h0)"
        yield "drop(h0)\ndrop(h1)\nfail" if index < planted_bugs else "drop(h1)\nfail"


def deep_calls(bottom, depth=100_000):
    """Many callers share one very deep chain of helpers, with a violation at the bottom."""
    for index in range(1000):
        yield f"export pay{index}()\nh0 = open()\nf0(h0)\nreturn"
    for level in range(depth):
        yield f"function f{level}(h0)\nf{level + 1}(h0)\nreturn"
    yield f"function f{depth}(h0)\n{bottom}\nreturn"


def recursion(way_out="if n0 goto out", count=100_000):
    """All the helpers call one another."""
    rng = random.Random(2)
    yield "export pay(n0)\nh0 = open()\nf0(h0, n0) catch undo\nundo:\nabandon(h0)\nreturn"
    for index in range(count):
        yield f"function f{index}(h0, n0)\n{way_out}\nf{(index + 1) % count}(h0, n0)"
        yield f"f{rng.randrange(count)}(h0, n0)\ncharge(n0)\nout:\nreturn"


def backward_jumps(first="abandon(h0)", count=1_000_000):
    """One function, which runs from its last instruction to its first."""
    yield f"export pay()\nh0 = open()\nstart:\ngoto L{count}\nL0:\n{first}\nreturn"
    for index in range(count):
        yield f"L{index + 1}:\ngoto L{index}"


def many_halts(count=100_000):
    """Every call may never come back."""
    yield "function require(n0)\nif n0 goto on\nhalt:\ngoto halt\non:\nreturn"
    yield "export pay(n0)\nh0 = open()"
    yield from ["require(n0)"] * count
    yield "abandon(h0)\nreturn"


def nested_loops(count=100_000):
    """The only way out of each loop leads into the one around it."""
    yield f"export pay(n0)\nh0 = open()\ngoto L{count}\nL0:\nabandon(h0)\nreturn"
    for index in range(count):
        yield f"L{index + 1}:\nif n0 goto L{index}\ngoto L{min(index + 2, count)}"


def scattered_copies():
    """A handle may be in any of 2^60 sets of registers, which are all passed to a helper."""
    call = f"idle({registers(61)})"
    yield "export pay(n0)\nh0 = open()"
    yield from scatter(61, call)
    yield f"abandon(h0)\nreturn\nfunction {call}\nreturn"


# Each has a name, its code, and its answers without --flags and with.
MODULES = [
    ("plugins", plugins(0), PASSED, PASSED),
    ("planted_bugs", plugins(500), failed(500), failed(500)),
    ("deep_calls", deep_calls("finish(h0)"), failed(1000), failed(1000)),
    ("deep_trap", deep_calls("again:\nif h0 goto again"), failed(1000), failed(1000)),
    ("endless_recursion", recursion("n0 = 1"), failed(1), failed(1)),
    ("backward_jumps", backward_jumps(), PASSED, PASSED),
    ("endless_jumps", backward_jumps("if h0 goto start"), failed(1), failed(1)),
    ("many_halts", many_halts(), failed(100_000), failed(100_000)),
    ("many_leaks", many_leaks(100_000), failed(100_000), failed(100_000)),
    # With --flags, these two test a number that never changes, and so may go on forever.
    ("recursion", recursion(), PASSED, failed(1)),
    ("nested_loops", nested_loops(), PASSED, failed(1)),
    # With --flags, its branches all go the same way.
    ("scattered_copies", scattered_copies(), not_passed(1), PASSED),
]

for name, lines, without_flags, with_flags in MODULES:
    write_module(lines, name)
    check(name, without_flags, patient(), module=name)
    check(name, with_flags, patient(), "--flags", module=name)

bytecode = assemble("plugins")
check("plugins as bytecode", PASSED, patient(), module=bytecode)
run("listing that bytecode", ["list", bytecode], DONE, patient(), save_as="listed")
check("plugins as it was listed", PASSED, patient(), module="listed")

#!/usr/bin/env python3
"""Measures what the built program spends on modules whose parts could multiply each other's cost."""
import random
import sys

sys.dont_write_bytecode = True
from harness import DONE, assemble, check, failed, quick, run, write_module
from shapes import exports

MAX_MEMORY = 250_000_000  # For a run that doesn't search a whole module.


def check_shared_helper():
    """Each export leaks its handle, after lending it to one long helper that does nothing wrong."""
    write_module([
        *exports(100_000, "h0 = open()\nhelp(h0)"),
        "function help(h0)\ncharge(n0)\nif n0 goto on\nreturn\non:",
        *["n0 = amount(h0)"] * 500_000,
        "return",
    ])
    check("a long helper with many callers", failed(100_000), quick())


# Ways to make a helper large. None of them changes what it does.
BULKS = {
    "calls": lambda: ["n1 = amount(h0)"] * 500_000,
    "arithmetic": lambda: ["n1 = n1 + n0"] * 500_000,
    "branches": lambda: (f"if n1 goto L{index}\nL{index}:" for index in range(300_000)),
    "blank lines": lambda: [""] * 5_000_000,
    "a comment": lambda: ["#" + "x" * 50_000_000],
    "a comment on a call": lambda: ["n1 = amount(h0) #" + "x" * 10_000_000],
}

# Where in the helper that goes.
PLACES = {
    "on its path": ("", ""),
    "on a longer path": ("if n0 goto end", "end:"),
    "in dead code": ("goto end", "end:"),
}

# How the helper starts and ends. In the last case the fault is its own, and otherwise its callers'.
HABITS = {
    "returns": ("", ""),
    "may fail": ("charge(n0)", ""),
    "is recursive": ("", "if n0 goto out\nagain(h0)\nout:"),
    "finishes too soon": ("", "finish(h0)"),
}


def check_sharing(rng):
    """A helper's size and the number of its callers add to the time, and don't multiply."""
    for bulk in BULKS:
        for habit in HABITS:
            place = rng.choice(list(PLACES))
            (start, end), (before, after) = HABITS[habit], PLACES[place]
            write_module([
                *exports(100_000, "h0 = open()\nhelp(h0)"),
                "function again(h0)\nhelp(h0)\nreturn",
                *["function help(h0)", start, before, *BULKS[bulk](), after, end, "return"],
            ])
            check(f"a helper that {habit}, with {bulk} {place}", failed(100_000), quick(), "--steps", "8")


def check_event_loops():
    """Endless loops and halting helpers don't have a module searched whole, which takes over 1 GB."""
    work = "\n".join(["n0 = amount(h0)"] * 20)
    serve = f"require()\ntop:\nh0 = open()\n{work}\nvalidate(h0) catch bad\nfinish(h0)\ngoto top\nbad:"
    write_module([
        *exports(100_000, f"{serve}\ndie(h0)"),
        *(f"export stuck{index}()\n{serve}\nrequire()\ndie(h0)\nreturn" for index in range(1000)),
        "function require()\nif n0 goto on\nhalt:\ngoto halt\non:\nreturn",
        "function die(h0)\nabandon(h0)\nhalt:\ngoto halt",
    ])
    check("event loops", failed(1000), quick(memory=MAX_MEMORY))


MAX_WARNING_SIZE = 6000  # Those below have a heading and a dozen rows at most.


def expect_short(title, count, *options, module="module"):
    check(title, failed(count), quick(output=count * MAX_WARNING_SIZE), *options, module=module)


def expect_listed(title, module="module"):
    run(f"listing {title}", ["list", module], DONE, quick(memory=MAX_MEMORY))


def check_long_name():
    """An export has a long name, and each of its calls leaks the handle if it fails."""
    write_module([f"export {'p' * 100_000}()\nh0 = open()", *["charge(n0)"] * 4000, "abandon(h0)\nreturn"])
    expect_short("an export with a long name", 4000)
    expect_listed("an export with a long name")


def quoted(helper="make", callee="log", label="on", gap=" ", digits="1"):
    """Each export leaks a handle that it gets from the same helpers."""
    yield from exports(30_000, "h0 = get()")
    yield f"function get() -> handle\nh0 = {helper}()\nreturn h0\nimport {callee}(n0)"
    yield f"function {helper}() -> handle\n{callee}(n0)\ngoto {label}\n{label}:\nn0 = {digits}"
    yield f"h0 ={gap}open()\nreturn h0"
    yield from ["fail"] * 300


def check_quoting(rng):
    """A warning is short, however long the parts of a line that it quotes."""
    for part, letters in dict(helper="f", callee="g", label="L", gap=" \t", digits="0").items():
        write_module(quoted(**{part: rng.choice(letters) * rng.randrange(1_000_000, 2_000_000)}))
        bytecode = assemble()
        for form, module in [("a listing", "module"), ("bytecode", bytecode)]:
            for options in [[], ["--full"]]:
                expect_short(f"{form} with a long {part}", 30_000, *options, module=module)
        expect_listed(f"a long {part}", bytecode)


check_shared_helper()
check_sharing(random.Random(1))
check_event_loops()
check_long_name()
check_quoting(random.Random(3))

#!/usr/bin/env python3
"""Measures what the built program spends on modules whose parts could multiply each other's cost."""
import random
import sys

sys.dont_write_bytecode = True
from harness import BUDGET_MEMORY, DONE, SPARE_FACTS, UNCHECKED, VIOLATED
from harness import assemble, check, check_flag_tangle, check_tangle, failed, quick, run, write_module
from shapes import STEPS, choices, comparisons, registers, scatter, tests

MAX_MEMORY = 250_000_000  # For a run that doesn't search a whole module.


def exports(count, body):
    for index in range(count):
        yield f"export pay{index}()\n{body}\nreturn"


def check_shared_helper():
    """Each export leaks its handle, after lending it to one long helper that does nothing wrong."""
    write_module([
        *exports(100_000, "h0 = open()\nhelp(h0)"),
        "function help(h0)\ncharge(n0)\nif n0 goto on\nreturn\non:",
        *["n0 = amount(h0)"] * 500_000,
        "return",
    ])
    check("a long helper with many callers", failed(100_000), quick())


# Ways to make a helper large. None of them changes what it does.
BULKS = {
    "calls": lambda: ["n1 = amount(h0)"] * 500_000,
    "arithmetic": lambda: ["n1 = n1 + n0"] * 500_000,
    "branches": lambda: (f"if n1 goto L{index}\nL{index}:" for index in range(300_000)),
    "blank lines": lambda: [""] * 5_000_000,
    "a comment": lambda: ["#" + "x" * 50_000_000],
    "a comment on a call": lambda: ["n1 = amount(h0) #" + "x" * 10_000_000],
}

# Where in the helper that goes.
PLACES = {
    "on its path": ("", ""),
    "on a longer path": ("if n0 goto end", "end:"),
    "in dead code": ("goto end", "end:"),
}

# How the helper starts and ends. In the last case the fault is its own, and otherwise its callers'.
HABITS = {
    "returns": ("", ""),
    "may fail": ("charge(n0)", ""),
    "is recursive": ("", "if n0 goto out\nagain(h0)\nout:"),
    "finishes too soon": ("", "finish(h0)"),
}


def check_sharing(rng):
    """A helper's size and the number of its callers add to the time, and don't multiply."""
    for bulk in BULKS:
        for habit in HABITS:
            place = rng.choice(list(PLACES))
            (start, end), (before, after) = HABITS[habit], PLACES[place]
            write_module([
                *exports(100_000, "h0 = open()\nhelp(h0)"),
                "function again(h0)\nhelp(h0)\nreturn",
                *["function help(h0)", start, before, *BULKS[bulk](), after, end, "return"],
            ])
            check(f"a helper that {habit}, with {bulk} {place}", failed(100_000), quick(), "--steps", "8")


def check_many_contexts():
    """A helper is lent a handle in very many sets of registers, and has no use for any of them."""
    call = f"idle({registers(24)})"
    lines = [
        *["export pay(n0)\nh0 = open()", *scatter(24, call), "abandon(h0)\nreturn"],
        *[f"function {call}\nreturn", *["n0 = 1"] * 64, "return"],
    ]
    check_tangle("a helper with many contexts", lines, UNCHECKED)


def any_order(steps):
    """Takes the steps any number of times and in any order, and so misuses h0 in every state."""
    choices = "".join(f"if n0 goto no_{step}\n{step}(h0) catch top\nno_{step}:\n" for step in steps)
    return f"top:\n{choices}if n0 goto top"


def check_many_problems():
    """A helper has nearly a hundred kinds of problem, and is called in very many cases."""
    lines = [
        *["export pay(n0)\nh0 = open()", *scatter(15), "again:\nmisuse(h0)\nif n0 goto again"],
        f"idle({registers(15)})\nabandon(h0)\nreturn\nfunction idle({registers(15)})\nreturn",
        f"function misuse(h0)\n{any_order(STEPS)}\nreturn",
    ]
    check_tangle("a helper with many problems", lines, VIOLATED)


def ring_table(count):
    """Writes a table in which `hold` leads around a ring of states, and returns its name."""
    with open("ring", "w") as table:
        table.write("state ends open hold abandon\nnew - s0 - -\nclosed yes - - -\n")
        table.writelines(f"s{state} no - s{(state + 1) % count} closed\n" for state in range(count))
    return "ring"


SPIN = "top:\nhold(h0)\nif n0 goto top\nfail"  # It may fail in any state of a ring.


def check_many_exits():
    """Calls that are made in very many cases each leak the handle, in any of thirty states."""
    lines = [
        *["export pay(n0)\nh0 = open()", *scatter(13)],
        *[f"if n0 goto on{index}\nspin(h0)\non{index}:" for index in range(100)],
        f"idle({registers(13)})\nabandon(h0)\nreturn\nfunction idle({registers(13)})\nreturn",
        f"function spin(h0)\n{SPIN}",
    ]
    check_tangle("a helper with many exits", lines, VIOLATED, table=ring_table(30))


def check_loop_of_exits():
    """Those calls are in a loop that can't be left, and each returns in any of the thirty states."""
    lines = [
        *["export pay(n0)\nh0 = open()", *scatter(10), "again:", *["turn(h0)"] * 100],
        f"idle({registers(10)})\ngoto again\nfunction idle({registers(10)})\nreturn",
        "function turn(h0)\ntop:\nhold(h0)\nif n0 goto top\nreturn",
    ]

    # The budget doesn't count exits (see NOTES.md), and in such a loop each takes 12 bytes a fact.
    memory = BUDGET_MEMORY + 12 * 30 * SPARE_FACTS
    check_tangle("a loop of calls with many exits", lines, UNCHECKED, table=ring_table(30), memory=memory)


def check_event_loops():
    """Endless loops and halting helpers don't have a module searched whole, which takes over 1 GB."""
    work = "\n".join(["n0 = amount(h0)"] * 20)
    serve = f"require()\ntop:\nh0 = open()\n{work}\nvalidate(h0) catch bad\nfinish(h0)\ngoto top\nbad:"
    write_module([
        *exports(100_000, f"{serve}\ndie(h0)"),
        *(f"export stuck{index}()\n{serve}\nrequire()\ndie(h0)\nreturn" for index in range(1000)),
        "function require()\nif n0 goto on\nhalt:\ngoto halt\non:\nreturn",
        "function die(h0)\nabandon(h0)\nhalt:\ngoto halt",
    ])
    check("event loops", failed(1000), quick(memory=MAX_MEMORY))


def tangle(rng, last_helper, call="{helper} catch undo", max_depth=2):
    """An export lends a handle, in more ways than the budget allows, down a chain of helpers."""
    count, depth = rng.randrange(22, 40), rng.randrange(max_depth + 1)
    widths = sorted((rng.choice([1, 8, count, count]) for _ in range(depth + 1)), reverse=True)
    helpers = [f"f{level}({registers(width)})" for level, width in enumerate(widths)]
    yield "export pay(n0)\nh0 = open()"
    repeats = rng.choice([1, 8])
    for slot, step in enumerate(scatter(count)):
        yield step
        yield from (call.format(helper=helpers[0], label=f"on{slot}_{at}") for at in range(repeats))
    yield f"idle({registers(count)}) catch undo\nundo:\nabandon(h0)\nreturn"
    yield f"function idle({registers(count)})\nreturn"
    for helper, body in zip(helpers, [*helpers[1:], last_helper]):
        bulk = "n1 = 1\n" * rng.choice([0, 10, 100, 1000])
        yield f"function {helper}"
        yield rng.choice([f"{bulk}{body}\nreturn", f"{body}\nreturn\n{bulk}return"])


def check_tangles(rng):
    """A small module's memory depends on the budget, whatever its code and its faults."""
    for number in range(20):
        helper = rng.choice(["", "n0 = amount(h0)", "charge(n0)"])
        check_tangle(f"tangle {number}", tangle(rng, helper), UNCHECKED)
    for number in range(20):
        helper = any_order(rng.choice([STEPS, rng.sample(STEPS, 5)]))
        check_tangle(f"faulty tangle {number}", tangle(rng, helper), VIOLATED)
    # These have no helpers in between, whose summaries do grow with the table (see NOTES.md).
    for number in range(10):
        lines = tangle(rng, SPIN, call="if n0 goto {label}\n{helper}\n{label}:", max_depth=0)
        check_tangle(f"leaky tangle {number}", lines, VIOLATED, table=ring_table(rng.randrange(2, 100)))


def flag_tangles():
    """Each has far more cases of what's known than the budget allows. Yields titles, answers and code."""
    start, end = "export pay()\nh0 = open()", "abandon(h0)\nreturn"
    numbers = ", ".join(f"n{slot}" for slot in range(60))
    constants = [f"n{slot} = 5" for slot in range(60)]
    picks = [f"n0 = {code}\nn1 = load n1\nif n1 goto out" for code in range(3000)]
    codes = ["function code() -> number", *picks, "out:\nreturn n0"]
    calls = [f"{choice}\nuse({numbers})" for choice in choices(range(60), "7")]
    yield "many flags", UNCHECKED, [start, *choices(range(60)), *tests(range(60)), end]
    yield "many flags and no handle", UNCHECKED, ["export pay()", *choices(range(60)), *tests(range(60)), "return"]
    yield "many exact numbers", UNCHECKED, [start, *constants, *choices(range(60), "7"), *comparisons(range(60)), end]
    yield "many variants", UNCHECKED, [
        *[start, *constants, *calls, end, f"function use({numbers})"],
        *["unless n61 goto out", *comparisons(range(60)), *tests(range(64), "h"), "out:\nreturn"],
    ]
    yield "many results at many calls", UNCHECKED, [
        *[start, *choices(range(16)), "n20 = code() catch undo", *comparisons([20]), end],
        *["undo:", *tests(range(16)), end, *codes],
    ]
    scattered = [f"n0 = load n0\nh{slot} = h20\nif n0 goto on{slot}\nh{slot} = h0\non{slot}:" for slot in range(1, 16)]
    yield "many results for many facts", VIOLATED, [
        *[start, "h20 = open()", *scattered, "n20 = code() catch undo", *comparisons([20]), end],
        *["undo:", *tests(range(16), "h"), end, *codes],
    ]
    body = "\n".join([*choices(range(30)), *tests(range(30))])
    yield "many tangled exports", UNCHECKED, exports(300, body)


def check_flag_tangles():
    for title, expected, lines in flag_tangles():
        check_flag_tangle(title, lines, expected)


MAX_WARNING_SIZE = 6000  # Those below have a heading and a dozen rows at most.


def expect_short(title, count, *options, module="module"):
    check(title, failed(count), quick(output=count * MAX_WARNING_SIZE), *options, module=module)


def expect_listed(title, module="module"):
    run(f"listing {title}", ["list", module], DONE, quick(memory=MAX_MEMORY))


def check_long_name():
    """An export has a long name, and each of its calls leaks the handle if it fails."""
    write_module([f"export {'p' * 100_000}()\nh0 = open()", *["charge(n0)"] * 4000, "abandon(h0)\nreturn"])
    expect_short("an export with a long name", 4000)
    expect_listed("an export with a long name")


def quoted(helper="make", callee="log", label="on", gap=" ", digits="1"):
    """Each export leaks a handle that it gets from the same helpers."""
    yield from exports(30_000, "h0 = get()")
    yield f"function get() -> handle\nh0 = {helper}()\nreturn h0\nimport {callee}(n0)"
    yield f"function {helper}() -> handle\n{callee}(n0)\ngoto {label}\n{label}:\nn0 = {digits}"
    yield f"h0 ={gap}open()\nreturn h0"
    yield from ["fail"] * 300


def check_quoting(rng):
    """A warning is short, however long the parts of a line that it quotes."""
    for part, letters in dict(helper="f", callee="g", label="L", gap=" \t", digits="0").items():
        write_module(quoted(**{part: rng.choice(letters) * rng.randrange(1_000_000, 2_000_000)}))
        bytecode = assemble()
        for form, module in [("a listing", "module"), ("bytecode", bytecode)]:
            for options in [[], ["--full"]]:
                expect_short(f"{form} with a long {part}", 30_000, *options, module=module)
        expect_listed(f"a long {part}", bytecode)


check_shared_helper()
check_sharing(random.Random(1))
check_many_contexts()
check_many_problems()
check_many_exits()
check_loop_of_exits()
check_event_loops()
check_tangles(random.Random(2))
check_flag_tangles()
check_long_name()
check_quoting(random.Random(3))

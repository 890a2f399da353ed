#!/usr/bin/env python3
"""Checks that --spare-facts bounds the memory for code with far more cases than it allows."""
import random
import sys

sys.dont_write_bytecode = True
from harness import PAYMENT_TABLE, UNCHECKED, VIOLATED, check, quick, write_module
from shapes import STEPS, choices, comparisons, exports, registers, scatter, tests

SPARE_FACTS = 1_000_000
BUDGET_MEMORY = 250 * SPARE_FACTS


def check_tangle(title, lines, expected, *options, table=PAYMENT_TABLE, memory=BUDGET_MEMORY):
    """A small module's memory depends on its budget, however many cases it has."""
    write_module(lines)
    check(title, expected, quick(memory=memory), *options, "--spare-facts", str(SPARE_FACTS), table=table)


def check_flag_tangle(title, lines, expected):
    """Following flags and searching each have the budget, so together they may take twice as much."""
    check_tangle(title, lines, expected, "--flags", memory=2 * BUDGET_MEMORY)


def check_many_contexts():
    """A helper is lent a handle in very many sets of registers, and has no use for any of them."""
    call = f"idle({registers(24)})"
    lines = [
        *["export pay(n0)\nh0 = open()", *scatter(24, call), "abandon(h0)\nreturn"],
        *[f"function {call}\nreturn", *["n0 = 1"] * 64, "return"],
    ]
    check_tangle("a helper with many contexts", lines, UNCHECKED)


def any_order(steps):
    """Takes the steps any number of times and in any order, and so misuses h0 in every state."""
    choices = "".join(f"if n0 goto no_{step}\n{step}(h0) catch top\nno_{step}:\n" for step in steps)
    return f"top:\n{choices}if n0 goto top"


def check_many_problems():
    """A helper has nearly a hundred kinds of problem, and is called in very many cases."""
    lines = [
        *["export pay(n0)\nh0 = open()", *scatter(15), "again:\nmisuse(h0)\nif n0 goto again"],
        f"idle({registers(15)})\nabandon(h0)\nreturn\nfunction idle({registers(15)})\nreturn",
        f"function misuse(h0)\n{any_order(STEPS)}\nreturn",
    ]
    check_tangle("a helper with many problems", lines, VIOLATED)


def ring_table(count):
    """Writes a table in which `hold` leads around a ring of states, and returns its name."""
    with open("ring", "w") as table:
        table.write("state ends open hold abandon\nnew - s0 - -\nclosed yes - - -\n")
        table.writelines(f"s{state} no - s{(state + 1) % count} closed\n" for state in range(count))
    return "ring"


SPIN = "top:\nhold(h0)\nif n0 goto top\nfail"  # It may fail in any state of a ring.


def check_many_exits():
    """Calls that are made in very many cases each leak the handle, in any of thirty states."""
    lines = [
        *["export pay(n0)\nh0 = open()", *scatter(13)],
        *[f"if n0 goto on{index}\nspin(h0)\non{index}:" for index in range(100)],
        f"idle({registers(13)})\nabandon(h0)\nreturn\nfunction idle({registers(13)})\nreturn",
        f"function spin(h0)\n{SPIN}",
    ]
    check_tangle("a helper with many exits", lines, VIOLATED, table=ring_table(30))


def check_loop_of_exits():
    """Those calls are in a loop that can't be left, and each returns in any of the thirty states."""
    lines = [
        *["export pay(n0)\nh0 = open()", *scatter(10), "again:", *["turn(h0)"] * 100],
        f"idle({registers(10)})\ngoto again\nfunction idle({registers(10)})\nreturn",
        "function turn(h0)\ntop:\nhold(h0)\nif n0 goto top\nreturn",
    ]

    # The budget doesn't count exits (see NOTES.md), and in such a loop each takes 12 bytes a fact.
    memory = BUDGET_MEMORY + 12 * 30 * SPARE_FACTS
    check_tangle("a loop of calls with many exits", lines, UNCHECKED, table=ring_table(30), memory=memory)


def tangle(rng, last_helper, call="{helper} catch undo", max_depth=2):
    """An export lends a handle, in more ways than the budget allows, down a chain of helpers."""
    count, depth = rng.randrange(22, 40), rng.randrange(max_depth + 1)
    widths = sorted((rng.choice([1, 8, count, count]) for _ in range(depth + 1)), reverse=True)
    helpers = [f"f{level}({registers(width)})" for level, width in enumerate(widths)]
    yield "export pay(n0)\nh0 = open()"
    repeats = rng.choice([1, 8])
    for slot, step in enumerate(scatter(count)):
        yield step
        yield from (call.format(helper=helpers[0], label=f"on{slot}_{at}") for at in range(repeats))
    yield f"idle({registers(count)}) catch undo\nundo:\nabandon(h0)\nreturn"
    yield f"function idle({registers(count)})\nreturn"
    for helper, body in zip(helpers, [*helpers[1:], last_helper]):
        bulk = "n1 = 1\n" * rng.choice([0, 10, 100, 1000])
        yield f"function {helper}"
        yield rng.choice([f"{bulk}{body}\nreturn", f"{body}\nreturn\n{bulk}return"])


def check_tangles(rng):
    """A small module's memory depends on the budget, whatever its code and its faults."""
    for number in range(20):
        helper = rng.choice(["", "n0 = amount(h0)", "charge(n0)"])
        check_tangle(f"tangle {number}", tangle(rng, helper), UNCHECKED)
    for number in range(20):
        helper = any_order(rng.choice([STEPS, rng.sample(STEPS, 5)]))
        check_tangle(f"faulty tangle {number}", tangle(rng, helper), VIOLATED)
    # These have no helpers in between, whose summaries do grow with the table (see NOTES.md).
    for number in range(10):
        lines = tangle(rng, SPIN, call="if n0 goto {label}\n{helper}\n{label}:", max_depth=0)
        check_tangle(f"leaky tangle {number}", lines, VIOLATED, table=ring_table(rng.randrange(2, 100)))


def flag_tangles():
    """Each has far more cases of what's known than the budget allows. Yields titles, answers and code."""
    start, end = "export pay()\nh0 = open()", "abandon(h0)\nreturn"
    numbers = ", ".join(f"n{slot}" for slot in range(60))
    constants = [f"n{slot} = 5" for slot in range(60)]
    picks = [f"n0 = {code}\nn1 = load n1\nif n1 goto out" for code in range(3000)]
    codes = ["function code() -> number", *picks, "out:\nreturn n0"]
    calls = [f"{choice}\nuse({numbers})" for choice in choices(range(60), "7")]
    yield "many flags", UNCHECKED, [start, *choices(range(60)), *tests(range(60)), end]
    yield "many flags and no handle", UNCHECKED, ["export pay()", *choices(range(60)), *tests(range(60)), "return"]
    yield "many exact numbers", UNCHECKED, [start, *constants, *choices(range(60), "7"), *comparisons(range(60)), end]
    yield "many variants", UNCHECKED, [
        *[start, *constants, *calls, end, f"function use({numbers})"],
        *["unless n61 goto out", *comparisons(range(60)), *tests(range(64), "h"), "out:\nreturn"],
    ]
    yield "many results at many calls", UNCHECKED, [
        *[start, *choices(range(16)), "n20 = code() catch undo", *comparisons([20]), end],
        *["undo:", *tests(range(16)), end, *codes],
    ]
    scattered = [f"n0 = load n0\nh{slot} = h20\nif n0 goto on{slot}\nh{slot} = h0\non{slot}:" for slot in range(1, 16)]
    yield "many results for many facts", VIOLATED, [
        *[start, "h20 = open()", *scattered, "n20 = code() catch undo", *comparisons([20]), end],
        *["undo:", *tests(range(16), "h"), end, *codes],
    ]
    body = "\n".join([*choices(range(30)), *tests(range(30))])
    yield "many tangled exports", UNCHECKED, exports(300, body)


def check_flag_tangles():
    for title, expected, lines in flag_tangles():
        check_flag_tangle(title, lines, expected)


def flag_recursion(rng):
    """Some helpers call each other in a ring, with new flags each time, so no variant gets finished."""
    count, helpers = rng.randrange(24, 60), rng.choice([1, 2, 20])
    handles = rng.choice([[], ["h0"]])
    parameters = ", ".join([*handles, *(f"n{slot}" for slot in range(count))])
    shifted = ", ".join([*handles, *(f"n{slot}" for slot in range(1, count)), "n61"])
    yield f"export pay()\nh0 = open()\nf0({parameters})\nabandon(h0)\nreturn"
    for index in range(helpers):
        call = f"f{(index + 1) % helpers}({shifted})"
        yield f"function f{index}({parameters})"
        yield from ["n50 = n50 + n50"] * rng.choice([0, 0, 3, 30])
        yield f"n61 = load n61\nif n61 goto on\n{call}\non:\n{rng.choice(['', 'n61 = 7'])}\n{call}"
        yield from rng.choice([tests, tests, comparisons])(range(count))
        yield from ["return"] * rng.choice([1, 100, 1000])


def check_flag_recursions(rng):
    for number in range(12):
        check_flag_tangle(f"recursion {number}", flag_recursion(rng), UNCHECKED)


check_many_contexts()
check_many_problems()
check_many_exits()
check_loop_of_exits()
check_tangles(random.Random(2))
check_flag_tangles()
check_flag_recursions(random.Random(4))

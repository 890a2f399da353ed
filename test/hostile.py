#!/usr/bin/env python3
"""Checks that small hostile modules end in seconds and within 2 GB, with the default options."""
import os
import subprocess
import sys

sys.dont_write_bytecode = True
import costs

TABLE = os.path.join(costs.EXAMPLES, "payment.table")
MAX_MEMORY = 2_000_000_000


def expect_refused(title, lines, expected_code, *options):
    costs.write_module(lines)
    with open("module.bin", "wb") as bytecode:
        subprocess.run([costs.PROGRAM, "assemble", "module"], stdout=bytecode, check=True)
    cost = costs.measure(title, "check", TABLE, "module.bin", *options)
    assert cost.code == expected_code, (title, cost)
    assert cost.memory <= MAX_MEMORY, f"{title}: it takes {cost.memory >> 20} MB"
    return cost


def shifting_flags(padding):
    """A helper calls itself with another flag each time, so it has a billion variants."""
    def numbers(first):
        return ", ".join(f"n{slot}" for slot in range(first, 30))

    call = f"f({numbers(1)}, n40)"
    yield f"export e()\nf({numbers(0)})\nreturn\nfunction f({numbers(0)})"
    yield f"n40 = load n40\nif n40 goto a\n{call}\na:\n{call}"
    yield from (f"if n{slot} goto b{slot}\nb{slot}:\nn50 = 1" for slot in range(30))
    yield "return"
    yield from ["fail"] * padding


expect_refused("a recursion that shifts its flags", shifting_flags(0), 3, "--flags")
expect_refused("the same with dead code", shifting_flags(500_000), 3, "--flags")

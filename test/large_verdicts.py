#!/usr/bin/env python3
"""Checks that with --flags, what should make no difference leaves a large module's warnings alone."""
import filecmp
import sys

sys.dont_write_bytecode = True
import payments
from harness import FLOODED, PAYMENT_TABLE, VIOLATED, check, failed, patient, write_module
from shapes import choices, many_leaks, tests


def check_harmless_changes():
    """The table gets unused states, and the module a call that passes a null four times."""
    with open("payments", "w") as listing:
        payments.Module(236_000, has_flags=True).write(listing)
    check("payments", VIOLATED, patient(), "--flags", table=PAYMENT_TABLE, module="payments", save_as="report")

    with open(PAYMENT_TABLE) as table, open("padded.table", "w") as padded:
        padded.writelines([*table, *(f"p{state} no{' -' * 11}\n" for state in range(20))])
    with open("payments", "a") as listing:
        listing.write("function five(h0, h1, h2, h3, h4)\nreturn\n")
        listing.write("export extra()\nh0 = open()\nfive(h0, h1, h1, h1, h1)\nabandon(h0)\nreturn\n")
    check("the same, changed", VIOLATED, patient(), "--flags", table="padded.table", module="payments", save_as="changed")
    assert filecmp.cmp("report", "changed", shallow=False), "the changes have altered the report"


def busy_exports():
    """They're correct, and their flags are followed, but a search of them all runs out of budget."""
    for index in range(2000):
        yield f"export busy{index}()"
        yield from (f"h{slot} = open()" for slot in range(8))
        yield from choices(range(6))
        yield from tests(range(6))
        yield from (f"abandon(h{slot})" for slot in range(8))
        yield "return"


def check_long_reports():
    """Those exports get no warnings, however long the paths of others are, or however many."""
    for leaks, options, expected in [
        (3000, [], failed(3000)),
        (3000, ["--full", "--steps", "5000"], failed(3000)),
        (99_999, ["--steps", "50", "--full"], failed(99_999)),
        (100_001, ["--steps", "1"], FLOODED),
    ]:
        write_module([*busy_exports(), *many_leaks(leaks)])
        check(f"{leaks} leaks", expected, patient(), "--flags", *options)


check_long_reports()
check_harmless_changes()

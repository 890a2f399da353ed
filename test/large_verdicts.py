#!/usr/bin/env python3
"""Checks that with --flags, what should make no difference leaves a large module's warnings alone."""
import filecmp
import os
import sys

sys.dont_write_bytecode = True
import large
import payments

TABLE = os.path.join(large.EXAMPLES, "payment.table")


def check_harmless_changes():
    """The table gets unused states, and the module a call that passes a null four times."""
    with open("payments", "w") as listing:
        payments.Module(236_000, has_flags=True).write(listing)
    assert large.run(["check", TABLE, "payments", "--flags"], "report") == 1

    with open(TABLE) as table, open("padded.table", "w") as padded:
        padded.writelines([*table, *(f"p{state} no{' -' * 11}\n" for state in range(20))])
    with open("payments", "a") as listing:
        listing.write("function five(h0, h1, h2, h3, h4)\nreturn\n")
        listing.write("export extra()\nh0 = open()\nfive(h0, h1, h1, h1, h1)\nabandon(h0)\nreturn\n")
    assert large.run(["check", "padded.table", "payments", "--flags"], "changed") == 1
    assert filecmp.cmp("report", "changed", shallow=False), "the changes have altered the report"


check_harmless_changes()

#!/usr/bin/env python3
"""Checks ten million instructions that rely on --never-fails, which mustn't defeat the screen."""
import sys

sys.dont_write_bytecode = True
import payments
from harness import check_payments


class Trusting(payments.Module):
    """It never catches a failure of `charge` or `rate`, even while its requests are open."""

    def use(self, body, handles, layers, catch):
        super().use(body, handles, layers, catch)
        if " charge(" in body.lines[-1] or " rate(" in body.lines[-1]:
            body.lines[-1] = body.lines[-1].split(" catch ")[0]


check_payments(Trusting(270_000), 500 << 20, "--never-fails", "charge,rate")

#!/usr/bin/env python3
"""Checks ten million instructions with --flags, which has to take only seconds and under 2 GB."""
import sys

sys.dont_write_bytecode = True
import payments
from harness import check_payments

check_payments(payments.Module(236_000, has_flags=True), 2_000_000_000, "--flags")

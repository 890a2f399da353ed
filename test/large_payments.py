#!/usr/bin/env python3
"""Checks ten million instructions, which has to take only seconds and under 500 MB."""
import sys

sys.dont_write_bytecode = True
import payments
from harness import check_payments

check_payments(payments.Module(270_000), 500 << 20)

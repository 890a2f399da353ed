"""Pieces of listings that several scripts in this folder use."""
STEPS = "validate screen authorize hold release capture annotate finish abandon".split()
IMPORTS = """import open() -> handle
import amount(h0) -> number
import charge(n0)
""" + "".join(f"import {step}(h0)\n" for step in STEPS)


def exports(count, body):
    for index in range(count):
        yield f"export pay{index}()\n{body}\nreturn"


def registers(count):
    return ", ".join(f"h{slot}" for slot in range(count))


def scatter(count, then=""):
    """Leaves the handle in h0, and in any set of the next registers."""
    for slot in range(1, count):
        yield f"if n0 goto skip{slot}\nh{slot} = h0\nskip{slot}:\n{then}"


def choices(slots, value="1"):
    """Leaves each of these numbers as it is, or sets it."""
    for slot in slots:
        yield f"n63 = load n63\nif n63 goto keep{slot}\nn{slot} = {value}\nkeep{slot}:"


def tests(slots, kind="n"):
    return (f"if {kind}{slot} goto past_{kind}{slot}\npast_{kind}{slot}:" for slot in slots)


def comparisons(slots):
    return (f"n63 = n{slot} < n62\nif n63 goto less{slot}\nless{slot}:" for slot in slots)


def many_leaks(count):
    """Every call leaks the handle if it fails, so the whole paths of 100,000 would have 5 billion steps."""
    yield "export pay(n0)\nh0 = open()"
    yield from ["charge(n0)"] * count
    yield "abandon(h0)\nreturn"

#!/usr/bin/env python3
"""Measures what the built program spends on modules whose parts could multiply each other's cost."""
import collections
import os
import resource
import subprocess
import sys

EXAMPLES = os.path.join(os.path.dirname(os.path.abspath(__file__)), "../examples")
PROGRAM = os.environ["PROGRAM"]
MAX_SECONDS = 12  # Of all cores together, so a busy machine doesn't matter. Each run takes about 2.
IMPORTS = """import open() -> handle
import validate(h0)
import amount(h0) -> number
import finish(h0)
import abandon(h0)
import charge(n0)
"""

Cost = collections.namedtuple("Cost", "code last_line seconds memory output")


def write_module(lines):
    with open("module", "w") as listing:
        listing.write(IMPORTS)
        listing.writelines(line + "\n" for line in lines)


def limit_time():
    resource.setrlimit(resource.RLIMIT_CPU, (MAX_SECONDS + 1, MAX_SECONDS + 1))


def measure(title, *arguments):
    """Runs the program, and expects it to take only seconds. Sizes are in bytes."""
    child = subprocess.Popen([PROGRAM, *arguments], stdout=subprocess.PIPE, preexec_fn=limit_time)
    output, ending = 0, b""
    while chunk := child.stdout.read(1 << 20):
        output += len(chunk)
        ending = (ending + chunk)[-200:]
    _, status, usage = os.wait4(child.pid, 0)
    child.returncode = os.waitstatus_to_exitcode(status)
    cost = Cost(
        code=child.returncode,
        last_line=ending.decode().rstrip().rpartition("\n")[2],
        seconds=usage.ru_utime + usage.ru_stime,
        memory=usage.ru_maxrss * (1 if sys.platform == "darwin" else 1024),
        output=output,
    )
    print(f"{cost.seconds:5.2f} s {cost.memory >> 20:5} MB  {title}", flush=True)
    assert cost.seconds <= MAX_SECONDS, f"{title}: it takes over {MAX_SECONDS} s"
    return cost


def expect_violations(title, count):
    cost = measure(title, "check", os.path.join(EXAMPLES, "request.table"), "module")
    assert cost[:2] == (1, f"failed: {count:,} violations, 0 unchecked"), (title, cost)
    return cost


def exports(count, body):
    for index in range(count):
        yield f"export pay{index}()\n{body}\nreturn"


def check_shared_helper():
    """Each export leaks its handle, after lending it to one long helper that does nothing wrong."""
    write_module([
        *exports(100_000, "h0 = open()\nhelp(h0)"),
        "function help(h0)\ncharge(n0)\nif n0 goto on\nreturn\non:",
        *["n0 = amount(h0)"] * 500_000,
        "return",
    ])
    expect_violations("a long helper with many callers", 100_000)


check_shared_helper()

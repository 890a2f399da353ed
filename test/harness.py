"""Runs the built program for the scripts in this folder, and checks its answer and its cost."""
import math
import os
import resource
import subprocess
import sys
import threading
import time
from typing import NamedTuple, Optional

import shapes

PROGRAM = os.environ["PROGRAM"]
EXAMPLES = os.path.join(os.path.dirname(os.path.abspath(__file__)), "../examples")
REQUEST_TABLE = os.path.join(EXAMPLES, "request.table")
PAYMENT_TABLE = os.path.join(EXAMPLES, "payment.table")


class Answer(NamedTuple):
    """An exit code, and the output's last line if that's expected too."""
    code: int
    last_line: Optional[str] = None


DONE, VIOLATED, UNCHECKED = Answer(0), Answer(1), Answer(3)
PASSED = Answer(0, "passed: every handle follows the protocol")
FLOODED = Answer(1, "failed: 100,000 violations, 0 unchecked, and more not shown")


def failed(violations, unchecked=0):
    noun = "violation" if violations == 1 else "violations"
    return Answer(1, f"failed: {violations:,} {noun}, {unchecked:,} unchecked")


def not_passed(unchecked):
    return Answer(3, f"not passed: 0 violations, {unchecked:,} unchecked")


class Cost(NamedTuple):
    """What a run takes, or the most that it may. Sizes are in bytes."""
    cpu_seconds: float = math.inf
    wall_seconds: float = math.inf
    memory: float = math.inf
    output: float = math.inf


def quick(**limits):
    """For a run of about two seconds. It counts all cores together, so a busy machine doesn't matter."""
    return Cost(cpu_seconds=12, **limits)


def patient(**limits):
    """For a run on a large module. Each takes a few seconds, but the machine may be slow or busy."""
    return Cost(wall_seconds=30, **limits)


def measure(arguments, limit, save_as):
    """Returns the program's Answer and Cost. It's killed once it's over a limit on time."""
    def limit_cpu():
        if limit.cpu_seconds < math.inf:
            resource.setrlimit(resource.RLIMIT_CPU, (limit.cpu_seconds + 1, limit.cpu_seconds + 1))

    start = time.monotonic()
    child = subprocess.Popen([PROGRAM, *arguments], stdout=subprocess.PIPE, preexec_fn=limit_cpu)
    timer = threading.Timer(min(limit.wall_seconds, threading.TIMEOUT_MAX), child.kill)
    timer.daemon = True
    timer.start()
    output, ending = 0, b""
    with child.stdout, open(save_as, "wb") as saved:
        while chunk := child.stdout.read(1 << 20):
            output += saved.write(chunk)
            ending = (ending + chunk[-200:])[-200:]
    timer.cancel()
    timer.join()
    _, status, usage = os.wait4(child.pid, 0)
    child.returncode = os.waitstatus_to_exitcode(status)
    cost = Cost(
        cpu_seconds=usage.ru_utime + usage.ru_stime,
        wall_seconds=time.monotonic() - start,
        memory=usage.ru_maxrss * (1 if sys.platform == "darwin" else 1024),
        output=output,
    )
    return Answer(child.returncode, ending.decode(errors="replace").rstrip().rpartition("\n")[2]), cost


def run(title, arguments, expected, limit, save_as=os.devnull):
    """Expects an answer within a limit, and returns the whole answer."""
    answer, cost = measure(arguments, limit, save_as)
    print(f"{cost.wall_seconds:5.2f} s {cost.cpu_seconds:5.2f} s of CPU {cost.memory >> 20:5} MB  {title}", flush=True)
    for name, spent, allowed in zip(Cost._fields, cost, limit):
        assert spent <= allowed, f"{title}: {name} is {spent:,}, which is over {allowed:,}"
    assert expected in [answer, Answer(answer.code)], f"{title}: expected {expected}, but got {answer}"
    return answer


def check(title, expected, limit, *options, table=REQUEST_TABLE, module="module", save_as=os.devnull):
    return run(" ".join([title, *options]), ["check", table, module, *options], expected, limit, save_as)


def write_module(lines, name="module"):
    with open(name, "w") as listing:
        listing.write(shapes.IMPORTS)
        listing.writelines(line + "\n" for line in lines)


def assemble(module="module"):
    """Returns the name of the bytecode's file."""
    run(f"assembling {module}", ["assemble", module], DONE, patient(), save_as=f"{module}.bin")
    return f"{module}.bin"


def check_payments(module, memory, *options):
    """Checks a payments.Module in both forms. Each planted bug has exactly one warning.

    A whole search of ten million instructions takes over 4 GB, so `memory` tells if the screen gave up.
    """
    with open("payments", "w") as listing:
        module.write(listing)
    unchecked = module.planted["unchecked"]
    expected = failed(sum(module.planted.values()) - unchecked, unchecked)
    for form in ["payments", assemble("payments")]:
        check(form, expected, patient(memory=memory), *options, table=PAYMENT_TABLE, module=form)

#!/usr/bin/env python3
# Runs the built tool over a real socket, on descriptions of 200 screens with 10 reads each.
import resource
import sys

sys.dont_write_bytecode = True
from harness import RESOURCES, run

# A run takes a second or two. The rest is for a slower machine.
MAX_CPU_S = 10


def word(number):
    return "".join("abcdefghij"[int(digit)] for digit in str(number))


FIELDS = [f"field_{word(n)}" for n in range(22)]


# Each read has its own path, and shows 20 of its 22 fields.
def screen(number):
    paths = [f"/things/{word(number * 10 + at)}" for at in range(10)]
    RESOURCES.update({path: dict.fromkeys(FIELDS, 1) for path in paths})
    reads = [{"name": f"r{at}", "path": path, "shows": FIELDS[:20]} for at, path in enumerate(paths)]
    return {"name": f"s{number}", "budget_ms": 9000, "reads": reads}


def check(screens):
    before = resource.getrusage(resource.RUSAGE_CHILDREN).ru_utime
    report = run({"screens": screens}, 0)
    taken = resource.getrusage(resource.RUSAGE_CHILDREN).ru_utime - before
    assert [report.count(f" {field} ") for field in FIELDS] == [0] * 20 + [2000] * 2
    assert taken < MAX_CPU_S, f"it took {taken:.1f} s of CPU"


check([screen(number) for number in range(200)])

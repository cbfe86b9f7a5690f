#!/usr/bin/env python3
# Runs the built tool over a real socket, on descriptions of 200 screens with 10 reads each.
import resource
import sys

sys.dont_write_bytecode = True
from harness import RESOURCES, run

# A run takes a second or two. The rest is for a slower machine.
MAX_CPU_S = 10


def word(number):
    return "".join("abcdefghij"[int(digit)] for digit in str(number))


FIELDS = [f"field_{word(n)}" for n in range(22)]


# Each read has its own path, and shows 20 of its 22 fields. `spell` writes the path's number.
# `describe` is given the path, and the value in the screen's first response that holds it.
def screen(number, spell, describe):
    paths = [f"/things/{spell(number * 10 + at)}" for at in range(10)]
    for path in paths:
        RESOURCES[path] = RESOURCES[f"{path}?1"] = {**dict.fromkeys(FIELDS, 1), **dict(zip(FIELDS, paths))}
    described = [paths[0]] + [describe(paths[at], f"{{r0.{FIELDS[at]}}}") for at in range(1, 10)]
    reads = [{"name": f"r{at}", "path": path, "shows": FIELDS[:20]} for at, path in enumerate(described)]
    return {"name": f"s{number}", "budget_ms": 9000, "reads": reads}


def check(screens):
    before = resource.getrusage(resource.RUSAGE_CHILDREN).ru_utime
    report = run({"screens": screens}, 0)
    taken = resource.getrusage(resource.RUSAGE_CHILDREN).ru_utime - before
    assert [report.count(f" {field} ") for field in FIELDS] == [0] * 20 + [2000] * 2
    assert taken < MAX_CPU_S, f"it took {taken:.1f} s of CPU"


# The paths are 2,000 endpoints or just one. They're written out, take a value, or are links.
for spell in word, str:
    for describe in lambda path, _: path, lambda path, _: f"{path}?{{r0.{FIELDS[10]}}}", lambda _, link: link:
        check([screen(number, spell, describe) for number in range(200)])

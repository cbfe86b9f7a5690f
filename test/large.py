#!/usr/bin/env python3
# Runs the built tool over a real socket, on descriptions of 200 screens with 10 reads each.
import resource
import sys

sys.dont_write_bytecode = True
from harness import RESOURCES, one_screen, run


def word(number):
    return "".join("abcdefghij"[int(digit)] for digit in str(number))


FIELDS = [f"field_{word(n)}" for n in range(22)]


# Each read has its own path, and shows 20 of its 22 fields. `spell` writes the path's number.
# `describe` is given the path, and the value in the screen's first response that holds it.
def screen(number, spell, describe):
    paths = [f"/things/{spell(number * 10 + at)}" for at in range(10)]
    for path in paths:
        RESOURCES[path] = RESOURCES[f"{path}?1"] = {**dict.fromkeys(FIELDS, 1), **dict(zip(FIELDS, paths))}
    described = [paths[0]] + [describe(paths[at], f"{{r0.{FIELDS[at]}}}") for at in range(1, 10)]
    reads = [{"name": f"r{at}", "path": path, "shows": FIELDS[:20]} for at, path in enumerate(described)]
    return {"name": f"s{number}", "budget_ms": 9000, "reads": reads}


# Returns the report, and the seconds of CPU that it took.
def timed(description, exit_code):
    before = resource.getrusage(resource.RUSAGE_CHILDREN).ru_utime
    report = run(description, exit_code)
    return report, resource.getrusage(resource.RUSAGE_CHILDREN).ru_utime - before


# Machines and builds differ, so the yardstick is as many requests for as many fields, from two reads.
RESOURCES.update({"/ids": [1] * 2000, "/rows/1": dict.fromkeys(FIELDS, 1)})
rows = {"name": "rows", "for_each": "ids[]", "path": "/rows/{item}", "shows": FIELDS[:20]}
_, yardstick = timed(one_screen({"name": "ids", "path": "/ids"}, rows), 1)

# The paths are 2,000 endpoints or just one. They're written out, take a value, or are links.
for spell, limit in (word, 10), (str, 40):
    for describe in lambda path, _: path, lambda path, _: f"{path}?{{r0.{FIELDS[10]}}}", lambda _, link: link:
        report, taken = timed({"screens": [screen(number, spell, describe) for number in range(200)]}, 0)
        assert [report.count(f" {field} ") for field in FIELDS] == [0] * 20 + [2000] * 2
        print(f"{taken / yardstick:.1f} times the yardstick of {yardstick:.2f} s")
        assert taken < limit * yardstick

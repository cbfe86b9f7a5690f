#!/usr/bin/env python3
# Runs the built tool over a real socket: on the demo, and on very large screens.
import json
import re
import sys

sys.dont_write_bytecode = True
from harness import CACHE_CONTROL, RAW, RESOURCES, demo, noise, numbers, one_screen, promise, run, sent, time_saved

CACHE_CONTROL.clear()  # cache.py tries what's fresh.

# The sizes in the report are the bytes that the server wrote, heads included.
app = json.loads((demo / "screens.json").read_text())
report = run(app, 1)
sizes = [size for _, size in sent]
assert numbers(r"([\d,]+) bytes\n", report) == [sum(sizes[:13]), sum(sizes[13:26]), sizes[26], sizes[27]], report
assert "home: FAIL, over budget" in report and "profile: pass" in report, report
assert re.findall(r"^    \w+ +(\S+) +[\d,]+ +[\d,]+ ms +0 ms$", report.split("profile:")[0], re.M)[:3] == [
    "id_photo",
    "items[].receipt",
    "terms",
], report


# A promised batch or embedding comes true when the server really makes it. The first visit may be
# 3% off, since the parts compress better together, and the repeat only by rounding.
def check_change(change, reads, exit_code):
    first, repeat = promise(change, report)
    changed = run({**app, "screens": [{**app["screens"][0], "reads": reads}]}, exit_code)
    saved = time_saved(report, changed)
    assert abs(saved[0] - first) <= first * 0.03, (report, changed)
    assert abs(saved[1] - repeat) <= 1, (report, changed)


me, payments, payees, banner = app["screens"][0]["reads"]
all_payees = [RESOURCES[f"/payees/{n}"] for n in range(1, 11)]
RESOURCES["/payees?from=1"] = all_payees
batch = {"name": "payees", "path": "/payees?from={payments.items[0].payee_id}"}
check_change("batch payees into one request", [me, payments, batch, banner], 0)

RESOURCES["/wallets/7/payments?all"] = {**RESOURCES["/wallets/7/payments"], "payees": all_payees}
check_change("embed payees in payments", [me, {**payments, "path": payments["path"] + "?all"}, banner], 0)

RESOURCES["/me?all"] = {**RESOURCES["/me"], "payments": RESOURCES["/wallets/7/payments"]}
reads = [{**me, "path": "/me?all"}, {**payees, "for_each": "me.payments.items[]"}, banner]
check_change("embed payments in me", reads, 1)

# A promised saving comes true, to within 2%, when the server really drops the field.
before = numbers(r"First visit: ([\d,]+)", report)[1]
promised = numbers(r"id_photo +[\d,]+ +([\d,]+) ms", report)[1]
del RESOURCES["/me"]["id_photo"]
after = numbers(r"First visit: ([\d,]+)", run(app, 1))[1]
assert abs(before - after - promised) <= promised * 0.02, (before, after, promised)

# A server that gives no length, as Python's does by default, dies partway through a response.
RAW["/cut"] = b'HTTP/1.0 200 OK\r\nContent-Type: application/json\r\n\r\n{"items": [1, 2,'
assert "a required read failed" in run(one_screen({"name": "cut", "path": "/cut"}), 1)

# An optional picture that breaks off a byte short doesn't speed up the read beside it.
RAW["/text"] = b"HTTP/1.0 200 OK\r\nContent-Length: 19999\r\n\r\n" + b"x" * 19_999
assert len(RAW["/text"]) == 20_041
beside = one_screen({"name": "text", "path": "/text"}, {"name": "picture", "path": "/picture", "optional": True})
beside["screens"][0]["budget_ms"] = 1000
for size in 100_000, 99_999:
    RAW["/picture"] = b"HTTP/1.0 200 OK\r\nContent-Length: 100000\r\n\r\n" + b"x" * size
    report = run(beside, 1)
    assert numbers(r"visit: ([\d,]+)", report) == [1202, 1202] and "FAIL, over budget" in report, report
assert re.search(r"^  Optional read picture failed: .* \(counted as 16 MiB\)$", report, re.M), report

# Nor does JSON with no length that stops short.
RAW["/picture"] = RAW["/cut"]
report = run(beside, 1)
assert numbers(r"visit: ([\d,]+)", report) == [1202, 1202] and "(counted as 16 MiB)" in report, report

# A request for each of 10,000 items.
RESOURCES["/many"] = [{"id": n, "note": noise(n, 8)} for n in range(10_000)]
RESOURCES.update({f"/many/{n}": {"name": n, "extra": noise(n, 20)} for n in range(10_000)})
report = run(
    one_screen(
        {"name": "list", "path": "/many", "shows": []},
        {"name": "rows", "for_each": "list[]", "path": "/many/{item.id}", "shows": ["name"]},
    ),
    1,
)
assert "10,001 requests (10,001 not modified)" in report and "batch rows" in report, report

# A response just under the client's limit of 16 MiB, and one that unpacks to more.
RESOURCES["/large"] = [{"id": n, **{f"f{k}": noise(n + k, 40) for k in range(12)}} for n in range(14_800)]
report = run(one_screen({"name": "large", "path": "/large", "shows": ["[].id"]}), 1)
assert "over budget" in report and "and 2 other unused fields" in report, report
rows, RESOURCES["/large"] = RESOURCES["/large"], "x" * (17 << 20)
report = run(one_screen({"name": "large", "path": "/large"}), 1)
assert "a required read failed" in report and "too large once unpacked" in report, report

# As large a response, which only a timestamp changes. Without that, the repeat would take just a head.
RESOURCES["/stamped"] = {"rows": rows, "at": 0}
report = run(one_screen({"name": "stamped", "path": "/stamped", "shows": ["rows"]}), 1)
[repeat], [promised] = numbers(r"Repeat visit: ([\d,]+)", report), numbers(r" at .* ([\d,]+) ms\n", report)
assert repeat > 20_000 and 400 < repeat - promised <= 404, report

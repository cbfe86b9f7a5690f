#!/usr/bin/env python3
# Runs the built tool over a real socket, with responses that the phone may keep.
import json
import sys

sys.dont_write_bytecode = True
from harness import CACHE_CONTROL, RESOURCES, demo, one_screen, promise, run, sent, time_saved

# The server isn't asked for what's fresh: the payees on the home screen, and all of the profile.
app = json.loads((demo / "screens.json").read_text())
report = run(app, 1)
assert sorted(path for path, _ in sent[13:]) == ["/banner.png", "/me", "/me", "/wallets/7/payments"], sent
assert "3 requests (3 not modified), 10 from the cache" in report and "0 requests, 1 from the cache" in report, report

# The repeat is faster by what was promised, to within rounding, once the server lets `me` be kept.
CACHE_CONTROL["me"] = "max-age=9999"
assert abs(time_saved(report, run(app, 1))[1] - promise("let me be cached", report)[1]) <= 1, report

# A screen of 10,000 requests: 2,500 rows that are each wanted twice and can be kept, and a logo for each that can't.
CACHE_CONTROL["rows"] = "max-age=61"
RESOURCES["/twice"] = [n // 2 for n in range(5_000)]
RESOURCES.update({f"/{kind}/{n}": {"id": n} for kind in ("rows", "logos") for n in range(2_500)})
rows = {"name": "rows", "for_each": "list[]", "path": "/rows/{item}"}
twice = one_screen({"name": "list", "path": "/twice"}, rows, {"name": "logos", "for_each": "rows.id", "path": "/logos/{item}"})
twice["repeat_after_s"] = 60
report = run(twice, 1)
assert "5,001 requests (5,001 not modified), 5,000 from the cache" in report and "let logos be cached" in report, report
rows["once_per_path"] = True
saved, promised = time_saved(report, run(twice, 1)), promise("ask once for each path of rows", report)
assert all(abs(real - ms) <= 1 for real, ms in zip(saved, promised)), (saved, promised)

#!/usr/bin/env python3
# Runs the built tool over a real socket, on reads that follow links.
import sys

sys.dont_write_bytecode = True
from harness import RESOURCES, one_screen, run, sent, server

origin = f"http://127.0.0.1:{server.server_port}"
me = {"name": "me", "path": "/me"}


# Returns what the server is asked for on the first visit.
def asked_for(link, path="{me.photo}", base="", exit_code=0):
    for place in "/me", "/v1/me", "/v1/me?key=1":
        RESOURCES[place] = {"photo": link}
    run(one_screen(me, {"name": "photo", "path": path}), exit_code, base)
    return [path for path, _ in sent[: len(sent) // 2]]


# A link is sent as it's written, wherever --server points.
for link, target in {
    "/photos/7.png?size=2&sig=a%2Fb#top": "/photos/7.png?size=2&sig=a%2Fb",
    "/photos/José A.png": "/photos/Jos%C3%A9%20A.png",
    "/v1/photos/7.png": "/v1/photos/7.png",
    origin + "/v1/100%/a|b?c=[%7e]+'&&": "/v1/100%/a|b?c=[%7e]+'&&",
    origin + "?page=2": "/?page=2",
}.items():
    RESOURCES[target] = b"GIF89a"
    for base, first in ("", "/me"), ("/v1", "/v1/me"), ("/v1?key=1", "/v1/me?key=1"):
        assert asked_for(link, base=base) == [first, target], sent

# A value that's only part of a path is still encoded.
assert asked_for("/photos/7.png", "/files/{me.photo}", exit_code=1) == ["/me", "/files/%2Fphotos%2F7.png"], sent

# This machine by another name is another server.
assert asked_for(f"http://localhost:{server.server_port}/v1/photos/7.png", exit_code=1) == ["/me"], sent

# A screen of 10,000 links, from two reads whose endpoints have to be compared.
RESOURCES["/links"] = [{"row": f"/rows/{n}", "logo": f"{origin}/logos/{n}"} for n in range(5_000)]
RESOURCES.update({f"/{kind}/{n}": {"id": n, "extra": n} for kind in ("rows", "logos") for n in range(5_000)})
rows = {"name": "rows", "for_each": "list[]", "path": "{item.row}", "shows": ["id"]}
logos = {"name": "logos", "for_each": "list[]", "path": "{item.logo}"}
report = run(one_screen({"name": "list", "path": "/links"}, rows, logos), 1)
assert "10,001 requests (10,001 not modified)" in report and "trim the unused fields of rows" in report, report

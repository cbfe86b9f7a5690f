# Serves the demo's API on a real socket, and runs the built tool against it, for the scripts here.
import json
import os
import pathlib
import re
import subprocess
import sys
import threading
import time
from http.server import ThreadingHTTPServer

demo = pathlib.Path(__file__).resolve().parent.parent / "demo"
sys.path.insert(0, str(demo))
from server import CACHE_CONTROL, RESOURCES, Api, noise

sent = []
RAW = {}  # For these paths, the server writes these bytes and hangs up.


class CountingApi(Api):
    def do_GET(self):
        if self.path == "/stamped":
            RESOURCES["/stamped"]["at"] += 1
        if self.path not in RAW:
            return super().do_GET()
        self.close_connection = True
        self.send(RAW[self.path])

    def send(self, response):
        sent.append((self.path, len(response)))
        super().send(response)


server = ThreadingHTTPServer(("127.0.0.1", int(os.environ["PORT"])), CountingApi)
threading.Thread(target=server.serve_forever, daemon=True).start()


def run(description, exit_code, base=""):
    sent.clear()
    pathlib.Path("screens.json").write_text(json.dumps(description))
    command = [os.environ["PROGRAM"], "screens.json", "--server", f"http://127.0.0.1:{server.server_port}{base}"]
    started = time.monotonic()
    done = subprocess.run(command, capture_output=True, text=True, timeout=120)
    print(f"{len(sent)} requests in {time.monotonic() - started:.1f} s")
    assert (done.returncode, done.stderr) == (exit_code, ""), done
    return done.stdout


def numbers(pattern, report):
    return [int(found.replace(",", "")) for found in re.findall(pattern, report)]


def one_screen(*reads):
    return {"screens": [{"name": "big", "budget_ms": 3000, "reads": reads}]}


def promise(change, report):
    return [int(ms.replace(",", "")) for ms in re.search(change + r" +(\S+) ms +(\S+) ms", report).groups()]


def time_saved(report, changed):
    before, after = (numbers(r"visit: ([\d,]+)", text) for text in (report, changed))
    return [before[0] - after[0], before[1] - after[1]]

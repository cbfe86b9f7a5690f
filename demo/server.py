"""A small payments API to try the tool on: python3 demo/server.py PORT"""
import gzip
import hashlib
import http.server
import json
import random
import sys


def noise(seed, size):
    return random.Random(seed).randbytes(size).hex()


RESOURCES = {
    "/me": {"name": "Amina", "phone": "0700 000 000", "wallet_id": 7, "id_photo": noise(0, 6000)},
    "/wallets/7/payments": {
        "items": [
            {"cents": 250 * n, "payee_id": payee, "receipt": noise(n, 400)}
            for n, payee in enumerate([*range(1, 11), 1, 2], start=1)
        ]
    },
    **{f"/payees/{n}": {"name": f"Shop {n}", "terms": "No refunds. " * 200} for n in range(1, 11)},
    "/banner.png": random.Random(0).randbytes(20_000),
}

# By the first part of the path.
CACHE_CONTROL = {"me": "max-age=300", "wallets": "no-cache", "payees": "max-age=86400"}


class Api(http.server.BaseHTTPRequestHandler):
    protocol_version = "HTTP/1.1"
    disable_nagle_algorithm = True

    def do_GET(self):
        resource = RESOURCES.get(self.path)
        if resource is None:
            return self.reply(404, {"Content-Length": 0})

        is_json = not isinstance(resource, bytes)
        body = json.dumps(resource).encode() if is_json else resource
        headers = {"ETag": f'W/"{hashlib.sha256(body).hexdigest()[:16]}"'}
        if cache_control := CACHE_CONTROL.get(self.path.split("/")[1]):
            headers["Cache-Control"] = cache_control
        if self.headers["If-None-Match"] == headers["ETag"]:
            return self.reply(304, headers)

        if is_json and "gzip" in self.headers.get("Accept-Encoding", ""):
            body = gzip.compress(body)
            headers["Content-Encoding"] = "gzip"
        self.reply(200, {**headers, "Content-Length": len(body)}, body)

    def reply(self, status, headers, body=b""):
        lines = [f"HTTP/1.1 {status} {http.HTTPStatus(status).phrase}"]
        lines += [f"{name}: {value}" for name, value in headers.items()]
        self.send("\r\n".join(lines).encode() + b"\r\n\r\n" + body)

    def send(self, response):
        self.wfile.write(response)


if __name__ == "__main__":
    http.server.ThreadingHTTPServer(("127.0.0.1", int(sys.argv[1])), Api).serve_forever()

#!/bin/sh
# Runs the built program against a site with real blips, and with nobody reading its output.
set -eu

python3 - <<'END'
import json, os, subprocess, threading, time
from collections import defaultdict
from http.server import BaseHTTPRequestHandler, ThreadingHTTPServer

# What a path's first request gets, and whether that's a blip. "stalled" is then left open.
ok = b"HTTP/1.1 200 OK\r\ncontent-length: 7\r\n\r\nWelcome"
first_answers = {
    "closed": (b"", True),
    "cut": (ok[:-3], True),
    "stalled": (ok[:-3], True),
    "busy": (ok.replace(b"200", b"503"), True),
    "broken": (ok.replace(b"200", b"500"), False),
    "garbled": (b"HTTP/1.1 200 OK\r\ntransfer-encoding: chunked\r\n\r\nzz\r\n", False),
}
requests = defaultdict(list)


class Site(BaseHTTPRequestHandler):
    def do_GET(self):
        self.rfile.read(int(self.headers["content-length"] or 0))
        name = self.path[1:]
        requests[name].append(time.monotonic())
        is_first = name in first_answers and len(requests[name]) == 1
        self.wfile.write(first_answers[name][0] if is_first else ok)
        if is_first and name == "stalled":
            self.rfile.read(1)

    do_POST = do_GET


def start(journeys, output):
    form = {"user": "{{user}}", "password": "{{password}}"}
    submit = {"name": "sign in", "method": "POST", "path": "/", "form": form}
    config = {
        "site": os.environ["URL"],
        "lockout_count": 3,
        "request_timeout": "3s",
        "settle": "100ms",
        "tries": 2,
        "users": [{"name": name} for name in first_answers],
        "sign_in": {"submit": dict(submit, expect={"contains": ["Welcome"]})},
        "journeys": journeys,
    }
    json.dump(config, open("patrol.json", "w"))
    json.dump({name: "secret" for name in first_answers}, open("passwords.json", "w"))
    requests.clear()
    return subprocess.Popen([os.environ["PROGRAM"], "once", "."], stdout=output, text=True)


def step(name, **keys):
    return dict(name=name, path=f"/{name}", **keys)


ThreadingHTTPServer.request_queue_size = 64
server = ThreadingHTTPServer(("127.0.0.1", int(os.environ["PORT"])), Site)
threading.Thread(target=server.serve_forever, daemon=True).start()

journeys = [{"name": name, "every": "1m", "steps": [step(name)]} for name in first_answers]
output = start(journeys, subprocess.PIPE).communicate()[0]
for name, (_, is_blip) in first_answers.items():
    times = requests[name]
    assert len(times) == 1 + is_blip and (not is_blip or times[1] - times[0] >= 1), (name, times)
    assert (f'Z {name}: trying "{name}" again as ' in output) == is_blip, output
    assert (f"Z {name}: passed as " in output) == is_blip, output

# The pipe is full, so the line about a further try can't be written. The cleanup still follows.
reader, writer = os.pipe()
os.set_blocking(writer, False)
try:
    while True:
        os.write(writer, b"\n" * 4096)
except BlockingIOError:
    os.set_blocking(writer, True)

steps = [step("change", method="POST"), step("busy")]
confirm = step("confirm", expect={"contains": ["Welcome"]})
cleanup = {"undo": [step("undo", method="POST")], "confirm": [confirm]}
patrol = start([{"name": "change", "every": "1m", "steps": steps, "cleanup": cleanup}], writer)
os.close(writer)
try:
    deadline = time.monotonic() + 30
    while not requests["confirm"]:
        assert time.monotonic() < deadline, requests
        time.sleep(0.1)

    output = os.fdopen(reader).read()
    assert patrol.wait() == 0 and "Z change: passed as " in output, output.strip()
finally:
    patrol.kill()
END

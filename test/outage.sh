#!/bin/sh
# Runs the built program through an outage of signing in, which it has to ride out by itself.
set -eu

python3 - <<'END'
import json, os, subprocess, threading, time
from http.server import BaseHTTPRequestHandler, ThreadingHTTPServer

attempts, is_down = [], True


class Site(BaseHTTPRequestHandler):
    def do_POST(self):
        self.rfile.read(int(self.headers["content-length"]))
        attempts.append(time.monotonic())
        self.send_response(400 if is_down else 200)
        self.send_header("content-length", 7)
        self.end_headers()
        self.wfile.write(b"Welcome")

    def log_message(self, *_):
        pass


def patrol(command):
    return subprocess.run([os.environ["PROGRAM"], command, "."], capture_output=True, text=True)


def wait_until(is_true):
    deadline = time.monotonic() + 40
    while not is_true():
        assert time.monotonic() < deadline, patrol("report").stdout
        time.sleep(0.1)


server = ThreadingHTTPServer(("127.0.0.1", int(os.environ["PORT"])), Site)
threading.Thread(target=server.serve_forever, daemon=True).start()
form = {"user": "{{user}}", "password": "{{password}}"}
submit = {"name": "sign in", "method": "POST", "path": "/", "form": form}
config = {
    "site": os.environ["URL"],
    "lockout_count": 2,
    "settle": "100ms",
    "back_off": {"first": "300ms", "longest": "600ms"},
    "failures_expire_after": "3s",
    "users": [{"name": name} for name in ["ann", "bob", "cy"]],
    "sign_in": {"submit": dict(submit, expect={"contains": ["Welcome"]})},
    "journeys": [{"name": "home", "every": "100ms"}],
}
json.dump(config, open("patrol.json", "w"))
json.dump({user["name"]: "secret" for user in config["users"]}, open("passwords.json", "w"))

running = subprocess.Popen([os.environ["PROGRAM"], "run", "."], stdout=open("log", "w"))
try:
    # Each user has one attempt, so the fourth and fifth need counts to have expired.
    wait_until(lambda: len(attempts) >= 5)
    assert attempts[2] - attempts[1] >= 0.3 and attempts[3] - attempts[0] >= 3.1, attempts
    assert attempts[4] - attempts[3] >= 0.6, attempts
    assert "\nBacking off; the next trial is due at " in patrol("report").stdout
    assert " home: skipped, backing off\n" in open("log").read()

    is_down = False
    wait_until(lambda: patrol("report").returncode == 0)
finally:
    running.kill()
    running.wait()
END

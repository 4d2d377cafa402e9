"""A toy bank to try the patrol on: python3 bank.py [PORT] [SECONDS] [PEM]

It listens on the loopback address, and stops by itself after SECONDS (an hour by default). Any
user's password is their name and "-secret", and three wrong ones in a row lock the user out.
Given a PEM file with a certificate and its key, it serves https.

GET /toy/state shows its customers, and POST /toy/stall makes it slow to confirm a change to Welsh.
"""
import json
import secrets
import ssl
import sys
import threading
import time
from http.server import BaseHTTPRequestHandler, ThreadingHTTPServer
from urllib.parse import parse_qsl

customers = {}
sessions = {}
stalling = threading.Event()


class Bank(BaseHTTPRequestHandler):
    def answer(self, status, body="", **headers):
        try:
            self.send_response(status)
            for name, value in headers.items():
                self.send_header(name.replace("_", "-"), value)
            self.send_header("content-length", len(body.encode()))
            self.end_headers()
            self.wfile.write(body.encode())
        except ConnectionError:
            pass  # The patrol gave up waiting.

    def sign_in(self, form):
        user = form["user"]
        customer = customers.setdefault(user, {"language": "en", "refusals": 0})
        if customer["refusals"] >= 3:
            return self.answer(403, "This account is locked.")
        if form["password"] != f"{user}-secret":
            customer["refusals"] += 1
            return self.answer(401, "Wrong password.")
        customer["refusals"] = 0
        cookie = f"session={secrets.token_hex(8)}"
        sessions[cookie] = (user, secrets.token_hex(8))
        self.answer(303, location="/home", set_cookie=f"{cookie}; Path=/; HttpOnly")

    def serve(self):
        form = dict(parse_qsl(self.rfile.read(int(self.headers["content-length"] or 0)).decode()))
        route = f"{self.command} {self.path}"
        if route == "GET /toy/state":
            return self.answer(200, json.dumps(customers))
        if route == "POST /toy/stall":
            stalling.set()
            return self.answer(200)
        if route == "GET /login":
            return self.answer(200, '<form><input type="hidden" name="csrf" value="guest"></form>')
        if route == "POST /login":
            return self.sign_in(form)
        if self.headers["cookie"] not in sessions:
            return self.answer(303, location="/login")

        user, csrf = sessions[self.headers["cookie"]]
        customer = customers[user]
        if route == "GET /home":
            self.answer(200, f"<h1>Welcome, {user}</h1>")
        elif route == "GET /preferences":
            options = "".join(
                f'<option{" selected" * (language == customer["language"])}>{language}</option>'
                for language in ["en", "fr", "cy"]
            )
            self.answer(200, f'<input name="csrf" value="{csrf}"><select name="language">{options}</select>')
        elif route == "POST /preferences" and form["csrf"] == csrf:
            customer["language"] = form["language"]
            if stalling.is_set() and form["language"] == "cy":
                time.sleep(30)
            self.answer(303, location="/preferences")
        elif route == "GET /api/accounts":
            self.answer(200, json.dumps({"accounts": [{"id": 71}]}))
        elif route == "GET /api/accounts/71":
            self.answer(200, json.dumps({"owner": user, "balance": "12.50"}))
        elif route == "POST /logout":
            del sessions[self.headers["cookie"]]
            self.answer(200, "Goodbye.")
        else:
            self.answer(404)

    do_GET = do_POST = serve

    def log_message(self, *_):
        pass


ThreadingHTTPServer.request_queue_size = 1024
server = ThreadingHTTPServer(("127.0.0.1", int(sys.argv[1]) if sys.argv[1:] else 8642), Bank)
if sys.argv[3:]:
    tls = ssl.SSLContext(ssl.PROTOCOL_TLS_SERVER)
    tls.load_cert_chain(sys.argv[3])
    server.socket = tls.wrap_socket(server.socket, server_side=True)
threading.Thread(target=server.serve_forever, daemon=True).start()
time.sleep(int(sys.argv[2]) if sys.argv[2:] else 3600)

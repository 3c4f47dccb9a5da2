"""What the scripts share: the built server, a mail relay for it, and people who call it."""
import contextlib
import email
import json
import os
import queue
import re
import socketserver
import subprocess
import threading
import time
import urllib.error
import urllib.request
import uuid

URL = os.environ["URL"]
PASSWORD = "only-for-this-test"  # earlier_data.tar.gz has accounts with this one.
mailed_codes = queue.Queue()
slowest = {}


class Refused(Exception):
    pass


class Caller:
    """Calls exports as the page does, with cookies of its own."""

    def __init__(self):
        self.browser = urllib.request.build_opener(
            urllib.request.ProxyHandler({}), urllib.request.HTTPCookieProcessor()
        )

    def __call__(self, export, **arguments):
        headers = {
            "content-type": "application/json",
            "origin": URL,
            "idempotency-key": uuid.uuid4().hex,
        }
        body = json.dumps(arguments).encode()
        began = time.monotonic()
        try:
            request = urllib.request.Request(f"{URL}/_calls/{export}", body, headers)
            reply = self.browser.open(request, timeout=30).read()
        except urllib.error.HTTPError as error:
            raise Refused(f"{export}: {error.code} {error.read().decode()}") from None
        slowest[export] = max(slowest.get(export, 0), time.monotonic() - began)
        return json.loads(reply or "null")


def invited(admin, name):
    skipper, address = Caller(), f"{name}@example.com"
    admin("people/invite", name=name, email=address, role="skipper")
    skipper("reset/set_password", code=mailed_codes.get(timeout=30), password=PASSWORD)
    skipper("account/sign_in", email=address, password=PASSWORD)
    return skipper


class MailRelay(socketserver.StreamRequestHandler):
    """Speaks just enough SMTP to be given the code in an invitation."""

    def handle(self):
        self.wfile.write(b"220 ready\r\n")
        while command := self.rfile.readline():
            if command.startswith(b"DATA"):
                self.wfile.write(b"354 go on\r\n")
                mail = b"".join(iter(self.rfile.readline, b".\r\n"))
                text = email.message_from_bytes(mail).get_payload(decode=True).decode()
                mailed_codes.put(re.search(r"/reset#(\S+)", text)[1])
            self.wfile.write(b"250 ok\r\n")


def wait_until_serving():
    for _ in range(300):
        try:
            return Caller().browser.open(f"{URL}/healthz")
        except OSError:
            time.sleep(0.1)
    raise SystemExit("the server didn't start")


@contextlib.contextmanager
def running_server():
    """Gives its admin, who is signed in. Afterward it prints how long each export took."""
    relay = socketserver.ThreadingTCPServer(("127.0.0.1", 0), MailRelay)
    relay.daemon_threads = True
    threading.Thread(target=relay.serve_forever, daemon=True).start()
    settings = {
        "ADMIN_EMAIL": "admin@example.com",
        "ADMIN_PASSWORD": PASSWORD,
        "SMTP": f"127.0.0.1:{relay.server_address[1]}",
        "MAIL_FROM": "app@example.com",
        "SITE_URL": URL,
    }
    server = subprocess.Popen([os.environ["PROGRAM"]], env={**os.environ, **settings})
    try:
        wait_until_serving()
        admin = Caller()
        admin("account/sign_in", email="admin@example.com", password=PASSWORD)
        yield admin
    finally:
        server.terminate()
        server.wait()

    for export, seconds in slowest.items():
        print(f"{export}: at most {seconds * 1000:.0f} ms")

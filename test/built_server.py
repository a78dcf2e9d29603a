"""Starts the built server and calls it, for the scripts in this folder."""
import json
import os
import re
import subprocess
import time
import urllib.request
import uuid

PASSWORD = "a-long-test-password"
URL = os.environ["URL"]


def wait_for(find):
    for _ in range(600):
        if found := find():
            return found
        time.sleep(0.1)
    raise TimeoutError(open("server.log").read()[-2000:])


def is_up():
    try:
        return urllib.request.urlopen(f"{URL}/healthz").status == 200
    except OSError:
        return False


def start_server(**more):
    admin = {"ADMIN_EMAIL": "admin@example.com", "ADMIN_PASSWORD": PASSWORD}
    settings = {**os.environ, **admin, "SMTP": "log", **more}
    with open("server.log", "a") as log:
        return subprocess.Popen([os.environ["PROGRAM"]], env=settings, stdout=log, stderr=log)


class Client:
    def __init__(self):
        self.cookie = ""

    def call(self, export, **arguments):
        headers = {
            "Content-Type": "application/json",
            "Cookie": self.cookie,
            "Idempotency-Key": str(uuid.uuid4()),
            "Origin": URL,
        }
        body = json.dumps(arguments).encode()
        request = urllib.request.Request(f"{URL}/_calls/{export}", body, headers)
        with urllib.request.urlopen(request, timeout=60) as reply:
            self.cookie = reply.headers.get("Set-Cookie", self.cookie).split(";")[0]
            return json.loads(reply.read() or "null")

    def timed(self, export, **arguments):
        began = time.monotonic()
        result = self.call(export, **arguments)
        print(f"{export}: {time.monotonic() - began:.3f} s")
        return result


def signed_in(name):
    client = Client()
    client.call("account/sign_in", email=f"{name}@example.com", password=PASSWORD)
    return client


def invite_officer():
    signed_in("admin").call("people/invite", name="Dara", email="dara@example.com", role="officer")

    # With SMTP=log, the server prints the invitation.
    link = wait_for(lambda: re.search(r"/reset#([\w-]+)", open("server.log").read()))
    Client().call("reset/set_password", code=link[1], password=PASSWORD)
    return signed_in("dara")


def add_machine(officer):
    needle = officer.call("needles/add", details={"name": "DB×1", "length": 38})
    officer.call("machines/add", code="A-07", details={"line": "Line A", "needle_type_id": needle})

"""Helpers with which the scripts start the built server, and call it."""
import json
import os
import re
import subprocess
import time
import urllib.request
import uuid
from pathlib import Path

PASSWORD = "a-password"
LOG = Path("server.log")


def new_client():
    opener = urllib.request.build_opener(
        urllib.request.ProxyHandler({}), urllib.request.HTTPCookieProcessor()
    )

    def call(export, **arguments):
        headers = {"content-type": "application/json", "idempotency-key": str(uuid.uuid4())}
        address = f"{os.environ['URL']}/_calls/{export}"
        request = urllib.request.Request(address, json.dumps(arguments).encode(), headers)
        with opener.open(request, timeout=60) as reply:
            return json.loads(reply.read() or "null")

    return call


def wait_for_log(pattern):
    deadline = time.monotonic() + 60
    while not (found := re.search(pattern, LOG.read_text(), re.DOTALL)):
        assert time.monotonic() < deadline, f"the server never logged {pattern}"
        time.sleep(0.01)
    return found


def sign_in(name):
    call = new_client()
    call("account/sign_in", email=f"{name}@example.com", password=PASSWORD)
    return call


def join(name):
    call, email = new_client(), f"{name}@example.com"
    call("account/join", name="Someone", email=email, password=PASSWORD)
    code = wait_for_log(re.escape(email) + r".*?mail: +(\w{4}-\w{4}-\w{4})")[1]
    call("account/join", name="Someone", email=email, password=PASSWORD, code=code)
    return call


def play(scene):
    settings = {"ADMIN_EMAIL": "admin@example.com", "ADMIN_PASSWORD": PASSWORD, "SMTP": "log"}
    with LOG.open("w") as log:
        program = os.environ["PROGRAM"]
        server = subprocess.Popen(program, env=os.environ | settings, stdout=log, stderr=log)
        try:
            wait_for_log("ready")
            scene()
        finally:
            server.terminate()
            server.wait()

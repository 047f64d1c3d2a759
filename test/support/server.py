"""Starts the built server, and calls it as the page would."""
import json
import os
import re
import subprocess
import time
import urllib.request
import uuid

URL = os.environ["URL"]
SETTINGS = {"ADMIN_EMAIL": "rigger@example.com", "ADMIN_PASSWORD": "a-password", "SMTP": "log"}


def wait_for(find):
    for _ in range(300):
        try:
            if found := find():
                return found
        except OSError:
            pass
        time.sleep(0.1)
    raise TimeoutError(open("log").read())


def start_server():
    log = open("log", "a")
    return subprocess.Popen([os.environ["PROGRAM"]], env=os.environ | SETTINGS, stdout=log, stderr=log)


def sign_in(name):
    """Returns a function that calls an export as this person."""
    browser = urllib.request.build_opener(urllib.request.ProxyHandler({}), urllib.request.HTTPCookieProcessor())
    wait_for(lambda: browser.open(f"{URL}/healthz"))

    def call(export, **arguments):
        headers = {"content-type": "application/json", "origin": URL, "idempotency-key": str(uuid.uuid4())}
        body = json.dumps(arguments, ensure_ascii=False).encode()
        reply = browser.open(urllib.request.Request(f"{URL}/_calls/{export}", body, headers), timeout=30)
        return json.loads(reply.read() or "null")

    call("account/sign_in", email=f"{name}@example.com", password="a-password")
    return call


def invite(rigger, role):
    """With SMTP=log, the server prints the invitation's link."""
    printed = len(open("log").read())
    rigger("people/invite", name=role, email=f"{role}@example.com", role=role)
    link = wait_for(lambda: re.search(r"/reset#([\w.~-]+)", open("log").read()[printed:]))
    rigger("reset/set_password", code=link[1], password="a-password")
    return sign_in(role)

"""Starts the built server, and calls it as an editor or an officer."""
import http.client
import json
import os
import re
import subprocess
import time
from contextlib import contextmanager
from pathlib import Path

PORT = int(os.environ["PORT"])
LOGIN = {"email": "editor@example.com", "password": "a-long-password"}
headers = {"content-type": "application/json"}


def post(name, /, **arguments):
    """Returns the reply, whatever its status, and its body."""
    connection = http.client.HTTPConnection("127.0.0.1", PORT, timeout=30)
    connection.request("POST", f"/_calls/{name}", json.dumps(arguments), headers)
    reply = connection.getresponse()
    body = reply.read()
    connection.close()
    return reply, body


def call(name, /, **arguments):
    reply, body = post(name, **arguments)
    assert reply.status in (200, 204), (name, reply.status, body)
    if name == "account/sign_in":
        cookies = reply.headers.get_all("set-cookie")
        headers["cookie"] = "; ".join(cookie.split(";")[0] for cookie in cookies)
    return json.loads(body or "null")


def become_an_officer():
    call("people/invite", name="Bo", email="bo@example.com", role="officer")
    deadline = time.monotonic() + 30
    while not (link := re.search(r'/reset#(\w+)"', Path("server.log").read_text())):
        assert time.monotonic() < deadline, "the invitation was never mailed"
        time.sleep(0.05)
    call("reset/set_password", code=link[1], password=LOGIN["password"])
    call("account/sign_in", email="bo@example.com", password=LOGIN["password"])


def dismiss_the_officer():
    """Goes back to being the editor, who disables the officer."""
    call("account/sign_in", **LOGIN)
    officer = next(person for person in call("people/list") if person["name"] == "Bo")
    call("people/set_disabled", id=officer["id"], is_disabled=True)


@contextmanager
def signed_in_server():
    settings = {"ADMIN_EMAIL": LOGIN["email"], "ADMIN_PASSWORD": LOGIN["password"], "SMTP": "log"}
    with open("server.log", "w") as log:
        server = subprocess.Popen(
            [os.environ["PROGRAM"]], env=os.environ | settings, stdout=subprocess.PIPE, stderr=log)
    try:
        assert server.stdout.readline().startswith(b"ready")
        call("account/sign_in", **LOGIN)
        yield
    finally:
        server.terminate()
        server.wait()

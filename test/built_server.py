"""What the scripts share: starting the built server, and calling it as its first editor."""
import http.client
import json
import os
import subprocess
from contextlib import contextmanager

PORT = int(os.environ["PORT"])
LOGIN = {"email": "editor@example.com", "password": "a-long-password"}
headers = {"content-type": "application/json"}


def post(name, /, **arguments):
    """Returns the reply, whatever its status, and its body."""
    connection = http.client.HTTPConnection("127.0.0.1", PORT, timeout=30)
    connection.request("POST", f"/_calls/{name}", json.dumps(arguments), headers)
    reply = connection.getresponse()
    body = reply.read()
    connection.close()
    return reply, body


def call(name, /, **arguments):
    reply, body = post(name, **arguments)
    assert reply.status in (200, 204), (name, reply.status, body)
    if name == "account/sign_in":
        cookies = reply.headers.get_all("set-cookie")
        headers["cookie"] = "; ".join(cookie.split(";")[0] for cookie in cookies)
    return json.loads(body or "null")


@contextmanager
def signed_in_server():
    settings = {"ADMIN_EMAIL": LOGIN["email"], "ADMIN_PASSWORD": LOGIN["password"], "SMTP": "log"}
    with open("server.log", "w") as log:
        server = subprocess.Popen(
            [os.environ["PROGRAM"]], env=os.environ | settings, stdout=subprocess.PIPE, stderr=log)
    try:
        assert server.stdout.readline().startswith(b"ready")
        call("account/sign_in", **LOGIN)
        yield
    finally:
        server.terminate()
        server.wait()

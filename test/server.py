"""Starts and calls the built server, for the scripts in this folder. It has no #! line, so it isn't
run as one of them."""
import http.client
import json
import os
import subprocess
import time
from contextlib import contextmanager

ADMIN = {"name": "admin", "password": "a long admin password"}
WITH_ADMIN = {"ADMIN_NAME": ADMIN["name"], "ADMIN_PASSWORD": ADMIN["password"]}


@contextmanager
def running(*, then_crash=False, **settings):
    """Runs the server for the block. It then has to stop cleanly, unless it's to be killed."""
    env = dict(os.environ, DATA="data", **settings)
    server = subprocess.Popen([os.environ["PROGRAM"]], env=env, stdout=subprocess.PIPE)
    try:
        assert server.stdout.readline(), "the server didn't start"
        yield
        if not then_crash:
            server.terminate()
            assert server.wait(20) == 0, "the server didn't stop cleanly"
    finally:
        server.kill()
        server.wait()


def call(token, method, path, body=None):
    """Returns the status and the reply. A body that's a string is sent as it is."""
    connection = http.client.HTTPConnection("127.0.0.1", int(os.environ["PORT"]), timeout=60)
    headers = {"content-type": "application/json"}
    if token:
        headers["authorization"] = f"Bearer {token}"
    if isinstance(body, dict):
        body = json.dumps(body, indent=4)
    connection.request(method, path, body, headers)
    response = connection.getresponse()
    content = response.read()
    connection.close()
    return response.status, json.loads(content) if content else None


def ok(token, method, path, body=None):
    """Returns the reply of a call that has to succeed, and reports it if it's slow."""
    began = time.monotonic()
    status, reply = call(token, method, path, body)
    assert 200 <= status < 300, (method, path, status, reply)
    if (took := time.monotonic() - began) > 0.1:
        print(f"{method} {path} took {took:.2f} s")
    return reply


def sign_in_as(*jobs):
    """Gives the admin these jobs, and returns their token."""
    admin = ok(None, "POST", "/login", ADMIN)
    ok(admin["token"], "PUT", f"/people/{admin['id']}/jobs", {"jobs": jobs})
    return admin["token"]


def register(token, heat, kg):
    return ok(token, "POST", "/plates", {"heat": heat, "weight_kg": kg})["id"]

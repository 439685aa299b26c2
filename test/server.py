"""Starts the built program for a script, and calls it."""
import contextlib
import datetime
import json
import os
import subprocess
import time
import urllib.error
import urllib.request

ADMIN = "the-admin-token-for-scripts"
PORT = int(os.environ["PORT"])
DAY = str(datetime.date.today() + datetime.timedelta(days=10))


def call(method, path, body=None, token=ADMIN, port=PORT):
    """Returns the reply's status and its JSON."""
    headers = {"authorization": f"Bearer {token}", "content-type": "application/json"}
    data = None if body is None else json.dumps(body).encode()
    request = urllib.request.Request(f"http://127.0.0.1:{port}{path}", data, headers, method=method)
    try:
        reply = urllib.request.urlopen(request, timeout=120)
    except urllib.error.HTTPError as refused:
        reply = refused
    with reply:
        return reply.status, json.loads(reply.read() or "null")


def ok(method, path, body=None, token=ADMIN):
    status, reply = call(method, path, body, token)
    assert status < 300, (method, path, status, reply)
    return reply


def add_member(name):
    account = ok("POST", "/accounts", {"name": name, "role": "member"})["id"]
    return ok("POST", f"/accounts/{account}/token")["token"]


@contextlib.contextmanager
def running(port=PORT):
    settings = {**os.environ, "PORT": str(port), "ADMIN_TOKEN": ADMIN}
    with open(f"server-{port}.log", "w+") as log:
        server = subprocess.Popen([os.environ["PROGRAM"]], env=settings, stdout=log, stderr=log)
        try:
            for _ in range(600):
                with contextlib.suppress(OSError):
                    call("GET", "/areas", port=port)
                    break
                time.sleep(0.1)
            yield
        except BaseException:
            log.seek(0)
            print(*[line for line in log if "audit:" not in line][-20:], sep="")
            raise
        finally:
            server.terminate()
            server.wait()

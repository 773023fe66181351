"""Starts the built server for a script, and calls it."""
import json
import os
import subprocess
import time
import urllib.error
import urllib.request

ADMIN = "the-admin-token-for-this-script"
SPEC = dict(kind="resistor", value="1k", tolerance="5%", rating="0.25W", lead_spacing="0.4in")
NEEDS = dict(
    kind="resistor", min_value="900", max_value="1k1", min_rating="250mW", lead_spacing="10.16mm"
)


def send(token, method, path, body=None, key=None):
    headers = {"authorization": f"Bearer {token}", "content-type": "application/json"}
    request = urllib.request.Request(
        os.environ["URL"] + path,
        data=None if body is None else json.dumps(body).encode(),
        headers=headers if key is None else {**headers, "idempotency-key": key},
        method=method,
    )
    try:
        reply = urllib.request.urlopen(request, timeout=60)
    except urllib.error.HTTPError as refusal:
        reply = refusal
    text = reply.read().decode()
    is_json = "json" in reply.headers.get("content-type", "")
    return reply.status, json.loads(text) if is_json else text


def call(token, method, path, body=None, status=200, key=None):
    got, reply = send(token, method, path, body, key)
    assert got == status, (method, path, got, str(reply)[:300])
    return reply


def hire(role):
    return call(ADMIN, "POST", "/accounts", dict(name=role, role=role), 201)["token"]


def figures(token, part):
    """The part's stock, and what's reserved."""
    shown = call(token, "GET", f"/parts/{part}")
    return shown["stock"], shown["reserved"]


def correction(buyer, part, description):
    """Reads the part's revision, and returns the body that gives it this description."""
    revision = call(buyer, "GET", f"/parts/{part}")["revision"]
    return dict(revision=revision, description=description, spec=SPEC)


def timed(token, method, path, body=None, status=200):
    start = time.monotonic()
    reply = call(token, method, path, body, status)
    print(f"{time.monotonic() - start:.2f} s  {method} {path}")
    return reply


def sql(statements):
    command = ["psql", "-qX", "-v", "ON_ERROR_STOP=1", "-c", statements, os.environ["DATABASE_URL"]]
    subprocess.run(command, check=True)


def wait_until_up():
    for _ in range(300):
        try:
            return call(ADMIN, "GET", "/accounts")
        except OSError:
            time.sleep(0.1)
    raise SystemExit("the server didn't start")


def serve(script):
    server = subprocess.Popen([os.environ["PROGRAM"]], env={**os.environ, "ADMIN_TOKEN": ADMIN})
    try:
        wait_until_up()
        script()
    finally:
        server.terminate()
        server.wait()

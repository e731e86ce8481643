"""Starts the built program and calls it. The scripts in this folder share this."""
import contextlib
import datetime
import http.client
import json
import os
import subprocess
import time
import uuid

ADMIN_TOKEN = "the-admin-token-for-scripts"
PORT = int(os.environ["PORT"])


def day(offset):
    """A date that's safely in the future."""
    return str(FIRST_DAY + datetime.timedelta(days=offset))


FIRST_DAY = datetime.date.today() + datetime.timedelta(days=30)


def call(token, method, path, body=None, port=PORT):
    """Returns the reply's status and JSON."""
    with contextlib.closing(http.client.HTTPConnection("127.0.0.1", port, timeout=60)) as connection:
        headers = {"authorization": f"Bearer {token}", "content-type": "application/json"}
        if method != "GET":
            headers["idempotency-key"] = str(uuid.uuid4())
        connection.request(method, path, None if body is None else json.dumps(body), headers)
        reply = connection.getresponse()
        return reply.status, json.loads(reply.read() or "null")


def ok(token, method, path, body=None):
    status, reply = call(token, method, path, body)
    assert 200 <= status < 300, (method, path, status, reply)
    return reply


def add_account(name, role):
    return ok(ADMIN_TOKEN, "POST", "/accounts", {"name": name, "role": role})["id"]


def issue_token(account):
    return ok(ADMIN_TOKEN, "POST", f"/accounts/{account}/token")["token"]


def add_member(name):
    return issue_token(add_account(name, "member"))


def add_listing(host, **details):
    usual = {"name": "Attic", "latitude": 43, "longitude": 5, "max_guests": 2, "nightly_cents": 10000}
    return ok(host, "POST", "/listings", usual | details)["id"]


def set_nights(host, listing, first, last, **terms):
    nights = {"first_night": day(first), "last_night": day(last)}
    ok(host, "PATCH", f"/listings/{listing}/calendar", nights | terms)


def search_path(check_in, check_out, more=""):
    return f"/search?latitude=43&longitude=5&check_in={day(check_in)}&check_out={day(check_out)}{more}"


def booking_of(offer):
    stays = [{name: stay[name] for name in ("listing_id", "check_in", "check_out")} for stay in offer["stays"]]
    return {"guests": 1, "stays": stays, "total_cents": offer["total_cents"]}


@contextlib.contextmanager
def server(port=PORT):
    settings = {"PORT": str(port), "ADMIN_TOKEN": ADMIN_TOKEN}
    with subprocess.Popen([os.environ["PROGRAM"]], env=os.environ | settings) as process:
        try:
            wait_until_listening(port)
            yield process
        finally:
            process.terminate()


def wait_until_listening(port):
    for _ in range(600):
        with contextlib.suppress(ConnectionError):
            call(ADMIN_TOKEN, "GET", "/listings", port=port)
            return
        time.sleep(0.1)
    raise TimeoutError("the server didn't start")

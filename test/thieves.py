#!/usr/bin/env python3
"""Thieves use stolen tokens as fast as they can, through two copies of the server, while those are ended."""
import os
import subprocess
import sys
import time
from concurrent.futures import ThreadPoolExecutor

sys.dont_write_bytecode = True
from service import PORT, add_account, add_listing, call, day, issue_token, server


def shut_out(thieves, end_tokens):
    """Each thief sends requests until they get 401. Returns what `end_tokens` does."""
    deadline = time.monotonic() + 20

    def steal(number, send):
        while (status := send(PORT + (number + 1) % 2)) != 401:
            assert status < 300, status
            assert time.monotonic() < deadline, "a thief wasn't shut out"

    with ThreadPoolExecutor(len(thieves)) as pool:
        stealing = pool.map(steal, range(len(thieves)), thieves)
        time.sleep(0.1)
        ended = end_tokens()
        list(stealing)
        return ended


def renewing(token, account=None):
    """A thief who always moves on to a new token, for this account or else for a new one."""

    def send(port):
        nonlocal token
        status, reply = (201, {"id": account}) if account else call(token, "POST", "/accounts", {"name": "eve", "role": "staff"}, port)
        if status == 201:
            status, reply = call(token, "POST", f"/accounts/{reply['id']}/token", port=port)
            token = reply.get("token")
        return status

    return send


def issuing(token, account):
    return lambda port: call(token, "POST", f"/accounts/{account}/token", port=port)[0]


def repricing(token, listing):
    """These writes are long, so with several such thieves the token is always in use."""
    nights = {"first_night": day(0), "last_night": day(1000), "nightly_cents": 1}
    return lambda port: call(token, "PATCH", f"/listings/{listing}/calendar", nights, port)[0]


def follow_advice_for_a_leak():
    subprocess.run(["psql", "-q", "-c", "update account set token_hash = null", os.environ["DATABASE_URL"]], check=True)


with server(), server(PORT + 1):
    members = [add_account("member", "member") for _ in range(4)]
    sam = add_account("sam", "staff")
    token = issue_token(sam)
    listings = [add_listing(token) for _ in range(12)]

    for _ in range(20):
        token = shut_out([renewing(token, sam)], lambda: issue_token(sam))
        assert call(token, "GET", "/listings", port=PORT + 1)[0] == 200

    for end_tokens in [lambda: issue_token(sam), follow_advice_for_a_leak] * 2:
        token = issue_token(sam)
        shut_out([repricing(token, listing) for listing in listings], end_tokens)

    for _ in range(10):
        token = issue_token(sam)
        shut_out([renewing(token) for _ in range(4)] + [issuing(token, member) for member in members], follow_advice_for_a_leak)

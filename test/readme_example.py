#!/usr/bin/env python3
"""Runs the example in README.md, and expects the replies that it shows, with today's dates."""
import datetime
import os
import pathlib
import re
import subprocess
import sys
import time

sys.dont_write_bytecode = True
from service import ADMIN_TOKEN, server

README = (pathlib.Path(__file__).resolve().parent.parent / "README.md").read_text()
SHOWN_ON = datetime.date.fromisoformat(re.search(r"replies below are from ([\d-]+)", README)[1])

# The first block builds the program and starts it, which `server` does here.
_, *blocks = re.findall(r"```(\w+)\n(.*?)```", README, re.DOTALL)
commands = "".join(text for kind, text in blocks if kind == "sh")
shown = "".join(text for kind, text in blocks if kind != "sh")

# The example takes its dates from the clock, so it mustn't run across midnight.
while (now := datetime.datetime.now(datetime.timezone.utc)).strftime("%H:%M") == "23:59":
    time.sleep(1)

with server():
    replies = subprocess.check_output(["bash", "-ec", commands], env=os.environ | {"ADMIN_TOKEN": ADMIN_TOKEN}, text=True, timeout=60)

expected = re.sub(r"\d{4}-\d\d-\d\d", lambda date: str(datetime.date.fromisoformat(date[0]) - SHOWN_ON + now.date()), shown)
assert "".join(replies.split()) == "".join(expected.split()), replies

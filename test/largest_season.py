#!/usr/bin/env python3
"""Runs the largest season through the built server, and recounts it with Python's fractions."""
import json
import os
import random
import re
import subprocess
import time
import urllib.request
import uuid
from concurrent.futures import ThreadPoolExecutor
from fractions import Fraction
from pathlib import Path

MEETINGS, BOOKS, READERS, TICKS_EACH = 24, 200, 12, 60
PASSWORD = "a-password"
LOG = Path("server.log")


class Person:
    def __init__(self):
        self.browser = urllib.request.build_opener(
            urllib.request.ProxyHandler({}), urllib.request.HTTPCookieProcessor()
        )

    def call(self, export, **arguments):
        request = urllib.request.Request(
            f"{os.environ['URL'].rstrip('/')}/_calls/{export}",
            json.dumps(arguments).encode(),
            {"Content-Type": "application/json", "Idempotency-Key": uuid.uuid4().hex},
        )
        return json.load(self.browser.open(request, timeout=30))


def wait_for_log(pattern, count):
    """Returns the log's latest match, once it has this many."""
    for _ in range(600):
        matches = re.findall(pattern, LOG.read_text())
        if len(matches) >= count:
            return matches[-1]
        time.sleep(0.05)
    raise TimeoutError(f"the server never logged {pattern}")


def invite(host, number):
    reader, email = Person(), f"reader{number}@example.com"
    host.call("people/invite", name=f"Reader {number:02}", email=email)
    code = wait_for_log(r"/reset#([\w.-]+)", number + 1)
    reader.call("reset/set_password", code=code, password=PASSWORD)
    reader.call("account/sign_in", email=email, password=PASSWORD)
    return reader


def run_season(ballots):
    """Returns the published program, as a reader gets it."""
    host = Person()
    host.call("account/sign_in", email="host@example.com", password=PASSWORD)
    readers = [invite(host, number) for number in range(READERS)]
    season = host.call("hosting/start", details={"name": "The long one", "meetings": MEETINGS})

    def move_on(step, **arguments):
        host.call(f"hosting/{step}", seen=host.call("seasons/one", id=season)["season"], **arguments)

    for book in range(BOOKS):
        # These names are as long as they may be, with two accents a letter to compare.
        title, about = f"{book:03}" + "ệ" * 147, {"author": "ệ" * 100, "pitch": "x" * 500}
        readers[book % READERS].call("books/nominate", season_id=season, title=title, about=about)
    listed = [it["book"] for it in host.call("books/list", season_id=season)]
    ids = {int(book["title"][:3]): book["id"] for book in listed}
    move_on("open_voting", seen_books=listed)

    def vote(reader, ballot):
        for book in ballot:
            reader.call("voting/set_tick", book_id=ids[book], season_id=season, is_ticked=True)

    with ThreadPoolExecutor(READERS) as everyone:
        list(everyone.map(vote, readers, ballots))
    assert not any(id in LOG.read_text() for id in ids.values()), "the log shows what was ticked"
    move_on("close_voting")
    move_on("publish")

    started = time.monotonic()
    program = readers[0].call("program/one", season_id=season)
    print(f"The program took {(time.monotonic() - started) * 1000:.0f} ms.")
    return program


def recount(ballots):
    chosen = []

    def votes(book):
        return sum(Fraction(1, 1 + len(ballot & set(chosen))) for ballot in ballots if book in ballot)

    for _ in range(MEETINGS):
        # Of several that are equal, max returns the first.
        chosen.append(max((book for book in range(BOOKS) if book not in chosen), key=votes))
    return chosen


def main():
    dice = random.Random(1)
    ballots = [set(dice.sample(range(BOOKS), TICKS_EACH)) for _ in range(READERS - 1)]
    ballots.append(set(range(BOOKS)))  # This reader's vote shrinks all the way to 1/24.

    settings = {"ADMIN_EMAIL": "host@example.com", "ADMIN_PASSWORD": PASSWORD, "SMTP": "log"}
    with LOG.open("w") as log:
        server = subprocess.Popen([os.environ["PROGRAM"]], env=os.environ | settings, stdout=log, stderr=log)
    try:
        wait_for_log(r"ready \d+", 1)
        program = run_season(ballots)
    finally:
        server.terminate()
        server.wait()

    chosen = recount(ballots)
    assert [int(meeting["book"]["title"][:3]) for meeting in program["meetings"]] == chosen
    assert [share["pleased"] for share in program["shares"]] == [len(it & set(chosen)) for it in ballots]


main()

"""What the scripts share: the built server, the people who call it, and the steps of a season."""
import json
import os
import re
import subprocess
import time
import urllib.request
import uuid
from concurrent.futures import ThreadPoolExecutor
from contextlib import contextmanager
from http.cookiejar import CookieJar
from pathlib import Path

URL = os.environ["URL"].rstrip("/")
PASSWORD = "a-password"
LOG = Path("server.log")
LINK = r'/reset#([\w.-]+)"'  # The quote shows that it's all there.
CODE = r'join the book club"\n.*mail: +(\S+)\n'


class Person:
    def __init__(self):
        self.cookies = CookieJar()
        self.browser = urllib.request.build_opener(
            urllib.request.ProxyHandler({}), urllib.request.HTTPCookieProcessor(self.cookies)
        )

    def call(self, export, **arguments):
        request = urllib.request.Request(
            f"{URL}/_calls/{export}",
            json.dumps(arguments).encode(),
            {"Content-Type": "application/json", "Idempotency-Key": uuid.uuid4().hex},
        )
        return json.load(self.browser.open(request, timeout=30))


def wait_for_log(pattern, count):
    """Returns the log's latest match, once it has this many."""
    for _ in range(3000):
        matches = re.findall(pattern, LOG.read_text())
        if len(matches) >= count:
            return matches[-1]
        time.sleep(0.01)
    raise TimeoutError(f"the server never logged {pattern}")


@contextmanager
def running_server():
    """Gives the club's first host."""
    settings = {"ADMIN_EMAIL": "host@example.com", "ADMIN_PASSWORD": PASSWORD, "SMTP": "log"}
    with LOG.open("w") as log:
        server = subprocess.Popen([os.environ["PROGRAM"]], env=os.environ | settings, stdout=log, stderr=log)
    try:
        wait_for_log(r"ready \d+", 1)
        host = Person()
        host.call("account/sign_in", email="host@example.com", password=PASSWORD)
        yield host
    finally:
        server.terminate()
        server.wait()


def invite(host, name):
    number = len(re.findall(LINK, LOG.read_text()))
    reader, email = Person(), f"reader{number}@example.com"
    host.call("people/invite", name=name, email=email)
    reader.call("reset/set_password", code=wait_for_log(LINK, number + 1), password=PASSWORD)
    reader.call("account/sign_in", email=email, password=PASSWORD)
    return reader


def join(name):
    """Adds a newcomer, and returns their address."""
    number = len(re.findall(CODE, LOG.read_text()))
    account = {"name": name, "email": f"newcomer{number}@example.com", "password": PASSWORD}
    Person().call("account/join", **account)
    Person().call("account/join", code=wait_for_log(CODE, number + 1), **account)
    return account["email"]


def start_season(host, name, meetings, books=()):
    """Returns its id. The host nominates the books, each of which is a title and what's said about it."""
    season = host.call("hosting/start", details={"name": name, "meetings": meetings})
    for title, about in books:
        nominate(host, season, title, about)
    return season


def nominate(reader, season, title, about):
    reader.call("books/nominate", season_id=season, title=title, about=about)


def books_of(reader, season):
    return [it["book"] for it in reader.call("books/list", season_id=season)]


def move_on(host, season, step, **arguments):
    host.call(f"hosting/{step}", seen=host.call("seasons/one", id=season)["season"], **arguments)


def open_voting(host, season):
    """Returns the books' ids, in the order of nomination."""
    books = books_of(host, season)
    move_on(host, season, "open_voting", seen_books=books)
    return [book["id"] for book in books]


def vote(season, voters, ballots):
    """Has them all vote at once. A ballot has books' ids."""

    def fill_in(voter, ballot):
        for book_id in ballot:
            voter.call("voting/set_tick", book_id=book_id, season_id=season, is_ticked=True)

    with ThreadPoolExecutor(12) as everyone:
        list(everyone.map(fill_in, voters, ballots))


def drop(host, season, book_id, reason):
    """Returns the offer that the host accepted."""
    offer = host.call("mending/offer", season_id=season, book_id=book_id)
    host.call("mending/replace", seen=offer, reason=reason)
    return offer

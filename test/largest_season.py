#!/usr/bin/env python3
"""Runs the largest season through the built server, mends it, asks for its books' history, and recounts it with Python's fractions."""
import random
import time
import urllib.error
from fractions import Fraction

from club import LOG, books_of, drop, invite, move_on, nominate, open_voting, running_server, start_season, vote

MEETINGS, BOOKS, READERS, TICKS_EACH = 24, 200, 12, 60


def run_season(host, ballots):
    """Returns a reader, and the id of a published season."""
    readers = [invite(host, f"Reader {number:02}") for number in range(READERS)]
    season = start_season(host, "The long one", MEETINGS)

    for book in range(BOOKS):
        # These names are as long as they may be, with two accents a letter to compare.
        title, about = f"{book:03}" + "ệ" * 147, {"author": "ệ" * 100, "pitch": "x" * 500}
        nominate(readers[book % READERS], season, title, about)
    ids = open_voting(host, season)
    vote(season, readers, [[ids[book] for book in ballot] for ballot in ballots])
    assert not any(id in LOG.read_text() for id in ids), "the log shows what was ticked"
    move_on(host, season, "close_voting")
    move_on(host, season, "publish")
    return readers[0], season


def winner(ballots, others, dropped=()):
    says = [(ballot, Fraction(1, 1 + len(ballot & set(others)))) for ballot in ballots]
    left = [book for book in range(BOOKS) if book not in others and book not in dropped]

    # Of several that are equal, max returns the first.
    return max(left, key=lambda book: sum(say for ballot, say in says if book in ballot))


def recount(ballots):
    chosen = []
    for _ in range(MEETINGS):
        chosen.append(winner(ballots, chosen))
    return chosen


def check_program(reader, season, ballots, chosen):
    started = time.monotonic()
    program = reader.call("program/one", season_id=season)
    print(f"The program took {(time.monotonic() - started) * 1000:.0f} ms.")
    assert [int(meeting["book"]["title"][:3]) for meeting in program["meetings"]] == chosen
    assert [share["pleased"] for share in program["shares"]] == [len(it & set(chosen)) for it in ballots]


def mend_to_the_last_book(host, season, ballots, chosen, dice):
    """Makes every replacement that there can be, with swaps between, and returns the books."""
    ids = [book["id"] for book in books_of(host, season)]
    chosen, dropped = list(chosen), []
    while len(dropped) < BOOKS - MEETINGS:
        place, other = dice.sample(range(MEETINGS), 2)
        offer = drop(host, season, ids[chosen[place]], "📚" * 200)
        dropped.append(chosen.pop(place))
        chosen.insert(place, winner(ballots, chosen, dropped))
        assert offer["incoming"]["id"] == ids[chosen[place]]

        seen = {"season_id": season, "revision": offer["version"]["revision"] + 1}
        host.call("mending/swap", seen=seen, first=place + 1, second=other + 1)
        chosen[place], chosen[other] = chosen[other], chosen[place]

    try:
        host.call("mending/offer", season_id=season, book_id=ids[chosen[0]])
    except urllib.error.HTTPError as refusal:
        assert b"No other book is left to take its place." in refusal.read()
        return chosen
    raise AssertionError("a book was offered when none was left")


def check_history(host, reader, season, ballots, chosen):
    """Nominates all the books again, backward. By now each is on the program or dropped."""
    later = start_season(host, "The next one", 1)
    for book in reversed(books_of(host, season)):
        nominate(reader, later, book["title"], book["about"])
    started = time.monotonic()
    [earlier] = reader.call("history/list", season_id=later)
    print(f"The history took {(time.monotonic() - started) * 1000:.0f} ms.")
    assert len(earlier["fates"]) == BOOKS
    for it in reader.call("books/list", season_id=later):
        book = int(it["book"]["title"][:3])
        verdict = {"picked": chosen.index(book) + 1} if book in chosen else {"dropped": "📚" * 200}
        showing = {"verdict": verdict, "fans": sum(book in ballot for ballot in ballots), "voters": READERS}
        assert earlier["fates"][it["book"]["id"]] == {"counted": showing}, earlier["fates"][it["book"]["id"]]


def main():
    dice = random.Random(1)
    ballots = [set(dice.sample(range(BOOKS), TICKS_EACH)) for _ in range(READERS - 1)]
    ballots.append(set(range(BOOKS)))  # This reader's vote shrinks all the way to 1/24.

    with running_server() as host:
        reader, season = run_season(host, ballots)
        chosen = recount(ballots)
        check_program(reader, season, ballots, chosen)
        chosen = mend_to_the_last_book(host, season, ballots, chosen, dice)
        check_program(reader, season, ballots, chosen)
        check_history(host, reader, season, ballots, chosen)


main()

#!/usr/bin/env python3
"""Measures the rounds' bars in pictures of the page, since a box of the right size can still be blank."""
import random
from fractions import Fraction

from chromium import open_tab
from club import books_of, drop, invite, move_on, open_voting, running_server, start_season, vote

# Reads each book's figures, and the row of pixels that runs through the middle of its bar.
MEASURE = """async picture => {
  const bytes = Uint8Array.from(atob(picture), c => c.charCodeAt(0))
  const image = await createImageBitmap(new Blob([bytes]))
  const canvas = new OffscreenCanvas(image.width, image.height).getContext("2d")
  canvas.drawImage(image, 0, 0)
  const gold = [0xc0, 0x8a, 0x1e]
  const isNear = (pixel, color) => color.every((part, i) => Math.abs(part - pixel[i]) < 16)
  return [...document.querySelectorAll(".standing")].map(row => {
    const box = row.querySelector(".bar")?.getBoundingClientRect(), left = Math.round(row.getBoundingClientRect().x)
    if (box?.bottom > image.height) throw new Error("the window is too low")
    let pixels = ""
    if (box?.height) {
      const line = canvas.getImageData(0, box.y + box.height / 2, image.width, 1).data
      for (let x = left; x < row.getBoundingClientRect().right; x++) {
        const pixel = line.slice(4 * x, 4 * x + 3)
        pixels += isNear(pixel, line.slice(4 * left - 8, 4 * left - 5)) ? " " : isNear(pixel, gold) ? "g" : "#"
      }
    }
    const text = selector => row.querySelector(selector).textContent
    return { title: text(".book"), figure: text(".votes"), sum: text(".working"), pixels: pixels.trimEnd() }
  })
}"""


def closed_season(host, readers, meetings, book_count, ballots):
    """Returns its id. A ballot is a set of books' numbers, from 1."""
    books = [(f"Book {number}", {"author": "Anon", "pitch": ""}) for number in range(1, book_count + 1)]
    season = start_season(host, "Spring", meetings, books)
    ids = open_voting(host, season)
    vote(season, readers, [[ids[number - 1] for number in ballot] for ballot in ballots])
    move_on(host, season, "close_voting")
    return season


def votes_in(figure):
    return sum(Fraction(part) for part in figure.split(" and "))


def check_bars(tab, width, my_ballot):
    """Checks the round that's showing, and returns its rows."""
    tab.resize(width, 4000)
    rows = tab.run(MEASURE, tab.send("Page.captureScreenshot", optimizeForSpeed=True)["data"])
    most_votes, longest = votes_in(rows[0]["figure"]), len(rows[0]["pixels"])
    for row in rows:
        votes, pixels, problem = votes_in(row["figure"]), row["pixels"], f"{width} wide: {row}, behind {rows[0]}"
        assert bool(pixels) == (votes > 0), problem
        assert pixels.count(" ") <= len(pixels) / 2, problem
        assert votes == 0 or abs(len(pixels) - longest * votes / most_votes) <= 2, problem
        assert ("g" in pixels) == (int(row["title"].split()[1]) in my_ballot), problem
    return rows


def a_bloc_wins_its_sixth_book(tab, host, readers):
    ballots = [set(range(1, 7))] * 30 + [{7}] * 3 + [{8}]
    season = closed_season(host, readers, 6, 8, ballots)
    tab.visit(readers[12], f"/seasons/{season}?round=6", until=".standing")
    for width in [390, 320, 1280]:
        rows = check_bars(tab, width, ballots[12])
        assert [(it["figure"], it["sum"]) for it in rows] == [("5", "30 × 1/6"), ("3", "3 × 1"), ("1", "1 × 1")]


def sixty_votes_shrink_to_a_24th(tab, host, readers):
    ballots = [set(range(1, 26))] * 60 + [{26}] * 2
    season = closed_season(host, readers, 24, 27, ballots)
    tab.visit(readers[59], f"/seasons/{season}?round=24", until=".standing")
    rows = check_bars(tab, 320, ballots[59])
    assert [it["figure"] for it in rows] == ["2 and 1/2", "2 and 1/2", "2", "0"]
    assert len(rows[0]["pixels"]) == len(rows[1]["pixels"])

    drop(host, season, books_of(host, season)[0]["id"], "Lost")
    tab.visit(readers[0], f"/seasons/{season}?round=25", until="#cause")
    rows = check_bars(tab, 320, ballots[0])
    assert [(it["title"], it["figure"]) for it in rows] == [("Book 25", "2 and 1/2"), ("Book 26", "2"), ("Book 27", "0")]


def any_round_of_any_season(tab, host, readers, dice):
    """Blocs of any size tick from one book to nearly all, and a reader steps through every round."""
    meetings, voters = dice.choice([3, 8, 24]), dice.choice([3, 20, len(readers)])
    books = range(1, meetings + 5)
    tastes = [set(dice.sample(books, dice.randint(1, meetings + 2))) for _ in range(6)]
    ballots = dice.choices(tastes, weights=[30, 8, 4, 2, 1, 1], k=voters)
    season = closed_season(host, readers, meetings, len(books), ballots)
    for _ in range(2):
        meeting = dice.choice(host.call("program/one", season_id=season)["meetings"])
        drop(host, season, meeting["book"]["id"], "Lost")

    me = dice.randrange(voters)
    tab.visit(readers[me], f"/seasons/{season}", until=".standing")
    for number in range(1, meetings + 3):
        tab.click(f".row-of-rounds [role=tab]:nth-child({number})", until=f".row-of-rounds [aria-selected=true]:nth-child({number})")
        check_bars(tab, dice.choice([320, 320, 390, 600, 840, 1280]), ballots[me])


def main():
    with open_tab() as tab, running_server() as host:
        readers = [invite(host, f"Reader {number:02}") for number in range(62)]
        for seed in range(5):
            any_round_of_any_season(tab, host, readers, random.Random(seed))
        a_bloc_wins_its_sixth_book(tab, host, readers)
        sixty_votes_shrink_to_a_24th(tab, host, readers)


main()

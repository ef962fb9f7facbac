#!/usr/bin/env python3
"""Checks the order in which Chromium draws the page's words, beside text that runs from right to left."""
import random
from datetime import date, timedelta

from chromium import open_tab
from club import drop, invite, join, move_on, open_voting, running_server, start_season, vote

# Gives the text of each block, and whether it's drawn in order. It is if each line has its pieces from
# the left, where a piece is a Hebrew or Arabic phrase, drawn from the right, or any other one character.
READ = r"""() => {
  // These can't be measured where they are, so each gets a line at the end of the page.
  const elsewhere = document.body.appendChild(document.createElement("div"))
  const texts = [...document.querySelectorAll("title, option, input, textarea, [data-tip]")]
  for (const it of texts) {
    elsewhere.appendChild(document.createElement("p")).append(it.dataset.tip ?? it.text ?? it.value)
  }

  const blocks = new Map(), range = new Range()
  const walker = document.createTreeWalker(document.body, NodeFilter.SHOW_TEXT)
  for (let node; node = walker.nextNode();) {
    let block = node.parentElement
    while (getComputedStyle(block).display == "inline") block = block.parentElement
    if (!blocks.has(block)) blocks.set(block, [])
    for (const { 0: character, index } of node.data.matchAll(/[ \p{L}\p{N}\p{P}]/gu)) {
      range.setStart(node, index)
      range.setEnd(node, index + 1)
      const box = [...range.getClientRects()].findLast(it => it.width > 0)
      if (box || character == " ") blocks.get(block).push({ character, box })
    }
  }

  elsewhere.remove()
  const follows = (a, b, sign) => Math.abs(a.bottom - b.bottom) > a.height / 2 || sign * (b.x - a.x) >= 0
  const isOrdered = (boxes, sign) => boxes.slice(1).every((box, i) => follows(boxes[i], box, sign))
  return [...blocks.values()].map(drawn => {
    const text = drawn.map(it => it.character).join("")
    const pieces = [...text.matchAll(/[א-תء-ي]+(?: [א-תء-ي]+)*|\S/g)]
      .map(piece => drawn.slice(piece.index, piece.index + piece[0].length))
      .map(letters => letters.filter(it => it.character != " ").map(it => it.box))
    return [text, pieces.every(it => isOrdered(it, -1)) && isOrdered(pieces.map(it => it[0]), 1)]
  })
}"""


def check(tab, *expected):
    """Checks all that's on the screen, which has to include these texts."""
    blocks = tab.run(READ)
    scrambled = [text for text, is_ordered in blocks if not is_ordered]
    assert not scrambled, f"these are drawn out of order: {scrambled}"
    for wanted in expected:
        assert any(wanted in text for text, _ in blocks), f"{wanted} isn't in {blocks}"


def book(title, author, pitch=""):
    return title, {"author": author, "pages": 320, "pitch": pitch}


def a_hebrew_author_and_a_backward_name(tab, host):
    ann, bo, _, _ = [invite(host, name) for name in ["Ann", "Bo", "Cy", "Di"]]
    bo.call("account/rename", name={"was": "Bo", "now": "\u202ennA"})
    books, byline = [book("Judas", "עמוס עוז"), book("Emma", "Anon")], "עמוס עוז · 320 pages"
    season = start_season(host, "Spring", 1, books)
    tab.visit(ann, f"/seasons/{season}", until=".byline")
    check(tab, byline)

    judas, _ = open_voting(host, season)
    vote(season, [ann], [[judas]])
    tab.visit(ann, f"/seasons/{season}", until=".voter")
    check(tab, byline, "Still to vote: Host, nnA, Cy, Di")

    move_on(host, season, "close_voting")
    move_on(host, season, "publish")
    tab.visit(ann, f"/seasons/{season}", until=".meetings")
    check(tab, byline)

    drop(host, season, judas, "אזל")
    tab.visit(ann, f"/seasons/{start_season(host, 'Fall', 1, books)}", until=".history")
    check(tab, "Dropped from Spring (אזל). Ticked by 1 of 1 reader.")


# Every character that sets a direction, and those that end a paragraph.
CONTROLS = "\u200e\u200f\u061c\u202a\u202b\u202c\u202d\u202e\u2066\u2067\u2068\u2069\u001c\u0085\u2029"
LATIN, HEBREW, ARABIC = "abcdeghknopqrsuvxyz", "אבגדהוזחטיכלמנסעפצקרשת", "بتثجحخدذرزسشصضطظعغفقكمنهو"


def word(dice, alphabet):
    return "".join(dice.sample(alphabet, 6))


def backward(dice):
    return dice.choice(["\u202e" + word(dice, LATIN), "\u202d" + word(dice, HEBREW)])


def spilling(dice):
    """This tries to get out of whatever is put around it, and to turn the rest of the line."""
    return "\u2069" + word(dice, HEBREW) + "\u2029\u2067\u2067\u202b"


def anything(dice):
    before, after = ("".join(dice.choices(CONTROLS, k=dice.randint(0, 4))) for _ in range(2))
    return before + word(dice, dice.choice([LATIN, HEBREW, ARABIC])) + after


def ask(tab, *buttons):
    """Opens a dialog by these buttons, checks it, and cancels it."""
    for button in buttons:
        tab.click(button, until="dialog[open], [role=menuitem]")
    tab.wait_for("dialog[open]")
    check(tab)
    tab.click("dialog[open] button:nth-last-child(2)", until="body:not(:has(dialog[open]))")


def every_screen(tab, host, typed):
    """Runs a season in which `typed` gives whatever anyone types, and looks at each screen and dialog."""
    name = typed()
    host.call("account/rename", name={"was": host.call("account/me")["name"], "now": name})
    reader = invite(host, typed())
    for _ in range(2):
        invite(host, typed())
    shared_title = typed()
    books = [book(title, typed(), typed()) for title in [shared_title, typed(), shared_title, typed(), typed()]]
    season = start_season(host, typed(), 2, books)
    path = f"/seasons/{season}"

    tab.visit(host, path, until=".byline")
    tab.type("[name=title]", books[1][0])
    tab.type("[name=author]", books[1][1]["author"])
    tab.click("form.paper button", until=".form-error")
    check(tab, "has already nominated that book.")
    ask(tab, "[data-tip=Edit]")
    ask(tab, "[data-tip=Withdraw]")
    for item in [1, 2]:
        ask(tab, "[aria-label='More for the host']", f"[role=menuitem]:nth-child({item})")

    # The rounds have a tie, an upset and a runner-up.
    ids = open_voting(host, season)
    vote(season, [host, reader, invite(host, typed())], [ids[:3], ids[:3], [ids[3]]])
    tab.visit(host, path, until=".voter")
    check(tab, "Still to vote")

    move_on(host, season, "close_voting")
    move_on(host, season, "publish")
    drop(host, season, ids[1], typed())
    plan = {"date": str(date.today() + timedelta(days=2)), "place": typed()}
    host.call("plans/arrange", season_id=season, number=1, change={"was": {}, "now": plan})
    for query, until in [(f"round={n}", ".bar") for n in [1, 2, 3]] + [("part=ballots", "td"), ("", ".meetings")]:
        tab.visit(host, f"{path}?{query}", until)
        check(tab)
    for label in ["Replace", "Swap", "Take back", "Arrange"]:
        ask(tab, f"[aria-label^='{label}']")

    tab.visit(host, f"/seasons/{start_season(host, typed(), 1, books)}", until=".history")
    check(tab, "Picked for", "Dropped from", "Not picked for")
    for path, until in [("/", ".next"), ("/account", "form")]:
        tab.visit(host, path, until)
        check(tab)

    email = join(name)
    tab.visit(host, "/people", until="td")
    ask(tab, f"[aria-label='Let {email} in']")
    ask(tab, "tr:has(.badge:not(.primary)) [aria-label^='Change reader']", "[role=menuitem]")


def main():
    with open_tab() as tab, running_server() as host:
        tab.resize(1280, 900)
        a_hebrew_author_and_a_backward_name(tab, host)
        dice = random.Random(1)
        for style in [backward, spilling, anything, anything]:
            every_screen(tab, host, lambda: style(dice))


main()

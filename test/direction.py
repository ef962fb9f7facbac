#!/usr/bin/env python3
"""Checks the order in which Chromium draws the page's words, beside text that runs from right to left."""
from datetime import date, timedelta

from chromium import open_tab
from club import invite, move_on, running_server

# Gives the text of each block, and whether it's drawn in order. It is if each line has its pieces from
# the left, where a piece is a Hebrew or Arabic phrase, drawn from the right, or any other one character.
READ = r"""() => {
  const blocks = new Map(), range = new Range()
  const walker = document.createTreeWalker(document.body, NodeFilter.SHOW_TEXT)
  for (let node; node = walker.nextNode();) {
    let block = node.parentElement
    while (getComputedStyle(block).display == "inline") block = block.parentElement
    if (!blocks.has(block)) blocks.set(block, [])
    for (const { 0: character, index } of node.data.matchAll(/[ \p{L}\p{N}\p{P}]/gu)) {
      range.setStart(node, index)
      range.setEnd(node, index + 1)
      const box = [...range.getClientRects()].findLast(it => it.width > 0)
      if (box) blocks.get(block).push({ character, box })
    }
  }

  const follows = (a, b, sign) => Math.abs(a.bottom - b.bottom) > a.height / 2 || sign * (b.x - a.x) >= 0
  const isOrdered = (boxes, sign) => boxes.slice(1).every((box, i) => follows(boxes[i], box, sign))
  return [...blocks.values()].map(drawn => {
    const text = drawn.map(it => it.character).join("")
    const pieces = [...text.matchAll(/[א-תء-ي]+(?: [א-תء-ي]+)*|\S/g)]
      .map(piece => drawn.slice(piece.index, piece.index + piece[0].length).map(it => it.box))
    return [text, pieces.every(it => isOrdered(it, -1)) && isOrdered(pieces.map(it => it[0]), 1)]
  })
}"""


def check(tab, *expected):
    """Checks all that's on the screen, which has to include these texts."""
    blocks = tab.run(READ)
    scrambled = [text for text, is_ordered in blocks if not is_ordered]
    assert not scrambled, f"these are drawn out of order: {scrambled}"
    for wanted in expected:
        assert any(wanted in text for text, _ in blocks), f"{wanted} isn't in {blocks}"


def start(host, name, meetings, books):
    season = host.call("hosting/start", details={"name": name, "meetings": meetings})
    for title, author, pitch in books:
        host.call("books/nominate", season_id=season, title=title, about={"author": author, "pages": 320, "pitch": pitch})
    return season


def open_voting(host, season):
    """Returns the books' ids."""
    listed = [it["book"] for it in host.call("books/list", season_id=season)]
    move_on(host, season, "open_voting", seen_books=listed)
    return [book["id"] for book in listed]


def drop(host, season, book_id, reason):
    host.call("mending/replace", seen=host.call("mending/offer", season_id=season, book_id=book_id), reason=reason)


def a_hebrew_author_and_a_backward_name(tab, host):
    ann, bo, _, _ = [invite(host, name) for name in ["Ann", "Bo", "Cy", "Di"]]
    bo.call("account/rename", name={"was": "Bo", "now": "\u202ennA"})
    books, byline = [("Judas", "עמוס עוז", ""), ("Emma", "Anon", "")], "עמוס עוז · 320 pages"
    season = start(host, "Spring", 1, books)
    tab.visit(ann, f"/seasons/{season}", until=".byline")
    check(tab, byline)

    judas, _ = open_voting(host, season)
    ann.call("voting/set_tick", book_id=judas, season_id=season, is_ticked=True)
    tab.visit(ann, f"/seasons/{season}", until=".voter")
    check(tab, byline, "Still to vote: Host, nnA, Cy, Di")

    move_on(host, season, "close_voting")
    move_on(host, season, "publish")
    tab.visit(ann, f"/seasons/{season}", until=".meetings")
    check(tab, byline)

    drop(host, season, judas, "אזל")
    tab.visit(ann, f"/seasons/{start(host, 'Fall', 1, books)}", until=".history")
    check(tab, "Dropped from Spring (אזל). Ticked by 1 of 1 reader.")


def main():
    with open_tab() as tab, running_server() as host:
        tab.resize(1280, 900)
        a_hebrew_author_and_a_backward_name(tab, host)


main()

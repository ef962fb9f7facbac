import calls { Edit }
import test_tabs { BrowserTab, css }
import server/scenarios { TestClient, anonymous, wait }
import ../share/extra_rounds
import ../share/season { MeetingCount }
import ./hosting
import ./main { play }
import ./seasons { Details }
import ./texts { SeasonName }
import ./voting
import ./testing/accounts { joined, reader, signed_in }
import ./testing/club {
  book_called, close, counted, counts, dropping, nomination, opening, publish, seen_now, swapping,
  taking_back, tick, vote,
}
import ./testing/screens { lines_on }

with scenarios

// Returns the id of a season that's taking nominations, and has these.
fn season_with(host: TestClient, name: SeasonName, meetings: MeetingCount, titles: [Str]) -> Text {
  id = host.send(Server.hosting.start(Details { name, meetings }))
  for title in titles {
    host.send(nomination(id, title, author: if title == "Emma" { "Jane Austen" } else { "Anon" }))
  }

  id
}

data Club { host: TestClient, ann: TestClient, bo: TestClient, spring: Text }

// Spring is published, and its program is Emma, Dune. Flo's ballot is blank.
fn Club.new() -> Club {
  (host, ann, bo, flo) = (signed_in("host"), reader("Ann"), reader("Bo"), reader("Flo"))
  spring = season_with(host, "Spring", 2, ["Emma", "Dune", "Kim", "Beloved", "Ulysses"])
  host.send(opening(host, spring))
  vote(ann, spring, ["Emma", "Dune"])
  vote(bo, spring, ["Emma", "Dune"])
  vote(reader("Cy"), spring, ["Emma", "Dune", "Beloved"])
  vote(reader("Di"), spring, ["Emma", "Kim"])
  vote(reader("Ed"), spring, ["Kim"])
  vote(flo, spring, ["Kim"])
  flo.send(tick(flo, spring, "Kim", is_ticked: false))
  close(host, spring)
  publish(host, spring)
  Club { host, ann, bo, spring }
}

fn Club.start_autumn(self) -> Text {
  season_with(@host, "Autumn", 1, ["Dune", "Kim", "Ulysses", "Ivanhoe"])
}

// Each season that has had this book of season `id`, by name.
fn fates_for(client: TestClient, id: Str, title: Str) -> List<(Text, Fate)> {
  book_id = book_called(client, id, title).id
  client.send(Server.history.list(id))
    .filter_map(other => other.fates.get(book_id).map(fate => (copy other.name, copy fate)))
}

// ## What the server sends

test "a book's history has its fate in each other season, and only readers get it" {
  play(() => {
    club = Club()
    (ann, autumn) = (club.ann, club.start_autumn())
    expect fates_for(ann, autumn, "Dune") == [("Spring", counted(:picked(2), 3, 6))]
    expect fates_for(ann, autumn, "Kim") == [("Spring", counted(:passed_over, 2, 6))]
    expect fates_for(ann, autumn, "Ivanhoe").is_empty()
    club.host.send(dropping(club.host, club.spring, "Dune"))
    expect fates_for(ann, autumn, "Dune") == [("Spring", counted(:dropped("Out of print"), 3, 6))]

    expect joined("mal").send(Server.history.list(autumn)) fails e and e.code == "waiting"
    expect anonymous().send(Server.history.list(autumn)) fails e and e.kind is :signed_out
  })
}

test "a history has no count from an open vote, and no meeting for a reader until publishing" {
  play(() => {
    (host, ann) = (signed_in("host"), reader("Ann"))
    autumn = season_with(host, "Autumn", 1, ["Dune"])
    winter = season_with(host, "Winter", 2, ["Dune", "Kim"])
    host.send(opening(host, winter))
    vote(ann, winter, ["Dune"])
    for client in [host, ann] {
      expect fates_for(client, autumn, "Dune") == [("Winter", :being_voted_on)]
    }

    close(host, winter)
    before = ann.send(Server.history.list(autumn))
    host.send(swapping(host, winter, 1, 2))
    expect ann.send(Server.history.list(autumn)) == before
    expect fates_for(ann, autumn, "Dune") == [("Winter", counted(:picked(none), 1, 1))]
    expect fates_for(host, autumn, "Dune") == [("Winter", counted(:picked(2), 1, 1))]

    publish(host, winter)
    expect fates_for(ann, autumn, "Dune") == [("Winter", counted(:picked(2), 1, 1))]
  })
}

// Books 1 and 2 are picked, 0 was dropped, and 3 and 4 were passed over.
test "of a book that a saved season has twice, the copy that did best is the one reported" {
  ballots: List<List<Int>> = [[0, 1, 2, 3, 4], [0, 4], [0, 4]]
  outcome = Outcome {
    winners: [0, 1],
    ballots: ballots.map(ticks => {
      results.OpenBallot { reader_id: "", name: "", is_mine: false, ticks: Set.of(ticks) }
    }),
    extras: [extra_rounds.ExtraRound { seat: 0, dropped: 0, winner: 2, picks: [2, 1] }],
    reasons: ["Lost"],
  }

  cases: List<(Int, Int, Fate)> = [
    (0, 2, counted(:picked(1), 1, 3)),
    (1, 4, counted(:picked(2), 1, 3)),
    (0, 4, counted(:dropped("Lost"), 3, 3)),
    (3, 4, counted(:passed_over, 3, 3)),
    (1, 2, counted(:picked(2), 1, 3)),
  ]

  for (first, second, fate) in cases {
    theirs: List<Identity> =
      List.filled_by(5, i => (if i == first or i == second { "dune" } else { "{i}" }, ""))
    expect fate_of(("dune", ""), theirs, outcome, [0, 1]) == fate
  }
}

// ## What readers see

const dune_in_spring = "Picked for Spring, meeting 2. Ticked by 3 of 6 readers."
const kim_in_spring = "Not picked for Spring. Ticked by 2 of 6 readers."

fn expect_autumn_as_it_starts(tab: BrowserTab) {
  expect tab.texts(css(".title")) == ["Dune", "Kim", "Ulysses", "Ivanhoe"]
  expect lines_on(tab, 1) == [dune_in_spring] and lines_on(tab, 2) == [kim_in_spring]
  expect lines_on(tab, 3) == ["Not picked for Spring. Ticked by 0 of 6 readers."]
  expect lines_on(tab, 4).is_empty()
}

test "a nomination says how its book fared, even to a new reader, and links to that season"
    with test_tabs {
  play(() => {
    club = Club()
    autumn = club.start_autumn()
    for client in [club.ann, reader("Gil")] {
      tab = client.open_tab("/seasons/{autumn}")
      expect_autumn_as_it_starts(tab)
      tab.click(css("li:nth-child(2) .history a", text: "Spring"))
      expect tab.address() == "/seasons/{club.spring}"
      expect tab.texts(css(".meetings h3")) == ["Emma", "Dune"]
      expect tab.texts(css(".fans")) == ["Ticked by 4 of 6 readers", "Ticked by 3 of 6 readers"]
    }
  })
}

test "a book is known however it's spelled, and its history follows its author" with test_tabs {
  play(() => {
    club = Club()
    tab = club.bo.open_tab("/seasons/{club.start_autumn()}")
    tab.type("Title", "EMMA.")
    tab.type("Author", "jane austen")
    tab.click("Nominate it")
    line = "Picked for Spring, meeting 1. Ticked by 4 of 6 readers."
    expect lines_on(tab, 5) == [line] and tab.is_visible("No. 5, from Bo")
    for (author, is_the_same) in [("Alexander McCall Smith", false), ("Jane Austen", true)] {
      tab.click("Edit EMMA.")
      tab.type(css("dialog input:required"), author)
      tab.click("Save")
      expect lines_on(tab, 5) == if is_the_same { [line] } else { [] }
      expect tab.texts(css(".byline"))[4] == author and tab.is_visible("No. 5, from Bo")
    }
  })
}

fn rename(host: TestClient, id: Str, name: SeasonName) {
  details = seen_now(host, id).value.details
  _ = host.send(Server.hosting.update(id, Edit.of(details, Details { ..details, name })))
}

test "an open list follows another season's replacement, swap, take-back and name" with test_tabs {
  play(() => {
    club = Club()
    (host, spring, tab) =
      (club.host, club.spring, club.ann.open_tab("/seasons/{club.start_autumn()}"))
    host.send(dropping(host, spring, "Dune"))
    wait(2s)
    expect lines_on(tab, 1) == ["Dropped from Spring (Out of print). Ticked by 3 of 6 readers."]
    expect lines_on(tab, 2) == ["Picked for Spring, meeting 2. Ticked by 2 of 6 readers."]

    host.send(swapping(host, spring, 1, 2))
    wait(2s)
    expect lines_on(tab, 2) == ["Picked for Spring, meeting 1. Ticked by 2 of 6 readers."]

    host.send(taking_back(host, spring))
    wait(2s)
    expect lines_on(tab, 1) == ["Picked for Spring, meeting 1. Ticked by 3 of 6 readers."]
    expect lines_on(tab, 2) == [kim_in_spring]

    rename(host, spring, "Spring 2027")
    wait(2s)
    expect lines_on(tab, 1) == ["Picked for Spring 2027, meeting 1. Ticked by 3 of 6 readers."]
    expect lines_on(tab, 2) == ["Not picked for Spring 2027. Ticked by 2 of 6 readers."]
  })
}

test "the newest season's line comes first" with test_tabs {
  play(() => {
    club = Club()
    summer = season_with(club.host, "Summer", 1, ["Kim", "Dune"])
    club.host.send(opening(club.host, summer))
    vote(club.ann, summer, ["Kim"])
    close(club.host, summer)
    publish(club.host, summer)
    tab = club.bo.open_tab("/seasons/{club.start_autumn()}")
    expect lines_on(tab, 1) == ["Not picked for Summer. Ticked by 0 of 1 reader.", dune_in_spring]
    expect lines_on(tab, 2)
      == ["Picked for Summer, meeting 1. Ticked by 1 of 1 reader.", kim_in_spring]
  })
}

test "a season has no line until its voting opens, and then says no more than it does itself"
    with test_tabs {
  play(() => {
    club = Club()
    (host, autumn) = (club.host, club.start_autumn())
    winter = season_with(host, "Winter", 1, ["Ivanhoe", "Dune"])
    (tab, later) = (club.ann.open_tab("/seasons/{autumn}"), club.ann.open_tab("/seasons/{winter}"))
    expect_autumn_as_it_starts(tab)
    expect lines_on(later, 1).is_empty() and lines_on(later, 2) == [dune_in_spring]

    host.send(opening(host, winter))
    vote(club.bo, winter, ["Dune"])
    wait(2s)
    expect lines_on(tab, 1) == ["On the ballot for Winter. Voting is still open.", dune_in_spring]

    close(host, winter)
    wait(2s)
    expect lines_on(tab, 1) == ["Picked for Winter. Ticked by 1 of 1 reader.", dune_in_spring]
    expect lines_on(tab, 4) == ["Not picked for Winter. Ticked by 0 of 1 reader."]

    publish(host, winter)
    wait(2s)
    expect lines_on(tab, 1)[0] == "Picked for Winter, meeting 1. Ticked by 1 of 1 reader."
  })
}

test "a deleted season's line goes, and the book keeps its place" with test_tabs {
  play(() => {
    host = signed_in("host")
    winter = season_with(host, "Winter", 1, ["Dune", "Kim"])
    host.send(opening(host, winter))
    tab = reader("Ann").open_tab("/seasons/{season_with(host, "Spring", 1, ["Dune"])}")
    expect lines_on(tab, 1) == ["On the ballot for Winter. Voting is still open."]
    expect tab.texts(css(".title, .credit")) == ["Dune", "No. 1, from Host"]

    host.send(Server.hosting.delete(seen_now(host, winter)))
    wait(2s)
    expect lines_on(tab, 1).is_empty()
    expect tab.texts(css(".title, .credit")) == ["Dune", "No. 1, from Host"]
  })
}

// Measuring the link has this run in Chromium, since the link is inside the label of the book's
// checkbox.
test "a ballot has the same lines, and following one's link ticks nothing" with test_tabs {
  set_time_limit(2m)
  play(() => {
    club = Club()
    (host, ann, autumn) = (club.host, club.ann, club.start_autumn())
    host.send(opening(host, autumn))
    tab = ann.open_tab("/seasons/{autumn}")
    tab.resize(390, 800)
    expect_autumn_as_it_starts(tab)
    expect tab.is_visible("0 of 4 books ticked") and not tab.is_checked("Dune by Anon")

    link = css(".choice:first-child .history a", text: "Spring")
    expect tab.bounding_box(link).width > 0.0
    tab.click(link)
    wait(2s)
    expect tab.address() == "/seasons/{club.spring}"
    expect ann.send(Server.voting.my_ticks(autumn)).is_empty()
    expect ann.send(Server.voting.turnout(autumn)).voted.is_empty()

    tab.back()
    expect not tab.is_checked("Dune by Anon")
    tab.click("Dune by Anon")
    close(host, autumn)
    wait(2s)
    expect tab.texts(css("#winner")) == ["Dune wins"] and tab.count(css(".history")) == 0
    expect counts(host, autumn) == [1]
  })
}

fn expect_to_fit(tab: BrowserTab, line: Str) {
  expect lines_on(tab, 1) == [line]
  expect not tab.overflows_horizontally(css("html, .blurb, .history"))
  expect tab.bounding_boxes(css(".history")).all(box => 0.0 <= box.x and box.x + box.width <= 390.0)
}

test "the longest line can be read in full on a phone" with test_tabs {
  set_time_limit(2m)
  play(() => {
    club = Club()
    (host, autumn) = (club.host, club.start_autumn())
    (name, reason) = ("W".repeat(60), "M".repeat(200))
    rename(host, club.spring, name)
    host.send(dropping(host, club.spring, "Dune", reason: reason))
    line = "Dropped from {name} ({reason}). Ticked by 3 of 6 readers."
    tab = club.ann.open_tab("/seasons/{autumn}")
    tab.resize(390, 800)
    expect_to_fit(tab, line)

    host.send(opening(host, autumn))
    wait(2s)
    expect tab.is_visible("0 of 4 books ticked")
    expect_to_fit(tab, line)
  })
}

// The figures come from the ballots beside `season_to_mend`.
import calls { Edit }
import test_tabs { BrowserTab, css }
import time
import server/scenarios { TestClient, anonymous, kill, start, wait }
import ./account { joined, signed_in }
import ./club {
  book_called, counts, dropping, lineup, offer_for, season_to_mend, seen_now, swapping, taking_back,
  vote, voting_season,
}
import ./hosting
import ./main { play }
import ./people { invited }
import ./plans { Plan }

with scenarios

test "replacements are replaced until no book is left, outlast a restart, and are taken back" {
  play(() => {
    host = signed_in("host")
    (id, readers) = season_to_mend(host)
    ann = readers[0]
    expect lineup(ann, id) == "Emma, Dune, Kim" and counts(ann, id) == [1, 1, 1, 1, 2]
    for (dropped, incoming) in [
      ("Emma", "Rebecca"), ("Rebecca", "Beloved"), ("Dune", "Ivanhoe"), ("Kim", "Ulysses"),
    ] {
      expect offer_for(host, id, dropped).incoming.title == incoming
      host.send(dropping(host, id, dropped))
    }

    before = ann.send(Server.results.outcome(id))
    kill()
    start([])
    expect ann.send(Server.results.outcome(id)) == before and before?.winners == [0, 1, 2]
    expect lineup(ann, id) == "Beloved, Ivanhoe, Ulysses" and counts(ann, id) == [1, 1, 0, 1, 0]
    expect offer_for(host, id, "Beloved") fails e
      and e.message == "No other book is left to take its place."
    expect offer_for(host, id, "Emma") fails e
      and e.message == "That book is no longer on the program."

    for restored in [
      "Beloved, Ivanhoe, Kim",
      "Beloved, Dune, Kim",
      "Rebecca, Dune, Kim",
      "Emma, Dune, Kim",
    ] {
      host.send(taking_back(host, id))
      expect lineup(ann, id) == restored
    }

    expect host.send(taking_back(host, id)) fails e
      and e.message == "There's no replacement to take back."
  })
}

test "a host can't choose what comes in, or which meeting it takes" {
  play(() => {
    host = signed_in("host")
    (id, _) = season_to_mend(host)
    offered = offer_for(host, id, "Emma")
    for forged in [
      Offer { ..offered, incoming: book_called(host, id, "Ulysses") },
      Offer { ..offered, meeting: 2 },
    ] {
      expect host.send(Server.mending.replace(Seen.of(forged), "Dull")) fails e
        and e.message == has_changed
    }

    expect lineup(host, id) == "Emma, Dune, Kim"
  })
}

test "nothing is saved if a book has changed since the host was asked, even if it changed back" {
  play(() => {
    (host, (other, _)) = (signed_in("host"), invited("flo", :host))
    (id, _) = season_to_mend(host)
    host.send(dropping(host, id, "Emma"))
    late = [
      dropping(host, id, "Kim"),
      dropping(host, id, "Dune"),
      swapping(host, id, 1, 3),
      taking_back(host, id),
    ]
    other.send(dropping(other, id, "Dune"))
    for call in late { expect host.send(call) fails e and e.message == has_changed }
    expect lineup(host, id) == "Rebecca, Beloved, Kim"
    other.send(taking_back(other, id))
    for call in late { expect host.send(call) fails e and e.message == has_changed }
    expect lineup(host, id) == "Rebecca, Dune, Kim"
  })
}

test "a swap takes two of the season's meetings" {
  play(() => {
    host = signed_in("host")
    (id, _) = season_to_mend(host)
    for (first, second) in [(0, 1), (1, 4), (4, 4)] {
      expect host.send(swapping(host, id, first, second)) fails e and e.kind is :not_found
    }

    expect host.send(swapping(host, id, 2, 2)) fails e and e.kind is :invalid
  })
}

fn arrange(host: TestClient, id: Str, number: Int, day: Str, place: state.Place = "") {
  shown = host.send(Server.program.one(id)) else never
  change = Edit.of(shown.meetings[number - 1].plan, Plan { date: time.Date.parse(day), place })
  _ = host.send(Server.plans.arrange(id, number, change))
}

// Downloads the calendar, and returns its lines that have this name.
fn calendar_lines(tab: BrowserTab, name: Str) -> List<Text> {
  tab.click("Add to my calendar")
  file = (tab.downloads().last() else never).text()
  file.split_text("\r\n").list().filter(line => line.starts_with(name)).map(line => Text(line))
}

test "a meeting keeps its date, its place and its calendar entry, whatever its book"
    with test_tabs {
  set_time_limit(2m)
  play(() => {
    host = signed_in("host")
    (id, readers) = season_to_mend(host)
    for number in 1..=3 {
      arrange(host, id, number, "2027-0{number + 3}-06", place: "Room {number}")
    }

    (tab, home) = (readers[0].open_tab("/seasons/{id}"), readers[0].open_tab("/"))
    (entries, days) = (calendar_lines(tab, "UID"), tab.texts(css(".when")))

    // Earlier versions gave each entry its book's id.
    expect entries == ["Emma", "Dune", "Kim"].map(title => "UID:{book_called(host, id, title).id}")
    expect calendar_lines(tab, "SEQUENCE").is_empty()

    host.send(dropping(host, id, "Emma"))
    host.send(swapping(host, id, 1, 3))
    wait(2s)
    expect tab.texts(css(".meetings h3")) == ["Kim", "Dune", "Rebecca"]
    expect tab.texts(css(".when")) == days
      and tab.texts(css(".where")) == ["Room 1", "Room 2", "Room 3"]
    expect tab.texts(css("tbody tr:last-child .got")) == ["1", "2"]
    expect home.texts(css(".next h2")) == ["Kim"]
    expect calendar_lines(tab, "UID") == entries
    expect calendar_lines(tab, "DTSTART") == [4, 5, 6].map(it => "DTSTART;VALUE=DATE:20270{it}06")
    expect calendar_lines(tab, "SUMMARY")[0] == "SUMMARY:Book club: Kim by Anon"

    host.send(taking_back(host, id))
    wait(2s)
    expect tab.texts(css(".meetings h3")) == ["Kim", "Dune", "Emma"]
    expect calendar_lines(tab, "UID") == entries
    expect calendar_lines(tab, "SEQUENCE") == List.filled(3, "SEQUENCE:3")
  })
}

// A scene starts at 09:00 UTC on March 1, three hours before February 28 is over everywhere.
test "a meeting whose day is over everywhere keeps its book" {
  play(() => {
    host = signed_in("host")
    (id, _) = season_to_mend(host)
    arrange(host, id, 1, "2027-02-28")
    wait(170m)
    host.send(dropping(host, id, "Emma"))
    touching = [
      dropping(host, id, "Rebecca"),
      swapping(host, id, 1, 2),
      swapping(host, id, 2, 1),
      taking_back(host, id),
    ]
    wait(10m)
    refusal = "Meeting 1's day has passed, so it keeps its book."
    expect offer_for(host, id, "Rebecca") fails e and e.message == refusal
    for call in touching { expect host.send(call) fails e and e.message == refusal }
    host.send(swapping(host, id, 2, 3))
    expect lineup(host, id) == "Rebecca, Kim, Dune"

    arrange(host, id, 1, "2027-04-06")
    host.send(taking_back(host, id))
    expect lineup(host, id) == "Emma, Kim, Dune"
  })
}

test "only a host mends a program, and readers see no swap until it's published" with test_tabs {
  play(() => {
    host = signed_in("host")
    (id, readers) = season_to_mend(host, is_published: false)
    host.send(dropping(host, id, "Emma"))
    tab = readers[0].open_tab("/seasons/{id}?round=4")
    wait(4s)
    (shown, so_far) = (tab.screen(), tab.received_text().size)
    outcome = readers[0].send(Server.results.outcome(id))
    host.send(swapping(host, id, 2, 3))
    wait(4s)
    expect tab.screen() == shown and not tab.received_text()[so_far..].contains("Kim")
    expect readers[0].send(Server.results.outcome(id)) == outcome
    expect readers[0].send(Server.program.one(id)) is none

    changes = [dropping(host, id, "Kim"), taking_back(host, id), swapping(host, id, 1, 2)]
    asking = Server.mending.offer(id, book_called(host, id, "Kim").id)
    for (caller, status) in [(readers[0], 403), (joined("mal"), 403), (anonymous(), 401)] {
      expect changes.all(call => caller.post_call(call).status() == status)
      expect caller.post_call(asking).status() == status
    }

    host.send(Server.hosting.publish(seen_now(host, id)))
    expect lineup(readers[0], id) == "Rebecca, Kim, Dune"
  })
}

test "while a vote is open, a host can't mend it or learn what would come in" {
  play(() => {
    host = signed_in("host")
    id = voting_season(host, 2, ["Emma", "Dune", "Kim"])
    vote(invited("ann").0, id, ["Emma", "Dune"])
    refusal = "The program can be mended once voting has closed."
    (title, version) = (each("Emma", "Kim"), Version { season_id: id, revision: 0 })
    expect offer_for(host, id, title) fails e and e.message == refusal
    (dropped, incoming) = (book_called(host, id, "Emma"), book_called(host, id, title))
    guess =
      Server.mending.replace(Seen.of(Offer { version, meeting: 1, dropped, incoming }), "Dull")
    for call in [guess, taking_back(host, id), swapping(host, id, 1, 2)] {
      expect host.send(call) fails e and e.message == refusal
    }
  })
}

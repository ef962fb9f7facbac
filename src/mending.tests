// The figures come from the ballots beside `season_to_mend`.
import tasks
import test_tabs { BrowserTab, css }
import time
import server/scenarios { TestClient, anonymous, kill, start, start_build, wait }
import ./history { Fate }
import ./main { play }
import ./plans { Plan }
import ./testing/accounts { invited, joined, signed_in }
import ./testing/club {
  arrange, book_called, close, counted, counts, dropping, lineup, offer_for, on_day, publish,
  published_season, season_to_mend, swapping, taking_back, vote, voting_season,
}
import ./testing/screens { downloaded }

with scenarios

test "replacements are replaced until no book is left, outlast a restart, and are taken back" {
  play(() => {
    host = signed_in("host")
    (id, readers) = season_to_mend(host)
    ann = readers[0]
    expect lineup(ann, id) == "Emma, Dune, Kim" and counts(ann, id) == [1, 1, 1, 1, 2]
    for (dropped, incoming) in [
      ("Emma", "Rebecca"), ("Rebecca", "Beloved"), ("Dune", "Ivanhoe"), ("Kim", "Ulysses"),
    ] {
      expect offer_for(host, id, dropped).incoming.title == incoming
      host.send(dropping(host, id, dropped))
    }

    before = ann.send(Server.results.outcome(id))
    kill()
    start([])
    expect ann.send(Server.results.outcome(id)) == before and before?.winners == [0, 1, 2]
    expect lineup(ann, id) == "Beloved, Ivanhoe, Ulysses" and counts(ann, id) == [1, 1, 0, 1, 0]
    expect offer_for(host, id, "Beloved") fails e
      and e.message == "No other book is left to take its place."
    expect offer_for(host, id, "Emma") fails e
      and e.message == "That book is no longer on the program."

    for restored in [
      "Beloved, Ivanhoe, Kim",
      "Beloved, Dune, Kim",
      "Rebecca, Dune, Kim",
      "Emma, Dune, Kim",
    ] {
      host.send(taking_back(host, id))
      expect lineup(ann, id) == restored
    }

    expect host.send(taking_back(host, id)) fails e
      and e.message == "There's no replacement to take back."
  })
}

test "a host can't choose what comes in, or which meeting it takes" {
  play(() => {
    host = signed_in("host")
    (id, _) = season_to_mend(host)
    offered = offer_for(host, id, "Emma")
    for forged in [
      Offer { ..offered, incoming: book_called(host, id, "Ulysses") },
      Offer { ..offered, meeting: 2 },
    ] {
      expect host.send(Server.mending.replace(Seen.of(forged), "Dull")) fails e
        and e.message == has_changed
    }

    expect lineup(host, id) == "Emma, Dune, Kim"
  })
}

test "nothing is saved if a book has changed since the host was asked, even if it changed back" {
  play(() => {
    (host, (other, _)) = (signed_in("host"), invited("flo", :host))
    (id, _) = season_to_mend(host)
    host.send(dropping(host, id, "Emma"))
    late = [
      dropping(host, id, "Kim"),
      dropping(host, id, "Dune"),
      swapping(host, id, 1, 3),
      taking_back(host, id),
    ]
    other.send(dropping(other, id, "Dune"))
    for call in late { expect host.send(call) fails e and e.message == has_changed }
    expect lineup(host, id) == "Rebecca, Beloved, Kim"
    other.send(taking_back(other, id))
    for call in late { expect host.send(call) fails e and e.message == has_changed }
    expect lineup(host, id) == "Rebecca, Dune, Kim"
  })
}

test "a swap takes two of the season's meetings" {
  play(() => {
    host = signed_in("host")
    (id, _) = season_to_mend(host)
    for (first, second) in [(0, 1), (1, 4), (4, 4)] {
      expect host.send(swapping(host, id, first, second)) fails e and e.kind is :not_found
    }

    expect host.send(swapping(host, id, 2, 2)) fails e and e.kind is :invalid
  })
}

test "a meeting keeps its date, its place and its calendar entry, whatever its book"
    with test_tabs {
  set_time_limit(2m)
  play(() => {
    host = signed_in("host")
    (id, readers) = season_to_mend(host)
    for number in 1..=3 {
      arrange(host, id, number, Plan { ..on_day("2027-0{number + 3}-06"), place: "Room {number}" })
    }

    (tab, home) = (readers[0].open_tab("/seasons/{id}"), readers[0].open_tab("/"))
    (first, days) = (downloaded(tab), tab.texts(css(".when")))
    identities = first.map(it => it.identity)

    // Earlier versions gave each entry its book's id.
    expect identities == ["Emma", "Dune", "Kim"].map(title => book_called(host, id, title).id)
    expect first.map(it => it.sequence) == [1, 1, 1]

    host.send(dropping(host, id, "Emma"))
    host.send(swapping(host, id, 1, 3))
    wait(2s)
    expect tab.texts(css(".meetings h3")) == ["Kim", "Dune", "Rebecca"]
    expect tab.texts(css(".when")) == days
      and tab.texts(css(".where")) == ["Room 1", "Room 2", "Room 3"]
    expect tab.texts(css("tbody tr:last-child .got")) == ["1", "2"]
    expect home.texts(css(".next h2")) == ["Kim"]
    mended = downloaded(tab)
    expect mended.map(it => it.identity) == identities
    expect mended.map(it => it.details.join(" | ")) == [
      "DTSTART;VALUE=DATE:20270406 | SUMMARY:Book club: Kim by Anon | LOCATION:Room 1",
      "DTSTART;VALUE=DATE:20270506 | SUMMARY:Book club: Dune by Anon | LOCATION:Room 2",
      "DTSTART;VALUE=DATE:20270606 | SUMMARY:Book club: Rebecca by Anon | LOCATION:Room 3",
    ]

    host.send(taking_back(host, id))
    wait(2s)
    expect tab.texts(css(".meetings h3")) == ["Kim", "Dune", "Emma"]
    expect downloaded(tab).map(it => "{it.identity}: {it.sequence}")
      == identities.map(it => "{it}: 4")
  })
}

// A scene starts at 09:00 UTC on March 1, three hours before February 28 is over everywhere.
test "a meeting whose day is over everywhere keeps its book" {
  play(() => {
    host = signed_in("host")
    (id, _) = season_to_mend(host)
    arrange(host, id, 1, on_day("2027-02-28"))
    wait(170m)
    host.send(dropping(host, id, "Emma"))
    touching = [
      dropping(host, id, "Rebecca"),
      swapping(host, id, 1, 2),
      swapping(host, id, 2, 1),
      taking_back(host, id),
    ]
    wait(10m)
    refusal = "Meeting 1's day has passed, so it keeps its book."
    expect offer_for(host, id, "Rebecca") fails e and e.message == refusal
    for call in touching { expect host.send(call) fails e and e.message == refusal }
    host.send(swapping(host, id, 2, 3))
    expect lineup(host, id) == "Rebecca, Kim, Dune"

    arrange(host, id, 1, on_day("2027-04-06"))
    host.send(taking_back(host, id))
    expect lineup(host, id) == "Emma, Kim, Dune"
  })
}

test "only a host mends a program, and readers see no swap until it's published" with test_tabs {
  set_time_limit(2m)
  play(() => {
    host = signed_in("host")
    (id, readers) = season_to_mend(host, is_published: false)
    host.send(dropping(host, id, "Emma"))
    tab = readers[0].open_tab("/seasons/{id}?round=4")
    wait(4s)
    (shown, so_far) = (tab.screen(), tab.received_text().size)
    outcome = readers[0].send(Server.results.outcome(id))
    host.send(swapping(host, id, 2, 3))
    wait(4s)
    expect tab.screen() == shown and not tab.received_text()[so_far..].contains("Kim")
    expect readers[0].send(Server.results.outcome(id)) == outcome
    expect readers[0].send(Server.program.one(id)) is none

    changes = [dropping(host, id, "Kim"), taking_back(host, id), swapping(host, id, 1, 2)]
    asking = Server.mending.offer(id, book_called(host, id, "Kim").id)
    for (caller, status) in [(readers[0], 403), (joined("mal"), 403), (anonymous(), 401)] {
      expect changes.all(call => caller.post_call(call).status() == status)
      expect caller.post_call(asking).status() == status
    }

    publish(host, id)
    expect lineup(readers[0], id) == "Rebecca, Kim, Dune"
  })
}

test "while a vote is open, a host can't mend it or learn what would come in" {
  play(() => {
    host = signed_in("host")
    id = voting_season(host, 2, ["Emma", "Dune", "Kim"])
    vote(invited("ann").0, id, ["Emma", "Dune"])
    refusal = "The program can be mended once voting has closed."
    (title, version) = (each("Emma", "Kim"), Version { season_id: id, revision: 0 })
    expect offer_for(host, id, title) fails e and e.message == refusal
    (dropped, incoming) = (book_called(host, id, "Emma"), book_called(host, id, title))
    guess =
      Server.mending.replace(Seen.of(Offer { version, meeting: 1, dropped, incoming }), "Dull")
    for call in [guess, taking_back(host, id), swapping(host, id, 1, 2)] {
      expect host.send(call) fails e and e.message == refusal
    }
  })
}

test "of several hosts' changes to the program that they all saw, just one is saved" {
  set_time_limit(2m)
  play(() => {
    hosts = [signed_in("host"), invited("flo", :host).0, invited("gus", :host).0]
    (id, _) = season_to_mend(hosts[0])
    hosts[0].send(dropping(hosts[0], id, "Emma"))
    changes = [
      dropping(hosts[0], id, "Dune"),
      swapping(hosts[1], id, 1, 3),
      taking_back(hosts[2], id),
    ]
    replies = simulate(only: [], () => tasks.map_index(3, i => hosts[i].post_call(changes[i])))
    saved = replies.find_where(reply => reply.status() == 200) else panic("none was saved")
    expect replies.count(reply => reply.contains(has_changed)) == 2
    expect lineup(hosts[0], id)
      == ["Rebecca, Beloved, Kim", "Kim, Dune, Rebecca", "Emma, Dune, Kim"][saved]
  })
}

// ## Against a plain model

type Work = emma | dune | kim | walden | beloved | rebecca
type Place = Int where 0 <= it < 3
type Step = drop(Place) | take_back | swap(Place, Place) | hold(Place) | deploy
type Steps = List<Step> where 8 <= it.size <= 20

// This keeps each meeting's book, as someone would on paper. `replaced` has each dropped book and
// the one that came in for it, and `held` has the meetings that are over.
data Paper {
  ballots: List<List<Work>>,
  books: List<Work> = [],
  replaced: List<(Work, Work)> = [],
  held: List<Int> = [],
}

// Counts in sixths of a vote, against these other books.
fn Paper.winner(self, others: [Work]) -> Work? {
  left = Work.all.filter(work => not @books.has(work) and not @replaced.any(it => it.0 == work))
  sixths = left.map(work => {
    @ballots.filter(it => it.has(work)).sum(ballot => 6 / (1 + others.count(it => ballot.has(it))))
  })

  left[try sixths.find_where(votes => votes == sixths.max())]
}

// Returns false if the step is refused.
fn Paper.apply(edit self, step: Step) -> Bool {
  match step {
    :drop(place) => {
      if @held.has(place) { return false }
      incoming = @winner(@books.filter(it => it != @books[place])) else return false
      @replaced.push((@books[place], incoming))
      @books[place] = incoming
    }
    :take_back => {
      (dropped, incoming) = @replaced.last() else return false
      place = @books.find(incoming) else never
      if @held.has(place) { return false }
      @books[place] = dropped
      _ = @replaced.pop()
    }
    :swap(a, b) => {
      if a == b or @held.has(a) or @held.has(b) { return false }
      @books.swap(a, b)
    }
    :hold(place) => @held.push(place)
    :deploy => {}
  }

  true
}

// What another season's history should say of this book.
fn Paper.fate(self, work: Work, shows_meeting: Bool) -> Fate {
  verdict: history.Verdict = if @books.find(work) is some(place) {
    :picked(if shows_meeting { place + 1 } else { none })
  } else if @replaced.any(it => it.0 == work) {
    :dropped("No more {work.name}")
  } else {
    :passed_over
  }

  counted(verdict, @ballots.count(ballot => ballot.has(work)), @ballots.size)
}

fn take_step(host: TestClient, id: Str, step: Step, paper: Paper, build: Int) {
  match step {
    :drop(place) => {
      title = paper.books[place].name
      host.send(dropping(host, id, title, reason: Reason.of("No more {title}") else never))
    }
    :take_back => host.send(taking_back(host, id))
    :swap(a, b) => host.send(swapping(host, id, a + 1, b + 1))
    :hold(place) => {
      arrange(host, id, place + 1, Plan { date: time.date(Clock.now() - 12h) })
      wait(24h)
    }
    :deploy => {
      kill()
      start_build(build, [])
    }
  }
}

// Each byte is a ballot, on which Emma is always ticked if nothing else is.
test "however a program is mended, it agrees with one on paper" (
  bytes: (u8, u8, u8),
  steps: Steps,
) {
  set_time_limit(3m)
  var paper = Paper {
    ballots: [bytes.0, bytes.1, bytes.2].map(byte => {
      Work.all.filter(work => (max(byte % 64, 1) >> Int(work)) % 2 == 1)
    }),
  }

  for _ in 0..3 { paper.books.push(paper.winner(paper.books) else never) }
  play(() => {
    host = signed_in("host")
    id = voting_season(host, 3, Work.all.map(work => work.name))
    ann = invited("ann").0
    for i, voter in [copy ann, invited("bo").0, copy host] {
      vote(voter, id, paper.ballots[i].map(work => work.name))
    }

    close(host, id)
    closed = host.send(Server.results.outcome(id)) else never
    later = voting_season(host, 1, Work.all.reversed().map(work => work.name))
    later_ids = Work.all.map(work => book_called(host, later, work.name).id)
    for build, step in steps {
      was_accepted = {
        take_step(host, id, step, paper, build)
        true
      } catch error {
        expect error.kind is :invalid
        false
      }

      expect was_accepted == paper.apply(step)
      shown = host.send(Server.program.one(id)) else never
      expect shown.meetings.map(it => it.book.title[..]) == paper.books.map(work => work.name)
      expect shown.meetings.map(it => Work.from_name(it.replaced?.book.title else ""))
        == paper.books.map(work => paper.replaced.first_where(it => it.1 == work)?.0)
      expect shown.shares.map(it => it.got)
        == paper.ballots.map(ballot => paper.books.map(it => ballot.has(it)))
      expect shown.shares.map(it => it.pleased)
        == paper.ballots.map(ballot => Int(ballot.count(it => paper.books.has(it))))

      outcome = host.send(Server.results.outcome(id)) else never
      expect outcome.winners == closed.winners and outcome.ballots == closed.ballots
      expect outcome.extras.map(it => (Work.all[it.dropped], Work.all[it.winner])) == paper.replaced

      // The season isn't published, so only the host is told a book's meeting.
      for client in [copy host, copy ann] {
        fates = client.send(Server.history.list(later))[0].fates
        expect later_ids.map(it => fates.get(it) else never)
          == Work.all.map(work => paper.fate(work, shows_meeting: client == host))
      }
    }
  })
}

// ## What readers see

// Each book that stood in the round that's shown, with its votes.
fn race(tab: BrowserTab) -> Text {
  tab.texts(css(".book, .votes")).chunks(2).map(cells => cells.join(" ")).join(", ")
}

fn expect_first_extra_round(tab: BrowserTab) {
  expect tab.texts(css("#cause, #winner")) == ["Emma was dropped: Out of print", "Rebecca wins"]
  expect race(tab) == "Rebecca 2, Beloved 1 and 1/2, Ivanhoe 1, Ulysses 0"
  expect tab.texts(css(".say")) == ["1", "1/2", "1/2", "1", "1/3"]
}

test "an extra round follows the original ones, which stay as they were" with test_tabs {
  set_time_limit(2m)
  play(() => {
    host = signed_in("host")
    (id, readers) = season_to_mend(host, is_published: each(true, false))
    tab = readers[0].open_tab("/seasons/{id}?round=1")
    var originals = List<List<Text>>()
    for round in 1..=3 {
      tab.click("Round {round}")
      originals.push(tab.texts(css(".eyebrow, #winner, #verdict, .standing, .say")))
    }

    host.send(dropping(host, id, "Emma"))
    wait(2s)
    for round in 1..=3 {
      tab.click("Round {round}")
      expect tab.texts(css(".eyebrow, #winner, #verdict, .standing, .say")) == originals[round - 1]
      expect tab.texts(css("#cause, #dropped")).join("")
        == if round == 1 { "Emma was later dropped: Out of print" } else { "" }
    }

    tab.click("Next round")
    tab.reload()
    expect tab.is_visible("Extra round 1 of 1") and tab.is_disabled("Next round")
    expect_first_extra_round(tab)
    expect tab.texts(css(".row-of-rounds .cover-title")) == ["Emma", "Dune", "Kim", "Rebecca"]

    host.send(taking_back(host, id))
    wait(2s)
    expect tab.is_visible("Round 3 of 3") and not tab.is_visible("Extra round 1")
    tab.click("Round 1")
    expect tab.count(css("#dropped")) == 0
  })
}

test "each extra round shows the votes as they stood then" with test_tabs {
  set_time_limit(2m)
  play(() => {
    host = signed_in("host")
    (id, readers) = season_to_mend(host)
    host.send(dropping(host, id, "Emma"))
    for title in ["Rebecca", "Dune", "Kim"] {
      host.send(dropping(host, id, title, reason: "Read {title} last year"))
    }

    tab = readers[0].open_tab("/seasons/{id}")
    expect tab.texts(css(".replaced"))
      == ["Rebecca", "Dune", "Kim"].map(it => "Replaces {it}: Read {it} last year")
    tab.click("The rounds")
    tab.click("Extra round 1")
    expect_first_extra_round(tab)
    expect tab.texts(css("#dropped")) == ["Rebecca was later dropped: Read Rebecca last year"]
    tab.click("Next round")
    expect race(tab) == "Beloved 1 and 1/2, Ivanhoe 1, Ulysses 0"
    expect tab.texts(css("#cause, #dropped")) == ["Rebecca was dropped: Read Rebecca last year"]
    tab.click("Next round")
    expect race(tab) == "Ivanhoe 1, Ulysses 0"
    tab.click("Next round")
    expect tab.is_visible("Extra round 4 of 4") and race(tab) == "Ulysses 0"
    expect tab.texts(css("#verdict")) == ["Nobody ticked it. It was the only book left."]
  })
}

test "open screens follow a replacement, and its taking back" with test_tabs {
  set_time_limit(2m)
  play(() => {
    host = signed_in("host")
    (id, readers) = season_to_mend(host)
    (home, tab) = (readers[2].open_tab("/"), readers[0].open_tab("/seasons/{id}"))
    expect home.is_visible("You ticked 1 of its 3 books.")
    host.send(dropping(host, id, "Dune"))
    wait(2s)
    expect home.texts(css(".cover-title")) == ["Emma", "Beloved", "Kim"]
    expect home.is_visible("You ticked 0 of its 3 books.")
    expect tab.texts(css(".pleased strong")) == ["2", "2", "0", "1", "1"]
    expect tab.texts(css(".fans")) == List.filled(3, "Ticked by 2 of 5 readers")
    tab.visit("/seasons/{id}?round=4")
    expect tab.texts(css("#winner, #verdict")) == [
      "Beloved wins",
      "2 readers ticked it, for 1 vote. That tied with Rebecca, and the earlier nomination won.",
    ]

    tab.click("The program")
    host.send(taking_back(host, id))
    wait(2s)
    expect tab.texts(css(".pleased strong")) == ["1", "1", "1", "1", "2"]
    expect tab.count(css(".replaced")) == 0
    host.send(dropping(host, id, "Kim"))
    tab.visit("/seasons/{id}?round=4")
    expect tab.is_visible("Extra round 1 of 1") and race(tab).starts_with("Beloved 1 and 1/2, ")
  })
}

// ## The host's controls

// Opens the program on a phone.
fn office_of(host: TestClient, id: Str) -> BrowserTab {
  office = host.open_tab("/seasons/{id}?part=program")
  office.resize(390, 800)
  office
}

fn cards(tab: BrowserTab) -> Text { tab.texts(css(".about > h3")).join(", ") }

test "a host sees what would come in, replaces a book, swaps two, and takes it back"
    with test_tabs {
  set_time_limit(2m)
  play(() => {
    host = signed_in("host")
    (id, readers) = season_to_mend(host)
    (office, tab) = (office_of(host, id), readers[0].open_tab("/seasons/{id}"))
    office.click("Replace Emma")
    expect office.texts(css("dialog h2, dialog h3")) == ["Replace Emma", "Rebecca"]
    office.click("Cancel")
    expect lineup(host, id) == "Emma, Dune, Kim"
    office.click("Replace Emma")
    office.type("Why is Emma being dropped?", "Out of print")
    office.click("Replace it")
    wait(2s)
    expect cards(tab) == "Rebecca, Dune, Kim" and office.count(css("dialog")) == 0
    expect tab.texts(css("li:first-child .replaced")) == ["Replaces Emma: Out of print"]
    expect tab.count(css(".meetings button")) == 0

    office.click("Swap Rebecca")
    expect office.texts(css("dialog option")) == ["Meeting 2: Dune", "Meeting 3: Kim"]
    office.type("Swap books with", "Meeting 3: Kim")
    office.click("Swap them")
    expect cards(office) == "Kim, Dune, Rebecca"

    // Only the latest replacement can be taken back.
    host.send(dropping(host, id, "Dune"))
    wait(2s)
    expect not office.is_visible("Take back Rebecca")
    office.click("Take back Beloved")
    office.click("Take it back")
    office.click("Take back Rebecca")
    expect office.has_text(css("dialog"), "Emma will return to meeting 3.")
    office.click("Take it back")
    expect cards(office) == "Kim, Dune, Emma"
  })
}

test "a reason has to be visible, and of up to 200 characters" with test_tabs {
  set_time_limit(2m)
  play(() => {
    host = signed_in("host")
    (id, _) = season_to_mend(host, is_published: false)
    office = office_of(host, id)
    office.click("Replace Emma")
    for reason in [" ", "\u{2800}", "é".repeat(201)] {
      office.type("Why is Emma being dropped?", reason)
      office.click("Replace it")
      expect office.is_visible("Enter a reason of up to 200 characters.")
      expect lineup(host, id) == "Emma, Dune, Kim"
    }

    office.type("Why is Emma being dropped?", "é".repeat(200))
    office.click("Replace it")
    card = office.bounding_box(css(".replaced"))
    expect cards(office) == "Rebecca, Dune, Kim" and card.x + card.width <= 390.0
  })
}

test "a host is told if no book is left, or if the meeting is over" with test_tabs {
  set_time_limit(2m)
  play(() => {
    host = signed_in("host")
    id = published_season(host)
    host.send(dropping(host, id, "Dune"))
    arrange(host, id, 2, on_day("2027-02-28"))
    wait(3h)
    office = office_of(host, id)
    office.click("Replace Kim")
    expect office.has_text(css("body"), "No other book is left to take its place.")
    office.click("Swap Kim")
    office.click("Swap them")
    expect office.is_visible("Meeting 2's day has passed, so it keeps its book.")
  })
}

test "a host whose question is out of date is told so, and can try again" with test_tabs {
  set_time_limit(2m)
  play(() => {
    (host, (other, _)) = (signed_in("host"), invited("flo", :host))
    (id, _) = season_to_mend(host)
    office = office_of(host, id)
    office.click("Replace Kim")
    office.type("Why is Kim being dropped?", "Too long")
    other.send(dropping(other, id, "Dune"))
    wait(2s)
    expect office.texts(css("dialog h3")) == ["Beloved"]
    office.click("Replace it")
    expect office.is_visible(has_changed) and lineup(host, id) == "Emma, Beloved, Kim"
    office.click("Try again")
    expect office.texts(css("dialog h3")) == ["Rebecca"] and not office.is_visible(has_changed)
    office.click("Replace it")
    expect office.texts(css("li:last-child .replaced")) == ["Replaces Kim: Too long"]

    office.click("Swap Emma")
    other.send(swapping(other, id, 2, 3))
    wait(2s)
    office.click("Swap them")
    expect office.is_visible(has_changed) and lineup(host, id) == "Emma, Rebecca, Beloved"
    office.click("Try again")
    expect office.texts(css("dialog option")) == ["Meeting 2: Rebecca", "Meeting 3: Beloved"]
    office.click("Swap them")
    expect cards(office) == "Rebecca, Emma, Beloved"

    office.click("Take back Rebecca")
    other.send(swapping(other, id, 2, 3))
    wait(2s)
    office.click("Take it back")
    expect office.has_text(css("body"), has_changed) and cards(office) == "Rebecca, Beloved, Emma"

    // Stet withdraws a question if its button goes, as it does here.
    office.click("Take back Rebecca")
    other.send(dropping(other, id, "Emma"))
    wait(2s)
    expect office.has_text(css("body"), "This page changed before you could answer")
    expect cards(office) == "Rebecca, Beloved, Ivanhoe" and office.count(css("dialog")) == 0
    office.visit("/seasons/{id}?round=5")
    expect race(office).starts_with("Rebecca 5/6, ")
  })
}

test "a host who tries again to drop a book that another has dropped is told that it's gone"
    with test_tabs {
  set_time_limit(2m)
  play(() => {
    (host, (other, _)) = (signed_in("host"), invited("flo", :host))
    id = voting_season(host, 2, ["Emma", "Dune", "Kim", "Beloved"])
    vote(host, id, ["Emma", "Dune"])
    close(host, id)
    office = office_of(host, id)
    office.click("Replace Emma")
    office.type("Why is Emma being dropped?", "Too long")
    other.send(dropping(other, id, "Emma", reason: "Out of print"))
    wait(2s)
    office.click("Replace it")
    expect office.is_visible(
      "The program has changed, so nothing was saved. Look it over, and try again."
    )
    office.click("Try again")
    expect office.is_visible("That book is no longer on the program.")
      and office.is_visible("Try again")

    outcome = host.send(Server.results.outcome(id)) else never
    expect lineup(host, id) == "Kim, Dune"
    expect outcome.extras.size == 1 and outcome.reasons == ["Out of print"]
  })
}

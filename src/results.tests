import calls { Edit }
import tasks
import test_tabs { BrowserTab, css }
import server/scenarios { TestClient, anonymous, kill, set_disk_fault, start, wait }
import server/two_worlds
import ../share/keystrokes { Keystroke, Name, typed }
import ../share/season { MeetingCount }
import ../share/spelling
import ./books
import ./hosting
import ./main { play }
import ./people
import ./voting
import ./testing/accounts { invited, joined, reader, signed_in }
import ./testing/club {
  close, counted_season, make_awkward_calls, new_season, nomination, opening, publish, seen_now,
  tick, vote, voting_season,
}
import ./testing/screens { shelf_marks }

with scenarios

test "a closed vote gives its winners and its ballots, and still does after a restart" {
  play(() => {
    (id, ann) = counted_season(signed_in("host"))
    kill()
    start([])
    Outcome { winners, ballots, .. } = ann.send(Server.results.outcome(id)) else never
    expect winners == [3, 1, 4, 5]
    expect ballots.map(it => it.name) == ["ann", "bo", "cy", "di", "ed", "Host"]
    expect ballots.map(it => it.ticks.size) == [3, 2, 2, 2, 2, 0]
    expect joined("mal").send(Server.results.outcome(id)) fails e and e.code == "waiting"
  })
}

test "a season's count isn't touched by another's deletion, or by a voter's leaving" {
  play(() => {
    (host, (ann, ann_id)) = (signed_in("host"), invited("ann"))
    (kept, dropped) =
      (voting_season(host, 1, ["Emma", "Dune"]), voting_season(host, 1, ["Emma", "Dune"]))
    vote(ann, kept, ["Dune"])
    vote(host, dropped, ["Emma"])
    host.send(Server.hosting.delete(seen_now(host, dropped)))
    host.send(Server.people.set_disabled(ann_id, true))
    close(host, kept)
    expect host.send(Server.results.outcome(kept))?.winners == [1]
  })
}

// The scene is played twice, and Ann's ballot differs in which books it has, in how many, and in
// which it makes the winner. Everyone else then makes every call that the server has, and the test
// fails if any reply differs.
test "until voting closes, nobody else can tell what's on a ballot, not even the host" {
  set_time_limit(5m)
  two_worlds.run(
    play,
    worlds => {
      (host, ann, bo) = (signed_in("host"), reader("ann"), reader("bo"))
      id = voting_season(host, 1, ["Emma", "Dune", "Kim"])
      vote(bo, id, ["Kim"])
      _ = worlds.secretly_either(
        owner: ann,
        outsiders: [host, bo, anonymous()],
        () => ann.post_call(tick(ann, id, "Emma")),
        () => {
          vote(ann, id, ["Dune"])
          ann.post_call(tick(ann, id, "Kim"))
        },
      )

      details = seen_now(host, id).value.details
      _ = host.send(Server.hosting.update(id, Edit.of(details, details)))
      make_awkward_calls(host, [bo, anonymous()])
    },
    except: ["POST /_calls/hosting/close_voting"],
  )
}

test "when readers race the close, the ticks that count are just those that were accepted" {
  closer = each(0..4)  // Each choice gets its own share of orders.
  play(() => {
    host = signed_in("host")
    id = voting_season(host, 1, ["Emma", "Dune"])
    vote(host, id, ["Emma"])
    readers = ["ann", "bo", "cy"].map(name => reader(name))
    (ticking, closing) = (tick(host, id, "Dune"), Server.hosting.close_voting(seen_now(host, id)))
    replies = simulate(only: [], () => tasks.map_index(4, i => {
      if i == closer {
        host.post_call(closing)
      } else {
        readers[(i + 3 - closer) % 4].post_call(ticking)
      }
    }))

    expect replies[closer].status() == 200
    accepted = replies.count(reply => reply.status() == 200) - 1
    Outcome { winners, ballots, .. } = host.send(Server.results.outcome(id)) else never
    expect ballots.count(ballot => ballot.ticks.has(1)) == accepted
    expect winners == [if accepted > 1 { 1 } else { 0 }]
  })
}

// A simulation of a scene only has time for a few orders, so this tries all 24 in which four calls
// can arrive. The disk is slow, so each arrives before those ahead of it are saved.
test "in whatever order ticks and the close arrive, just those ahead of the close count" {
  var order = List<Int>()
  for call in 0..4 { order.insert(each(0..=call), call) }
  play(() => {
    (host, ann) = (signed_in("host"), reader("ann"))
    id = voting_season(host, 1, ["Emma", "Dune", "Kim"])
    vote(ann, id, ["Emma"])
    racing = [
      ann.new_call(tick(ann, id, "Emma", is_ticked: false)),
      ann.new_call(tick(ann, id, "Dune")),
      host.new_call(tick(host, id, "Kim")),
      host.new_call(Server.hosting.close_voting(seen_now(host, id))),
    ]

    turns = List.filled_by(4, call => order.find(call) else never)
    set_disk_fault(:slow(1s))
    replies = tasks.map_index(4, call => {
      wait(100ms * turns[call])
      racing[call].send()
    })

    set_disk_fault(:ok)
    in_time = turns.map(turn => turn <= turns[3])
    expect replies.map(reply => reply.status()) == in_time.map(it => if it { 200 } else { 400 })
    ticked = [not in_time[0], in_time[1], in_time[2]]
    Outcome { winners, ballots, .. } = host.send(Server.results.outcome(id)) else never
    expect [0, 1, 2].map(book => ballots.any(ballot => ballot.ticks.has(book))) == ticked
    expect winners == [ticked.find(true) else 0]
  })
}

test "a tick that was accepted counts, even if the server crashes or its disk fails" {
  play(() => {
    host = signed_in("host")
    id = voting_season(host, 1, ["Emma", "Dune", "Kim"])
    vote(host, id, ["Kim"])
    ticking = tick(host, id, "Dune")
    reply = simulate(() => host.post_call(ticking))
    if reply.end != :status(200) { host.send(ticking) }
    close(host, id)
    expect host.send(Server.results.outcome(id))?.winners == [1]
  })
}

// ## Through the page
// The figures come from the count that's worked by hand beside `counted_season`.

test "a reader steps through the rounds, and sees why each book won" with test_tabs {
  play(() => {
    (id, ann) = counted_season(signed_in("host"))
    tab = ann.open_tab("/seasons/{id}")
    expect tab.texts(css("#winner")) == ["Emma wins"] and tab.is_disabled("Back")
    expect tab.is_visible(
      "3 readers ticked it, for 3 votes. That tied with Dune, and the earlier nomination won."
    )
    expect tab.texts(css(".book")) == ["Emma", "Dune", "Beloved", "Ulysses", "Kim", "Walden"]
    expect tab.texts(css(".order")) == [4, 5, 2, 6, 3, 1].map(number => "No. {number}")
    expect tab.texts(css(".votes")) == ["3", "3", "2", "2", "1", "0"]

    tab.click("Next round")
    expect tab.texts(css("#winner")) == ["Beloved wins"]
    expect tab.has_text(css("#verdict"), "More readers ticked Dune")
    expect tab.texts(css(".votes")) == ["2", "1 and 1/2", "1 and 1/2", "1", "0"]
    expect tab.texts(css(".working"))
      == ["2 × 1", "3 × 1/2", "1 × 1 + 1 × 1/2", "1 × 1", "No ticks"]
    expect tab.texts(css(".shelf .cover-title")) == ["Emma", "Beloved"]

    tab.click("Round 4")
    tab.reload()
    expect tab.texts(css("#winner")) == ["Ulysses wins"] and tab.is_disabled("Next round")
    expect tab.is_visible("2 readers ticked it, for 5/6 of a vote. Kim came next, with 1/2.")
    tab.click("Back")
    expect tab.texts(css("#winner")) == ["Dune wins"]
    tab.visit("/seasons/{id}?round=99")
    expect tab.is_visible("Round 4 of 4")
  })
}

test "one and a half votes can't be taken for eleven halves" with test_tabs {
  play(() => {
    host = signed_in("host")
    id = voting_season(host, 2, ["Emma", "Dune", "Kim"])
    vote(reader("ann"), id, ["Emma", "Dune", "Kim"])
    for name in ["bo", "cy"] { vote(reader(name), id, ["Emma", "Dune"]) }
    close(host, id)
    tab = host.open_tab("/seasons/{id}?round=1")
    expect tab.texts(css("#winner, #verdict")) == [
      "Emma wins",
      "3 readers ticked it, for 3 votes. That tied with Dune, and the earlier nomination won.",
    ]

    tab.click("Next round")
    expect tab.texts(css("#winner, #verdict"))
      == ["Dune wins", "3 readers ticked it, for 1 and 1/2 votes. Kim came next, with 1/2."]
    expect tab.texts(css(".book, .votes")) == ["Dune", "1 and 1/2", "Kim", "1/2"]

    // Nor does the total run on from the sum, to a screen reader or on a phone.
    expect tab.texts(css(".leader > *"))[1..4] == ["3 × 1/2", ", for a total of", "1 and 1/2"]
    tab.resize(320, 800)
    (total, sum) =
      (tab.bounding_box(css(".leader .votes")), tab.bounding_box(css(".leader .working")))
    expect sum.y >= total.y + total.height and total.x + total.width <= 320.0
  })
}

test "a round draws each reader's say, and their share of each bar" with test_tabs {
  play(() => {
    (id, ann) = counted_season(signed_in("host"))
    tab = ann.open_tab("/seasons/{id}?round=4")
    expect tab.texts(css(".reader")) == ["ann (you)", "bo", "cy", "di", "ed", "Host"]
    expect tab.texts(css(".say")) == ["1/3", "1/3", "1/3", "1/2", "1/2", "1"]
    expect tab.texts(css(".so-far"))[2..]
      == ["2 books in", "1 book in", "1 book in", "No books in yet"]
    expect tab.texts(css("li:has(.badge) .reader")) == ["ann (you)", "di"]
    expect tab.attribute(css("li:nth-child(4) .slice"), "stroke-dasharray") == "0.5 1"

    // The winner has 5/6, so a half is three fifths of its bar, and a third is two fifths.
    (di_block, my_block) = (css(".leader .bar > :first-child"), css(".leader .bar > .mine"))
    expect tab.attribute(di_block, "data-tip") == "di: 1/2"
    expect tab.attribute(di_block, "style") is some(style) and style.contains("width: 60")
    expect tab.attribute(my_block, "style") is some(style) and style.contains("width: 40")
  })
}

test "everyone's ballot can be read once voting has closed" with test_tabs {
  play(() => {
    (id, ann) = counted_season(signed_in("host"))
    tab = ann.open_tab("/seasons/{id}")
    tab.click("The ballots")
    expect tab.texts(css("tbody tr > *")).chunks(3).map(cells => cells.join(" | ")) == [
      "ann (you) | Emma · Dune · Ulysses | 3",
      "bo | Emma · Dune | 2",
      "cy | Emma · Dune | 2",
      "di | Beloved · Ulysses | 2",
      "ed | Beloved · Kim | 2",
      "Host | A blank ballot | 0",
    ]
  })
}

// ## Searching the ballots

// Closes a season of these titles and authors, in which each reader ticks the books at those
// places, and opens its ballots.
fn ballots_tab(listed: [(Text, Text)], voters: [(Text, List<Int>)]) -> BrowserTab {
  host = signed_in("host")
  id = new_season(host, 1)
  for (title, author) in listed { host.send(nomination(id, title, author: author)) }
  host.send(opening(host, id))
  ids = host.send(Server.books.list(id)).map(it => it.book.id)
  for (name, places) in voters {
    client = reader(name)
    for place in places { client.send(Server.voting.set_tick(ids[place], id, true)) }
  }

  close(host, id)
  host.open_tab("/seasons/{id}?part=ballots")
}

fn readers_found(tab: BrowserTab, search: Str) -> Text {
  tab.type("Search", search)
  wait(1s)
  tab.texts(css("tbody tr > :first-child:not(:only-child)")).join(", ")
}

test "a search for a title lists just those who ticked it" with test_tabs {
  play(() => {
    titles = ["Emma", "It", "Little Women", "Dune", "Dune Messiah"]
    listed: List<(Text, Text)> = titles.map(title => (Text(title), Text("Anon")))
    tab = ballots_tab(listed + [("Poems", "Eliot"), ("Poems", "Frost")], [
      ("Ann", [0, 1, 5]),
      ("Emma", [2, 4, 6]),
    ])
    for (search, found) in [
      ("Emma", "Ann"), ("emma.", "Ann"), ("It", "Ann"), ("Poems by Eliot", "Ann"), ("Dune", ""),
      ("Poems", "Ann, Emma"), ("Dune Messiah", "Emma"), ("Litt", "Emma"), ("Ann", "Ann"),
      ("women emma", "Emma"), ("", "Ann, Emma"),
    ] {
      expect readers_found(tab, search) == found
    }
  })
}

// `respelled` says how its title's letters are typed in the search. The titles are short, so one is
// often part of another, or of a reader's name.
data Searched { title: Name, author: Keystroke, respelled: u8, ticked_by: [Bool; 3] }

type Shelf = List<Searched> where 3 <= it.size <= 7

fn Searched.letters(self) -> List<keystrokes.Letter> { keystrokes.letters(@title) }

test "however a title is typed, the search lists just those who ticked it" (drawn: Shelf)
    with test_tabs {
  set_time_limit(2m)
  different = Map.of(drawn, it => ((it.letters(), it.author.letter), it)).values()
  names: List<Text> = ["E", "El", "L2"]
  play(() => {
    listed = different.map(it => (typed(it.title), typed([it.author])))

    // They all tick Kim, so that each has a ballot.
    places = List.filled_by(different.size, place => place)
    voters = List.filled_by(
      3,
      i => (names[i], places.filter(it => different[it].ticked_by[i]) + [places.size]),
    )
    tab = ballots_tab(listed + [("Kim", "Anon")], voters)
    for book in different {
      keys = book.title.map(it => Keystroke { ..it, form: book.respelled, gap: book.respelled })
      title = typed(Name.of(keys) else never)
      namesakes = different.filter(it => it.letters() == book.letters())
      fans = [0, 1, 2].filter(i => namesakes.any(it => it.ticked_by[i]))
      expect readers_found(tab, title) == fans.map(i => names[i]).join(", ")
      if namesakes.size > 1 {
        expect readers_found(tab, "{title} by {typed([book.author])}")
          == fans.filter(i => book.ticked_by[i]).map(i => names[i]).join(", ")
      }
    }
  })
}

// ## Books that share a title

test "the rounds and the ballots say which of two books with one title they mean" with test_tabs {
  play(() => {
    (host, ann) = (signed_in("host"), reader("ann"))
    id = new_season(host, 1)
    for author in ["Eliot", "Auden"] { host.send(nomination(id, "Poems", author: author)) }
    host.send(nomination(id, "Kim"))
    host.send(opening(host, id))
    listed = host.send(Server.books.list(id))
    ann.send(Server.voting.set_tick(listed[0].book.id, id, true))
    host.send(Server.voting.set_tick(listed[1].book.id, id, true))
    close(host, id)

    tab = ann.open_tab("/seasons/{id}")
    expect tab.texts(css("#winner, #verdict")) == [
      "Poems by Eliot wins",
      "1 reader ticked it, for 1 vote. That tied with Poems by Auden, and the earlier nomination won.",
    ]

    expect tab.texts(css(".book")) == ["Poems by Eliot", "Poems by Auden", "Kim"]
    tab.click("The ballots")
    expect tab.texts(css("tbody tr > :nth-child(2)")) == ["Poems by Eliot", "Poems by Auden"]
    publish(host, id)
    tab.click("Seasons")
    expect tab.texts(css("article li .sr-only")) == ["Poems by Eliot"]
  })
}

// With titles of one letter, two books often share one.
type Drawn = List<(Keystroke, Keystroke)> where 3 <= it.size <= 5

fn books_named(labels: [Text]) -> Int { Set.of(labels.map(label => spelling.key(label))).size }

test "wherever the page lists a season's books, no two read alike" (drawn: Drawn) with test_tabs {
  set_time_limit(2m)
  different = Map.of(drawn, it => ((it.0.letter, it.1.letter), it)).values()
  count = MeetingCount.of(different.size + 1) else never
  play(() => {
    host = signed_in("host")
    id = new_season(host, count)
    host.send(nomination(id, "Kim"))
    for (title, author) in different {
      host.send(nomination(id, typed([title]), author: typed([author])))
    }

    tab = host.open_tab("/seasons/{id}")
    for button in ["first", "last"] {
      labels = List.filled_by(count, i => {
        tab.name_of(css("li:nth-child({i + 1}) .buttons > :{button}-child"))
      })

      expect books_named(labels) == count
    }

    host.send(opening(host, id))
    for it in host.send(Server.books.list(id)) {
      host.send(Server.voting.set_tick(it.book.id, id, true))
    }

    close(host, id)
    publish(host, id)
    wait(2s)
    tips = List.filled_by(
      count,
      i => tab.attribute(css(".got:nth-child({i + 1})"), "data-tip") else never,
    )
    expect books_named(tips) == count
    tab.click("The rounds")
    expect books_named(tab.texts(css(".book"))) == count
    var winners = List<Text>()
    for round in 1..=count {
      tab.click("Round {round}")
      winners += tab.texts(css("#winner"))
    }

    expect books_named(winners) == count
    tab.click("The ballots")
    ticked = tab.texts(css("tbody tr > :nth-child(2)"))[0]
    expect books_named(ticked.split_text(" · ").list().map(it => Text(it))) == count
  })
}

// ## The shelf of rounds

// Returns the id of a closed season that has as many meetings as one can.
fn longest_season(host: TestClient) -> Text {
  id = voting_season(host, 24, List.filled_by(24, i => "Volume {i + 1}").map(it => it[..]))
  vote(host, id, ["Volume 24"])
  close(host, id)
  id
}

fn shelf_shows(tab: BrowserTab, round: Int) -> Bool { shelf_marks(tab, "Round {round}") }

test "on a phone, the shelf follows Next round and Back, and opens at a link's round"
    with test_tabs {
  set_time_limit(2m)
  play(() => {
    host = signed_in("host")
    id = longest_season(host)
    tab = host.open_tab("/")
    tab.resize(390, 800)
    tab.visit("/seasons/{id}")
    for round in 2..=24 {
      tab.click("Next round")
      expect shelf_shows(tab, round)
    }

    for round in reverse 1..24 {
      tab.click("Back")
      expect shelf_shows(tab, round)
    }

    tab.visit("/seasons/{id}?round=20")
    expect shelf_shows(tab, 20)
  })
}

// Presses a button while the shelf is off the top of the screen, where showing a round could pull
// the page back up to it.
fn press_without_moving(tab: BrowserTab, button: Str) {
  tab.focus(button)
  tab.scroll_by(button, 0.0, tab.bounding_box(css(".verdict")).y)
  top = tab.bounding_box(css(".shelf")).y
  tab.press("enter")
  expect top < 0.0 and tab.bounding_box(css(".shelf")).y == top
}

// Each of these starts with the shelf swiped as far from the round as it goes. The window is low
// enough that the page isn't at its foot, where it would move as the chart lost a row.
test "however a reader gets to a round, on any screen, the shelf shows it" with test_tabs {
  set_time_limit(3m)
  (width, round) = (each(320, 390, 1280), each(2, 23))
  play(() => {
    host = signed_in("host")
    id = longest_season(host)
    tab = host.open_tab("/")
    tab.resize(width, 300)
    for way in Way.all {
      tab.visit("/seasons/{id}?round={round}")
      tab.scroll_by(css(".shelf [role=tablist]"), if round > 12 { -5000.0 } else { 5000.0 }, 0.0)
      expect not shelf_shows(tab, round)
      expect shelf_shows(tab, go_by(way, tab, id, round))
    }
  })
}

type Way = next | back | arrow | home | end | link | history | other_part | narrower_screen

// Returns the round that this leads to.
fn go_by(way: Way, tab: BrowserTab, id: Str, round: Int) -> Int {
  match way {
    :next => press_without_moving(tab, "Next round")
    :back => press_without_moving(tab, "Back")
    :arrow => tab.press_in("Round {round}", "right")
    :home | :end => tab.press_in("Round {round}", way.name)
    :link => tab.visit("/seasons/{id}?round=20")
    :history => {
      tab.click("Account")
      tab.back()
    }
    :other_part => {
      tab.click("The ballots")
      tab.click("The rounds")
    }
    :narrower_screen => tab.resize(300, 300)
  }

  match way {
    :next | :arrow => round + 1
    :back => round - 1
    :home => 1
    :end => 24
    :link => 20
    :history | :other_part | :narrower_screen => round
  }
}

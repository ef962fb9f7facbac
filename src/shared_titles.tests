// How the page tells apart books that share a title.
import test_tabs { css }
import server/scenarios { wait }
import ../share/keystrokes { Keystroke, typed }
import ../share/season { MeetingCount }
import ../share/spelling
import ./main { play }
import ./testing/accounts { reader, signed_in }
import ./testing/club {
  close, new_season, nomination, opening, publish, vote_by_place, voting_season_of,
}

with scenarios

test "the rounds and the ballots say which of two books with one title they mean" with test_tabs {
  play(() => {
    (host, ann) = (signed_in("host"), reader("ann"))
    id = voting_season_of(host, 1, [("Poems", "Eliot"), ("Poems", "Auden"), ("Kim", "Anon")])
    vote_by_place(ann, id, [0])
    vote_by_place(host, id, [1])
    close(host, id)

    tab = ann.open_tab("/seasons/{id}")
    expect tab.texts(css("#winner, #verdict")) == [
      "Poems by Eliot wins",
      "1 reader ticked it, for 1 vote. That tied with Poems by Auden, and the earlier nomination won.",
    ]

    expect tab.texts(css(".book")) == ["Poems by Eliot", "Poems by Auden", "Kim"]
    tab.click("The ballots")
    expect tab.texts(css("tbody tr > :nth-child(2)")) == ["Poems by Eliot", "Poems by Auden"]
    publish(host, id)
    tab.click("Seasons")
    expect tab.texts(css("article li .sr-only")) == ["Poems by Eliot"]
  })
}

// The counts only have the program's books to tell apart, but a mending may name any nomination.
test "mending says which of two books with one title it means" with test_tabs {
  play(() => {
    host = signed_in("host")
    id = voting_season_of(host, 2, [("Poems", "Eliot"), ("Emma", "Austen"), ("Poems", "Frost")])
    vote_by_place(host, id, [0, 1])
    close(host, id)
    office = host.open_tab("/seasons/{id}?part=program")
    expect office.attribute(css(".got", text: "1"), "data-tip") == "Poems"
    office.click("Swap Emma")
    expect office.texts(css("dialog option")) == ["Meeting 1: Poems by Eliot"]
    office.click("Cancel")

    office.click("Replace Poems by Eliot")
    office.type("Why is Poems by Eliot being dropped?", "Lost")
    office.click("Replace it")
    expect office.texts(css(".meetings > :first-child :is(h3, .replaced)"))
      == ["Poems", "Replaces Poems by Eliot: Lost"]

    office.click("Take back Poems by Frost")
    expect office.is_visible("Take back Poems by Frost?")
    expect office.has_text(css("dialog"), "Poems by Eliot will return to meeting 1.")
  })
}

// With titles of one letter, two books often share one.
type Drawn = List<(Keystroke, Keystroke)> where 3 <= it.size <= 5

fn books_named(labels: [Text]) -> Int { Set.of(labels.map(label => spelling.key(label))).size }

test "wherever the page lists a season's books, no two read alike" (drawn: Drawn) with test_tabs {
  set_time_limit(2m)
  different = Map.of(drawn, it => ((it.0.letter, it.1.letter), it)).values()
  count = MeetingCount.of(different.size + 1) else never
  play(() => {
    host = signed_in("host")
    id = new_season(host, count)
    host.send(nomination(id, "Kim"))
    for (title, author) in different {
      host.send(nomination(id, typed([title]), author: typed([author])))
    }

    tab = host.open_tab("/seasons/{id}")
    for button in ["first", "last"] {
      labels = List.filled_by(count, i => {
        tab.name_of(css("li:nth-child({i + 1}) .buttons > :{button}-child"))
      })

      expect books_named(labels) == count
    }

    host.send(opening(host, id))
    vote_by_place(host, id, List.filled_by(count, place => place))
    close(host, id)
    publish(host, id)
    wait(2s)
    tips = List.filled_by(
      count,
      i => tab.attribute(css(".got:nth-child({i + 1})"), "data-tip") else never,
    )
    expect books_named(tips) == count
    tab.click("The rounds")
    expect books_named(tab.texts(css(".book"))) == count
    var winners = List<Text>()
    for round in 1..=count {
      tab.click("Round {round}")
      winners += tab.texts(css("#winner"))
    }

    expect books_named(winners) == count
    tab.click("The ballots")
    ticked = tab.texts(css("tbody tr > :nth-child(2)"))[0]
    expect books_named(ticked.split_text(" · ").list().map(it => Text(it))) == count
  })
}

// The table of everyone's ballots, and its search.
import test_tabs { BrowserTab, css }
import server/scenarios { wait }
import ../share/keystrokes { Keystroke, Name, typed }
import ./main { play }
import ./testing/accounts { reader, signed_in }
import ./testing/club {
  close, counted_season, dropping, vote_by_place, voting_season, voting_season_of,
}

with scenarios

test "everyone's ballot can be read once voting has closed" with test_tabs {
  play(() => {
    (id, ann) = counted_season(signed_in("host"))
    tab = ann.open_tab("/seasons/{id}")
    tab.click("The ballots")
    expect tab.texts(css("tbody tr > *")).chunks(3).map(cells => cells.join(" | ")) == [
      "ann (you) | Emma · Dune · Ulysses | 3",
      "bo | Emma · Dune | 2",
      "cy | Emma · Dune | 2",
      "di | Beloved · Ulysses | 2",
      "ed | Beloved · Kim | 2",
      "Host | A blank ballot | 0",
    ]
  })
}

// ## Searching the ballots

// Closes a season of these titles and authors, in which each reader ticks the books at those
// places, and opens its ballots.
fn ballots_tab(listed: [(Text, Text)], voters: [(Text, List<Int>)]) -> BrowserTab {
  host = signed_in("host")
  id = voting_season_of(host, 1, listed)
  for (name, places) in voters { vote_by_place(reader(name), id, places) }
  close(host, id)
  host.open_tab("/seasons/{id}?part=ballots")
}

fn readers_found(tab: BrowserTab, search: Str) -> Text {
  tab.type("Search", search)
  wait(1s)
  tab.texts(css("tbody tr > :first-child:not(:only-child)")).join(", ")
}

test "a search for a title lists just those who ticked it" with test_tabs {
  play(() => {
    titles = ["Emma", "It", "Little Women", "Dune", "Dune Messiah"]
    listed: List<(Text, Text)> = titles.map(title => (Text(title), Text("Anon")))
    tab = ballots_tab(listed + [("Poems", "Eliot"), ("Poems", "Frost")], [
      ("Ann", [0, 1, 5]),
      ("Emma", [2, 4, 6]),
    ])
    for (search, found) in [
      ("Emma", "Ann"), ("emma.", "Ann"), ("It", "Ann"), ("Poems by Eliot", "Ann"), ("Dune", ""),
      ("Poems", "Ann, Emma"), ("Dune Messiah", "Emma"), ("Litt", "Emma"), ("Ann", "Ann"),
      ("women emma", "Emma"), ("", "Ann, Emma"),
    ] {
      expect readers_found(tab, search) == found
    }
  })
}

test "a row that was found by its title stays, though none of its words matches the search"
    with test_tabs {
  play(() => {
    tab = ballots_tab([("Catch-22", "Heller"), ("Kim", "Kipling")], [("Ann", [0]), ("Bo", [1])])
    expect readers_found(tab, "catch22") == "Ann"
  })
}

test "the search finds a title that runs from right to left, even one that was dropped"
    with test_tabs {
  play(() => {
    host = signed_in("host")
    id = voting_season(host, 1, ["יהודה", "יהודה איש קריות", "Emma"])
    vote_by_place(reader("Ann"), id, [0])
    vote_by_place(reader("Bo"), id, [1, 2])
    close(host, id)
    host.send(dropping(host, id, "יהודה"))
    tab = host.open_tab("/seasons/{id}?part=ballots")
    expect readers_found(tab, "יהודה") == "Ann"
    expect readers_found(tab, "יהוד") == "Ann, Bo"
    expect readers_found(tab, "קריות") == "Bo"
    expect readers_found(tab, "Zola") == ""
  })
}

// `respelled` says how its title's letters are typed in the search. The titles are short, so one is
// often part of another, or of a reader's name.
data Searched { title: Name, author: Keystroke, respelled: u8, ticked_by: [Bool; 3] }

type SearchedBooks = List<Searched> where 3 <= it.size <= 7

fn Searched.letters(self) -> List<keystrokes.Letter> { keystrokes.letters(@title) }

test "however a title is typed, the search lists just those who ticked it" (drawn: SearchedBooks)
    with test_tabs {
  set_time_limit(2m)
  different = Map.of(drawn, it => ((it.letters(), it.author.letter), it)).values()
  names: List<Text> = ["E", "El", "L2"]
  play(() => {
    listed = different.map(it => (typed(it.title), typed([it.author])))

    // They all tick Kim, so that each has a ballot.
    places = List.filled_by(different.size, place => place)
    voters = List.filled_by(
      3,
      i => (names[i], places.filter(it => different[it].ticked_by[i]) + [places.size]),
    )
    tab = ballots_tab(listed + [("Kim", "Anon")], voters)
    for book in different {
      keys = book.title.map(it => Keystroke { ..it, form: book.respelled, gap: book.respelled })
      title = typed(Name.of(keys) else never)
      namesakes = different.filter(it => it.letters() == book.letters())
      fans = [0, 1, 2].filter(i => namesakes.any(it => it.ticked_by[i]))
      expect readers_found(tab, title) == fans.map(i => names[i]).join(", ")
      if namesakes.size > 1 {
        expect readers_found(tab, "{title} by {typed([book.author])}")
          == fans.filter(i => book.ticked_by[i]).map(i => names[i]).join(", ")
      }
    }
  })
}

// Scenes on data that was saved before names had to differ, or to be visible, and before plans had
// revisions. Most of it is from before programs could be mended, too.
import calls { Seen }
import test_tabs { css }
import time
import server/members
import server/private_rows { Private }
import server/saved_state
import server/scenarios { TestClient, run_command, start, wait }
import server/store
import ./main
import ./mending
import ./people
import ./roles { Role }
import ./state
import ./testing/accounts { everyone, id_of, name_is_taken, renaming, signed_in }
import ./testing/club { close, counts, lineup, new_season, nomination, opening, publish, vote }
import ./testing/screens { downloaded, lines_on, shelf_marks }

data EarlierPlan {
  date: time.Date? = none,
  starts: time.TimeOfDay? = none,
  place: state.Place = "",
}

// An earlier version's State, without today's rules.
type EarlierState {
  names: store.Table<Text, state.UserName> = store.Table(),
  seasons: store.Table<Text, state.Season> = store.Table(),
  books: store.Table<(Text, Text), state.Book> = store.Table(),
  ballots: store.Table<(Text, Text), Private<state.Ballot>> = store.Table(),
  plans: store.Table<(Text, Int), EarlierPlan> = store.Table(),
}

EarlierState is store.Tables

EarlierState is saved_state.Stored {
  keeps_members = true
  keeps_jobs = true

  fn rules(_before: EarlierState, _after: EarlierState, edit _tx: saved_state.Tx) {}
}

const earlier_database = saved_state.Database<EarlierState>.new()

// A program that saves a reader under any name at all, and if asked, two seasons.
fn add_reader(program: Str) -> u8 {
  name: state.UserName = "{Env.get("NAME") else never}"
  save_reader(name, has_season: program == "with-season") catch error { panic("{error}") }
  0
}

fn save_reader(name: state.UserName, has_season: Bool) {
  with saved_state.Store = earlier_database.open(state.store_options) {
    members.add_admin_from_env_with(
      "EMAIL",
      "PASSWORD",
      earlier_database,
      Role.reader.rank(),
      (draft, added) => {
        draft.state.names.insert(added.id, name)
        if has_season {
          add_largest_season(edit draft.state, added.id)
          add_season_with_double(edit draft.state, added.id)
        }
      },
    )
  }
}

fn volume_id(number: Int) -> Text { "volume-{number.zero_pad(3)}" }

// Its one reader ticked the last of its 200 books, and the others follow in their order.
fn add_largest_season(edit db: EarlierState, reader_id: Str) {
  db.seasons.insert("long", state.Season { name: "The long one", meetings: 24, stage: :published })
  for number in 1..=200 {
    book = state.Book {
      title: "Volume {number}",
      author: "Anon",
      pages: none,
      pitch: "",
      nominator_id: reader_id,
    }

    db.books.insert(("long", volume_id(number)), book)
  }

  db.ballots.insert(("long", reader_id), Private(reader_id, state.Ballot {
    ticks: [volume_id(200)],
  }))

  for number in 1..=24 {
    db.plans.insert(("long", number), EarlierPlan {
      date: time.Date.parse("2027-04-{number.zero_pad(2)}"),
    })
  }
}

// Its voting is open, and its first two nominations are the same book.
fn add_season_with_double(edit db: EarlierState, reader_id: Str) {
  db.seasons.insert("short", state.Season { name: "The short one", meetings: 1, stage: :voting })
  titles: List<state.Title> = ["Volume 200", "VOLUME-200", "Volume 24", "Emma"]
  for place, title in titles {
    book = state.Book { title, author: "Anon", pages: none, pitch: "", nominator_id: reader_id }
    db.books.insert(("short", "book-{place}"), book)
  }
}

const settings: [Str] = ["ADMIN_EMAIL=host@example.com", "ADMIN_PASSWORD=a-password"]

// Runs a scene with the host, two readers called Ann, and one whose name is a Braille space.
fn on_earlier_data(scene: fn(TestClient, TestClient, TestClient, TestClient)) {
  scenarios.run(main.main, autostart: false, settings: settings, other_programs: add_reader, () => {
    for (mailbox, name) in [("ann", "Ann"), ("twin", "Ann"), ("ghost", "\u{2800}")] {
      variables = "DATA=data EMAIL={mailbox}@example.com PASSWORD=a-password NAME={name}"
      expect run_command(variables, program: "earlier").exit_code == 0
    }

    start([])
    scene(signed_in("host"), signed_in("ann"), signed_in("twin"), signed_in("ghost"))
  })
}

test "names that were already saved stay, and their readers carry on" with scenarios, test_tabs {
  on_earlier_data((host, ann, twin, ghost) => {
    (id, readers) = (new_season(host, 1), [ann, twin, ghost])
    for number, reader in readers { reader.send(nomination(id, "Volume {number}")) }
    host.send(opening(host, id))
    for reader in readers { vote(reader, id, ["Volume 1"]) }
    host.send(Server.people.set_role(id_of(host, "Ann"), :host))
    expect everyone(host) == ["Ann, host", "Ann, reader", "\u{2800}, reader", "Host, host"]

    // Saving a name as it is changes nothing, but a respelling is a change.
    expect twin.send(renaming(twin, "Ann")) == "Ann"
    expect twin.send(renaming(twin, "ANN")) fails e and e.message == name_is_taken
    expect twin.send(renaming(twin, "Ann K")) == "Ann K"
    expect twin.send(renaming(twin, "Ann")) fails e and e.message == name_is_taken

    tab = ghost.open_tab("/account")
    tab.type("What the club calls you", "Gus")
    tab.click("Save name")
    expect everyone(host) == ["Ann, host", "Ann K, reader", "Gus, reader", "Host, host"]
  })
}

test "a saved name that clashes has to change if its reader is let in again" with scenarios {
  on_earlier_data((host, ann, _, _) => {
    ann.send(nomination(new_season(host, 1), "Emma"))
    ann_id = id_of(host, "Ann")
    host.send(Server.people.set_role(ann_id, :newcomer))
    expect host.send(Server.people.let_in(ann_id)) fails e and e.message == name_is_taken
    host.send(Server.people.let_in(ann_id, name: "Ann K"))
    expect everyone(host)[..2] == ["Ann K, reader", "Ann, reader"]
  })
}

test "the largest season that was already saved reads the same, and can be mended to its last book"
    with scenarios, test_tabs {
  set_time_limit(5m)
  scenarios.run(main.main, autostart: false, settings: settings, other_programs: add_reader, () => {
    variables = "DATA=data EMAIL=ann@example.com PASSWORD=a-password NAME=Ann"
    expect run_command(variables, program: "with-season").exit_code == 0
    start([])
    (host, ann) = (signed_in("host"), signed_in("ann"))
    winners = List.filled_by(24, i => if i == 0 { 200 } else { i })
    identities = winners.map(number => volume_id(number))
    expect lineup(ann, "long") == winners.map(number => "Volume {number}").join(", ")
    expect counts(ann, "long") == [1]
    before = ann.open_tab("/seasons/long")
    expect downloaded(before).map(it => it.identity) == identities
    before.close()

    for number in 1..=176 {
      offer = host.send(Server.mending.offer("long", volume_id(number)))
      host.send(Server.mending.replace(Seen.of(offer), "Out of print"))
    }

    expect host.send(Server.mending.offer("long", volume_id(177))) fails e
      and e.message == "No other book is left to take its place."
    tab = ann.open_tab("/seasons/long")
    expect downloaded(tab).map(it => it.identity) == identities
    tab.resize(390, 800)
    tab.visit("/seasons/long?round=200")
    expect shelf_marks(tab, "Extra round 176") and tab.texts(css("#winner")) == ["Volume 199 wins"]
  })
}

test "seasons that were already saved are in a book's history, once each"
    with scenarios, test_tabs {
  set_time_limit(2m)
  scenarios.run(main.main, autostart: false, settings: settings, other_programs: add_reader, () => {
    variables = "DATA=data EMAIL=ann@example.com PASSWORD=a-password NAME=Ann"
    expect run_command(variables, program: "with-season").exit_code == 0
    start([])
    (host, ann) = (signed_in("host"), signed_in("ann"))
    picked = "Picked for The long one, meeting 1. Ticked by 1 of 1 reader."
    tab = ann.open_tab("/seasons/short")
    expect lines_on(tab, 1) == [picked] and lines_on(tab, 2) == [picked]
    expect lines_on(tab, 3) == ["Not picked for The long one. Ticked by 0 of 1 reader."]
    expect lines_on(tab, 4).is_empty()

    // The later copy wins.
    vote(ann, "short", ["VOLUME-200"])
    id = new_season(host, 1)
    ann.send(nomination(id, "Volume 200"))
    tab.visit("/seasons/{id}")
    close(host, "short")
    wait(2s)
    expect lines_on(tab, 1) == ["Picked for The short one. Ticked by 1 of 1 reader.", picked]
  })
}

// ## From the version that mended programs

type MendedState {
  names: store.Table<Text, state.UserName> = store.Table(),
  seasons: store.Table<Text, state.Season> = store.Table(),
  books: store.Table<(Text, Text), state.Book> = store.Table(),
  ballots: store.Table<(Text, Text), Private<state.Ballot>> = store.Table(),
  plans: store.Table<(Text, Int), EarlierPlan> = store.Table(),
  mendings: store.Table<Text, state.Mending> = store.Table(),
}

MendedState is store.Tables

MendedState is saved_state.Stored {
  keeps_members = true
  keeps_jobs = true

  fn rules(_before: MendedState, _after: MendedState, edit _tx: saved_state.Tx) {}
}

const mended_database = saved_state.Database<MendedState>.new()

// A program that saves a host called Flo, and her seasons.
fn add_flo(_program: Str) -> u8 {
  save_flo() catch error { panic("{error}") }
  0
}

fn save_flo() {
  with saved_state.Store = mended_database.open(state.store_options) {
    members.add_admin_from_env_with(
      "EMAIL",
      "PASSWORD",
      mended_database,
      Role.host.rank(),
      (draft, flo) => {
        draft.state.names.insert(flo.id, "Flo")
        add_mended_season(edit draft.state, flo.id)
        add_published_season(edit draft.state, "asked-twice", flo.id, ["?", "?\u{200b}", "Kim"])
        add_unseen_season(edit draft.state, flo.id)
      },
    )
  }
}

// The first two books won its meetings. The books' ids are "book-0" and so on.
fn add_published_season(edit db: MendedState, id: Str, reader_id: Str, titles: [state.Title]) {
  db.seasons.insert(id, state.Season { name: "Spring", meetings: 2, stage: :published })
  for place, title in titles {
    book = state.Book { title, author: "Anon", pages: none, pitch: "", nominator_id: reader_id }
    db.books.insert((id, "book-{place}"), book)
  }

  db.ballots.insert((id, reader_id), Private(reader_id, state.Ballot {
    ticks: ["book-0", "book-1"],
  }))
}

// Three swaps have left it as Dune, Emma, and its calendar entries had the sequence number 3.
fn add_mended_season(edit db: MendedState, reader_id: Str) {
  add_published_season(edit db, "mended", reader_id, ["Emma", "Dune", "Kim"])
  db.mendings.insert("mended", state.Mending { seats: [1, 0], revision: 3 })
  for number in 1..=2 {
    db.plans.insert(("mended", number), EarlierPlan {
      date: time.Date.parse("2027-0{number + 3}-06"),
    })
  }
}

// Its name is a Braille space, and so are its first book's title and author. The other's author is
// only an override of direction, which a field doesn't show.
fn add_unseen_season(edit db: MendedState, reader_id: Str) {
  db.seasons.insert("unseen", state.Season { name: "\u{2800}", meetings: 3 })
  book = state.Book {
    title: "\u{2800}",
    author: "\u{2800}",
    pages: none,
    pitch: "",
    nominator_id: reader_id,
  }

  db.books.insert(("unseen", "0"), book)
  db.books.insert(("unseen", "00"), state.Book { ..book, title: "Emma", author: "\u{202e}" })
}

// Runs a scene with two hosts, of whom the second is Flo.
fn on_flos_data(scene: fn(TestClient, TestClient)) {
  scenarios.run(main.main, autostart: false, settings: settings, other_programs: add_flo, () => {
    variables = "DATA=data EMAIL=flo@example.com PASSWORD=a-password"
    expect run_command(variables, program: "earlier").exit_code == 0
    start([])
    scene(signed_in("host"), signed_in("flo"))
  })
}

test "an earlier version's entries get higher numbers, and a move doesn't stop a replacement"
    with scenarios, test_tabs {
  set_time_limit(2m)
  on_flos_data((host, flo) => {
    (office, tab) = (host.open_tab("/seasons/mended"), flo.open_tab("/seasons/mended"))

    // That version may have moved a meeting since a reader's download, and left its number at 3.
    expect downloaded(tab).map(it => "{it.identity}: {it.sequence}") == ["book-0: 4", "book-1: 4"]

    office.click("Replace Dune")
    tab.click("Arrange meeting 1")
    tab.type("Date", "2027-04-13")
    tab.click("Save")
    expect downloaded(tab).map(it => "{it.identity}: {it.sequence}") == ["book-0: 5", "book-1: 4"]

    office.type("Why is Dune being dropped?", "Out of print")
    office.click("Replace it")
    expect lineup(flo, "mended") == "Kim, Emma"
  })
}

test "two copies of a title that's only punctuation keep the meetings that they won"
    with scenarios {
  on_flos_data((_, flo) => {
    expect lineup(flo, "asked-twice") == "?, ?\u{200b}" and counts(flo, "asked-twice") == [2]
  })
}

test "a saved season and book that can't be seen can be edited, voted on and published"
    with scenarios, test_tabs {
  set_time_limit(2m)
  on_flos_data((host, flo) => {
    tab = flo.open_tab("/seasons/unseen")
    for number in 1..=2 {
      tab.click(css("li:nth-child({number}) .buttons > :first-child"))
      tab.type(css("dialog textarea"), "It's quiet.")
      tab.click("Save")
    }

    expect tab.texts(css(".pitch")) == ["It's quiet.", "It's quiet."]

    for (field, typed) in [("Meetings", "1"), ("Name", "\u{3164}")] {
      tab.click("More for the host")
      tab.click("Edit the season…")
      tab.type(field, typed)
      tab.click("Save")
    }

    expect tab.is_visible("1 meeting · 2 nominations")
      and tab.is_visible("Enter a name of up to 60 characters.")
    tab.type("Name", "Spring")
    tab.click("Save")
    expect tab.texts(css("h1")) == ["Spring"]
    tab.close()

    host.send(opening(host, "unseen"))
    vote(flo, "unseen", ["\u{2800}"])
    close(host, "unseen")
    publish(host, "unseen")
    expect lineup(flo, "unseen") == "\u{2800}"
  })
}

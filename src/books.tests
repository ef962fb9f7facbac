import tasks
import test_tabs { css }
import server/scenarios { TestClient, kill, move_clock, power_loss, send_sigterm, start, wait }
import ../share/keystrokes { Keystroke, Letter, typed }
import ./main { play }
import ./program
import ./testing/accounts { joined, reader, signed_in }
import ./testing/club { book_called, close, new_season, nomination, opening, vote }

with scenarios

test "a reader nominates a book, edits it and withdraws it" with test_tabs {
  play(() => {
    host = signed_in("host")
    id = new_season(host, 2)
    tab = reader("ann").open_tab("/seasons/{id}")
    tab.type("Title", "Emma")
    tab.type("Author", "Jane Austen")
    tab.type("Pages (optional)", "0")
    tab.click("Nominate it")
    expect tab.is_visible("Enter from 1 to 9,999 pages, or leave it blank.")
    tab.type("Pages (optional)", "474")
    tab.click("Nominate it")
    host.send(nomination(id, "Dune"))
    wait(2s)
    expect tab.texts(css(".title")) == ["Emma", "Dune"] and tab.value("Title") == ""
    expect tab.texts(css(".byline")) == ["Jane Austen · 474 pages", "Anon"]
    expect tab.texts(css(".credit")) == ["No. 1, from ann", "No. 2, from Host"]
    expect not tab.is_visible("Edit Dune") and not tab.is_visible("Withdraw Dune")

    tab.click("Edit Emma")
    tab.type(css("dialog textarea"), "It's funny.")
    tab.click("Save")
    expect tab.texts(css(".pitch")) == ["It's funny."]

    tab.click("Withdraw Emma")
    tab.click(css("dialog button", text: "Withdraw"))
    expect tab.texts(css(".credit")) == ["No. 1, from Host"]
  })
}

test "a book is nominated once, whatever the network does" with test_tabs {
  play(() => {
    host = signed_in("host")
    tab = host.open_tab("/seasons/{new_season(host, 2)}")
    tab.type("Title", "Emma")
    tab.type("Author", "Jane Austen")
    tab.set_network(each(:lost_request(1), :lost_reply(1)))
    tab.click("Nominate it")
    wait(45s)
    expect tab.texts(css(".title")) == ["Emma"] and tab.value("Title") == ""
  })
}

test "of two readers who nominate the same book at once, the second is told" {
  play(() => {
    (id, readers) = (new_season(signed_in("host"), 2), [reader("ann"), reader("bo")])
    titles: List<Text> = ["The Hobbit", " the  HOBBIT"]
    replies = tasks.map_index(2, i => readers[i].post_call(nomination(id, titles[i])))
    expect replies.count(reply => reply.contains("has already nominated that book.")) == 1
    expect readers[0].send(Server.books.list(id)).size == 1
  })
}

test "two authors may share a title, but an edit can't make a duplicate" {
  play(() => {
    host = signed_in("host")
    id = new_season(host, 2)
    host.send(nomination(id, "Home", author: "Morrison"))
    host.send(nomination(id, "Home", author: "Robinson"))
    first = book_called(host, id, "Home")
    change = Edit.of(first.about, About { ..first.about, author: "Robinson" })
    expect host.send(Server.books.update(id, first.id, change)) fails e
      and e.message == "Host has already nominated that book."
  })
}

test "only its nominator edits a book, and only they or a host withdraw it" {
  play(() => {
    (host, bo) = (signed_in("host"), reader("bo"))
    id = new_season(host, 2)
    reader("ann").send(nomination(id, "Emma"))
    emma = book_called(bo, id, "Emma")
    editing =
      Server.books.update(id, emma.id, Edit.of(emma.about, About { ..emma.about, pitch: "Dull." }))
    withdrawing = Server.books.withdraw(id, Seen.of(emma))
    expect bo.send(editing) fails e and e.kind is :forbidden
    expect host.send(editing) fails e and e.kind is :forbidden
    expect bo.send(withdrawing) fails e and e.kind is :forbidden
    expect joined("mal").send(nomination(id, "Spam")) fails e and e.code == "waiting"
    host.send(withdrawing)
    expect host.send(withdrawing) fails e and e.message == "That book has been withdrawn."
  })
}

test "a season takes 200 books, and keeps them in the order of nomination" {
  play(() => {
    host = signed_in("host")
    id = new_season(host, 2)
    titles = List.filled_by(200, i => "Volume {200 - i}")
    for title in titles { host.send(nomination(id, title)) }
    expect host.send(Server.books.list(id)).map(it => Text(it.book.title)) == titles
    expect host.send(nomination(id, "Index")) fails e and e.message.contains("has 200 nominations")
  })
}

type Ending = stopped | killed | power_cut

test "a tie goes to the earlier nomination, even across a restart with the clock set back" {
  (ending, step) = (each(Ending.stopped, Ending.killed, Ending.power_cut), each(-1h, -24h * 400))
  play(() => {
    id = new_season(signed_in("host"), 3)
    titles: [Str] = ["Kim", "Emma", "Dune"]
    for title in titles {
      signed_in("host").send(nomination(id, title))
      match ending {
        :stopped => send_sigterm()
        :killed => kill()
        :power_cut => power_loss()
      }

      move_clock(step)
      start([])
    }

    host = signed_in("host")
    host.send(opening(host, id))
    vote(host, id, titles.reversed())
    close(host, id)
    program = host.send(Server.program.one(id)) else never
    expect program.meetings.map(it => Text(it.book.title)) == ["Kim", "Emma", "Dune"]
  })
}

test "a title or an author that can't be seen is refused as a blank one is" with test_tabs {
  unseen = each(" ", "\u{2800}", "\u{3164}", "\u{fffc}")
  play(() => {
    host = signed_in("host")
    id = new_season(host, 2)
    host.send(nomination(id, "Kim"))
    tab = host.open_tab("/seasons/{id}")
    for (title, author, refusal) in [
      (unseen, "Anon", "Enter a title of up to 150 characters."),
      ("Emma", unseen, "Enter an author of up to 100 characters."),
    ] {
      tab.type("Title", title)
      tab.type("Author", author)
      tab.click("Nominate it")
      expect tab.texts(css(".field-error")) == [refusal]
    }

    tab.click("Edit Kim")
    tab.type(css("dialog form > div:first-of-type input"), unseen)
    tab.click("Save")
    expect tab.texts(css("dialog .field-error")) == ["Enter an author of up to 100 characters."]
    expect nominations_in(host, id) == ["1. Kim, Anon"]
  })
}

test "a saved override of direction isn't shown in its field, and stays until that's edited"
    with test_tabs {
  play(() => {
    host = signed_in("host")
    id = new_season(host, 2)
    saved = About { author: "\u{202e}Austen", pages: none, pitch: "\u{202e}Funny" }
    host.send(Server.books.nominate(id, "Emma", saved))
    (tab, pitch) = (host.open_tab("/seasons/{id}"), css("dialog textarea"))
    tab.click("Edit Emma")
    expect tab.value(css("dialog form > div:first-of-type input")) == "Austen"
    expect tab.value(pitch) == "Funny"
    tab.type(css("dialog [inputmode=numeric]"), "474")
    tab.click("Save")
    expect book_called(host, id, "Emma").about == About { ..saved, pages: 474 }

    tab.click("Edit Emma")
    tab.type(pitch, "Very funny")
    tab.click("Save")
    expect book_called(host, id, "Emma").about == About { ..saved, pages: 474, pitch: "Very funny" }
  })
}

test "an edit takes in another tab's change, and asks about a field that both changed"
    with test_tabs {
  play(() => {
    host = signed_in("host")
    id = new_season(host, 2)
    host.send(nomination(id, "Emma"))
    (tab, other) = (host.open_tab("/seasons/{id}"), host.open_tab("/seasons/{id}"))
    for it in [tab, other] { it.click("Edit Emma") }
    tab.type(css("dialog textarea"), "Mine")
    other.type(css("dialog textarea"), "Theirs")
    other.type(css("dialog input:required"), "Austen")
    other.click("Save")
    wait(2s)
    tab.click("Save")
    expect tab.has_text(css("dialog"), "This changed to “Theirs” while you were editing.")
    tab.click("Keep mine")
    tab.click("Save")
    expect book_called(host, id, "Emma").about
      == About { author: "Austen", pages: none, pitch: "Mine" }
  })
}

// ## The same book, typed another way

const ann_was_first = "ann has already nominated that book."

fn nominations_in(client: TestClient, id: Str) -> List<Text> {
  client.send(Server.books.list(id))
    .map(it => "{it.number}. {it.book.title}, {it.book.about.author}")
}

test "a book is refused however its author's initials are spaced" with test_tabs {
  play(() => {
    id = new_season(signed_in("host"), 2)
    reader("ann").send(nomination(id, "The Hobbit", author: "J.R.R. Tolkien"))
    tab = reader("bo").open_tab("/seasons/{id}")
    tab.type("Title", "The Hobbit")
    tab.type("Author", each("J. R. R. Tolkien", "JRR Tolkien"))
    tab.click("Nominate it")
    expect tab.is_visible(ann_was_first)
    expect tab.texts(css(".byline")) == ["J.R.R. Tolkien"]
  })
}

test "punctuation and accents don't make another book, but another season may have it" {
  play(() => {
    (host, ann, bo) = (signed_in("host"), reader("ann"), reader("bo"))
    (id, other_id) = (new_season(host, 2), new_season(host, 2))
    ann.send(nomination(id, "The Handmaid's Tale", author: "Margaret Atwood"))
    ann.send(nomination(id, "Jane Eyre", author: "Charlotte Brontë"))
    for (title, author) in [
      ("The Handmaid’s Tale", "Margaret Atwood"),
      ("jane eyre.", "Charlotte Bronte"),
    ] {
      expect bo.send(nomination(id, title, author: author)) fails e and e.message == ann_was_first
      bo.send(nomination(other_id, title, author: author))
    }

    expect nominations_in(bo, other_id)
      == ["1. The Handmaid’s Tale, Margaret Atwood", "2. jane eyre., Charlotte Bronte"]
  })
}

test "a hyphen doesn't make another book, but a number does" {
  play(() => {
    (id, bo) = (new_season(signed_in("host"), 2), reader("bo"))
    reader("ann").send(nomination(id, "Catch-22", author: "Joseph Heller"))
    expect bo.send(nomination(id, "Catch 22", author: "Joseph Heller")) fails e
      and e.message == ann_was_first
    bo.send(nomination(id, "Catch-18", author: "Joseph Heller"))
  })
}

// These are a control code, the placeholder for a picture, a mark for ruby text and a Braille
// space.
test "a stray character from a paste doesn't make another book" {
  stray = each("\u{2}", "\u{fffc}", "\u{fff9}", "\u{2800}")
  play(() => {
    (id, bo) = (new_season(signed_in("host"), 2), reader("bo"))
    reader("ann").send(nomination(id, "Emma"))
    expect bo.send(nomination(id, "Emma{stray}")) fails e and e.message == ann_was_first
  })
}

test "a shorter name, another script or bare punctuation can tell two books apart" {
  play(() => {
    host = signed_in("host")
    id = new_season(host, 2)
    for author in ["Jane Austen", "Austen"] { host.send(nomination(id, "Emma", author: author)) }
    for title in ["雪国", "古都"] { host.send(nomination(id, title, author: "川端康成")) }
    for title in ["?", "!"] { host.send(nomination(id, title)) }
    expect nominations_in(host, id).size == 6
  })
}

test "an invisible character doesn't make another book of a title that's only punctuation" {
  play(() => {
    (id, ann, bo) = (new_season(signed_in("host"), 2), reader("ann"), reader("bo"))
    for title in ["?", "!", "?!"] { ann.send(nomination(id, title)) }
    for title in ["?\u{200b}", "?\u{200e}", "?\u{2800}", "?\u{200b}!"] {
      expect bo.send(nomination(id, title)) fails e and e.message == ann_was_first
    }

    bo.send(nomination(id, "? !"))
  })
}

test "an author can be respelled, but not changed to make another nomination's book" {
  play(() => {
    (id, bo) = (new_season(signed_in("host"), 2), reader("bo"))
    reader("ann").send(nomination(id, "Selected Poems", author: "T.S. Eliot"))
    bo.send(nomination(id, "Selected Poems", author: "W.H. Auden"))
    his = bo.send(Server.books.list(id))[1].book

    to_eliot = Edit.of(his.about, About { ..his.about, author: "T. S. Eliot" })
    expect bo.send(Server.books.update(id, his.id, to_eliot)) fails e and e.message == ann_was_first
    expect bo.send(Server.books.list(id))[1].book == his

    respelling = Edit.of(his.about, About { ..his.about, author: "W. H. Auden" })
    _ = bo.send(Server.books.update(id, his.id, respelling))
    expect nominations_in(bo, id)
      == ["1. Selected Poems, T.S. Eliot", "2. Selected Poems, W. H. Auden"]
  })
}

test "a double that's already saved is only refused if its author changes" {
  var db = State {}
  db.names.put("ann's id", "ann")
  hers = state.Book {
    title: "The Hobbit",
    author: "J.R.R. Tolkien",
    pages: none,
    pitch: "",
    nominator_id: "ann's id",
  }

  his = state.Book { ..hers, author: "J. R. R. Tolkien", nominator_id: "bo's id" }
  db.books.put(("spring", "1"), hers)
  db.books.put(("spring", "2"), his)
  for (id, book) in [("1", hers), ("2", his)] {
    expect check_unique(db, "spring", id, state.Book {
      ..book,
      pitch: "Dragons.",
      pages: 310,
    }) succeeds
  }

  expect check_unique(db, "spring", "2", state.Book { ..his, author: "Chuck Dixon" }) succeeds
  expect check_unique(db, "spring", "2", state.Book { ..his, author: "JRR Tolkien" }) fails e
    and e.message == ann_was_first
}

// With names of one letter, two steps often name the same book.
type Step =
  | nominate(title: Keystroke, author: Keystroke)
  | change_author(place: u8, author: Keystroke)

type Steps = List<Step> where 10 <= it.size <= 20

test "a book is refused just when the season has it, however each was typed" (steps: Steps) {
  set_time_limit(2m)
  play(() => {
    host = signed_in("host")
    id = new_season(host, 2)
    var model = List<(Letter, Letter)>()
    for step in steps {
      match step {
        :nominate(title, author) => {
          wanted = (title.letter, author.letter)
          reply = host.post_call(nomination(id, typed([title]), author: typed([author])))
          expect reply.contains("has already nominated that book.") == model.has(wanted)
          if not model.has(wanted) { model.push(wanted) }
        }
        :change_author(drawn, author) => if not model.is_empty() {
          place = Int(drawn) % model.size
          wanted = (model[place].0, author.letter)
          is_double = model[place] != wanted and model.has(wanted)
          book = host.send(Server.books.list(id))[place].book
          change = Edit.of(book.about, About { ..book.about, author: typed([author]) })
          reply = host.post_call(Server.books.update(id, book.id, change))
          expect reply.status() == if is_double { 400 } else { 200 }
          if not is_double { model[place] = wanted }
        }
      }
    }

    expect nominations_in(host, id).size == model.size
  })
}

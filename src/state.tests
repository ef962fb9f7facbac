// These tests break each rule in rules.stet on purpose. The mutations never do, so nothing else
// would notice if a rule were weakened or removed. Where a rule and an invariant overlap, a test
// names the one that it's about, so that the other can't stand in for it.

table role_of(user_id: Str) -> Role {
  "host"     => :host
  "newcomer" => :newcomer
  else       => :reader
}

fn book(title: Title, nominator_id: Str) -> Book {
  Book { title, author: "Anon", pages: none, pitch: "", nominator_id }
}

fn set_season(edit db: State, stage: Stage, meetings: MeetingCount = 2) {
  db.seasons.put("spring", Season { name: "Spring", meetings, stage })
}

fn set_ballot(edit db: State, reader_id: Str, owner: Str, book_id: Str) {
  db.ballots.put(("spring", reader_id), Private(owner, Ballot { ticks: [book_id] }))
}

fn call_off(edit db: State) {
  db.seasons.remove("spring")
  _ = db.books.remove_range(:under("spring"))
  _ = db.ballots.remove_range(:under("spring"))
}

// Ann has nominated both of this season's books, and has a ballot if voting has opened. Another
// season has a book too.
fn club_at(stage: Stage) -> State {
  var db = State {}
  set_season(edit db, stage)
  db.books.put(("spring", "1"), book("Emma", "ann"))
  db.books.put(("spring", "2"), book("Dune", "ann"))
  if stage is not :nominating { set_ballot(edit db, "ann", "ann", "1") }
  db.seasons.put("winter", Season { name: "Winter", meetings: 1 })
  db.books.put(("winter", "9"), book("Walden", "ann"))
  db
}

// Returns the first rule that someone would break by making this edit.
fn broken_rule(before: State, user_id: Str, make_edit: fn(edit State)) -> Text? {
  var after = copy before
  var tx = saved_state.fake_tx(user_id, Moment.epoch(), role_of(user_id).rank())
  make_edit(edit after)
  saved_state.run_rules(before, after, edit tx)
  tx.broken_rule.map(rule => "{rule}")
}

fn only_if(is_broken: Bool, rule: Str) -> Text? {
  if is_broken { rule } else { none }
}

fn is_allowed(user_id: Str, stage: Stage, make_edit: fn(edit State)) -> Bool {
  is_allowed_from(club_at(stage), user_id, make_edit)
}

fn is_allowed_from(before: State, user_id: Str, make_edit: fn(edit State)) -> Bool {
  broken_rule(before, user_id, make_edit) is none
}

test "only a host can set someone else's name" {
  who = each("ann", "bo", "host")
  expect is_allowed(who, :voting, db => db.names.put("ann", "Ann")) == (who != "bo")
}

test "a new name can be seen" {
  name: UserName = each("Ann", "\u{2800}")
  expect broken_in_vote("ann", db => db.names.put("ann", name))
    == only_if(name != "Ann", "a new name can be seen")
}

test "a new title, author or season's name can be seen" {
  (saved, rule) = (club_at(:nominating), "a new title, author or season's name can be seen")
  for (id, row) in [
    ("3", book("\u{2800}", "ann")),
    ("1", Book { ..book("Emma", "ann"), author: "\u{2800}" }),
  ] {
    expect broken_rule(saved, "ann", db => db.books.put(("spring", id), row)) == rule
  }

  unnamed = Season { name: "\u{2800}", meetings: 2 }
  expect broken_rule(saved, "host", db => db.seasons.put(each("spring", "fall"), unnamed)) == rule
}

// There are no accounts here, so a name is in use just if it's on a nomination or a ballot.
test "a name isn't changed to match one in use" {
  (who, name) = (each("bo", "newcomer"), each("ANN.", "Ann B", "Zed"))
  var saved = club_at(:voting)
  set_ballot(edit saved, "bo", "bo", "1")
  saved.names.put("ann", "Ann")
  saved.names.put("zed", "Zed")
  expect broken_rule(saved, who, db => db.names.put(who, name))
    == only_if(who == "bo" and name == "ANN.", "a name isn't changed to match one in use")
}

test "only a host runs a season" {
  who = each("ann", "host")
  expect is_allowed(who, :voting, db => set_season(edit db, :closed)) == (who == "host")
  expect is_allowed(who, :closed, db => db.plans.put(("spring", 1), Plan {})) == (who == "host")
}

test "a season only moves forward, a step at a time" (from: Stage, to: Stage) {
  is_a_step = 0 <= Int(to) - Int(from) <= 1
  expect broken_rule(club_at(from), "host", db => set_season(edit db, to))
    == only_if(not is_a_step, "a season only moves forward, a step at a time")

  added = Season { name: "Fall", meetings: 1, stage: to }
  expect is_allowed("host", from, db => db.seasons.put("fall", added)) == (to is :nominating)
}

test "a season and its length are fixed once voting closes" (stage: Stage) {
  is_open = stage is :nominating | :voting
  expect is_allowed("host", stage, db => set_season(edit db, stage, meetings: 1)) == is_open
  expect broken_rule(club_at(stage), "host", call_off)
    == only_if(not is_open, "a season and its length are fixed once voting closes")
}

test "a vote has a book for every meeting" {
  stage = each(Stage.nominating, Stage.voting)
  expect not is_allowed("host", stage, db => set_season(edit db, :voting, meetings: 3))
  expect not is_allowed("host", :voting, db => set_season(edit db, :closed, meetings: 3))
}

test "the books are fixed once voting opens" (stage: Stage) {
  is_open = stage is :nominating
  expect is_allowed("bo", stage, db => db.books.put(("spring", "3"), book("Kim", "bo"))) == is_open
  expect broken_rule(club_at(stage), each("ann", "host"), db => db.books.remove(("spring", "1")))
    == only_if(not is_open, "the books are fixed once voting opens")
}

fn may_put(user_id: Str, id: Str, row: Book) -> Bool {
  is_allowed(user_id, :nominating, db => db.books.put(("spring", id), row))
}

test "a nomination is its reader's own, and keeps its title" {
  pitched = Book { ..book("Emma", "ann"), pitch: "It's funny." }
  expect may_put("ann", "1", pitched) and not may_put("host", "1", pitched)
  expect not may_put("ann", "1", book("Kim", "ann"))
  expect not may_put("bo", "1", book("Emma", "bo"))
  expect not may_put("bo", "3", book("Kim", "ann"))
  expect not may_put("newcomer", "3", book("Kim", "newcomer"))
  expect not is_allowed("bo", :nominating, db => db.books.remove(("spring", "1")))
}

test "a new nomination goes to the end of its own season's line" {
  id = each("0", "15", "3")
  expect may_put("bo", id, book("Kim", "bo")) == (id == "3")
}

test "a season never gains a second copy of a book" {
  expect not may_put("bo", "3", book("EMMA!", "bo"))
  expect may_put("bo", "3", Book { ..book("Emma", "bo"), author: "Austen" })
  expect not is_allowed("bo", :nominating, db => {
    for id in ["3", "4"] { db.books.put(("spring", id), book("Kim", "bo")) }
  })
}

test "a change of author can't make a double, but one that's already saved can be edited" {
  (double, other) = (book("Emma.", "bo"), Book { ..book("Emma", "bo"), author: "Austen" })
  var saved = State {}
  set_season(edit saved, :nominating)
  saved.books.put(("spring", "1"), book("Emma", "ann"))
  saved.books.put(("spring", "2"), double)
  saved.books.put(("spring", "3"), other)

  (pitched, renamed) =
    (Book { ..double, pitch: "Fun.", pages: 474 }, Book { ..other, author: "Anon." })
  expect not is_allowed_from(saved, "bo", db => db.books.put(("spring", "3"), renamed))
  expect is_allowed_from(saved, "bo", db => db.books.put(("spring", "2"), pitched))
  expect is_allowed_from(saved, "host", db => db.books.remove(("spring", "2")))
  expect is_allowed_from(saved, "host", db => set_season(edit db, :voting))
}

test "ballots only change while voting is open" (stage: Stage) {
  who = each("ann", "bo", "host")
  expect broken_rule(club_at(stage), who, db => set_ballot(edit db, who, who, "2"))
    == only_if(stage is not :voting, "ballots only change while voting is open")
}

fn broken_in_vote(user_id: Str, make_edit: fn(edit State)) -> Text? {
  broken_rule(club_at(:voting), user_id, make_edit)
}

test "only its reader fills in a ballot" {
  (who, rule) = (each("bo", "host"), "only its reader fills in a ballot")
  expect broken_in_vote(who, db => set_ballot(edit db, "ann", who, "2")) == rule
  expect broken_in_vote(who, db => set_ballot(edit db, who, "ann", "2")) == rule
  expect not is_allowed(who, :voting, db => db.ballots.remove(("spring", "ann")))
  expect not is_allowed("newcomer", :voting, db => set_ballot(edit db, "newcomer", "newcomer", "2"))
}

// ## Mending

fn mend(edit db: State, seats: List<Int>, dropped: [Int], reason: Reason = "Out of print") {
  revision = (db.mendings.get("spring")?.revision else 0) + 1
  db.mendings.put("spring", Mending {
    seats,
    drops: dropped.map(seat => Drop { seat, reason }),
    revision,
  })
}

// This season has three meetings and six books, and its books were dropped from these seats.
fn mended_club(dropped: [Int], stage: Stage = :closed) -> State {
  var db = club_at(stage)
  set_season(edit db, stage, meetings: 3)
  for id in ["3", "4", "5", "6"] { db.books.put(("spring", id), book("Kim", "ann")) }
  if not dropped.is_empty() { mend(edit db, [0, 1, 2], dropped) }
  db
}

test "only a host mends a program" {
  who = each("ann", "host")
  expect broken_rule(mended_club([]), who, db => mend(edit db, [1, 0, 2], []))
    == only_if(who != "host", "only a host runs a season")
}

test "an extra round stays as it was until it's taken back" {
  (saved, rule) = (mended_club([0, 1]), "an extra round stays as it was until it's taken back")
  expect is_allowed_from(saved, "host", db => mend(edit db, [0, 1, 2], [0]))
  expect is_allowed_from(saved, "host", db => mend(edit db, [0, 1, 2], [0, 1, 0]))
  expect broken_rule(saved, "host", db => mend(edit db, [0, 1, 2], [1])) == rule
  expect broken_rule(saved, "host", db => mend(edit db, [0, 1, 2], [])) == rule
  expect broken_rule(saved, "host", db => mend(edit db, [0, 1, 2], [0, 1], reason: "Dull")) == rule
  expect broken_rule(saved, "host", db => db.mendings.remove("spring")) == rule
}

test "a meeting that's over keeps its book" {
  number = each(1, 2, 3)
  var saved = mended_club([0])
  saved.plans.put(("spring", number), Plan { date: time.Date.parse("1969-12-30") })
  rule = "a meeting that's over keeps its book"
  expect broken_rule(saved, "host", db => mend(edit db, [0, 1, 2], []))
    == only_if(number == 1, rule)
  expect broken_rule(saved, "host", db => mend(edit db, [0, 1, 2], [0, 1]))
    == only_if(number == 2, rule)
  expect broken_rule(saved, "host", db => mend(edit db, [0, 2, 1], [0]))
    == only_if(number != 1, rule)
}

test "a change to a plan or a program raises its revision" {
  (revision, rule) = (each(0, 1, 2), "a change to a plan or a program raises its revision")
  var saved = mended_club([0])
  saved.plans.put(("spring", 1), Plan { revision: 1 })
  (moved, swapped) = (Plan { place: "Bo's", revision }, Mending { seats: [1, 0, 2], revision })
  expect broken_rule(saved, "host", db => db.plans.put(("spring", 1), moved))
    == only_if(revision <= 1, rule)
  expect broken_rule(saved, "host", db => db.mendings.put("spring", swapped))
    == only_if(revision <= 1, rule)
  expect broken_rule(saved, "host", db => db.plans.remove(("spring", 1))) == rule
}

// ## Invariants
// No change gets past the rules to the other two, but the proof of `is_valid` needs them all.

test "a mended program has a closed vote, and a book for every round" (stage: Stage) {
  rule = "a mended program has a closed vote, and a book for every round"
  expect broken_rule(mended_club([], stage: stage), "host", db => mend(edit db, [0, 1, 2], [0]))
    == only_if(stage is :nominating | :voting, rule)
  expect broken_rule(mended_club([]), "host", db => mend(edit db, [0, 1], [])) == rule
  expect broken_rule(mended_club([0, 0, 0]), "host", db => mend(edit db, [0, 1, 2], [0, 0, 0, 0]))
    == rule
}

test "a tick names a book of its own season" {
  book_id = each("2", "3", "9")
  ballot = Private("bo", Ballot { ticks: ["1", book_id] })
  expect broken_in_vote("bo", db => db.ballots.put(("spring", "bo"), ballot))
    == only_if(book_id != "2", "a tick names a book of its own season")
}

test "a season leaves no books or ballots behind" {
  leaves_books = each(true, false)
  broken = broken_in_vote("host", db => {
    db.seasons.remove("spring")
    if leaves_books {
      _ = db.ballots.remove_range(:under("spring"))
    } else {
      _ = db.books.remove_range(:under("spring"))
    }
  })

  expect broken == "a season leaves no books or ballots behind"
}

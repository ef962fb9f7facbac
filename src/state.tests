// These tests break each rule in `State.rules` on purpose. The mutations never do, so nothing else
// would notice if a rule were weakened or removed.

table role_of(user_id: Str) -> Role {
  "host"     => :host
  "newcomer" => :newcomer
  else       => :reader
}

fn book(title: Title, nominator_id: Str) -> Book {
  Book { title, author: "Anon", pages: none, pitch: "", nominator_id }
}

fn set_season(edit db: State, stage: Stage, meetings: MeetingCount = 2) {
  db.seasons.put("spring", Season { name: "Spring", meetings, stage })
}

fn set_ballot(edit db: State, reader_id: Str, owner: Str, book_id: Str) {
  db.ballots.put(("spring", reader_id), Private(owner, Ballot { ticks: [book_id] }))
}

// Returns whether the rules let someone make this edit, in a season that's at this stage. Ann has
// nominated both of its books, and has a ballot.
fn is_allowed(user_id: Str, stage: Stage, make_edit: fn(edit State)) -> Bool {
  var before = State {}
  set_season(edit before, stage)
  before.books.put(("spring", "1"), book("Emma", "ann"))
  before.books.put(("spring", "2"), book("Dune", "ann"))
  set_ballot(edit before, "ann", "ann", "1")
  is_allowed_from(before, user_id, make_edit)
}

fn is_allowed_from(before: State, user_id: Str, make_edit: fn(edit State)) -> Bool {
  var after = copy before
  var tx = saved_state.fake_tx(user_id, Moment.epoch(), role_of(user_id).rank())
  make_edit(edit after)
  saved_state.run_rules(before, after, edit tx)
  tx.broken_rule is none
}

test "only a host can set someone else's name" {
  who = each("ann", "bo", "host")
  expect is_allowed(who, :voting, db => db.names.put("ann", "Ann")) == (who != "bo")
}

test "only a host runs a season" {
  who = each("ann", "host")
  expect is_allowed(who, :voting, db => set_season(edit db, :closed)) == (who == "host")
  expect is_allowed(who, :closed, db => db.plans.put(("spring", 1), Plan {})) == (who == "host")
}

test "a season only moves forward, a step at a time" (from: Stage, to: Stage) {
  expect is_allowed("host", from, db => set_season(edit db, to)) == (0 <= Int(to) - Int(from) <= 1)

  added = Season { name: "Fall", meetings: 1, stage: to }
  expect is_allowed("host", from, db => db.seasons.put("fall", added)) == (to is :nominating)
}

test "a season and its length are fixed once voting closes" (stage: Stage) {
  is_open = stage is :nominating | :voting
  expect is_allowed("host", stage, db => set_season(edit db, stage, meetings: 1)) == is_open
  expect is_allowed("host", stage, db => db.seasons.remove("spring")) == is_open
}

test "a vote has a book for every meeting" {
  stage = each(Stage.nominating, Stage.voting)
  expect not is_allowed("host", stage, db => set_season(edit db, :voting, meetings: 3))
}

test "the books are fixed once voting opens" (stage: Stage) {
  is_open = stage is :nominating
  expect is_allowed("bo", stage, db => db.books.put(("spring", "3"), book("Kim", "bo"))) == is_open
  expect is_allowed(each("ann", "host"), stage, db => db.books.remove(("spring", "1"))) == is_open
}

fn may_put(user_id: Str, id: Str, row: Book) -> Bool {
  is_allowed(user_id, :nominating, db => db.books.put(("spring", id), row))
}

test "a nomination is its reader's own, and keeps its title" {
  pitched = Book { ..book("Emma", "ann"), pitch: "It's funny." }
  expect may_put("ann", "1", pitched) and not may_put("host", "1", pitched)
  expect not may_put("ann", "1", book("Kim", "ann"))
  expect not may_put("bo", "1", book("Emma", "bo"))
  expect not may_put("bo", "3", book("Kim", "ann"))
  expect not may_put("newcomer", "3", book("Kim", "newcomer"))
  expect not is_allowed("bo", :nominating, db => db.books.remove(("spring", "1")))
}

test "a new nomination goes to the end of its own season's line" {
  id = each("0", "15", "3")
  expect may_put("bo", id, book("Kim", "bo")) == (id == "3")

  var saved = State {}
  set_season(edit saved, :nominating)
  saved.books.put(("winter", "9"), book("Emma", "ann"))
  expect is_allowed_from(saved, "bo", db => db.books.put(("spring", id), book("Kim", "bo")))
}

test "a season never gains a second copy of a book" {
  expect not may_put("bo", "3", book("EMMA!", "bo"))
  expect may_put("bo", "3", Book { ..book("Emma", "bo"), author: "Austen" })
  expect not is_allowed("bo", :nominating, db => {
    for id in ["3", "4"] { db.books.put(("spring", id), book("Kim", "bo")) }
  })
}

test "a change of author can't make a double, but one that's already saved can be edited" {
  (double, other) = (book("Emma.", "bo"), Book { ..book("Emma", "bo"), author: "Austen" })
  var saved = State {}
  set_season(edit saved, :nominating)
  saved.books.put(("spring", "1"), book("Emma", "ann"))
  saved.books.put(("spring", "2"), double)
  saved.books.put(("spring", "3"), other)

  (pitched, renamed) =
    (Book { ..double, pitch: "Fun.", pages: 474 }, Book { ..other, author: "Anon." })
  expect not is_allowed_from(saved, "bo", db => db.books.put(("spring", "3"), renamed))
  expect is_allowed_from(saved, "bo", db => db.books.put(("spring", "2"), pitched))
  expect is_allowed_from(saved, "host", db => db.books.remove(("spring", "2")))
  expect is_allowed_from(saved, "host", db => set_season(edit db, :voting))
}

test "ballots only change while voting is open" (stage: Stage) {
  who = each("ann", "bo", "host")
  expect is_allowed(who, stage, db => set_ballot(edit db, who, who, "2")) == (stage is :voting)
}

test "only its reader fills in a ballot" {
  who = each("bo", "host")
  expect not is_allowed(who, :voting, db => set_ballot(edit db, "ann", who, "2"))
  expect not is_allowed(who, :voting, db => set_ballot(edit db, who, "ann", "2"))
  expect not is_allowed(who, :voting, db => db.ballots.remove(("spring", "ann")))
  expect not is_allowed("newcomer", :voting, db => set_ballot(edit db, "newcomer", "newcomer", "2"))
}

// Who may see and do what. Queries and mutations get their rows from these functions, and don't
// test the user themselves.
import calls
import server/backend { Staff, User }
import server/private_rows
import ./roles { Role }
import ./state { Ballot, Book, Season, State }

pub fn is_host(user: User) -> Bool { user.role >= Role.host.rank() }

pub fn check_reader(user: User) {
  if user.role < Role.reader.rank() {
    fail calls.forbidden("A host hasn't let you into the club yet.").with_code("waiting")
  }
}

// ## Seasons

// Every season with its id, newest first.
pub fn seasons(db: State, user: User) -> List<(Text, Season)> {
  check_reader(user)
  db.seasons.all().reversed().to_list()
}

pub fn season(db: State, user: User, id: Str) -> Season {
  check_reader(user)
  db.seasons.get(id) else fail calls.not_found("That season doesn't exist, or has been deleted.")
}

pub fn season_to_host(db: State, host: Staff, id: Str) -> Season {
  season(db, User.of_staff(host), id)
}

pub fn may_see_program(user: User, saved: Season) -> Bool {
  saved.stage is :published or (saved.stage is :closed and is_host(user))
}

// ## Books

// A season's books with their ids, in the order of nomination.
pub fn books(db: State, user: User, season_id: Str) -> List<(Text, Book)> {
  claim if succeeds { result.map(row => row.0) == db.book_ids(season_id) }
  claim if succeeds {
    every (id, saved) in result { db.books.row((season_id, id)) == saved }
  }

  _ = season(db, user, season_id)
  state.ids_in(db.books, season_id).map(id => (id, db.books.get((season_id, id)) else never))
}

pub type BookAction = update | withdraw

// Returns why the user may not do this, or none if they may. The list of books asks too, so that
// the page offers only what would be allowed.
pub fn book_refusal(user: User, saved: Book, action: BookAction) -> Str? {
  book_rules(action, is_nominator: saved.nominator_id == user.id, is_host: is_host(user))
}

table book_rules(action: BookAction, is_nominator: Bool, is_host: Bool) -> Str? {
  _         | true  | _     => none
  :update   | false | _     => "Only the reader who nominated a book can edit it."
  :withdraw | false | true  => none
  :withdraw | false | false => "Only a host can withdraw someone else's nomination."
}

pub fn book(db: State, user: User, season_id: Str, id: Str, action: BookAction) -> Book {
  check_reader(user)
  saved = db.books.get((season_id, id)) else fail calls.not_found("That book has been withdrawn.")
  if book_refusal(user, saved, action) is some(reason) { fail calls.forbidden(reason) }
  saved
}

// ## Ballots

// This is the only way to look inside a ballot. It returns none if the user may not.
pub fn read_ballot(db: State, user: User, season_id: Str, reader_id: Str) -> Ballot? {
  // Only the club's readers see a ballot, and only its owner does until voting has closed.
  claim if result is not none {
    user.role >= Role.reader.rank()
      and (db.ballots.row((season_id, reader_id))?.owner == user.id
        or db.seasons.row(season_id)?.stage is some(:closed | :published))
  }

  stored = try db.ballots.get((season_id, reader_id))
  stage = try db.stage_of(season_id)
  if user.role < Role.reader.rank() { return none }
  if stored.owner != user.id and not stage.is_voting_over() { return none }
  stored.read(private_rows.read_as(stored.owner))
}

pub fn own_ballot(db: State, user: User, season_id: Str) -> Ballot? {
  check_reader(user)
  read_ballot(db, user, season_id, user.id)
}

// The ids of those who have a ballot. Every reader may know this much at any time.
pub fn voters(db: State, user: User, season_id: Str) -> List<Text> {
  _ = season(db, user, season_id)
  state.ids_in(db.ballots, season_id)
}

// Who may see and do what. Queries and mutations get their rows from these functions, and don't
// test the user themselves.
import calls
import server/backend { Staff, User }
import ./roles { Role }
import ./state { Book, Season, State }

pub fn is_host(user: User) -> Bool { user.role >= Role.host.rank() }

pub fn check_reader(user: User) {
  if user.role < Role.reader.rank() {
    fail calls.forbidden("A host hasn't let you into the club yet.").with_code("waiting")
  }
}

// ## Seasons

// Every season with its id, newest first.
pub fn seasons(db: State, user: User) -> List<(Text, Season)> {
  check_reader(user)
  db.seasons.all().reversed().to_list()
}

pub fn season(db: State, user: User, id: Str) -> Season {
  check_reader(user)
  db.seasons.get(id) else fail calls.not_found("That season doesn't exist, or has been deleted.")
}

pub fn season_to_host(db: State, host: Staff, id: Str) -> Season {
  season(db, User.of_staff(host), id)
}

// ## Books

// A season's books with their ids, in the order of nomination.
pub fn books(db: State, user: User, season_id: Str) -> List<(Text, Book)> {
  _ = season(db, user, season_id)
  db.books.all().under(season_id).map(row => (row.key().1, row.value()))
}

pub type BookAction = update | withdraw

// Returns why the user may not do this, or none if they may. The list of books asks too, so that
// the page offers only what would be allowed.
pub fn book_refusal(user: User, saved: Book, action: BookAction) -> Str? {
  book_rules(action, is_nominator: saved.nominator_id == user.id, is_host: is_host(user))
}

table book_rules(action: BookAction, is_nominator: Bool, is_host: Bool) -> Str? {
  _         | true  | _     => none
  :update   | false | _     => "Only the reader who nominated a book can edit it."
  :withdraw | false | true  => none
  :withdraw | false | false => "Only a host can withdraw someone else's nomination."
}

pub fn book(db: State, user: User, season_id: Str, id: Str, action: BookAction) -> Book {
  check_reader(user)
  saved = db.books.get((season_id, id)) else fail calls.not_found("That book has been withdrawn.")
  if book_refusal(user, saved, action) is some(reason) { fail calls.forbidden(reason) }
  saved
}

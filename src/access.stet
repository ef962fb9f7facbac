// Who may see and do what. Queries and mutations get their rows from these functions, and don't
// test the user themselves.
import calls
import server/backend { Staff, User }
import ./roles { Role }
import ./state { Season, State }

pub fn is_host(user: User) -> Bool { user.role >= Role.host.rank() }

pub fn check_reader(user: User) {
  if user.role < Role.reader.rank() {
    fail calls.forbidden("A host hasn't let you into the club yet.").with_code("waiting")
  }
}

// ## Seasons

// Every season with its id, newest first.
pub fn seasons(db: State, user: User) -> List<(Text, Season)> {
  check_reader(user)
  db.seasons.all().reversed().to_list()
}

pub fn season(db: State, user: User, id: Str) -> Season {
  check_reader(user)
  db.seasons.get(id) else fail calls.not_found("That season doesn't exist, or has been deleted.")
}

pub fn season_to_host(db: State, host: Staff, id: Str) -> Season {
  season(db, User.of_staff(host), id)
}

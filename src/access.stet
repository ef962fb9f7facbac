// Who may see and do what. Queries and mutations get their rows from these functions, and don't
// test the user themselves.
import server/backend { User }
import ./state { Season, State }

// Every season with its id, newest first.
pub fn seasons(db: State, _user: User) -> List<(Text, Season)> {
  db.seasons.all().reversed().to_list()
}

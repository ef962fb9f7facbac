// The club's seasons.
import server/backend { User }
import ../share/season { Stage }
import ./access
import ./state { State }

pub data ListedSeason { key id: Text, name: Text, meetings: Int, stage: Stage }

// Gives the newest first.
export query list(user: User, db: State) -> List<ListedSeason> {
  access.seasons(db, user).map(((id, season)) => ListedSeason {
    id,
    name: season.name,
    meetings: season.meetings,
    stage: season.stage,
  })
}

// The club's seasons, as every reader sees them. hosting.stet changes them.
import server/backend { User }
import ../share/season { MeetingCount, Stage }
import ./access
import ./state { State }
import ./texts { SeasonName }

pub data Details { name: SeasonName, meetings: MeetingCount }

// A host passes this back to move a season on, so they can't fix a length that they haven't seen.
pub data Season { key id: Text, details: Details, stage: Stage }

pub fn Season.new(id: Str, saved: state.Season) -> Season {
  Season { id, details: Details { name: saved.name, meetings: saved.meetings }, stage: saved.stage }
}

pub data Overview { season: Season, book_count: Int, ballot_count: Int }

fn overview(db: State, id: Str, saved: state.Season) -> Overview {
  Overview {
    season: Season(id, saved),
    book_count: db.books.count_under(id),
    ballot_count: db.ballots.count_under(id),
  }
}

// Gives the newest first.
export query list(user: User, db: State) -> List<Overview> {
  access.seasons(db, user).map(((id, saved)) => overview(db, id, saved))
}

export query one(user: User, db: State, id: Text) -> Overview {
  overview(db, id, access.season(db, user, id))
}

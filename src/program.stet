// A season's program: the book for each meeting, and how many of them pleased each reader.
import server/backend { User }
import ../share/tally
import ./access
import ./books { Book }
import ./plans { Plan }
import ./results { OpenBallot }
import ./state { State }

// `fans` is how many readers ticked the book.
pub data Meeting { key number: Int, book: Book, fans: Int, plan: Plan }

// `pleased` is how many of the picks this reader ticked, and `got` says which, for each meeting.
pub data Share { ballot: OpenBallot, pleased: Int, got: List<Bool> }

pub data Program {
  key season_id: Text,
  is_published: Bool,
  meetings: List<Meeting>,
  shares: List<Share>,
}

// This is none until the user may see it.
export query one(user: User, db: State, season_id: Text) -> Program? {
  season = access.season(db, user, season_id)
  if not access.may_see_program(user, season) { return none }

  outcome = try results.outcome(user, db, season_id)
  nominations = books.list(user, db, season_id)
  var meetings = List<Meeting>()
  for round, winner in outcome.winners {
    meetings.push(Meeting {
      number: round + 1,
      book: nominations[winner].book,
      fans: outcome.ballots.count(ballot => ballot.ticks.has(winner)),
      plan: plans.for_meeting(db, season_id, round + 1),
    })
  }

  Program {
    season_id,
    is_published: season.stage is :published,
    meetings,
    shares: outcome.ballots.map(ballot => Share(ballot, outcome.winners)),
  }
}

fn Share.new(ballot: OpenBallot, winners: [Int]) -> Share {
  Share {
    ballot,
    pleased: tally.pleased_by(ballot.ticks, winners),
    got: winners.map(winner => ballot.ticks.has(winner)),
  }
}

// `pleased_me` is none if the user didn't vote.
pub data Shelf { season_id: Text, meetings: List<Meeting>, pleased_me: Int? }

// What the first screen shows of each published season.
export query shelves(user: User, db: State) -> List<Shelf> {
  var found = List<Shelf>()
  for (season_id, season) in access.seasons(db, user) {
    if season.stage is not :published { continue }
    program = one(user, db, season_id) else panic("every reader may see a published season")
    pleased_me = program.shares.first_where(share => share.ballot.is_mine)?.pleased
    found.push(Shelf { season_id, meetings: program.meetings, pleased_me })
  }

  found
}

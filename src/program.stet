// A season's program: the book for each meeting, and how many of them pleased each reader.
import server/backend { User }
import ../share/tally
import ./access
import ./books { Book, Nomination }
import ./plans { Plan, SavedPlans }
import ./results { OpenBallot, Outcome }
import ./roles { Role }
import ./state { State }

// `fans` is how many readers ticked the book.
pub data Meeting { key number: Int, book: Book, fans: Int, plan: Plan }

// `pleased` is how many of the picks this reader ticked, and `got` says which, for each meeting.
pub data Share { ballot: OpenBallot, pleased: Int, got: List<Bool> }

pub data Program {
  key season_id: Text,
  is_published: Bool,
  meetings: List<Meeting>,
  shares: List<Share>,
}

// How many of these meetings have a book that's ticked on the reader's saved ballot.
spec fn picks_ticked(meetings: [Meeting], db: State, season_id: Text, reader_id: Text) -> Int {
  meetings.count(meeting => db.has_ticked(season_id, reader_id, meeting.book.id))
}

export query one(user: User, db: State, season_id: Text) -> Program? {
  // Hosts get it once voting has closed, and the other readers once it's published.
  spec stage = db.seasons.row(season_id)?.stage
  claim succeeds == (user.role >= Role.reader.rank() and stage is not none)
  claim if succeeds {
    (result is not none)
      == (stage is some(:published) or (stage is some(:closed) and user.role >= Role.host.rank()))
  }

  // The meetings take the count's winners, in order.
  claim if succeeds and result is some(program) {
    results.outcome(user, db, season_id) is some(counted)
      and program.meetings.size == counted.winners.size
      and every round in 0..counted.winners.size {
        program.meetings[round].number == round + 1
          and program.meetings[round].book.is_at(counted.winners[round], db, season_id)
      }
  }

  // Everyone who voted is listed once, with the number of the program's books that they ticked.
  claim if succeeds and result is some(program) {
    is_permutation(program.shares.map(share => share.ballot.reader_id), db.voter_ids(season_id))
  }

  claim if succeeds and result is some(program) {
    every share in program.shares {
      share.pleased == picks_ticked(program.meetings, db, season_id, share.ballot.reader_id)
        and share.ballot.name == (db.names.row(share.ballot.reader_id) else "")
        and share.ballot.is_mine == (share.ballot.reader_id == user.id)
    }
  }

  season = access.season(db, user, season_id)
  if not access.may_see_program(user, season) { return none }

  outcome = try results.outcome(user, db, season_id)
  meetings = meetings_of(outcome, books.list(user, db, season_id), db.plans, season_id)
  prove every ballot in outcome.ballots {
    tally.pleased_by(ballot.ticks, outcome.winners)
      == picks_ticked(meetings, db, season_id, ballot.reader_id)
  } by {
    counts_agree(ballot, outcome.winners, meetings, db, season_id)
  }

  Program {
    season_id,
    is_published: season.stage is :published,
    meetings,
    shares: outcome.ballots.map(ballot => Share(ballot, outcome.winners)),
  }
}

// This isn't given the State, so the proofs in privacy.stet needn't look inside it.
fn meetings_of(
  outcome: Outcome,
  nominations: [Nomination],
  saved_plans: SavedPlans,
  season_id: Str,
) -> List<Meeting> {
  claim result.size == outcome.winners.size
  claim every round in 0..result.size {
    result[round].number == round + 1
      and nominations.get(outcome.winners[round])?.book == result[round].book
  }

  var meetings = List<Meeting>()
  for round, winner in outcome.winners {
    meetings.push(Meeting {
      number: round + 1,
      book: nominations[winner].book,
      fans: outcome.ballots.count(ballot => ballot.ticks.has(winner)),
      plan: plans.for_meeting(saved_plans, season_id, round + 1),
    })
  }

  meetings
}

// Counting a reader's picks by their places gives the same as counting them by their ids.
proof fn counts_agree(
  ballot: OpenBallot,
  winners: [Int],
  meetings: [Meeting],
  db: State,
  season_id: Text,
) {
  require meetings.size == winners.size
  require every round in 0..winners.size {
    ballot.ticks.has(winners[round])
      == db.has_ticked(season_id, ballot.reader_id, meetings[round].book.id)
  }

  claim tally.pleased_by(ballot.ticks, winners)
    == picks_ticked(meetings, db, season_id, ballot.reader_id)
}

fn Share.new(ballot: OpenBallot, winners: [Int]) -> Share {
  Share {
    ballot,
    pleased: tally.pleased_by(ballot.ticks, winners),
    got: winners.map(winner => ballot.ticks.has(winner)),
  }
}

// `pleased_me` is none if the user didn't vote.
pub data Shelf { season_id: Text, meetings: List<Meeting>, pleased_me: Int? }

// What the first screen shows of each published season.
export query shelves(user: User, db: State) -> List<Shelf> {
  claim if succeeds {
    every shelf in result {
      db.seasons.row(shelf.season_id)?.stage is some(:published)
        and (shelf.pleased_me is none
          or shelf.pleased_me == picks_ticked(shelf.meetings, db, shelf.season_id, user.id))
    }
  }

  access.seasons(db, user)
    .filter(((_, season)) => season.stage is :published)
    .map(((season_id, _)) => Shelf(user, db, season_id))
}

// `one` never refuses a reader a published season. Saying so here lets a proof follow the `map`.
fn Shelf.new(user: User, db: State, season_id: Str) -> Shelf {
  program = (one(user, db, season_id) catch _ { none })
    else panic("every reader may see a published season")
  pleased_me = program.shares.first_where(share => share.ballot.is_mine)?.pleased
  Shelf { season_id, meetings: program.meetings, pleased_me }
}

// A season's program: the book for each meeting, and how many of them pleased each reader.
import server/backend { User }
import ../share/tally
import ./access
import ./books { Book, Nomination }
import ./plans { Plan, SavedPlans }
import ./results { OpenBallot, Outcome }
import ./roles { Role }
import ./state { State }

// The book that another came in for. Only the latest replacement can be taken back.
pub data Replaced { book: Book, reason: Text, is_latest: Bool }

// `fans` is how many readers ticked the book. `calendar_id` is the id of the meeting's first book,
// which is what downloads have always known it by. `sequence` is its calendar entry's number.
pub data Meeting {
  key number: Int,
  calendar_id: Text,
  sequence: Int,
  book: Book,
  replaced: Replaced?,
  fans: Int,
  plan: Plan,
}

// A host passes this back to mend a program, so they can't change one that they haven't seen.
pub data Version { key season_id: Text, revision: Int }

// `pleased` is how many of the picks this reader ticked, and `got` says which, for each meeting.
pub data Share { ballot: OpenBallot, pleased: Int, got: List<Bool> }

pub data Program {
  key season_id: Text,
  revision: Int,
  is_published: Bool,
  meetings: List<Meeting>,
  shares: List<Share>,
}

// How many of these meetings have a book that's ticked on the reader's saved ballot.
spec fn picks_ticked(meetings: [Meeting], db: State, season_id: Text, reader_id: Text) -> Int {
  meetings.count(meeting => db.has_ticked(season_id, reader_id, meeting.book.id))
}

export query one(user: User, db: State, season_id: Text) -> Program? {
  // Hosts get it once voting has closed, and the other readers once it's published.
  spec stage = db.seasons.row(season_id)?.stage
  claim succeeds == (user.role >= Role.reader.rank() and stage is not none)
  claim if succeeds {
    (result is not none)
      == (stage is some(:published) or (stage is some(:closed) and user.role >= Role.host.rank()))
  }

  // Each meeting has the book that's now in its seat. Until a swap, the seats are in order.
  claim if succeeds and result is some(program) {
    results.outcome(user, db, season_id) is some(counted)
      and program.meetings.size == counted.winners.size
      and every i in 0..counted.winners.size {
        seat = if db.mendings.row(season_id) is some(mending) { mending.seats[i] } else { i }
        program.meetings[i].number == i + 1
          and program.meetings[i].book.is_at(counted.picks()[seat], db, season_id)
      }
  }

  // No book has two meetings, and none that's dropped has one.
  claim if succeeds and result is some(program) {
    program.meetings.all_distinct(meeting => meeting.book.id)
  }

  claim if succeeds
      and result is some(program)
      and results.outcome(user, db, season_id) is some(counted) {
    every meeting in program.meetings {
      every round in counted.extras { not meeting.book.is_at(round.dropped, db, season_id) }
    }
  }

  // No mending changes what a calendar knows a meeting by.
  claim if succeeds
      and result is some(program)
      and results.outcome(user, db, season_id) is some(counted) {
    every i in 0..counted.winners.size {
      db.book_ids(season_id).get(counted.winners[i]) == program.meetings[i].calendar_id
    }
  }

  // An entry's number counts every change to the program and to its plan, by State.rules.
  claim if succeeds and result is some(program) {
    every meeting in program.meetings {
      meeting.sequence
        == (db.mendings.row(season_id)?.revision else 0)
          + (db.plans.row((season_id, meeting.number))?.revision else 0)
    }
  }

  // Everyone who voted is listed once, with the number of the program's books that they ticked.
  claim if succeeds and result is some(program) {
    is_permutation(program.shares.map(share => share.ballot.reader_id), db.voter_ids(season_id))
  }

  claim if succeeds and result is some(program) {
    every share in program.shares {
      share.pleased == picks_ticked(program.meetings, db, season_id, share.ballot.reader_id)
        and share.ballot.name == (db.names.row(share.ballot.reader_id) else "")
        and share.ballot.is_mine == (share.ballot.reader_id == user.id)
    }
  }

  season = access.season(db, user, season_id)
  if not access.may_see_program(user, season) { return none }

  outcome = try results.outcome(user, db, season_id)
  mending = db.mending_of(season_id, season.meetings)
  lineup = in_order(outcome, mending.seats)
  meetings = meetings_of(
    lineup,
    mending.revision,
    outcome,
    books.list(user, db, season_id),
    db.plans,
    season_id,
  )
  prove every ballot in outcome.ballots {
    tally.pleased_by(ballot.ticks, lineup)
      == picks_ticked(meetings, db, season_id, ballot.reader_id)
  } by {
    counts_agree(ballot, lineup, meetings, db, season_id)
  }

  Program {
    season_id,
    revision: mending.revision,
    is_published: season.stage is :published,
    meetings,
    shares: outcome.ballots.map(ballot => Share(ballot, lineup)),
  }
}

// Each meeting's book, given each meeting's seat.
fn in_order(outcome: Outcome, seats: [Int]) -> List<Int> {
  picks = outcome.picks()
  if seats.size != picks.size { panic("a program has a seat for every meeting") }
  seats.map(seat => picks[seat])
}

// This isn't given the State, so the proofs in privacy.stet needn't look inside it.
fn meetings_of(
  lineup: [Int],
  revision: Int,
  outcome: Outcome,
  nominations: [Nomination],
  saved_plans: SavedPlans,
  season_id: Str,
) -> List<Meeting> {
  claim result.size == lineup.size
  claim every i in 0..result.size {
    result[i].number == i + 1
      and nominations.get(lineup[i])?.book == result[i].book
      and nominations.get(outcome.winners[i])?.book.id == result[i].calendar_id
      and result[i].sequence == revision + (saved_plans.row((season_id, i + 1))?.revision else 0)
  }

  var meetings = List<Meeting>()
  for i, pick in lineup {
    meetings.push(Meeting {
      number: i + 1,
      calendar_id: nominations[outcome.winners[i]].book.id,
      sequence: revision + plans.revision_of(saved_plans, season_id, i + 1),
      book: nominations[pick].book,
      replaced: replaced_by(pick, outcome, nominations),
      fans: outcome.ballots.count(ballot => ballot.ticks.has(pick)),
      plan: plans.for_meeting(saved_plans, season_id, i + 1),
    })
  }

  meetings
}

fn replaced_by(pick: Int, outcome: Outcome, nominations: [Nomination]) -> Replaced? {
  round = try outcome.extras.find_where(it => it.winner == pick)
  Replaced {
    book: nominations[outcome.extras[round].dropped].book,
    reason: outcome.reasons[round],
    is_latest: round == outcome.extras.size - 1,
  }
}

// Counting a reader's picks by their places gives the same as counting them by their ids.
proof fn counts_agree(
  ballot: OpenBallot,
  lineup: [Int],
  meetings: [Meeting],
  db: State,
  season_id: Text,
) {
  require meetings.size == lineup.size
  require every i in 0..lineup.size {
    ballot.ticks.has(lineup[i]) == db.has_ticked(season_id, ballot.reader_id, meetings[i].book.id)
  }

  claim tally.pleased_by(ballot.ticks, lineup)
    == picks_ticked(meetings, db, season_id, ballot.reader_id)
}

fn Share.new(ballot: OpenBallot, lineup: [Int]) -> Share {
  Share {
    ballot,
    pleased: tally.pleased_by(ballot.ticks, lineup),
    got: lineup.map(pick => ballot.ticks.has(pick)),
  }
}

// A published season, as the first screen shows it: its books, standing in a line. `pleased_me` is
// none if the user didn't vote.
pub data Shelf { season_id: Text, meetings: List<Meeting>, pleased_me: Int? }

// Gives the newest first.
export query shelves(user: User, db: State) -> List<Shelf> {
  claim if succeeds {
    every shelf in result {
      db.seasons.row(shelf.season_id)?.stage is some(:published)
        and (shelf.pleased_me is none
          or shelf.pleased_me == picks_ticked(shelf.meetings, db, shelf.season_id, user.id))
    }
  }

  access.seasons(db, user)
    .filter(((_, season)) => season.stage is :published)
    .map(((season_id, _)) => Shelf(user, db, season_id))
}

// `one` never refuses a reader a published season. Saying so here lets a proof follow the `map`.
fn Shelf.new(user: User, db: State, season_id: Str) -> Shelf {
  program = (one(user, db, season_id) catch _ { none })
    else panic("every reader may see a published season")
  pleased_me = program.shares.first_where(share => share.ballot.is_mine)?.pleased
  Shelf { season_id, meetings: program.meetings, pleased_me }
}

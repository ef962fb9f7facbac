// How a season's books have fared in the club's other seasons. It's worked out from those seasons
// each time, and never saved.
import server/backend { User }
import ./access
import ./results { Outcome }
import ./state { State }

// `meeting` is its number, or none if the user may not see that season's program yet.
pub type Verdict = picked(meeting: Int?) | dropped(reason: Text) | passed_over

// `fans` of the season's `voters` ticked the book.
pub data Showing { verdict: Verdict, fans: Int, voters: Int }

pub type Fate = being_voted_on | counted(Showing)

// `fates` has each book that it shares with the season that was asked about, by its id in that one.
pub data OtherSeason { key id: Text, name: Text, fates: Map<Text, Fate> }

// What `Book.identity` gives.
type Identity = (Text, Text)

// Gives the other seasons whose voting has opened, newest first.
export query list(user: User, db: State, season_id: Text) -> List<OtherSeason> {
  // Only the nominations and the ballot show a history.
  if access.season(db, user, season_id).stage.is_voting_over() { return [] }

  ours = access.books(db, user, season_id).map(((id, book)) => (id, book.identity()))
  access.seasons(db, user)
    .filter(((id, season)) => id != season_id and season.stage is not :nominating)
    .map(((id, _)) => OtherSeason(user, db, id, ours))
}

fn OtherSeason.new(user: User, db: State, id: Str, ours: [(Text, Identity)]) -> OtherSeason {
  season = access.season(db, user, id)
  theirs = access.books(db, user, id).map(row => row.1.identity())

  // The count is the slow part, so it's left out if there's no book to ask it about.
  if not ours.any(book => theirs.has(book.1)) {
    return OtherSeason { id, name: season.name, fates: Map() }
  }

  seats: List<Int>? = if access.may_see_program(user, season) {
    db.mending_of(id, season.meetings).seats
  } else {
    none
  }

  fates = fates_of(ours, theirs, results.outcome(user, db, id), seats)
  OtherSeason { id, name: season.name, fates }
}

// This isn't given the State, so the proofs in privacy.stet needn't look inside it.
fn fates_of(
  ours: [(Text, Identity)],
  theirs: [Identity],
  outcome: Outcome?,
  seats: List<Int>?,
) -> Map<Text, Fate> {
  var fates = Map<Text, Fate>()
  for (book_id, identity) in ours {
    if fate_of(identity, theirs, outcome, seats) is some(fate) { fates[book_id] = fate }
  }

  fates
}

fn fate_of(identity: Identity, theirs: [Identity], outcome: Outcome?, seats: List<Int>?) -> Fate? {
  if not theirs.has(identity) { return none }
  counted = outcome else return :being_voted_on

  // A season from an earlier version may have the book twice.
  var best: Showing? = none
  for place, other in theirs {
    if other != identity { continue }
    showing = Showing(place, counted, seats)
    if best is not some(earlier) or showing.merit() > earlier.merit() { best = showing }
  }

  :counted(try best)
}

// `place` is the book's in its own season's line, from 0.
fn Showing.new(place: Int, outcome: Outcome, seats: List<Int>?) -> Showing {
  verdict: Verdict = if outcome.picks().find(place) is some(seat) {
    :picked(seats.map(it => 1 + (it.find(seat) else panic("every seat has a meeting"))))
  } else if outcome.extras.find_where(it => it.dropped == place) is some(round) {
    :dropped(outcome.reasons[round])
  } else {
    :passed_over
  }

  fans = outcome.ballots.count(ballot => ballot.ticks.has(place))
  Showing { verdict, fans, voters: outcome.ballots.size }
}

// This ignores the meeting, or the choice between two copies could give a swap away.
fn Showing.merit(self) -> (Bool, Bool, Int) {
  (@verdict is :picked(_), @verdict is :dropped(_), @fans)
}

// What a vote came to, once it has closed.
import unicode
import server/backend { User }
import ../share/tally
import ./access
import ./account
import ./state { State }

// Here a book is known by its place in `books.list`, from 0, as it is in the tally.
pub data OpenBallot { key reader_id: Text, name: Text, is_mine: Bool, ticks: Set<Int> }

// The winners are in the order that they were chosen, and the ballots are in that of their names.
pub data Outcome { winners: List<Int>, ballots: List<OpenBallot> }

// This is none until voting has closed.
export query outcome(user: User, db: State, season_id: Text) -> Outcome? {
  season = access.season(db, user, season_id)
  if not season.stage.is_voting_over() { return none }

  var places = Map<Text, Int>()
  for place, (book_id, _) in access.books(db, user, season_id) { places[book_id] = place }

  ballots = access.voters(db, user, season_id)
    .map(reader_id => open_ballot(db, user, season_id, reader_id, places))
    .sorted_by(ballot => unicode.name_key(ballot.name))
  winners = tally.choose(season.meetings, places.size, ballots.map(ballot => ballot.ticks))
  Outcome { winners, ballots }
}

fn open_ballot(
  db: State,
  user: User,
  season_id: Str,
  reader_id: Str,
  places: Map<Text, Int>,
) -> OpenBallot {
  ballot = access.read_ballot(db, user, season_id, reader_id) else panic("voting has closed")
  ticks = ballot.ticks.map(id => places.get(id) else panic("a ticked book can't be withdrawn"))
  OpenBallot {
    reader_id,
    name: account.name_of(db, reader_id),
    is_mine: reader_id == user.id,
    ticks: Set.of(ticks),
  }
}

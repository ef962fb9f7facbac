// What a vote came to, once it has closed.
import unicode
import server/backend { User }
import ../share/tally
import ./access
import ./account
import ./roles { Role }
import ./state { State }

// Here a book is known by its place in `books.list`, from 0, as it is in the tally.
pub data OpenBallot { key reader_id: Text, name: Text, is_mine: Bool, ticks: Set<Int> }

// The winners are in the order that they were chosen, and the ballots are in that of their names.
pub data Outcome { winners: List<Int>, ballots: List<OpenBallot> }

// Whether `ballot` has just the books that its reader ticked, under that reader's name.
spec fn is_as_saved(ballot: OpenBallot, db: State, season_id: Text, book_ids: [Text]) -> Bool {
  ballot.name == (db.names.row(ballot.reader_id) else "") and every place: Int {
    ballot.ticks.has(place)
      == (0 <= place < book_ids.size
        and db.has_ticked(season_id, ballot.reader_id, book_ids[place]))
  }
}

export query outcome(user: User, db: State, season_id: Text) -> Outcome? {
  // Every reader gets it, from the moment that voting closes.
  claim succeeds == (user.role >= Role.reader.rank() and db.seasons.row(season_id) is not none)
  claim if succeeds {
    (result is not none) == (db.seasons.row(season_id)?.stage is some(:closed | :published))
  }

  // It has each saved ballot once, and no other.
  claim if succeeds and result is some(found) {
    is_permutation(found.ballots.map(ballot => ballot.reader_id), db.voter_ids(season_id))
  }

  claim if succeeds and result is some(found) {
    every ballot in found.ballots {
      is_as_saved(ballot, db, season_id, db.book_ids(season_id))
        and ballot.is_mine == (ballot.reader_id == user.id)
    }
  }

  // The count is given those ballots, all of the season's books, and its number of meetings.
  claim if succeeds and result is some(found) and db.seasons.row(season_id) is some(saved) {
    found.winners == tally.choose(
      saved.meetings,
      db.book_ids(season_id).size,
      found.ballots.map(ballot => ballot.ticks),
    )
  }

  season = access.season(db, user, season_id)
  if not season.stage.is_voting_over() { return none }

  book_ids = access.books(db, user, season_id).map(row => row.0)
  places = places_of(book_ids)
  ballots = access.voters(db, user, season_id)
    .map(reader_id => open_ballot(db, user, season_id, reader_id, places))
    .sorted_by(ballot => unicode.name_key(ballot.name))
  winners = tally.choose(season.meetings, book_ids.size, ballots.map(ballot => ballot.ticks))
  Outcome { winners, ballots }
}

spec fn are_places_of(places: Map<Text, Int>, ids: [Text]) -> Bool {
  (every place in 0..ids.size { places.get(ids[place]) == place })
    and every id, place in places { ids.get(place) == id }
}

fn places_of(ids: [Text]) -> Map<Text, Int> {
  proved require ids.all_distinct(id => id)
  claim are_places_of(result, ids)

  var places = Map<Text, Int>()
  for place, id in ids { places[id] = place }
  places
}

spec fn is_ready_to_open(
  db: State,
  user: User,
  season_id: Text,
  reader_id: Text,
  places: Map<Text, Int>,
) -> Bool {
  user.role >= Role.reader.rank()
    and db.seasons.row(season_id)?.stage is some(:closed | :published)
    and db.ballots.row((season_id, reader_id)) is not none
    and are_places_of(places, db.book_ids(season_id))
}

fn open_ballot(
  db: State,
  user: User,
  season_id: Str,
  reader_id: Str,
  places: Map<Text, Int>,
) -> OpenBallot {
  proved require is_ready_to_open(db, user, season_id, reader_id, places)
  claim result.reader_id == reader_id and result.is_mine == (reader_id == user.id)
  claim is_as_saved(result, db, season_id, db.book_ids(season_id))

  ballot = access.read_ballot(db, user, season_id, reader_id) else panic("voting has closed")
  ticks = ballot.ticks.map(id => places.get(id) else panic("a ticked book can't be withdrawn"))
  OpenBallot {
    reader_id,
    name: account.name_of(db, reader_id),
    is_mine: reader_id == user.id,
    ticks: Set.of(ticks),
  }
}

// No saved ballot can make a closed season unreadable. Nothing calls this, but it's proved.
pub fn every_ballot_opens(
  db: State,
  user: User,
  season_id: Text,
  reader_id: Text,
  places: Map<Text, Int>,
) {
  proved require db.is_valid() and is_ready_to_open(db, user, season_id, reader_id, places)
  claim never panics

  _ = open_ballot(db, user, season_id, reader_id, places)
}

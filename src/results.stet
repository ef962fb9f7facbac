// What a vote came to, once it has closed.
import unicode
import server/backend { User }
import ../share/extra_rounds { ExtraRound }
import ../share/season { MeetingCount }
import ../share/tally
import ./access
import ./account
import ./roles { Role }
import ./state { Drop, State }

// Here a book is known by its place in `books.list`, from 0, as it is in the tally.
pub data OpenBallot { key reader_id: Text, name: Text, is_mine: Bool, ticks: Set<Int> }

// The winners are the original rounds', in the order that they were chosen, and the ballots are in
// that of their names. `reasons` says why each extra round's book was dropped.
pub data Outcome {
  winners: List<Int>,
  ballots: List<OpenBallot>,
  extras: List<ExtraRound>,
  reasons: List<Text>,
}

// The books that are on the program now, by seat.
pub fn Outcome.picks(self) -> List<Int> { extra_rounds.picks_after(@winners, @extras) }

// Whether `ballot` has just the books that its reader ticked, under that reader's name.
spec fn is_as_saved(ballot: OpenBallot, db: State, season_id: Text, book_ids: [Text]) -> Bool {
  ballot.name == (db.names.row(ballot.reader_id) else "") and every place: Int {
    ballot.ticks.has(place)
      == (0 <= place < book_ids.size
        and db.has_ticked(season_id, ballot.reader_id, book_ids[place]))
  }
}

spec fn has_rounds_for(found: Outcome, drops: [Drop], book_count: Int) -> Bool {
  ticks = found.ballots.map(ballot => ballot.ticks)
  found.extras.size == drops.size
    and found.reasons.size == drops.size
    and extra_rounds.are_sound(found.picks(), found.winners, found.extras)
    and every i in 0..drops.size {
      found.reasons[i] == drops[i].reason
        and found.extras[i].seat == drops[i].seat
        and found.extras[i].follows(found.winners, found.extras[..i], book_count, ticks)
    }
}

export query outcome(user: User, db: State, season_id: Text) -> Outcome? {
  // Every reader gets it, from the moment that voting closes.
  claim succeeds == (user.role >= Role.reader.rank() and db.seasons.row(season_id) is not none)
  claim if succeeds {
    (result is not none) == (db.seasons.row(season_id)?.stage is some(:closed | :published))
  }

  // It has each saved ballot once, and no other.
  claim if succeeds and result is some(found) {
    is_permutation(found.ballots.map(ballot => ballot.reader_id), db.voter_ids(season_id))
  }

  claim if succeeds and result is some(found) {
    every ballot in found.ballots {
      is_as_saved(ballot, db, season_id, db.book_ids(season_id))
        and ballot.is_mine == (ballot.reader_id == user.id)
    }
  }

  // The count is given those ballots, all of the season's books, and its number of meetings.
  claim if succeeds and result is some(found) and db.seasons.row(season_id) is some(saved) {
    found.winners == tally.choose(
      saved.meetings,
      db.book_ids(season_id).size,
      found.ballots.map(ballot => ballot.ticks),
    )
  }

  // There's an extra round for each saved drop, on the same books and ballots.
  claim if succeeds and result is some(found) {
    has_rounds_for(found, db.mendings.row(season_id)?.drops else [], db.book_ids(season_id).size)
  }

  season = access.season(db, user, season_id)
  if not season.stage.is_voting_over() { return none }

  book_ids = access.books(db, user, season_id).map(row => row.0)
  cast =
    access.voters(db, user, season_id).map(reader_id => cast_ballot(db, user, season_id, reader_id))
  count(season.meetings, book_ids, cast, db.mending_of(season_id, season.meetings).drops)
}

// A saved ballot and its reader. `ticks` has books' ids.
data CastBallot { reader_id: Text, name: Text, is_mine: Bool, ticks: List<Text> }

fn cast_ballot(db: State, user: User, season_id: Str, reader_id: Str) -> CastBallot {
  claim result.reader_id == reader_id and result.is_mine == (reader_id == user.id)
  claim result.name == (db.names.row(reader_id) else "")
  claim db.ballot_of(season_id, reader_id) is some(saved) and result.ticks == saved.ticks

  ballot = access.read_ballot(db, user, season_id, reader_id) else panic("voting has closed")
  name = account.name_of(db, reader_id)
  CastBallot { reader_id, name, is_mine: reader_id == user.id, ticks: ballot.ticks }
}

// This isn't given the State, so the proofs in privacy.stet needn't look inside it.
fn count(meetings: MeetingCount, book_ids: [Text], cast: [CastBallot], drops: [Drop]) -> Outcome {
  proved require book_ids.all_distinct(id => id)
  claim is_permutation(result.ballots.map(it => it.reader_id), cast.map(it => it.reader_id))
  claim every opened in result.ballots {
    any ballot in cast { opens_as(ballot, opened, book_ids) }
  }

  claim result.winners == tally.choose(meetings, book_ids.size, result.ballots.map(it => it.ticks))
  claim has_rounds_for(result, drops, book_ids.size)

  places = places_of(book_ids)
  ballots = cast
    .map(ballot => open_ballot(ballot, places))
    .sorted_by(ballot => unicode.name_key(ballot.name))
  ticks = ballots.map(ballot => ballot.ticks)
  winners = tally.choose(meetings, book_ids.size, ticks)
  extras = extra_rounds.count(drops.map(drop => drop.seat), winners, book_ids.size, ticks)
  Outcome { winners, ballots, extras, reasons: drops.map(drop => Text(drop.reason)) }
}

spec fn are_places_of(places: Map<Text, Int>, ids: [Text]) -> Bool {
  (every place in 0..ids.size { places.get(ids[place]) == place })
    and every id, place in places { ids.get(place) == id }
}

fn places_of(ids: [Text]) -> Map<Text, Int> {
  proved require ids.all_distinct(id => id)
  claim are_places_of(result, ids)

  var places = Map<Text, Int>()
  for place, id in ids { places[id] = place }
  places
}

spec fn opens_as(ballot: CastBallot, opened: OpenBallot, book_ids: [Text]) -> Bool {
  opened.reader_id == ballot.reader_id
    and opened.name == ballot.name
    and opened.is_mine == ballot.is_mine
    and every place: Int {
      opened.ticks.has(place) == (0 <= place < book_ids.size and ballot.ticks.has(book_ids[place]))
    }
}

fn open_ballot(ballot: CastBallot, places: Map<Text, Int>) -> OpenBallot {
  claim result.reader_id == ballot.reader_id
  claim every ids: List<Text> {
    if are_places_of(places, ids) { opens_as(ballot, result, ids) }
  }

  CastBallot { reader_id, name, is_mine, ticks } = ballot
  ticked = ticks.map(id => places.get(id) else panic("a tick names a book of its own season"))
  OpenBallot { reader_id, name, is_mine, ticks: Set.of(ticked) }
}

// No saved ballot can make a closed season unreadable. Nothing calls this, but it's proved.
pub fn every_ballot_opens(
  db: State,
  user: User,
  season_id: Text,
  reader_id: Text,
  places: Map<Text, Int>,
) {
  proved require db.is_valid() and user.role >= Role.reader.rank()
  proved require db.seasons.row(season_id)?.stage is some(:closed | :published)
  proved require db.voter_ids(season_id).has(reader_id)
    and are_places_of(places, db.book_ids(season_id))
  claim never panics

  _ = open_ballot(cast_ballot(db, user, season_id, reader_id), places)
}

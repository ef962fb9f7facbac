// How a season's books have fared in the club's other seasons. It's worked out from those seasons
// each time, and never saved.
import server/backend { User }
import ./access
import ./program
import ./results { Outcome }
import ./roles { Role }
import ./state { State }

// `meeting` is its number, or none if the user may not see that season's program yet.
pub type Verdict = picked(meeting: Int?) | dropped(reason: Text) | passed_over

// `fans` of the season's `voters` ticked the book.
pub data Showing { verdict: Verdict, fans: Int, voters: Int }

pub type Fate = being_voted_on | counted(Showing)

// `fates` has each book that it shares with the season that was asked about, by its id in that one.
pub data OtherSeason { key id: Text, name: Text, fates: Map<Text, Fate> }

// What `Book.identity` gives.
pub type Identity = (Text, Text)

// ## What a history has to say

// Whether the nomination at this place in the season's line, from 0, is that book.
spec fn is_copy(identity: Identity, place: Int, db: State, season_id: Text) -> Bool {
  db.book_ids(season_id).get(place) is some(id)
    and db.books.row((season_id, id)) is some(saved)
    and saved.identity() returns _
    and saved.identity() == identity
}

// Whether the rounds and the ballots say this of the book at this place.
spec fn Showing.fits_count(self, place: Int, outcome: Outcome) -> Bool {
  @fans == outcome.ballots.count(ballot => ballot.ticks.has(place))
    and @voters == outcome.ballots.size
    and (@verdict is :picked(_)) == outcome.picks().has(place)
    and match @verdict {
      :picked(_) => true
      :dropped(reason) => any i in 0..outcome.extras.size {
        outcome.extras[i].dropped == place and outcome.reasons.get(i) == reason
      }
      :passed_over => every round in outcome.extras { round.dropped != place }
    }
}

// Whether this is what the user would find by opening that season, and is no more than that.
spec fn Fate.is_true_of(self, place: Int, user: User, db: State, season_id: Text) -> Bool {
  :counted(showing) = self else return db.seasons.row(season_id)?.stage is some(:voting)
  results.outcome(user, db, season_id) returns some(outcome)
    and showing.fits_count(place, outcome)
    and if showing.verdict is :picked(meeting) and program.one(user, db, season_id) returns seen {
      if seen is some(shown) {
        meeting is some(number)
          and shown.meetings.get(number - 1) is some(card)
          and card.book.is_at(place, db, season_id)
      } else {
        meeting is none
      }
    }
}

// Whether it's a true fate of this book, or is none because the season doesn't have the book.
spec fn is_fate_of(
  fate: Fate?,
  identity: Identity,
  user: User,
  db: State,
  season_id: Text,
) -> Bool {
  if fate is some(told) {
    any place: Int {
      is_copy(identity, place, db, season_id) and told.is_true_of(place, user, db, season_id)
    }
  } else {
    every place: Int { not is_copy(identity, place, db, season_id) }
  }
}

// ## Working it out

// Gives the other seasons whose voting has opened, newest first.
export query list(user: User, db: State, season_id: Text) -> List<OtherSeason> {
  claim succeeds == (user.role >= Role.reader.rank() and db.seasons.row(season_id) is not none)
  claim if succeeds { result.strictly_sorted((a, b) => a.id > b.id) }
  claim if succeeds and db.seasons.row(season_id)?.stage is some(:nominating | :voting) {
    every id: Text {
      result.any(other => other.id == id)
        == (id != season_id and db.seasons.row(id)?.stage is some(:voting | :closed | :published))
    }
  }

  claim if succeeds {
    every other in result { db.seasons.row(other.id)?.name == other.name }
  }

  claim if succeeds {
    every other in result {
      every book_id: Text {
        if db.books.row((season_id, book_id)) is some(book) and book.identity() returns identity {
          is_fate_of(other.fates.get(book_id), identity, user, db, other.id)
        }
      }
    }
  }

  // Only the nominations and the ballot show a history.
  if access.season(db, user, season_id).stage.is_voting_over() { return [] }

  ours = identify(access.books(db, user, season_id))
  prove ours.all_distinct(it => it.0)
  prove every book_id: Text {
    if db.books.row((season_id, book_id)) is some(book) and book.identity() returns identity {
      ours.has((book_id, identity))
    }
  }

  // Saying that this is never refused lets a proof follow the `map`.
  others_than(season_id, user, db).map(id => {
    OtherSeason(user, db, id, ours) catch _ { panic("every reader may see every season") }
  })
}

fn others_than(season_id: Str, user: User, db: State) -> List<Text> {
  claim succeeds == (user.role >= Role.reader.rank())
  claim if succeeds { result.strictly_sorted((a, b) => a > b) }
  claim if succeeds {
    every id: Text {
      result.has(id)
        == (id != season_id and db.seasons.row(id)?.stage is some(:voting | :closed | :published))
    }
  }

  access.seasons(db, user)
    .filter(((id, season)) => id != season_id and season.stage is not :nominating)
    .map(row => row.0)
}

fn identify(books: [(Text, state.Book)]) -> List<(Text, Identity)> {
  claim result.size == books.size
  claim every i in 0..books.size {
    result[i].0 == books[i].0
      and books[i].1.identity() returns _
      and result[i].1 == books[i].1.identity()
  }

  books.map(((id, book)) => (id, book.identity()))
}

// `ours` are the books to look for, by id.
pub fn OtherSeason.new(user: User, db: State, id: Str, ours: [(Text, Identity)]) -> OtherSeason {
  claim if succeeds { result.id == id and db.seasons.row(id)?.name == result.name }
  claim if succeeds
      and db.seasons.row(id)?.stage is not some(:nominating)
      and ours.all_distinct(it => it.0) {
    every (book_id, identity) in ours {
      is_fate_of(result.fates.get(book_id), identity, user, db, id)
    }
  }

  season = access.season(db, user, id)
  theirs = identify(access.books(db, user, id)).map(book => book.1)
  prove every identity: Identity, place: Int {
    is_copy(identity, place, db, id) == (theirs.get(place) == identity)
  }

  // The count is the slow part, so it's left out if there's no book to ask it about.
  if not ours.any(book => theirs.has(book.1)) {
    return OtherSeason { id, name: season.name, fates: Map() }
  }

  seats: List<Int>? = if access.may_see_program(user, season) {
    db.mending_of(id, season.meetings).seats
  } else {
    none
  }

  fates = fates_of(ours, theirs, results.outcome(user, db, id), seats)
  OtherSeason { id, name: season.name, fates }
}

// The same as `is_fate_of`, given what was fetched from the season.
spec fn fits(
  fate: Fate?,
  identity: Identity,
  theirs: [Identity],
  outcome: Outcome?,
  seats: List<Int>?,
) -> Bool {
  match fate {
    none => not theirs.has(identity)
    some(:being_voted_on) => theirs.has(identity) and outcome is none
    some(:counted(showing)) => outcome is some(counted) and any place in 0..theirs.size {
      theirs[place] == identity and showing.fits(place, counted, seats)
    }
  }
}

spec fn Showing.fits(self, place: Int, outcome: Outcome, seats: List<Int>?) -> Bool {
  @fits_count(place, outcome)
    and if @verdict is :picked(meeting) {
      if seats is some(in_order) {
        meeting is some(number)
          and in_order.get(number - 1) is some(seat)
          and outcome.picks().get(seat) == place
      } else {
        meeting is none
      }
    }
}

// This isn't given the State, so the proofs in privacy.stet needn't look inside it.
fn fates_of(
  ours: [(Text, Identity)],
  theirs: [Identity],
  outcome: Outcome?,
  seats: List<Int>?,
) -> Map<Text, Fate> {
  claim if ours.all_distinct(it => it.0) {
    every (book_id, identity) in ours {
      fits(result.get(book_id), identity, theirs, outcome, seats)
    }
  }

  var fates = Map<Text, Fate>()
  for done, (book_id, identity) in ours {
    invariant if ours.all_distinct(it => it.0) {
      every i in 0..ours.size {
        if i < done {
          fits(fates.get(ours[i].0), ours[i].1, theirs, outcome, seats)
        } else {
          not fates.has(ours[i].0)
        }
      }
    }

    if fate_of(identity, theirs, outcome, seats) is some(fate) { fates[book_id] = fate }
  }

  fates
}

fn fate_of(identity: Identity, theirs: [Identity], outcome: Outcome?, seats: List<Int>?) -> Fate? {
  claim fits(result, identity, theirs, outcome, seats)

  // A double never hides that the book is on the program.
  claim if result is some(:counted(showing)) and outcome is some(counted) {
    every place in 0..theirs.size {
      if theirs[place] == identity and counted.picks().has(place) { showing.verdict is :picked(_) }
    }
  }

  if not theirs.has(identity) { return none }
  counted = outcome else return :being_voted_on

  // A season from an earlier version may have the book twice.
  var best: Showing? = none
  for place, other in theirs {
    invariant if best is some(so_far) {
      any i in 0..place { theirs[i] == identity and so_far.fits(i, counted, seats) }
    } else {
      not theirs[..place].has(identity)
    }

    invariant every i in 0..place {
      if theirs[i] == identity and counted.picks().has(i) { best?.verdict is some(:picked(_)) }
    }

    if other != identity { continue }
    showing = Showing(place, counted, seats)
    if best is not some(earlier) or showing.merit() > earlier.merit() { best = showing }
  }

  :counted(try best)
}

// `place` is the book's in its own season's line, from 0.
fn Showing.new(place: Int, outcome: Outcome, seats: List<Int>?) -> Showing {
  claim result.fits(place, outcome, seats)

  verdict: Verdict = if outcome.picks().find(place) is some(seat) {
    :picked(seats.map(it => 1 + (it.find(seat) else panic("every seat has a meeting"))))
  } else if outcome.extras.find_where(it => it.dropped == place) is some(round) {
    :dropped(outcome.reasons[round])
  } else {
    :passed_over
  }

  fans = outcome.ballots.count(ballot => ballot.ticks.has(place))
  Showing { verdict, fans, voters: outcome.ballots.size }
}

// This ignores the meeting, or the choice between two copies could give a swap away.
fn Showing.merit(self) -> (Bool, Bool, Int) {
  (@verdict is :picked(_), @verdict is :dropped(_), @fans)
}

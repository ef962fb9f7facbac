// A reader's own ballot, and who else has one.
import calls
import server/backend { User }
import server/members { Member }
import server/private_rows { Private }
import ./access
import ./account
import ./roles { Role }
import ./state { Ballot, State, database }

// The ids of the books that the user has ticked.
export query my_ticks(user: User, db: State, season_id: Text) -> List<Text> {
  // A reader is shown just the ticks that will be counted for them.
  claim succeeds == (user.role >= Role.reader.rank())
  claim if succeeds and db.is_valid() {
    every book_id: Text {
      result.has(book_id) == db.has_ticked(season_id, user.id, book_id)
    }
  }

  access.own_ballot(db, user, season_id)?.ticks else []
}

// This saves one tick and not a whole ballot, so a screen that's out of date can't undo the others.
export mutation set_tick(
  user: User,
  edit db: State,
  book_id: Text,
  season_id: Text,
  is_ticked: Bool,
) {
  // A reader may tick or untick any of a season's books, just as long as its voting is open.
  claim succeeds
    == (user.role >= Role.reader.rank()
      and (old db).seasons.row(season_id)?.stage is some(:voting)
      and (old db).books.row((season_id, book_id)) is not none)

  // The tick is saved as it was made, and the reader's other ticks stay.
  claim if succeeds {
    db.ballot_of(season_id, user.id) is some(ballot)
      and ballot.ticks.count(id => id == book_id) == if is_ticked { 1 } else { 0 }
  }

  claim if (old db).is_valid() {
    every other_id: Text {
      other_id == book_id
        or db.has_ticked(season_id, user.id, other_id)
          == (old db).has_ticked(season_id, user.id, other_id)
    }
  }

  // Nothing else changes, not even their ballot in another season.
  claim db.ballots.differs_only_at(old db.ballots, (season_id, user.id))
  claim identical(db, State { ..old db, ballots: db.ballots })

  match access.season(db, user, season_id).stage {
    :nominating => fail calls.invalid("Voting hasn't opened yet.")
    :voting => {}
    :closed | :published =>
      fail calls.invalid("Voting has closed, so that change to your ballot wasn't counted.")
  }

  if not db.books.has((season_id, book_id)) {
    fail calls.not_found("That book isn't on this ballot.")
  }

  var ballot = access.own_ballot(db, user, season_id) else Ballot {}
  ballot.ticks.retain(id => id != book_id)
  if is_ticked { ballot.ticks.push(book_id) }
  db.ballots.put((season_id, user.id), Private(user.id, ballot))
}

pub data Turnout { voted: List<Text> = [], awaited: List<Text> = [] }

// The names of those who have begun a ballot, and of the readers who haven't.
export query turnout(user: User, season_id: Text) -> Turnout {
  Turnout(user, database.state(), database.members().list().items, season_id)
}

// privacy.stet can only make its proof about this, so keep the query's logic here.
pub fn Turnout.new(user: User, db: State, everyone: [Member], season_id: Str) -> Turnout {
  voters = access.voters(db, user, season_id)
  readers = everyone.filter(member => member.role >= Role.reader.rank() and not member.disabled)
  Turnout {
    voted: everyone.filter(it => voters.has(it.id)).map(it => account.name_of(db, it.id)),
    awaited: readers.filter(it => not voters.has(it.id)).map(it => account.name_of(db, it.id)),
  }
}

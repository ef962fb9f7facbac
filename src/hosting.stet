// What a host does with a season.
import calls { Edit, Seen }
import server/backend { Staff, Tx, User }
import ../share/season { Stage }
import ./access
import ./books { Book }
import ./seasons { Details, Season }
import ./state { State }
import ./texts { SeasonName, check_visible }

// Returns the new season's id.
export mutation start(_host: Staff, edit db: State, edit tx: Tx, details: Details) -> Text {
  check_visible<SeasonName>(details.name, field: "name")
  id = tx.new_id()
  db.seasons.insert(id, state.Season { name: details.name, meetings: details.meetings })
  id
}

export mutation update(host: Staff, edit db: State, id: Text, change: Edit<Details>) -> Details {
  saved = access.season_to_host(db, host, id)
  details = change.over(Season(id, saved).details)

  // An earlier version's may be invisible.
  if details.name != saved.name { check_visible<SeasonName>(details.name, field: "name") }
  if saved.stage.is_voting_over() and details.meetings != saved.meetings {
    fail calls.invalid("Voting has closed, so the number of meetings is fixed.", field: "meetings")
  }

  if saved.stage is :voting { check_enough_books(db, id, details.meetings) }
  db.seasons.put(id, state.Season { ..saved, name: details.name, meetings: details.meetings })
  details
}

export mutation delete(host: Staff, edit db: State, seen: Seen<Season>) {
  id = seen.value.id
  saved = access.season_to_host(db, host, id)
  if saved.stage.is_voting_over() {
    fail calls.invalid("Voting has closed, so this season stays on the club's record.")
  }

  seen.check_unchanged(Season(id, saved))
  db.seasons.remove(id)
  _ = db.books.remove_range(:under(id))
  _ = db.ballots.remove_range(:under(id))
}

export mutation open_voting(
  host: Staff,
  edit db: State,
  seen: Seen<Season>,
  seen_books: Seen<List<Book>>,
) {
  // The club votes on just the books that the host agreed to.
  claim if succeeds {
    seen_books.value.size == db.book_ids(seen.value.id).size
      and every place in 0..seen_books.value.size {
        seen_books.value[place].is_at(place, db, seen.value.id)
      }
  }

  id = seen.value.id
  saved = season_at(:nominating, db, host, seen)
  seen_books.check_unchanged(
    books.list(User.of_staff(host), db, id).map(it => it.book),
    message: "The books have changed, so voting wasn't opened. Look them over, and try again.",
  )

  if db.books.count_under(id) < 2 { fail calls.invalid("A vote needs at least two books.") }
  check_enough_books(db, id, saved.meetings)
  db.seasons.put(id, state.Season { ..saved, stage: :voting })
}

export mutation close_voting(host: Staff, edit db: State, seen: Seen<Season>) {
  id = seen.value.id
  saved = season_at(:voting, db, host, seen)
  if db.ballots.count_under(id) == 0 {
    fail calls.invalid("Nobody has voted yet, so there's nothing to count.")
  }

  db.seasons.put(id, state.Season { ..saved, stage: :closed })
}

export mutation publish(host: Staff, edit db: State, seen: Seen<Season>) {
  saved = season_at(:closed, db, host, seen)
  db.seasons.put(seen.value.id, state.Season { ..saved, stage: :published })
}

// Returns the season if it's at this stage, and is as the host saw it.
fn season_at(stage: Stage, db: State, host: Staff, seen: Seen<Season>) -> state.Season {
  saved = access.season_to_host(db, host, seen.value.id)
  if saved.stage != stage { fail calls.invalid(where_it_stands(saved.stage)) }
  seen.check_unchanged(Season(seen.value.id, saved))
  saved
}

table where_it_stands(stage: Stage) -> Str {
  :nominating => "This season is still taking nominations."
  :voting     => "Voting is open now."
  :closed     => "Voting has already closed."
  :published  => "This season has already been published."
}

fn check_enough_books(db: State, id: Str, meetings: Int) {
  count = db.books.count_under(id)
  if count < meetings {
    fail calls.invalid("{meetings} meetings need {meetings} books, and there are only {count}.")
  }
}

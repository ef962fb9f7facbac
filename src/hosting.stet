// What a host does with a season.
import calls { Edit, Seen }
import server/backend { Staff, Tx }
import ./access
import ./seasons { Details, Season }
import ./state { State }

// Returns the new season's id.
export mutation start(_host: Staff, edit db: State, edit tx: Tx, details: Details) -> Text {
  id = tx.new_id()
  db.seasons.insert(id, state.Season { name: details.name, meetings: details.meetings })
  id
}

export mutation update(host: Staff, edit db: State, id: Text, change: Edit<Details>) -> Details {
  saved = access.season_to_host(db, host, id)
  details = change.over(Season(id, saved).details)
  if saved.stage.is_voting_over() and details.meetings != saved.meetings {
    fail calls.invalid("Voting has closed, so the number of meetings is fixed.", field: "meetings")
  }

  if saved.stage is :voting { check_enough_books(db, id, details.meetings) }
  db.seasons.put(id, state.Season { ..saved, name: details.name, meetings: details.meetings })
  details
}

export mutation delete(host: Staff, edit db: State, seen: Seen<Season>) {
  id = seen.value.id
  saved = access.season_to_host(db, host, id)
  if saved.stage.is_voting_over() {
    fail calls.invalid("Voting has closed, so this season stays on the club's record.")
  }

  seen.check_unchanged(Season(id, saved))
  db.seasons.remove(id)
  _ = db.books.remove_range(:under(id))
  _ = db.ballots.remove_range(:under(id))
}

fn check_enough_books(db: State, id: Str, meetings: Int) {
  count = db.books.count_under(id)
  if count < meetings {
    fail calls.invalid("{meetings} meetings need {meetings} books, and there are only {count}.")
  }
}

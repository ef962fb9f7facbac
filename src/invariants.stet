// How the saved rows fit together, whichever build saved them.
part of state

// What the count takes for granted. A closed season can't be changed or deleted, so if this were
// ever false of one, nobody could mend it.
pub spec fn State.is_valid(self) -> Bool { @has_valid_ballots() and @has_valid_books() }

pub proof fn new_club_is_valid() { claim State {}.is_valid() }

spec fn State.has_valid_ballots(self) -> Bool {
  every key: (Text, Text) {
    if @ballots.row(key) is some(stored) {
      stored.owner == key.1
        and @has_opened_voting(key.0)
        and @ballot_of(key.0, key.1) is some(ballot)
        and every book_id in ballot.ticks { @books.row((key.0, book_id)) is not none }
    }
  }
}

spec fn State.has_valid_books(self) -> Bool {
  every key: (Text, Text) { @books.row(key) is none or @seasons.row(key.0) is not none }
}

fn keep_rows_valid(before: State, after: State, edit checks: saved_state.Checks) {
  State { names: _, seasons, books, ballots, plans: _, mendings } = after

  ticks_name_books = ballots.all_changes(before.ballots, (key, _, now) => {
    stored = now else return true
    stored.read(private_rows.read_as(stored.owner)) is some(ballot)
      and ballot.ticks.all(book_id => books.has((key.0, book_id)))
  })

  checks.guard_rule("a tick names a book of its own season", ticks_name_books)

  ballots_belong = ballots.all_changes(before.ballots, (key, _, now) => {
    now is none or (now?.owner == key.1 and after.has_opened_voting(key.0))
  })

  checks.guard_rule("a ballot belongs to its reader, and to a vote", ballots_belong)

  books_belong = books.all_changes(before.books, (key, _, now) => {
    if now is none { not after.has_opened_voting(key.0) } else { seasons.has(key.0) }
  })

  checks.guard_rule("a book belongs to a season, and stays for its vote", books_belong)

  leaves_no_strays = seasons.all_changes(before.seasons, (id, _, now) => {
    (now is not none or books.count_under(id) == 0)
      and (after.has_opened_voting(id) or ballots.count_under(id) == 0)
  })

  checks.guard_rule("a season leaves no books or ballots behind", leaves_no_strays)

  mendings_fit = mendings.all_changes(before.mendings, (id, _, now) => {
    mending = now else return true
    seasons.get(id) is some(season)
      and season.stage.is_voting_over()
      and mending.seats.size == season.meetings
      and mending.drops.size <= books.count_under(id) - season.meetings
  })

  checks.guard_rule("a mended program has a closed vote, and a book for every round", mendings_fit)
}

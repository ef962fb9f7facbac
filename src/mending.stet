// How a host mends a program, once voting has closed.
import calls { Seen }
import server/backend { Now, Staff, Tx, User }
import ../share/extra_rounds
import ../share/spelling
import ./access
import ./books { Book, Nomination }
import ./program { Version }
import ./results { Outcome }
import ./state { Drop, Mending, State }

pub type Reason = state.Reason

const has_changed = "The program has changed, so nothing was saved. Look it over, and try again."

// `incoming` would take this meeting, which is known by its number, if `dropped` were dropped.
pub data Offer { version: Version, meeting: Int, dropped: Book, incoming: Book }

// Says what would come in for this book. The host passes the answer to `replace`.
export query offer(host: Staff, db: State, now: Now, season_id: Text, book_id: Text) -> Offer {
  offer_at(now, host, db, season_id, book_id)
}

fn offer_at(now: Moment, host: Staff, db: State, season_id: Str, book_id: Str) -> Offer {
  mending = mending_so_far(db, host, season_id)
  user = User.of_staff(host)
  outcome = results.outcome(user, db, season_id) else panic("voting has closed")
  nominations = books.list(user, db, season_id)
  picks = outcome.picks()
  place = mending.seats.find_where(seat => nominations[picks[seat]].book.id == book_id)
    else fail calls.invalid("That book is no longer on the program.")
  check_not_over(db, season_id, place + 1, now)

  ticks = outcome.ballots.map(ballot => ballot.ticks)
  round = extra_rounds.next(
    mending.seats[place],
    outcome.winners,
    outcome.extras,
    nominations.size,
    ticks,
  ) else fail calls.invalid("No other book is left to take its place.")
  Offer {
    version: Version { season_id, revision: mending.revision },
    meeting: place + 1,
    dropped: nominations[round.dropped].book,
    incoming: nominations[round.winner].book,
  }
}

// Only the drop is saved, and not what comes in, so a host has no way to choose that.
export mutation replace(
  host: Staff,
  edit db: State,
  edit tx: Tx,
  seen: Seen<Offer>,
  reason: Reason,
) {
  id = seen.value.version.season_id
  mending = mending_as_seen(db, host, Seen.of(seen.value.version))
  if not spelling.is_visible(reason) {
    fail calls.invalid("Enter a reason of up to 200 characters.", field: "reason")
  }

  offered = offer_at(tx.now, host, db, id, seen.value.dropped.id)
  seen.check_unchanged(offered, message: has_changed)
  drop = Drop { seat: mending.seats[offered.meeting - 1], reason }
  save(edit db, id, Mending { ..mending, drops: mending.drops + [drop] })
}

// Undoes the latest replacement.
export mutation take_back(host: Staff, edit db: State, edit tx: Tx, seen: Seen<Version>) {
  id = seen.value.season_id
  mending = mending_as_seen(db, host, seen)
  latest = mending.drops.last() else fail calls.invalid("There's no replacement to take back.")
  place = mending.seats.find(latest.seat) else panic("every seat has a meeting")
  check_not_over(db, id, place + 1, tx.now)
  save(edit db, id, Mending { ..mending, drops: mending.drops[..mending.drops.size - 1] })
}

// Swaps the books of the meetings that have these numbers.
export mutation swap(
  host: Staff,
  edit db: State,
  edit tx: Tx,
  seen: Seen<Version>,
  first: Int,
  second: Int,
) {
  id = seen.value.season_id
  mending = mending_as_seen(db, host, seen)
  if not (1 <= first <= mending.seats.size and 1 <= second <= mending.seats.size) {
    fail calls.not_found("The season has no such meeting.")
  }

  if first == second { fail calls.invalid("Choose two different meetings.") }
  check_not_over(db, id, first, tx.now)
  check_not_over(db, id, second, tx.now)
  var seats = copy mending.seats
  seats.swap(first - 1, second - 1)
  save(edit db, id, Mending { ..mending, seats })
}

fn mending_so_far(db: State, host: Staff, season_id: Str) -> Mending {
  season = access.season_to_host(db, host, season_id)
  if not season.stage.is_voting_over() {
    fail calls.invalid("The program can be mended once voting has closed.")
  }

  db.mending_of(season_id, season.meetings)
}

fn mending_as_seen(db: State, host: Staff, seen: Seen<Version>) -> Mending {
  mending = mending_so_far(db, host, seen.value.season_id)
  seen.check_unchanged(Version { ..seen.value, revision: mending.revision }, message: has_changed)
  mending
}

fn check_not_over(db: State, season_id: Str, number: Int, now: Moment) {
  if db.is_meeting_over(season_id, number, now) {
    fail calls.invalid("Meeting {number}'s day has passed, so it keeps its book.")
  }
}

fn save(edit db: State, season_id: Str, mending: Mending) {
  db.mendings.put(season_id, Mending { ..mending, revision: mending.revision + 1 })
}

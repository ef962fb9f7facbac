// How a host mends a program, once voting has closed.
import calls { Seen }
import server/backend { Now, Staff, Tx, User }
import ../share/extra_rounds
import ./access
import ./books { Book, Nomination }
import ./program { Version }
import ./results { Outcome }
import ./state { Drop, Mending, State }
import ./texts { check_visible }

pub type Reason = texts.Reason

const has_changed = "The program has changed, so nothing was saved. Look it over, and try again."

// `incoming` would take this meeting, which is known by its number, if `dropped` were dropped.
pub data Offer { version: Version, meeting: Int, dropped: Book, incoming: Book }

// Whether the host had seen the latest change, this one is counted too, and nothing else differs.
// So no ballot, book, number of meetings or plan does, and nor does any other season.
spec fn only_mends(seen: Version, before: State, after: State) -> Bool {
  seen.revision == (before.mendings.row(seen.season_id)?.revision else 0)
    and after.mendings.row(seen.season_id)?.revision == seen.revision + 1
    and after.mendings.differs_only_at(before.mendings, seen.season_id)
    and identical(after, State { ..before, mendings: after.mendings })
}

spec fn drops_of(db: State, season_id: Text) -> [Drop] { db.mendings.row(season_id)?.drops else [] }

// The seat of the meeting that has this number.
spec fn seat_of(db: State, season_id: Text, number: Int) -> Int {
  if db.mendings.row(season_id) is some(mending) { mending.seats[number - 1] } else { number - 1 }
}

spec fn keeps_seats(before: State, after: State, season_id: Text) -> Bool {
  after.mendings.row(season_id) is some(mending)
    and every i, seat in mending.seats { seat == seat_of(before, season_id, i + 1) }
}

// Says what would come in for this book. The host passes the answer to `replace`.
export query offer(host: Staff, db: State, now: Now, season_id: Text, book_id: Text) -> Offer {
  claim if succeeds { not db.is_meeting_over(season_id, result.meeting, now) }

  mending = mending_so_far(db, host, season_id)
  user = User.of_staff(host)
  outcome = results.outcome(user, db, season_id) else panic("voting has closed")
  nominations = books.list(user, db, season_id)
  meeting = meeting_with(book_id, mending.seats, outcome, nominations)
    else fail calls.invalid("That book is no longer on the program.")
  check_not_over(db, season_id, meeting, now)
  (dropped, incoming) = next_round(mending.seats[meeting - 1], outcome, nominations)
    else fail calls.invalid("No other book is left to take its place.")
  Offer { version: Version { season_id, revision: mending.revision }, meeting, dropped, incoming }
}

// This and the next aren't given the State, so the proofs in privacy.stet needn't look inside them.
fn meeting_with(book_id: Str, seats: [Int], outcome: Outcome, nominations: [Nomination]) -> Int? {
  picks = outcome.picks()
  1 + try seats.find_where(seat => nominations[picks[seat]].book.id == book_id)
}

// The books that would leave this seat and take it, or none if no book is left.
fn next_round(seat: Int, outcome: Outcome, nominations: [Nomination]) -> (Book, Book)? {
  ticks = outcome.ballots.map(ballot => ballot.ticks)
  round = try extra_rounds.next(seat, outcome.winners, outcome.extras, nominations.size, ticks)
  (nominations[round.dropped].book, nominations[round.winner].book)
}

// Only the drop is saved, and not what comes in, so a host has no way to choose that.
export mutation replace(
  host: Staff,
  edit db: State,
  edit tx: Tx,
  seen: Seen<Offer>,
  reason: Reason,
) {
  spec season_id = seen.value.version.season_id
  claim if succeeds {
    only_mends(seen.value.version, old db, db) and keeps_seats(old db, db, season_id)
  }

  claim if succeeds {
    drops_of(db, season_id)
      == drops_of(old db, season_id)
        + [Drop { seat: seat_of(db, season_id, seen.value.meeting), reason }]
  }

  save(edit db, seen.value.version.season_id, with_drop(host, db, tx.now, seen, reason))
}

// What `replace` saves. This part only reads, which makes its proof in privacy.stet a short one.
pub fn with_drop(
  host: Staff,
  db: State,
  now: Moment,
  seen: Seen<Offer>,
  reason: Reason,
) -> Mending {
  mending = mending_as_seen(db, host, Seen.of(seen.value.version))
  check_visible<Reason>(reason, field: "reason")
  offered = offer(host, db, now, seen.value.version.season_id, seen.value.dropped.id)
  seen.check_unchanged(offered, message: has_changed)
  drop = Drop { seat: mending.seats[offered.meeting - 1], reason }

  // allow(slow-guard): a season has at most 176 drops to check
  Mending { ..mending, drops: mending.drops + [drop] }
}

// Undoes the latest replacement.
export mutation take_back(host: Staff, edit db: State, edit tx: Tx, seen: Seen<Version>) {
  spec season_id = seen.value.season_id
  spec drops = drops_of(old db, season_id)
  claim if succeeds {
    only_mends(seen.value, old db, db) and keeps_seats(old db, db, season_id)
  }

  claim if succeeds {
    drops.size > 0 and drops_of(db, season_id) == drops[..drops.size - 1]
  }

  id = seen.value.season_id
  mending = mending_as_seen(db, host, seen)
  latest = mending.drops.last() else fail calls.invalid("There's no replacement to take back.")
  place = mending.seats.find(latest.seat) else panic("every seat has a meeting")
  check_not_over(db, id, place + 1, tx.now)
  save(edit db, id, Mending { ..mending, drops: mending.drops[..mending.drops.size - 1] })
}

// Swaps the books of the meetings that have these numbers.
export mutation swap(
  host: Staff,
  edit db: State,
  edit tx: Tx,
  seen: Seen<Version>,
  first: Int,
  second: Int,
) {
  // The rounds are counted from the drops, so a swap changes none.
  spec season_id = seen.value.season_id
  claim if succeeds {
    only_mends(seen.value, old db, db) and drops_of(db, season_id) == drops_of(old db, season_id)
  }

  claim if succeeds and db.mendings.row(season_id) is some(mending) {
    every number in 1..=mending.seats.size {
      from = if number == first { second } else if number == second { first } else { number }
      seat_of(db, season_id, number) == seat_of(old db, season_id, from)
    }
  }

  id = seen.value.season_id
  mending = mending_as_seen(db, host, seen)
  if not (1 <= first <= mending.seats.size and 1 <= second <= mending.seats.size) {
    fail calls.not_found("The season has no such meeting.")
  }

  if first == second { fail calls.invalid("Choose two different meetings.") }
  check_not_over(db, id, first, tx.now)
  check_not_over(db, id, second, tx.now)
  var seats = copy mending.seats
  seats.swap(first - 1, second - 1)
  save(edit db, id, Mending { ..mending, seats })
}

fn mending_so_far(db: State, host: Staff, season_id: Str) -> Mending {
  season = access.season_to_host(db, host, season_id)
  if not season.stage.is_voting_over() {
    fail calls.invalid("The program can be mended once voting has closed.")
  }

  db.mending_of(season_id, season.meetings)
}

fn mending_as_seen(db: State, host: Staff, seen: Seen<Version>) -> Mending {
  mending = mending_so_far(db, host, seen.value.season_id)
  seen.check_unchanged(Version { ..seen.value, revision: mending.revision }, message: has_changed)
  mending
}

fn check_not_over(db: State, season_id: Str, number: Int, now: Moment) {
  if db.is_meeting_over(season_id, number, now) {
    fail calls.invalid("Meeting {number}'s day has passed, so it keeps its book.")
  }
}

fn save(edit db: State, season_id: Str, mending: Mending) {
  db.mendings.put(season_id, Mending { ..mending, revision: mending.revision + 1 })
}

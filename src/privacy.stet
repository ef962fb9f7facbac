// Proves that nobody can tell what's on someone else's ballot until its voting closes. Each proof
// makes one call in two clubs that differ only in that ballot's ticks, and compares the answers.
// Nothing calls this code, and `stet prove` proves it.
import calls { Edit, Seen }
import server/backend { Now, Staff, Tx, User }
import server/members { Member }
import server/private_rows { Private }
import ./account
import ./books { About, Book }
import ./history { Identity, OtherSeason }
import ./hosting
import ./mending { Offer, Reason }
import ./plans { Plan }
import ./program { Version }
import ./results
import ./roles { Role }
import ./seasons { Details, Season }
import ./state { Ballot, State }
import ./texts { Title }
import ./voting

// What a reader might have ticked instead.
pub data Secret { season_id: Text, reader_id: Text, ballot: Ballot }

// This doesn't ask access.stet, or a mistake there would change the rule along with the code.
spec fn Secret.is_kept_from(self, user_id: Str, db: State) -> Bool {
  user_id != @reader_id
    and db.ballots.row((@season_id, @reader_id))?.owner == @reader_id
    and db.seasons.row(@season_id)?.stage is not some(:closed | :published)
}

fn Secret.put_in(self, db: State) -> State {
  claim if db.ballots.row((@season_id, @reader_id)) is not none {
    every id: Text { identical(result.voter_ids(id), db.voter_ids(id)) }
  }

  var other = copy db
  other.ballots.put((@season_id, @reader_id), Private(@reader_id, @ballot))
  proof if db.ballots.row((@season_id, @reader_id)) is not none {
    prove every id: Text { identical(other.voter_ids(id), db.voter_ids(id)) } by {
      same_members_sorted(other.voter_ids(id), db.voter_ids(id), (a, b) => a < b)
    }
  }

  other
}

pub type Proved = ProofOnly<Bool>

// A refusal could give a ballot away too.
type Answer<T, E> = replied(T) | refused(E)

fn answer<T, E>(call: fn() -> T fails E) -> Answer<T, E> {
  :replied(call() catch refusal { return :refused(refusal) })
}

// ## Queries

fn reads_alike<T, E>(db: State, secret: Secret, query: fn(State) -> T fails E) -> Proved {
  other = secret.put_in(db)
  (first, second) = (answer(() => query(db)), answer(() => query(other)))
  proof_only(identical(first, second))
}

pub fn me(db: State, secret: Secret, user: User) -> Proved fails nothing {
  proved require secret.is_kept_from(user.id, db)
  claim result

  reads_alike(db, secret, club => account.me(user, club))
}

pub fn season_list(db: State, secret: Secret, user: User) -> Proved fails nothing {
  proved require secret.is_kept_from(user.id, db)
  claim result

  reads_alike(db, secret, club => seasons.list(user, club))
}

pub fn season(db: State, secret: Secret, user: User, id: Text) -> Proved fails nothing {
  proved require secret.is_kept_from(user.id, db)
  claim result

  reads_alike(db, secret, club => seasons.one(user, club, id))
}

pub fn book_list(db: State, secret: Secret, user: User, id: Text) -> Proved fails nothing {
  proved require secret.is_kept_from(user.id, db)
  claim result

  reads_alike(db, secret, club => books.list(user, club, id))
}

pub fn my_ticks(db: State, secret: Secret, user: User, id: Text) -> Proved fails nothing {
  proved require secret.is_kept_from(user.id, db)
  claim result

  reads_alike(db, secret, club => voting.my_ticks(user, club, id))
}

pub fn turnout(db: State, secret: Secret, user: User, everyone: [Member], id: Text) -> Proved
    fails nothing {
  proved require secret.is_kept_from(user.id, db)
  claim result

  reads_alike(db, secret, club => voting.Turnout(user, club, everyone, id))
}

pub fn outcome(db: State, secret: Secret, user: User, id: Text) -> Proved fails nothing {
  proved require secret.is_kept_from(user.id, db)
  claim result

  reads_alike(db, secret, club => results.outcome(user, club, id))
}

pub fn one_program(db: State, secret: Secret, user: User, id: Text) -> Proved fails nothing {
  proved require secret.is_kept_from(user.id, db)
  claim result

  // A program is made from these two.
  _ = outcome(db, secret, user, id)
  _ = book_list(db, secret, user, id)
  reads_alike(db, secret, club => program.one(user, club, id))
}

pub fn shelves(db: State, secret: Secret, user: User) -> Proved fails nothing {
  proved require secret.is_kept_from(user.id, db)
  claim result

  // A shelf is made from a program.
  other = secret.put_in(db)
  prove every id: Text {
    if program.one(user, db, id) returns first and program.one(user, other, id) returns second {
      identical(first, second)
    }
  }

  reads_alike(db, secret, club => program.shelves(user, club))
}

pub fn book_history(db: State, secret: Secret, user: User, id: Text) -> Proved fails nothing {
  proved require secret.is_kept_from(user.id, db)
  claim result

  // A history is made from each other season's part in it.
  other = secret.put_in(db)
  prove every other_id: Text {
    every ours: List<(Text, Identity)> {
      if OtherSeason(user, db, other_id, ours) returns first
          and OtherSeason(user, other, other_id, ours) returns second {
        identical(first, second)
      }
    }
  }

  reads_alike(db, secret, club => history.list(user, club, id))
}

pub fn offer(db: State, secret: Secret, host: Staff, now: Now, id: Text, book_id: Text) -> Proved
    fails nothing {
  proved require secret.is_kept_from(User.of_staff(host).id, db)
  claim result

  // An offer is made from these two.
  _ = outcome(db, secret, User.of_staff(host), id)
  _ = book_list(db, secret, User.of_staff(host), id)
  reads_alike(db, secret, club => mending.offer(host, club, now, id, book_id))
}

pub fn with_drop(
  db: State,
  secret: Secret,
  host: Staff,
  now: Now,
  seen: Seen<Offer>,
  reason: Reason,
) -> Proved fails nothing {
  proved require secret.is_kept_from(User.of_staff(host).id, db)
  claim result

  // It compares what the host saw with a new offer.
  _ = offer(db, secret, host, now, seen.value.version.season_id, seen.value.dropped.id)
  reads_alike(db, secret, club => mending.with_drop(host, club, now, seen, reason))
}

// ## Mutations

// The answers are the same, and so is all that's saved beside that ballot. So its ticks aren't
// copied to where a later query could show them.
fn writes_alike<T, E>(db: State, secret: Secret, mutation: fn(edit State) -> T fails E) -> Proved {
  var one = copy db, other = secret.put_in(db)

  // allow(lost-edit): these are dry runs
  (first, second) = (answer(() => mutation(edit one)), answer(() => mutation(edit other)))
  proof_only(
    identical(first, second)
      and identical(one, State { ..other, ballots: one.ballots })
      and every key: (Text, Text) {
        key == (secret.season_id, secret.reader_id)
          or identical(one.ballots.row(key), other.ballots.row(key))
      }
  )
}

pub fn set_tick(
  db: State,
  secret: Secret,
  user: User,
  book_id: Text,
  id: Text,
  is_ticked: Bool,
) -> Proved fails nothing {
  proved require secret.is_kept_from(user.id, db)
  claim result

  writes_alike(db, secret, club => voting.set_tick(user, edit club, book_id, id, is_ticked))
}

pub fn nominate(
  db: State,
  secret: Secret,
  user: User,
  tx: Tx,
  id: Text,
  title: Title,
  about: About,
) -> Proved fails nothing {
  proved require secret.is_kept_from(user.id, db)
  claim result

  writes_alike(db, secret, club => {
    var own = copy tx

    // allow(lost-edit): each run gets its own copy, and so the same new id
    books.nominate(user, edit club, edit own, id, title, about)
  })
}

pub fn update_book(
  db: State,
  secret: Secret,
  user: User,
  id: Text,
  book_id: Text,
  change: Edit<About>,
) -> Proved fails nothing {
  proved require secret.is_kept_from(user.id, db)
  claim result

  writes_alike(db, secret, club => books.update(user, edit club, id, book_id, change))
}

pub fn withdraw_book(db: State, secret: Secret, user: User, id: Text, seen: Seen<Book>) -> Proved
    fails nothing {
  proved require secret.is_kept_from(user.id, db)
  claim result

  writes_alike(db, secret, club => books.withdraw(user, edit club, id, seen))
}

pub fn start(db: State, secret: Secret, host: Staff, tx: Tx, details: Details) -> Proved
    fails nothing {
  proved require secret.is_kept_from(host.id, db)
  claim result

  writes_alike(db, secret, club => {
    var own = copy tx

    // allow(lost-edit): each run gets its own copy, and so the same new id
    hosting.start(host, edit club, edit own, details)
  })
}

pub fn update_season(
  db: State,
  secret: Secret,
  host: Staff,
  id: Text,
  change: Edit<Details>,
) -> Proved fails nothing {
  proved require secret.is_kept_from(host.id, db)
  claim result

  writes_alike(db, secret, club => hosting.update(host, edit club, id, change))
}

pub fn delete(db: State, secret: Secret, host: Staff, seen: Seen<Season>) -> Proved fails nothing {
  proved require secret.is_kept_from(host.id, db)
  claim result

  writes_alike(db, secret, club => hosting.delete(host, edit club, seen))
}

pub fn open_voting(
  db: State,
  secret: Secret,
  host: Staff,
  seen: Seen<Season>,
  seen_books: Seen<List<Book>>,
) -> Proved fails nothing {
  proved require secret.is_kept_from(host.id, db)
  claim result

  writes_alike(db, secret, club => hosting.open_voting(host, edit club, seen, seen_books))
}

pub fn close_voting(db: State, secret: Secret, host: Staff, seen: Seen<Season>) -> Proved
    fails nothing {
  proved require secret.is_kept_from(host.id, db)
  claim result

  writes_alike(db, secret, club => hosting.close_voting(host, edit club, seen))
}

pub fn publish(db: State, secret: Secret, host: Staff, seen: Seen<Season>) -> Proved fails nothing {
  proved require secret.is_kept_from(host.id, db)
  claim result

  writes_alike(db, secret, club => hosting.publish(host, edit club, seen))
}

pub fn arrange(
  db: State,
  secret: Secret,
  host: Staff,
  now: Now,
  id: Text,
  number: Int,
  change: Edit<Plan>,
) -> Proved fails nothing {
  proved require secret.is_kept_from(host.id, db)
  claim result

  writes_alike(db, secret, club => plans.arrange(host, edit club, now, id, number, change))
}

pub fn replace(
  db: State,
  secret: Secret,
  host: Staff,
  tx: Tx,
  seen: Seen<Offer>,
  reason: Reason,
) -> Proved fails nothing {
  proved require secret.is_kept_from(User.of_staff(host).id, db)
  claim result

  _ = with_drop(db, secret, host, tx.now, seen, reason)
  writes_alike(db, secret, club => {
    var own = copy tx

    // allow(lost-edit): each run gets its own copy, and so the same time
    mending.replace(host, edit club, edit own, seen, reason)
  })
}

pub fn take_back(db: State, secret: Secret, host: Staff, tx: Tx, seen: Seen<Version>) -> Proved
    fails nothing {
  proved require secret.is_kept_from(host.id, db)
  claim result

  writes_alike(db, secret, club => {
    var own = copy tx

    // allow(lost-edit): each run gets its own copy, and so the same time
    mending.take_back(host, edit club, edit own, seen)
  })
}

pub fn swap(
  db: State,
  secret: Secret,
  host: Staff,
  tx: Tx,
  seen: Seen<Version>,
  first: Int,
  second: Int,
) -> Proved fails nothing {
  proved require secret.is_kept_from(host.id, db)
  claim result

  writes_alike(db, secret, club => {
    var own = copy tx

    // allow(lost-edit): each run gets its own copy, and so the same time
    mending.swap(host, edit club, edit own, seen, first, second)
  })
}

// ## Names

// A newcomer who changes their name gets the same answer, whatever everyone else is called.
pub fn rename_as_newcomer(
  db: State,
  other: State,
  user: User,
  tx: Tx,
  name: Edit<account.UserName>,
) -> Proved fails nothing {
  proved require tx.members.get(user.id)?.role == Role.newcomer.rank()
  proved require identical(other, State { ..db, names: other.names })
    and other.names.row(user.id) == db.names.row(user.id)
  claim result

  var one = copy db, one_tx = copy tx, two = copy other, two_tx = copy tx

  // allow(lost-edit): these are dry runs
  (first, second) = (
    answer(() => account.rename(user, edit one, edit one_tx, name)),
    answer(() => account.rename(user, edit two, edit two_tx, name)),
  )

  proof_only(identical(first, second))
}

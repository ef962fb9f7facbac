// What the server saves. Rows are held in memory, and each change is synced to a log on disk before
// the reply is sent. rules.stet says how they may change, and invariants.stet how they fit
// together.
part rules, invariants

import time
import server/members { Members }
import server/private_rows { Private }
import server/saved_state
import server/store
import ../share/season { MeetingCount, Stage }
import ../share/spelling
import ./names
import ./roles { Role }
import ./texts { Author, Pitch, Place, Reason, SeasonName, Title, UserName }

pub type PageCount = Int where 1 <= it <= 9_999, "Enter from 1 to 9,999 pages, or leave it blank."

pub data Season { name: SeasonName, meetings: MeetingCount, stage: Stage = :nominating }
pub data Book { title: Title, author: Author, pages: PageCount?, pitch: Pitch, nominator_id: Text }

// Two nominations in a season are the same book if these are equal.
pub fn Book.identity(self) -> (Text, Text) { (spelling.key(@title), spelling.key(@author)) }

// `ticks` has books' ids.
pub data Ballot { ticks: List<Text> = [] }

// When and where a meeting is held. `revision` counts the times that it has been saved. An earlier
// version's plan gets 1, since it may have been changed after that version's last download.
pub data Plan {
  date: time.Date? = none,
  starts: time.TimeOfDay? = none,
  place: Place = "",
  revision: Int = 1,
}

// A host dropped the book that had this seat. share/extra_rounds.stet says what a seat is.
pub data Drop { seat: Int, reason: Reason }

// What hosts have done to a season's program. `seats` has each meeting's, `drops` are in the order
// that they were made, and `revision` counts the changes, including those that undid others.
pub data Mending { seats: List<Int>, drops: List<Drop> = [], revision: Int = 0 }
  where (every later in 0..seats.size { not seats[..later].has(seats[later]) })
    and seats.all(seat => 0 <= seat < seats.size)
    and drops.all(drop => 0 <= drop.seat < seats.size)

// The winners aren't saved. They follow from the books, the ballots and the number of meetings,
// none of which can change once voting has closed, and in extra rounds from the drops too.
pub type State {
  // By user id. Show these to others, and not email addresses.
  pub names: store.Table<Text, UserName> = store.Table(),

  // By id.
  pub seasons: store.Table<Text, Season> = store.Table(),

  // By season and id. A rule keeps a season's ids in the order of nomination.
  pub books: store.Table<(Text, Text), Book> = store.Table(),

  // By season and reader. Only access.stet can look inside one.
  pub ballots: store.Table<(Text, Text), Private<Ballot>> = store.Table(),

  // By season and the meeting's number, from 1.
  pub plans: store.Table<(Text, Int), Plan> = store.Table(),

  // By season. One that has never been mended has no row.
  pub mendings: store.Table<Text, Mending> = store.Table(),
}

pub State is store.Tables

pub fn State.stage_of(self, season_id: Str) -> Stage? { @seasons.get(season_id)?.stage }

fn State.has_opened_voting(self, season_id: Str) -> Bool {
  @stage_of(season_id) is some(:voting | :closed | :published)
}

pub fn State.mending_of(self, season_id: Str, meetings: MeetingCount) -> Mending {
  @mendings.get(season_id) else Mending { seats: List.filled_by(meetings, seat => seat) }
}

// The server doesn't know the club's time zone, and the last one is twelve hours behind UTC.
pub fn is_over_everywhere(date: time.Date, now: Moment) -> Bool { date < time.date(now - 12h) }

// `number` is the meeting's, from 1.
pub fn State.is_meeting_over(self, season_id: Str, number: Int, now: Moment) -> Bool {
  @plans.get((season_id, number))?.date is some(date) and is_over_everywhere(date, now)
}

// The ids of a season's books, in the order of nomination.
pub spec fn State.book_ids(self, season_id: Text) -> [Text] { ids_under(@books, season_id) }

pub spec fn State.voter_ids(self, season_id: Text) -> [Text] { ids_under(@ballots, season_id) }

spec fn ids_under<V: Copy + Owned>(rows: store.Table<(Text, Text), V>, season_id: Text) -> [Text] {
  opaque

  claim every id: Text { result.has(id) == (rows.row((season_id, id)) is not none) }
  claim result.strictly_sorted((a, b) => a < b)

  rows.entries().filter(entry => entry.0.0 == season_id).map(entry => entry.0.1)
}

// The ids of a season's rows in this table, in order.
pub fn ids_in<V: Copy + Owned>(rows: store.Table<(Text, Text), V>, season_id: Str) -> List<Text> {
  claim result == ids_under(rows, season_id)

  ids = rows.keys_in(:under(season_id)).map(key => key.1)
  proof same_members_sorted(ids, ids_under(rows, season_id), (a, b) => a < b)
  ids
}

// What's on a saved ballot. It never runs, so only claims can use it.
pub spec fn State.ballot_of(self, season_id: Text, reader_id: Text) -> Ballot? {
  stored = try @ballots.row((season_id, reader_id))
  stored.read(private_rows.read_as(stored.owner))
}

pub spec fn State.has_ticked(self, season_id: Text, reader_id: Text, book_id: Text) -> Bool {
  @ballot_of(season_id, reader_id) is some(ballot) and ballot.ticks.has(book_id)
}

// Finds another nomination of `book`, in the same season as `key`.
pub fn State.double_of(self, key: (Text, Text), book: Book) -> Book? {
  claim (result is none) == every other_key: (Text, Text) {
    if other_key.0 == key.0 and other_key != key and @books.row(other_key) is some(other) {
      other.identity() != book.identity()
    }
  }

  identity = book.identity()
  for (other_key, other) in @books.all().under(key.0).to_list() {
    if other_key != key and other.identity() == identity { return other }
  }

  none
}

pub const database = saved_state.Database<State>.new()

// Users sign in with an email address that they've shown is theirs. Their session is in a cookie.
pub const store_options: saved_state.Options = saved_state.Options {
  members: members.Options {
    token_transport: :cookie,
    names: :confirmed_emails,
    top_role: Role.host.rank(),  // This lets one host remove another who has left.
  },
}

pub State is saved_state.Stored {
  keeps_members = true
  keeps_jobs = true
  staff_role = Role.host.rank()  // The lowest rank for an export that takes `Staff`.

  // This runs after every change, and nothing is saved if a rule is broken.
  fn rules(before: State, after: State, edit tx: saved_state.Tx) {
    // A new table won't compile until it's listed here.
    State { names: _, seasons: _, books: _, ballots: _, plans: _, mendings: _ } = after

    keep_name_rules(before, after, edit tx)
    keep_text_rules(before, after, edit tx)
    keep_season_rules(before, after, edit tx)
    keep_book_rules(before, after, edit tx)
    keep_ballot_rules(before, after, edit tx)
    keep_program_rules(before, after, edit tx)

    if not tx.skips_proof {
      proved require if before.is_valid() { after.is_valid() }
    }
  }

  // This runs after every change too, and at a start, on all the rows that another build saved.
  fn invariants(before: State, after: State, edit checks: saved_state.Checks) {
    keep_rows_valid(before, after, edit checks)

    proved require if before.is_valid() and checks.have_passed() { after.has_valid_ballots() }
    proved require if before.is_valid() and checks.have_passed() { after.has_valid_books() }
  }
}

// What the server saves, and the rules that it follows. Rows are held in memory, and each change is
// synced to a log on disk before the reply is sent.
import time
import server/members { Members }
import server/private_rows { Private }
import server/saved_state
import server/store
import ../share/season { MeetingCount, Stage }
import ../share/spelling
import ./names
import ./roles { Role }
import ./texts { Author, Pitch, Place, Reason, SeasonName, Title, UserName }

pub type PageCount = Int where 1 <= it <= 9_999, "Enter from 1 to 9,999 pages, or leave it blank."

pub data Season { name: SeasonName, meetings: MeetingCount, stage: Stage = :nominating }
pub data Book { title: Title, author: Author, pages: PageCount?, pitch: Pitch, nominator_id: Text }

// Two nominations in a season are the same book if these are equal.
pub fn Book.identity(self) -> (Text, Text) { (spelling.key(@title), spelling.key(@author)) }

// `ticks` has books' ids.
pub data Ballot { ticks: List<Text> = [] }

// When and where a meeting is held. `revision` counts the times that it has been saved. An earlier
// version's plan gets 1, since it may have been changed after that version's last download.
pub data Plan {
  date: time.Date? = none,
  starts: time.TimeOfDay? = none,
  place: Place = "",
  revision: Int = 1,
}

// A host dropped the book that had this seat. share/extra_rounds.stet says what a seat is.
pub data Drop { seat: Int, reason: Reason }

// What hosts have done to a season's program. `seats` has each meeting's, `drops` are in the order
// that they were made, and `revision` counts the changes, including those that undid others.
pub data Mending { seats: List<Int>, drops: List<Drop> = [], revision: Int = 0 }
  where (every later in 0..seats.size { not seats[..later].has(seats[later]) })
    and seats.all(seat => 0 <= seat < seats.size)
    and drops.all(drop => 0 <= drop.seat < seats.size)

// The winners aren't saved. They follow from the books, the ballots and the number of meetings,
// none of which can change once voting has closed, and in extra rounds from the drops too.
pub type State {
  // By user id. Show these to others, and not email addresses.
  pub names: store.Table<Text, UserName> = store.Table(),

  // By id.
  pub seasons: store.Table<Text, Season> = store.Table(),

  // By season and id. A rule below keeps a season's ids in the order of nomination.
  pub books: store.Table<(Text, Text), Book> = store.Table(),

  // By season and reader. Only access.stet can look inside one.
  pub ballots: store.Table<(Text, Text), Private<Ballot>> = store.Table(),

  // By season and the meeting's number, from 1.
  pub plans: store.Table<(Text, Int), Plan> = store.Table(),

  // By season. One that has never been mended has no row.
  pub mendings: store.Table<Text, Mending> = store.Table(),
}

pub State is store.Tables

pub fn State.stage_of(self, season_id: Str) -> Stage? { @seasons.get(season_id)?.stage }

fn State.has_opened_voting(self, season_id: Str) -> Bool {
  @stage_of(season_id) is some(:voting | :closed | :published)
}

pub fn State.mending_of(self, season_id: Str, meetings: MeetingCount) -> Mending {
  @mendings.get(season_id) else Mending { seats: List.filled_by(meetings, seat => seat) }
}

// The server doesn't know the club's time zone, and the last one is twelve hours behind UTC.
pub fn is_over_everywhere(date: time.Date, now: Moment) -> Bool { date < time.date(now - 12h) }

// `number` is the meeting's, from 1.
pub fn State.is_meeting_over(self, season_id: Str, number: Int, now: Moment) -> Bool {
  @plans.get((season_id, number))?.date is some(date) and is_over_everywhere(date, now)
}

// The ids of a season's books, in the order of nomination.
pub spec fn State.book_ids(self, season_id: Text) -> [Text] { ids_under(@books, season_id) }

pub spec fn State.voter_ids(self, season_id: Text) -> [Text] { ids_under(@ballots, season_id) }

spec fn ids_under<V: Copy + Owned>(rows: store.Table<(Text, Text), V>, season_id: Text) -> [Text] {
  opaque

  claim every id: Text { result.has(id) == (rows.row((season_id, id)) is not none) }
  claim result.strictly_sorted((a, b) => a < b)

  rows.entries().filter(entry => entry.0.0 == season_id).map(entry => entry.0.1)
}

// The ids of a season's rows in this table, in order.
pub fn ids_in<V: Copy + Owned>(rows: store.Table<(Text, Text), V>, season_id: Str) -> List<Text> {
  claim result == ids_under(rows, season_id)

  ids = rows.keys_in(:under(season_id)).map(key => key.1)
  proof same_members_sorted(ids, ids_under(rows, season_id), (a, b) => a < b)
  ids
}

// What's on a saved ballot. It never runs, so only claims can use it.
pub spec fn State.ballot_of(self, season_id: Text, reader_id: Text) -> Ballot? {
  stored = try @ballots.row((season_id, reader_id))
  stored.read(private_rows.read_as(stored.owner))
}

pub spec fn State.has_ticked(self, season_id: Text, reader_id: Text, book_id: Text) -> Bool {
  @ballot_of(season_id, reader_id) is some(ballot) and ballot.ticks.has(book_id)
}

// What the count takes for granted. A closed season can't be changed or deleted, so if this were
// ever false of one, nobody could mend it.
pub spec fn State.is_valid(self) -> Bool { @has_valid_ballots() and @has_valid_books() }

pub proof fn new_club_is_valid() { claim State {}.is_valid() }

spec fn State.has_valid_ballots(self) -> Bool {
  every key: (Text, Text) {
    if @ballots.row(key) is some(stored) {
      stored.owner == key.1
        and @has_opened_voting(key.0)
        and @ballot_of(key.0, key.1) is some(ballot)
        and every book_id in ballot.ticks { @books.row((key.0, book_id)) is not none }
    }
  }
}

spec fn State.has_valid_books(self) -> Bool {
  every key: (Text, Text) { @books.row(key) is none or @seasons.row(key.0) is not none }
}

// Finds another nomination of `book`, in the same season as `key`.
pub fn State.double_of(self, key: (Text, Text), book: Book) -> Book? {
  claim (result is none) == every other_key: (Text, Text) {
    if other_key.0 == key.0 and other_key != key and @books.row(other_key) is some(other) {
      other.identity() != book.identity()
    }
  }

  identity = book.identity()
  for (other_key, other) in @books.all().under(key.0).to_list() {
    if other_key != key and other.identity() == identity { return other }
  }

  none
}

pub const database = saved_state.Database<State>.new()

// Users sign in with an email address that they've shown is theirs. Their session is in a cookie.
pub const store_options: saved_state.Options = saved_state.Options {
  members: members.Options {
    token_transport: :cookie,
    names: :confirmed_emails,
    top_role: Role.host.rank(),  // This lets one host remove another who has left.
  },
}

pub State is saved_state.Stored {
  keeps_members = true
  keeps_jobs = true
  staff_role = Role.host.rank()  // The lowest rank for an export that takes `Staff`.

  // This runs after every change, and nothing is saved if a rule is broken. Each `proved require`
  // also has `stet prove` show that no mutation can break its rule.
  fn rules(before: State, after: State, edit tx: saved_state.Tx) {
    // A new table won't compile until it's listed here.
    State { names: _, seasons, books: _, ballots: _, plans, mendings } = after
    is_host = tx.role >= Role.host.rank()

    only_own_name =
      after.names.all_changes(before.names, (member_id, _, _) => member_id == tx.user_id)
    tx.guard_rule("only a host can set someone else's name", only_own_name or is_host)

    // This isn't part of UserName, since names that an earlier version saved have to stay.
    shows_names =
      after.names.all_new_values(before.names, name => name, name => spelling.is_visible(name))
    kept_visible = tx.keeps_rule("a new name can be seen", shows_names)
    proved require kept_visible

    kept_readable = tx.keeps_rule(
      "a new title, author or season's name can be seen",
      adds_nothing_unseen(before, after),
    )
    proved require kept_readable

    // This can't be proved, since no claim says what the library does to accounts. Nor is it told
    // what role someone had, so `people.give_role` has a claim about a name that comes into use.
    tx.guard_rule(
      "a name isn't changed to match one in use",
      adds_no_namesake(before, after, tx.members),
    )

    leaves_seasons_alone = seasons.all_changes(before.seasons, (_, _, _) => false)
      and plans.all_changes(before.plans, (_, _, _) => false)
      and mendings.all_changes(before.mendings, (_, _, _) => false)
    kept_hosting = tx.keeps_rule("only a host runs a season", leaves_seasons_alone or is_host)
    proved require kept_hosting

    kept_order =
      tx.keeps_rule("a season only moves forward, a step at a time", moves_forward(before, after))
    proved require kept_order

    kept_length = tx.keeps_rule(
      "a season and its length are fixed once voting closes",
      keeps_length(before, after),
    )
    proved require kept_length

    kept_supply =
      tx.keeps_rule("a vote has a book for every meeting", has_enough_books(before, after))
    proved require kept_supply

    kept_books = tx.keeps_rule("the books are fixed once voting opens", keeps_books(before, after))
    proved require kept_books

    kept_nominations = tx.keeps_rule(
      "a nomination is its reader's own, and keeps its title",
      respects_nominators(before, after, tx.user_id, tx.role),
    )
    proved require kept_nominations

    // Ties rest on this. It can't be proved, since no claim of `tx.new_id` says how its ids sort.
    tx.guard_rule("a new nomination goes to the end of the line", adds_books_last(before, after))

    kept_single =
      tx.keeps_rule("a season never gains a second copy of a book", adds_no_double(before, after))
    proved require kept_single

    kept_ballots =
      tx.keeps_rule("ballots only change while voting is open", keeps_ballots(before, after))
    proved require kept_ballots

    kept_voters = tx.keeps_rule(
      "only its reader fills in a ballot",
      respects_voters(before, after, tx.user_id, tx.role),
    )
    proved require kept_voters

    kept_rounds = tx.keeps_rule(
      "an extra round stays as it was until it's taken back",
      keeps_earlier_drops(before, after),
    )
    proved require kept_rounds

    kept_past = tx.keeps_rule(
      "a meeting that's over keeps its book",
      keeps_past_meetings(before, after, tx.now),
    )
    proved require kept_past

    kept_calendars = tx.keeps_rule(
      "a change to a plan or a program raises its revision",
      raises_revisions(before, after),
    )
    proved require kept_calendars

    if not tx.skips_proof {
      proved require if before.is_valid() { after.is_valid() }
    }
  }

  // This runs after every change too, and at a start, on all the rows that another build saved.
  fn invariants(before: State, after: State, edit checks: saved_state.Checks) {
    State { names: _, seasons, books, ballots, plans: _, mendings } = after

    ticks_name_books = ballots.all_changes(before.ballots, (key, _, now) => {
      stored = now else return true
      stored.read(private_rows.read_as(stored.owner)) is some(ballot)
        and ballot.ticks.all(book_id => books.has((key.0, book_id)))
    })

    checks.guard_rule("a tick names a book of its own season", ticks_name_books)

    ballots_belong = ballots.all_changes(before.ballots, (key, _, now) => {
      now is none or (now?.owner == key.1 and after.has_opened_voting(key.0))
    })

    checks.guard_rule("a ballot belongs to its reader, and to a vote", ballots_belong)

    books_belong = books.all_changes(before.books, (key, _, now) => {
      if now is none { not after.has_opened_voting(key.0) } else { seasons.has(key.0) }
    })

    checks.guard_rule("a book belongs to a season, and stays for its vote", books_belong)

    leaves_no_strays = seasons.all_changes(before.seasons, (id, _, now) => {
      (now is not none or books.count_under(id) == 0)
        and (after.has_opened_voting(id) or ballots.count_under(id) == 0)
    })

    checks.guard_rule("a season leaves no books or ballots behind", leaves_no_strays)

    mendings_fit = mendings.all_changes(before.mendings, (id, _, now) => {
      mending = now else return true
      seasons.get(id) is some(season)
        and season.stage.is_voting_over()
        and mending.seats.size == season.meetings
        and mending.drops.size <= books.count_under(id) - season.meetings
    })

    checks.guard_rule(
      "a mended program has a closed vote, and a book for every round",
      mendings_fit,
    )

    proved require if before.is_valid() and checks.have_passed() { after.has_valid_ballots() }
    proved require if before.is_valid() and checks.have_passed() { after.has_valid_books() }
  }
}

// Those that an earlier version saved have to stay, so this is only about those that change.
fn adds_nothing_unseen(before: State, after: State) -> Bool {
  after.books.all_new_values(before.books, book => book.title, title => spelling.is_visible(title))
    and after.books.all_new_values(
      before.books,
      book => book.author,
      author => spelling.is_visible(author),
    )
    and after.seasons.all_new_values(
      before.seasons,
      season => season.name,
      name => spelling.is_visible(name),
    )
}

// Saved names may already match, so this is only about those that change.
fn adds_no_namesake(before: State, after: State, everyone: Members) -> Bool {
  after.names.all_changes(before.names, (id, was, now) => {
    name = now else return true
    was == name
      or not (names.is_in_club(everyone, id) or names.participants(after).has(id))
      or not names.is_taken(after, everyone, id, name)
  })
}

fn moves_forward(before: State, after: State) -> Bool {
  after.seasons.all_changes(before.seasons, (_, was, now) => match (was?.stage, now?.stage) {
    (none, some(:nominating))
      | (some(:nominating), some(:voting))
      | (some(:voting), some(:closed))
      | (some(:closed), some(:published)) => true
    (old_stage, new_stage) => new_stage is none or old_stage == new_stage
  })
}

fn keeps_length(before: State, after: State) -> Bool {
  after.seasons.all_changes(before.seasons, (_, was, now) => {
    was?.stage is not some(:closed | :published) or now?.meetings == was?.meetings
  })
}

fn has_enough_books(before: State, after: State) -> Bool {
  after.seasons.all_changes(before.seasons, (id, was, now) => {
    season = now else return true
    season.stage is :nominating
      or after.books.count_under(id) >= season.meetings
      or (season.stage.is_voting_over() and was?.meetings == season.meetings)
  })
}

fn keeps_books(before: State, after: State) -> Bool {
  after.books.all_changes(before.books, (key, _, book) => {
    stays_in(:nominating, key.0, before, after)
      or (book is none and is_called_off(key.0, before, after))
  })
}

fn respects_nominators(before: State, after: State, user_id: Str, rank: Int) -> Bool {
  after.books.all_changes(before.books, (_, was, now) => match now {
    some(book) => rank >= Role.reader.rank()
      and book.nominator_id == user_id
      and (was is none or (was?.nominator_id == user_id and was?.title == book.title))
    none => was?.nominator_id == user_id or rank >= Role.host.rank()
  })
}

fn adds_books_last(before: State, after: State) -> Bool {
  after.books.all_changes(before.books, (key, was, _) => {
    was is not none or before.books.keys_in(:under(key.0)).all(earlier => earlier < key)
  })
}

// Saved seasons may already have doubles, so this is only about books that get a title or an
// author.
fn adds_no_double(before: State, after: State) -> Bool {
  after.books.all_changes(before.books, (key, was, now) => {
    book = now else return true
    (was?.title == book.title and was?.author == book.author) or after.double_of(key, book) is none
  })
}

fn keeps_ballots(before: State, after: State) -> Bool {
  after.ballots.all_changes(before.ballots, (key, _, ballot) => {
    stays_in(:voting, key.0, before, after)
      or (ballot is none and is_called_off(key.0, before, after))
  })
}

fn respects_voters(before: State, after: State, user_id: Str, rank: Int) -> Bool {
  after.ballots.all_changes(before.ballots, (key, _, now) => match now {
    some(ballot) => rank >= Role.reader.rank() and key.1 == user_id and ballot.owner == user_id
    none => is_called_off(key.0, before, after)
  })
}

// A change adds a drop at the end, or takes the last one off, or leaves them alone.
fn keeps_earlier_drops(before: State, after: State) -> Bool {
  after.mendings.all_changes(before.mendings, (_, was, now) => {
    mending = now else return false
    (earlier, later) = (was?.drops else [], mending.drops)
    common = min(earlier.size, later.size)
    max(earlier.size, later.size) <= common + 1 and earlier[..common] == later[..common]
  })
}

// Given the rule above, a meeting has the same book if it has the same seat, and as many books have
// been dropped from that.
fn keeps_past_meetings(before: State, after: State, now: Moment) -> Bool {
  after.mendings.all_changes(before.mendings, (id, _, row) => {
    mending = row else return true
    season = before.seasons.get(id) else return false
    earlier = before.mending_of(id, season.meetings)
    for place, seat in mending.seats {
      keeps_book = earlier.seats.get(place) == seat
        and earlier.drops.count(it => it.seat == seat) == mending.drops.count(it => it.seat == seat)
      if not keeps_book and before.is_meeting_over(id, place + 1, now) { return false }
    }

    true
  })
}

// A calendar entry's sequence number is the sum of these two, so it rises with them and never
// falls.
fn raises_revisions(before: State, after: State) -> Bool {
  after.plans.all_changes(before.plans, (_, was, now) => {
    was == now or (now is some(plan) and plan.revision > (was?.revision else 0))
  })
    and after.mendings.all_changes(before.mendings, (_, was, now) => {
      was == now or (now is some(mending) and mending.revision > (was?.revision else 0))
    })
}

fn stays_in(stage: Stage, season_id: Str, before: State, after: State) -> Bool {
  before.stage_of(season_id) == stage and after.stage_of(season_id) == stage
}

// Whether this change deletes the season, before its voting has closed.
fn is_called_off(season_id: Str, before: State, after: State) -> Bool {
  before.stage_of(season_id) is some(:nominating | :voting) and after.stage_of(season_id) is none
}

// How the saved rows may change. Each section names its rules, and then has their tests. Every rule
// is checked at each change, and a `proved require` also has `stet prove` show that no mutation can
// break it.
part of state

// ## People's names

fn keep_name_rules(before: State, after: State, edit tx: saved_state.Tx) {
  only_own_name = after.names.all_changes(before.names, (id, _, _) => id == tx.user_id)
  tx.guard_rule("only a host can set someone else's name", only_own_name or is_by_host(tx))

  // This can't be proved, since no claim says what the library does to accounts. Nor is it told
  // what role someone had, so `people.give_role` has a claim about a name that comes into use.
  tx.guard_rule(
    "a name isn't changed to match one in use",
    adds_no_namesake(before, after, tx.members),
  )
}

// Saved names may already match, so this is only about those that change.
fn adds_no_namesake(before: State, after: State, everyone: Members) -> Bool {
  after.names.all_changes(before.names, (id, was, now) => {
    name = now else return true
    was == name
      or not (names.is_in_club(everyone, id) or names.participants(after).has(id))
      or not names.is_taken(after, everyone, id, name)
  })
}

// ## Text that has to be seen
// This isn't part of the texts' types, since those that an earlier version saved have to stay. So
// these are only about the texts that change.

fn keep_text_rules(before: State, after: State, edit tx: saved_state.Tx) {
  kept_visible = tx.keeps_rule("a new name can be seen", adds_no_unseen_name(before, after))
  proved require kept_visible

  kept_readable = tx.keeps_rule(
    "a new title, author or season's name can be seen",
    adds_nothing_unseen(before, after),
  )
  proved require kept_readable
}

fn adds_no_unseen_name(before: State, after: State) -> Bool {
  after.names.all_new_values(before.names, name => name, name => spelling.is_visible(name))
}

fn adds_nothing_unseen(before: State, after: State) -> Bool {
  after.books.all_new_values(before.books, book => book.title, title => spelling.is_visible(title))
    and after.books.all_new_values(
      before.books,
      book => book.author,
      author => spelling.is_visible(author),
    )
    and after.seasons.all_new_values(
      before.seasons,
      season => season.name,
      name => spelling.is_visible(name),
    )
}

// ## Seasons

fn keep_season_rules(before: State, after: State, edit tx: saved_state.Tx) {
  kept_hosting = tx.keeps_rule(
    "only a host runs a season",
    leaves_seasons_alone(before, after) or is_by_host(tx),
  )
  proved require kept_hosting

  kept_order =
    tx.keeps_rule("a season only moves forward, a step at a time", moves_forward(before, after))
  proved require kept_order

  kept_length = tx.keeps_rule(
    "a season and its length are fixed once voting closes",
    keeps_length(before, after),
  )
  proved require kept_length

  kept_supply =
    tx.keeps_rule("a vote has a book for every meeting", has_enough_books(before, after))
  proved require kept_supply
}

fn leaves_seasons_alone(before: State, after: State) -> Bool {
  after.seasons.all_changes(before.seasons, (_, _, _) => false)
    and after.plans.all_changes(before.plans, (_, _, _) => false)
    and after.mendings.all_changes(before.mendings, (_, _, _) => false)
}

fn moves_forward(before: State, after: State) -> Bool {
  after.seasons.all_changes(before.seasons, (_, was, now) => match (was?.stage, now?.stage) {
    (none, some(:nominating))
      | (some(:nominating), some(:voting))
      | (some(:voting), some(:closed))
      | (some(:closed), some(:published)) => true
    (old_stage, new_stage) => new_stage is none or old_stage == new_stage
  })
}

fn keeps_length(before: State, after: State) -> Bool {
  after.seasons.all_changes(before.seasons, (_, was, now) => {
    was?.stage is not some(:closed | :published) or now?.meetings == was?.meetings
  })
}

fn has_enough_books(before: State, after: State) -> Bool {
  after.seasons.all_changes(before.seasons, (id, was, now) => {
    season = now else return true
    season.stage is :nominating
      or after.books.count_under(id) >= season.meetings
      or (season.stage.is_voting_over() and was?.meetings == season.meetings)
  })
}

// ## Nominations

fn keep_book_rules(before: State, after: State, edit tx: saved_state.Tx) {
  kept_books = tx.keeps_rule("the books are fixed once voting opens", keeps_books(before, after))
  proved require kept_books

  kept_nominations = tx.keeps_rule(
    "a nomination is its reader's own, and keeps its title",
    respects_nominators(before, after, tx.user_id, tx.role),
  )
  proved require kept_nominations

  // Ties rest on this. It can't be proved, since no claim of `tx.new_id` says how its ids sort.
  tx.guard_rule("a new nomination goes to the end of the line", adds_books_last(before, after))

  kept_single =
    tx.keeps_rule("a season never gains a second copy of a book", adds_no_double(before, after))
  proved require kept_single
}

fn keeps_books(before: State, after: State) -> Bool {
  after.books.all_changes(before.books, (key, _, book) => {
    stays_in(:nominating, key.0, before, after)
      or (book is none and is_called_off(key.0, before, after))
  })
}

fn respects_nominators(before: State, after: State, user_id: Str, rank: Int) -> Bool {
  after.books.all_changes(before.books, (_, was, now) => match now {
    some(book) => rank >= Role.reader.rank()
      and book.nominator_id == user_id
      and (was is none or (was?.nominator_id == user_id and was?.title == book.title))
    none => was?.nominator_id == user_id or rank >= Role.host.rank()
  })
}

fn adds_books_last(before: State, after: State) -> Bool {
  after.books.all_changes(before.books, (key, was, _) => {
    was is not none or before.books.keys_in(:under(key.0)).all(earlier => earlier < key)
  })
}

// Saved seasons may already have doubles, so this is only about books that get a title or an
// author.
fn adds_no_double(before: State, after: State) -> Bool {
  after.books.all_changes(before.books, (key, was, now) => {
    book = now else return true
    (was?.title == book.title and was?.author == book.author) or after.double_of(key, book) is none
  })
}

// ## Ballots

fn keep_ballot_rules(before: State, after: State, edit tx: saved_state.Tx) {
  kept_ballots =
    tx.keeps_rule("ballots only change while voting is open", keeps_ballots(before, after))
  proved require kept_ballots

  kept_voters = tx.keeps_rule(
    "only its reader fills in a ballot",
    respects_voters(before, after, tx.user_id, tx.role),
  )
  proved require kept_voters
}

fn keeps_ballots(before: State, after: State) -> Bool {
  after.ballots.all_changes(before.ballots, (key, _, ballot) => {
    stays_in(:voting, key.0, before, after)
      or (ballot is none and is_called_off(key.0, before, after))
  })
}

fn respects_voters(before: State, after: State, user_id: Str, rank: Int) -> Bool {
  after.ballots.all_changes(before.ballots, (key, _, now) => match now {
    some(ballot) => rank >= Role.reader.rank() and key.1 == user_id and ballot.owner == user_id
    none => is_called_off(key.0, before, after)
  })
}

// ## Programs and their meetings

fn keep_program_rules(before: State, after: State, edit tx: saved_state.Tx) {
  kept_rounds = tx.keeps_rule(
    "an extra round stays as it was until it's taken back",
    keeps_earlier_drops(before, after),
  )
  proved require kept_rounds

  kept_past = tx.keeps_rule(
    "a meeting that's over keeps its book",
    keeps_past_meetings(before, after, tx.now),
  )
  proved require kept_past

  kept_calendars = tx.keeps_rule(
    "a change to a plan or a program raises its revision",
    raises_revisions(before, after),
  )
  proved require kept_calendars
}

// A change adds a drop at the end, or takes the last one off, or leaves them alone.
fn keeps_earlier_drops(before: State, after: State) -> Bool {
  after.mendings.all_changes(before.mendings, (_, was, now) => {
    mending = now else return false
    (earlier, later) = (was?.drops else [], mending.drops)
    common = min(earlier.size, later.size)
    max(earlier.size, later.size) <= common + 1 and earlier[..common] == later[..common]
  })
}

// Given the rule above, a meeting has the same book if it has the same seat, and as many books have
// been dropped from that.
fn keeps_past_meetings(before: State, after: State, now: Moment) -> Bool {
  after.mendings.all_changes(before.mendings, (id, _, row) => {
    mending = row else return true
    season = before.seasons.get(id) else return false
    earlier = before.mending_of(id, season.meetings)
    for place, seat in mending.seats {
      keeps_book = earlier.seats.get(place) == seat
        and earlier.drops.count(it => it.seat == seat) == mending.drops.count(it => it.seat == seat)
      if not keeps_book and before.is_meeting_over(id, place + 1, now) { return false }
    }

    true
  })
}

// A calendar entry's sequence number is the sum of these two, so it rises with them and never
// falls.
fn raises_revisions(before: State, after: State) -> Bool {
  after.plans.all_changes(before.plans, (_, was, now) => {
    was == now or (now is some(plan) and plan.revision > (was?.revision else 0))
  })
    and after.mendings.all_changes(before.mendings, (_, was, now) => {
      was == now or (now is some(mending) and mending.revision > (was?.revision else 0))
    })
}

// ## What several sections share

fn is_by_host(tx: saved_state.Tx) -> Bool { tx.role >= Role.host.rank() }

fn stays_in(stage: Stage, season_id: Str, before: State, after: State) -> Bool {
  before.stage_of(season_id) == stage and after.stage_of(season_id) == stage
}

// Whether this change deletes the season, before its voting has closed.
fn is_called_off(season_id: Str, before: State, after: State) -> Bool {
  before.stage_of(season_id) is some(:nominating | :voting) and after.stage_of(season_id) is none
}

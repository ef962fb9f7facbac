// Clubs whose data an earlier version saved. There are two old formats. In both, a plan has no
// revision, and no rule stops a double, a namesake or a text that can't be seen.
import time
import server/members
import server/private_rows { Private }
import server/saved_state
import server/scenarios { run_command, start }
import server/store
import ../main { first_host }
import ../roles { Role }
import ../state { Ballot, Book, Mending, Season }
import ../texts { Place, Title, UserName }

// ## The old formats
// Each lists all of its tables, since a store's State can't be generic.

data OldPlan { date: time.Date? = none, starts: time.TimeOfDay? = none, place: Place = "" }

// The format in saved/0001.
type BeforeMending {
  names: store.Table<Text, UserName> = store.Table(),
  seasons: store.Table<Text, Season> = store.Table(),
  books: store.Table<(Text, Text), Book> = store.Table(),
  ballots: store.Table<(Text, Text), Private<Ballot>> = store.Table(),
  plans: store.Table<(Text, Int), OldPlan> = store.Table(),
}

BeforeMending is store.Tables

BeforeMending is saved_state.Stored {
  keeps_members = true
  keeps_jobs = true

  fn rules(_before: Self, _after: Self, edit _tx: saved_state.Tx) {}
}

// The format in saved/0002, which added `mendings`.
type BeforePlanRevisions {
  names: store.Table<Text, UserName> = store.Table(),
  seasons: store.Table<Text, Season> = store.Table(),
  books: store.Table<(Text, Text), Book> = store.Table(),
  ballots: store.Table<(Text, Text), Private<Ballot>> = store.Table(),
  plans: store.Table<(Text, Int), OldPlan> = store.Table(),
  mendings: store.Table<Text, Mending> = store.Table(),
}

BeforePlanRevisions is store.Tables

BeforePlanRevisions is saved_state.Stored {
  keeps_members = true
  keeps_jobs = true

  fn rules(_before: Self, _after: Self, edit _tx: saved_state.Tx) {}
}

// ## The clubs

pub type OldClub = with_namesakes | with_largest_season | with_mended_season

// Runs a scene on today's server, once an earlier version has saved this club. As in any scene, its
// first host is `signed_in("host")`.
pub fn play_on(club: OldClub, scene: fn()) {
  scenarios.run(
    main.main,
    autostart: false,
    settings: first_host,
    other_programs: save_club,
    () => {
      expect run_command(old_settings, program: club.name).exit_code == 0
      start([])
      scene()
    },
  )
}

// A person is added by the variable that has their address.
const old_settings = """
  DATA=data PASSWORD=a-password
  ANN=ann@example.com TWIN=twin@example.com GHOST=ghost@example.com FLO=flo@example.com
  """

// This stands in for the earlier version's main.
fn save_club(club_name: Str) -> u8 {
  match OldClub.from_name(club_name) else panic("there's no such club") {
    :with_namesakes => save_namesakes()
    :with_largest_season => save_largest_season()
    :with_mended_season => save_mended_season()
  } catch error {
    panic("{error}")
  }

  0
}

// Two readers called Ann, and one whose name is a Braille space.
fn save_namesakes() {
  save_person<BeforeMending>("ANN", :reader, (db, id) => db.names.insert(id, "Ann"))
  save_person<BeforeMending>("TWIN", :reader, (db, id) => db.names.insert(id, "Ann"))
  save_person<BeforeMending>("GHOST", :reader, (db, id) => db.names.insert(id, "\u{2800}"))
}

// A reader called Ann, and the seasons "long" and "short".
fn save_largest_season() {
  save_person<BeforeMending>("ANN", :reader, (db, id) => {
    db.names.insert(id, "Ann")
    add_largest_season(edit db, id)
    add_season_with_double(edit db, id)
  })
}

// A host called Flo, and the seasons "mended", "asked-twice" and "unseen".
fn save_mended_season() {
  save_person<BeforePlanRevisions>("FLO", :host, (db, id) => {
    db.names.insert(id, "Flo")
    add_mended_season(edit db, id)
    add_published_season(edit db, "asked-twice", id, ["?", "?\u{200b}", "Kim"])
    add_unseen_season(edit db, id)
  })
}

// Saves an account in this format, along with the rows that `add_rows` makes for its id.
fn save_person<Format: saved_state.Stored>(
  variable: Literal,
  role: Role,
  add_rows: fn(edit Format, Str),
) {
  database = saved_state.Database<Format>.new()
  with saved_state.Store = database.open(state.store_options) {
    members.add_admin_from_env_with(variable, "PASSWORD", database, role.rank(), (draft, added) => {
      add_rows(edit draft.state, added.id)
    })
  }
}

// ## Their seasons

fn book(title: Title, nominator_id: Str) -> Book {
  Book { title, author: "Anon", pages: none, pitch: "", nominator_id }
}

pub fn volume_id(number: Int) -> Text { "volume-{number.zero_pad(3)}" }

// Its one reader ticked the last of its 200 books, and the others follow in their order.
fn add_largest_season(edit db: BeforeMending, reader_id: Str) {
  db.seasons.insert("long", Season { name: "The long one", meetings: 24, stage: :published })
  for number in 1..=200 {
    db.books.insert(("long", volume_id(number)), book("Volume {number}", reader_id))
  }

  db.ballots.insert(("long", reader_id), Private(reader_id, Ballot { ticks: [volume_id(200)] }))
  for number in 1..=24 {
    date = time.Date.parse("2027-04-{number.zero_pad(2)}")
    db.plans.insert(("long", number), OldPlan { date })
  }
}

// Its voting is open, and its first two nominations are the same book.
fn add_season_with_double(edit db: BeforeMending, reader_id: Str) {
  db.seasons.insert("short", Season { name: "The short one", meetings: 1, stage: :voting })
  titles: List<Title> = ["Volume 200", "VOLUME-200", "Volume 24", "Emma"]
  for place, title in titles {
    db.books.insert(("short", "book-{place}"), book(title, reader_id))
  }
}

// The first two books won its meetings. The books' ids are "book-0" and so on.
fn add_published_season(edit db: BeforePlanRevisions, id: Str, reader_id: Str, titles: [Title]) {
  db.seasons.insert(id, Season { name: "Spring", meetings: 2, stage: :published })
  for place, title in titles {
    db.books.insert((id, "book-{place}"), book(title, reader_id))
  }

  db.ballots.insert((id, reader_id), Private(reader_id, Ballot { ticks: ["book-0", "book-1"] }))
}

// Three swaps have left it as Dune, Emma, and its calendar entries had the sequence number 3.
fn add_mended_season(edit db: BeforePlanRevisions, reader_id: Str) {
  add_published_season(edit db, "mended", reader_id, ["Emma", "Dune", "Kim"])
  db.mendings.insert("mended", Mending { seats: [1, 0], revision: 3 })
  for number in 1..=2 {
    db.plans.insert(("mended", number), OldPlan { date: time.Date.parse("2027-0{number + 3}-06") })
  }
}

// Its name is a Braille space, and so are its first book's title and author. The other's author is
// only an override of direction, which a field doesn't show.
fn add_unseen_season(edit db: BeforePlanRevisions, reader_id: Str) {
  db.seasons.insert("unseen", Season { name: "\u{2800}", meetings: 3 })
  db.books.insert(("unseen", "0"), Book { ..book("\u{2800}", reader_id), author: "\u{2800}" })
  db.books.insert(("unseen", "00"), Book { ..book("Emma", reader_id), author: "\u{202e}" })
}

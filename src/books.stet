// The books that readers nominate for a season.
import calls { Edit, Seen }
import server/backend { Tx, User }
import ../share/direction
import ./access
import ./account
import ./roles { Role }
import ./state { PageCount, State }
import ./texts { Author, Pitch, Title, check_visible }

// A longer ballot couldn't be read, and every reader's page works through all of it.
const max_books = 200

// The part of a nomination that can be edited.
pub data About { author: Author, pages: PageCount?, pitch: Pitch }

pub data Book { key id: Text, title: Title, about: About }

fn Book.new(id: Str, saved: state.Book) -> Book {
  about = About { author: saved.author, pages: saved.pages, pitch: saved.pitch }
  Book { id, title: saved.title, about }
}

// Whether this is the saved book at that place in the order of nomination, from 0.
pub spec fn Book.is_at(self, place: Int, db: State, season_id: Text) -> Bool {
  db.book_ids(season_id).get(place) == @id
    and db.books.row((season_id, @id)) is some(saved)
    and @title == saved.title
    and @about.author == saved.author
}

// `number` is the book's place in the order of nomination, from 1.
pub data Nomination { book: Book, number: Int, nominator: Text, may_edit: Bool, may_withdraw: Bool }

// Gives the earliest first.
export query list(user: User, db: State, season_id: Text) -> List<Nomination> {
  claim succeeds == (user.role >= Role.reader.rank() and db.seasons.row(season_id) is not none)

  // The count and the page know a book by its place in this list.
  claim if succeeds { result.size == db.book_ids(season_id).size }
  claim if succeeds {
    every place in 0..result.size {
      result[place].number == place + 1 and result[place].book.is_at(place, db, season_id)
    }
  }

  is_open = access.season(db, user, season_id).stage is :nominating
  var nominations = List<Nomination>()
  for place, (id, saved) in access.books(db, user, season_id) {
    nominations.push(Nomination {
      book: Book(id, saved),
      number: place + 1,
      nominator: account.name_of(db, saved.nominator_id),
      may_edit: is_open and access.book_refusal(user, saved, :update) is none,
      may_withdraw: is_open and access.book_refusal(user, saved, :withdraw) is none,
    })
  }

  nominations
}

export mutation nominate(
  user: User,
  edit db: State,
  edit tx: Tx,
  season_id: Text,
  title: Title,
  about: About,
) {
  check_nominating(db, user, season_id)
  check_visible<Title>(title, field: "title")
  check_visible<Author>(about.author, field: "author")
  if db.books.count_under(season_id) >= max_books {
    fail calls.invalid("This season has {max_books} nominations, which is as many as it can take.")
  }

  id = tx.new_id()
  About { author, pages, pitch } = about
  book = state.Book { title, author, pages, pitch, nominator_id: user.id }
  check_unique(db, season_id, id, book)
  db.books.insert((season_id, id), book)
}

export mutation update(
  user: User,
  edit db: State,
  season_id: Text,
  id: Text,
  change: Edit<About>,
) -> About {
  check_nominating(db, user, season_id)
  saved = access.book(db, user, season_id, id, :update)
  about = change.over(Book(id, saved).about)
  About { author, pages, pitch } = about

  // An earlier version's may be invisible.
  if author != saved.author { check_visible<Author>(author, field: "author") }
  book = state.Book { ..saved, author, pages, pitch }
  check_unique(db, season_id, id, book)
  db.books.put((season_id, id), book)
  about
}

export mutation withdraw(user: User, edit db: State, season_id: Text, seen: Seen<Book>) {
  check_nominating(db, user, season_id)
  id = seen.value.id
  seen.check_unchanged(Book(id, access.book(db, user, season_id, id, :withdraw)))
  db.books.remove((season_id, id))
}

fn check_nominating(db: State, user: User, season_id: Str) {
  if access.season(db, user, season_id).stage is not :nominating {
    fail calls.invalid("Nominations have ended, so the books can't be changed.")
  }
}

// A book that was listed twice could fill two meetings. `book` is about to be saved under `id`.
fn check_unique(db: State, season_id: Str, id: Str, book: state.Book) {
  // A double that's already saved can still have its pitch and pages edited.
  if db.books.get((season_id, id))?.author == book.author { return }

  other = db.double_of((season_id, id), book) else return
  nominator = direction.isolated(account.name_of(db, other.nominator_id))
  fail calls.invalid("{nominator} has already nominated that book.")
}

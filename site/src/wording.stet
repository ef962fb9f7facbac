// Phrases that several screens use. What someone typed is already isolated in them.
import ../../share/direction { isolated }
import ../../share/spelling
import ../../src/books { Book }
import ../../src/results { OpenBallot }
import ../../src/seasons { Overview }

pub fn books(count: Int) -> Text { count.with_noun("book", "books") }
pub fn meetings(count: Int) -> Text { count.with_noun("meeting", "meetings") }
pub fn readers(count: Int) -> Text { count.with_noun("reader", "readers") }
pub fn ticked_by(fans: Int, voters: Int) -> Text { "Ticked by {fans} of {readers(voters)}" }

pub fn figures(overview: Overview) -> Text {
  nominations = overview.book_count.with_noun("nomination", "nominations")
  so_far = "{meetings(overview.season.details.meetings)} · {nominations}"
  if overview.season.stage is :nominating { return so_far }
  "{so_far} · {overview.ballot_count.with_noun("ballot", "ballots")}"
}

pub fn voter(ballot: OpenBallot) -> Text {
  name = isolated(ballot.name)
  if ballot.is_mine { "{name} (you)" } else { name }
}

pub fn title_and_author(book: Book) -> Text {
  "{isolated(book.title)} by {isolated(book.about.author)}"
}

// What to call each of a list of books where its author isn't shown: its title, and also its author
// if another in that list has the title.
pub type Titles { in_order: List<Text>, places: Map<Text, Int> }

pub fn Titles.new(listed: [Book]) -> Titles {
  keys = listed.map(book => spelling.key(book.title))
  var titles = Titles { in_order: [], places: Map() }
  for place, book in listed {
    is_shared = keys.count(key => key == keys[place]) > 1
    titles.in_order.push(if is_shared { title_and_author(book) } else { isolated(book.title) })
    titles.places[book.id] = place
  }

  titles
}

// `place` is the book's in the list, from 0.
pub fn Titles.at(self, place: Int) -> Text { @in_order[place] }

pub fn Titles.of(self, book: Book) -> Text {
  @at(@places.get(book.id) else panic("the book is one of those that were listed"))
}

// Phrases that several screens use. What someone typed is already isolated in them.
import ../../share/direction { isolated }
import ../../share/spelling
import ../../src/books { Book }
import ../../src/results { OpenBallot }
import ../../src/seasons { Overview }

pub fn books(count: Int) -> Text { count.with_noun("book", "books") }
pub fn meetings(count: Int) -> Text { count.with_noun("meeting", "meetings") }
pub fn readers(count: Int) -> Text { count.with_noun("reader", "readers") }
pub fn ticked_by(fans: Int, voters: Int) -> Text { "Ticked by {fans} of {readers(voters)}" }

pub fn figures(overview: Overview) -> Text {
  nominations = overview.book_count.with_noun("nomination", "nominations")
  so_far = "{meetings(overview.season.details.meetings)} · {nominations}"
  if overview.season.stage is :nominating { return so_far }
  "{so_far} · {overview.ballot_count.with_noun("ballot", "ballots")}"
}

pub fn voter(ballot: OpenBallot) -> Text {
  name = isolated(ballot.name)
  if ballot.is_mine { "{name} (you)" } else { name }
}

pub fn title_and_author(book: Book) -> Text {
  "{isolated(book.title)} by {isolated(book.about.author)}"
}

// What to call each of these books where its author isn't shown: its title, and also its author if
// another of them has that title.
pub fn titles(listed: [Book]) -> List<Text> {
  keys = listed.map(book => spelling.key(book.title))
  List.filled_by(listed.size, place => {
    book = listed[place]
    if keys.count(key => key == keys[place]) > 1 {
      title_and_author(book)
    } else {
      isolated(book.title)
    }
  })
}

// The same names, to look up by book.
pub type Titles { by_id: Map<Text, Text> }

pub fn Titles.new(listed: [Book]) -> Titles {
  var by_id = Map<Text, Text>()
  for place, title in titles(listed) { by_id[listed[place].id] = title }
  Titles { by_id }
}

pub fn Titles.of(self, book: Book) -> Text {
  @by_id.get(book.id) else panic("the book is one of those that were listed")
}

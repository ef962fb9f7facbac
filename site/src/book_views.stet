// How a book is drawn, on every screen.
import ../../share/direction { isolated }
import ../../src/books { Book, Nomination }
import ../../src/history { Fate, OtherSeason }
import ./wording

const cloth_count = 8

// A title always has the same color, so that a book is easy to follow from screen to screen.
fn cloth(title: Str) -> Int { title.bytes.sum(byte => Int(byte)) % cloth_count }

// A made-up cover, as wide as the variable --cover-width. It's only decoration, so put the title
// beside it.
pub view Cover(book: Book) {
  <span class="cover cloth-{cloth(book.title)}" aria-hidden="true">
    <span class="cover-title">{isolated(book.title)}</span>
    <span class="cover-author">{isolated(book.about.author)}</span>
  </span>
}

pub fn byline(book: Book) -> Text {
  pages = book.about.pages else return isolated(book.about.author)
  "{isolated(book.about.author)} · {pages.with_noun("page", "pages")}"
}

// This is made of spans, so that it can go in a label.
pub view Blurb(nomination: Nomination, other_seasons: List<OtherSeason>) {
  live book = nomination.book

  <span class="blurb">
    <span class="title">{isolated(@book.title)}</span>
    <span class="byline">{byline(@book)}</span>
    if not @book.about.pitch.is_blank() { <span class="pitch">{isolated(@book.about.pitch)}</span> }
    <small class="credit muted">
      "No. {nomination.number}, from {isolated(nomination.nominator)}"
    </small>
    for other in other_seasons {
      if other.fates.get(@book.id) is some(fate) {
        <small class="history muted">
          {words_before(fate)}
          <a href="/seasons/{other.id}">{isolated(other.name)}</a>
          {words_after(fate)}
        </small>
      }
    }
  </span>
}

// These go on either side of the season's name, in a line of a book's history.
fn words_before(fate: Fate) -> Text {
  :counted(showing) = fate else return "On the ballot for "
  match showing.verdict {
    :picked(_) => "Picked for "
    :dropped(_) => "Dropped from "
    :passed_over => "Not picked for "
  }
}

fn words_after(fate: Fate) -> Text {
  :counted(showing) = fate else return ". Voting is still open."
  detail = match showing.verdict {
    :picked(some(meeting)) => ", meeting {meeting}"
    :dropped(reason) => " ({isolated(reason)})"
    :picked(none) | :passed_over => ""
  }

  "{detail}. {wording.ticked_by(showing.fans, showing.voters)}."
}

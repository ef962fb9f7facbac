// Phrases that several screens use.
import ../../src/results { OpenBallot }
import ../../src/seasons { Overview }

pub fn books(count: Int) -> Text { count.with_noun("book", "books") }
pub fn meetings(count: Int) -> Text { count.with_noun("meeting", "meetings") }
pub fn readers(count: Int) -> Text { count.with_noun("reader", "readers") }

pub fn figures(overview: Overview) -> Text {
  nominations = overview.book_count.with_noun("nomination", "nominations")
  so_far = "{meetings(overview.season.details.meetings)} · {nominations}"
  if overview.season.stage is :nominating { return so_far }
  "{so_far} · {overview.ballot_count.with_noun("ballot", "ballots")}"
}

pub fn voter(ballot: OpenBallot) -> Text {
  if ballot.is_mine { "{ballot.name} (you)" } else { ballot.name }
}

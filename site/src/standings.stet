// Works out what one round looked like, and puts into words why its winner won.
import ../../share/tally { whole_vote }
import ../../share/tally
import ./wording { Titles }

// A reader who ticked a book. `reader` is their ballot's position, and their vote counts as
// 1 / `divisor`.
pub data Backer { key reader: Int, divisor: Int }

// The strongest backers come first.
pub data Standing { key book: Int, votes: Int, backers: List<Backer> }

// The books that are left once `chosen` are in and `dropped` are out, with the round's winner
// first.
pub fn after(
  chosen: [Int],
  book_count: Size,
  ballots: [Set<Int>],
  dropped: [Int] = [],
) -> List<Standing> {
  // The page can't explain a round with another winner than the count's, or with other votes.
  claim if result.first() is some(leader) {
    tally.wins(leader.book, book_count, ballots, chosen, dropped)
  }

  claim every standing in result {
    standing.votes == tally.support(standing.book, ballots, chosen)
  }

  claim every book in 0..book_count {
    (chosen.has(book) or dropped.has(book)) != result.any(it => it.book == book)
  }

  var standings = List<Standing>()
  for book in 0..book_count {
    invariant every it in standings {
      0 <= it.book < book
        and not chosen.has(it.book)
        and not dropped.has(it.book)
        and it.votes == tally.support(it.book, ballots, chosen)
    }

    invariant every earlier in 0..book {
      chosen.has(earlier) or dropped.has(earlier) or standings.any(it => it.book == earlier)
    }

    if chosen.has(book) or dropped.has(book) { continue }
    votes = tally.votes_for(book, ballots, chosen)
    standings.push(Standing { book, votes, backers: backers_of(book, ballots, chosen) })
  }

  standings.sorted_by(standing => (-standing.votes, standing.book))
}

fn backers_of(book: Int, ballots: [Set<Int>], chosen: [Int]) -> List<Backer> {
  var backers = List<Backer>()
  for reader, ballot in ballots {
    if ballot.has(book) {
      backers.push(Backer { reader, divisor: tally.pleased_by(ballot, chosen) + 1 })
    }
  }

  backers.sorted_by(backer => backer.divisor)
}

// Writes votes as a fraction, such as "2 and 5/6". Rounded decimals could make a narrow win look
// like a tie, and without the word, that figure could be seen or heard as 25/6.
pub fn exactly(votes: Int) -> Text {
  (whole, rest) = (votes / whole_vote, votes % whole_vote)
  if rest == 0 { return "{whole}" }
  common = rest.gcd(whole_vote)
  fraction = "{rest / common}/{whole_vote / common}"
  if whole == 0 { fraction } else { "{whole} and {fraction}" }
}

fn in_words(votes: Int) -> Text {
  if votes < whole_vote { return "{exactly(votes)} of a vote" }
  if votes == whole_vote { "1 vote" } else { "{exactly(votes)} votes" }
}

pub fn one_over(divisor: Int) -> Text {
  if divisor == 1 { "1" } else { "1/{divisor}" }
}

// The sum behind a book's votes, such as "2 × 1 + 3 × 1/2".
pub fn Standing.working(self) -> Text {
  if @backers.is_empty() { return "No ticks" }
  var counts = Map<Int, Int>()
  for backer in @backers { counts.get_or_insert(backer.divisor, 0) += 1 }
  counts.map((divisor, count) => "{count} × {one_over(divisor)}").join(" + ")
}

// `titles` are those of all the books, in the order of nomination.
pub fn verdict(standings: [Standing], titles: Titles) -> Text {
  winner = standings[0]
  second = standings.get(1) else return "It was the only book left."
  if winner.votes == 0 {
    return "Nobody ticked any of the books that were left, so the earliest nomination got the meeting."
  }

  "{support(winner)} {margin(winner, second, standings, titles)}{upset(standings, titles)}"
}

// Unlike an original round, an extra one says who wanted its winner even if there was no contest.
pub fn extra_verdict(standings: [Standing], titles: Titles) -> Text {
  [only] = standings else return verdict(standings, titles)
  "{support(only)} {verdict(standings, titles)}"
}

fn support(winner: Standing) -> Text {
  if winner.votes == 0 { return "Nobody ticked it." }
  "{wording.readers(winner.backers.size)} ticked it, for {in_words(winner.votes)}."
}

fn margin(winner: Standing, second: Standing, standings: [Standing], titles: Titles) -> Text {
  tied = standings.count(it => it.votes == winner.votes) - 1
  match tied {
    0 if second.votes == 0 => "No other book that was left had any."
    0 => "{titles.at(second.book)} came next, with {exactly(second.votes)}."
    1 => "That tied with {titles.at(second.book)}, and the earlier nomination won."
    else => "That tied with {tied} other books, and the earliest nomination won."
  }
}

// Explains why a book with more ticks lost, if there's one.
fn upset(standings: [Standing], titles: Titles) -> Text {
  rival = standings.first_where(it => it.backers.size > standings[0].backers.size) else return ""
  " More readers ticked {titles.at(rival.book)}, but their votes had shrunk with the books they'd already won."
}

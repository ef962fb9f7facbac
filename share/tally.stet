// How a season's books are chosen. The method is known as sequential proportional approval voting.
//
// A book is known here by its place in the order of nomination, from 0, and a ballot is the set of
// books that one reader ticked. The `spec` functions say what the club's rule is. They never run,
// and the code below them is proved to agree with them.
import ./season { MeetingCount, max_meetings }

// Votes are counted in parts, of which a whole vote has this many. Every number up to 25 divides
// it, so nothing is rounded, and three thirds tie with a whole.
pub const whole_vote = 26_771_144_400

// ## The rule

pub spec fn support(book: Int, ballots: [Set<Int>], chosen: [Int]) -> Int {
  ballots.sum(ballot => {
    if ballot.has(book) { whole_vote / (1 + chosen.count(pick => ballot.has(pick))) } else { 0 }
  })
}

// A book wins if each other one that's left has less support, or as much and a later nomination.
// Only an extra round has `dropped` books, which neither stand nor count against anyone.
pub spec fn wins(
  book: Int,
  book_count: Int,
  ballots: [Set<Int>],
  chosen: [Int],
  dropped: [Int],
) -> Bool {
  0 <= book < book_count
    and not chosen.has(book)
    and not dropped.has(book)
    and every rival in 0..book_count {
      chosen.has(rival)
        or dropped.has(rival)
        or support(rival, ballots, chosen) < support(book, ballots, chosen)
        or (support(rival, ballots, chosen) == support(book, ballots, chosen) and book <= rival)
    }
}

// ## The count

// How many of the chosen books this reader ticked.
pub fn pleased_by(ballot: Set<Int>, chosen: [Int]) -> Size {
  chosen.count(pick => ballot.has(pick))
}

// What a reader's vote counts for, once they've been pleased this many times.
pub fn weight(pleased: Size) -> Int {
  claim if pleased <= max_meetings { result * (pleased + 1) == whole_vote }

  whole_vote / (pleased + 1)
}

// A book's votes in the round that follows those which picked `chosen`.
pub fn votes_for(book: Int, ballots: [Set<Int>], chosen: [Int]) -> Int {
  claim result == support(book, ballots, chosen)

  ballots.sum(ballot => if ballot.has(book) { weight(pleased_by(ballot, chosen)) } else { 0 })
}

// The same for every book at once, which only has to work out each reader's say once. A book's
// history recounts the other seasons after every save, so this has to be quick.
fn votes_for_each(book_count: Size, ballots: [Set<Int>], chosen: [Int]) -> List<Int> {
  claim result.size == book_count
  claim every book in 0..book_count { result[book] == support(book, ballots, chosen) }

  var votes = List.filled(book_count, 0)
  for done, ballot in ballots {
    invariant votes.size == book_count
      and every book in 0..book_count { votes[book] == support(book, ballots[..done], chosen) }

    say = weight(pleased_by(ballot, chosen))
    for ticked in ballot {
      invariant votes.size == book_count and every book in 0..book_count {
        is_added = ballot.has(book) and not _rest.has(book)
        votes[book] == support(book, ballots[..done], chosen) + if is_added { say } else { 0 }
      }

      if 0 <= ticked < book_count { votes[ticked] += say }
    }
  }

  votes
}

pub fn next_winner(book_count: Size, ballots: [Set<Int>], chosen: [Int], dropped: [Int]) -> Int? {
  claim if result is some(winner) {
    wins(winner, book_count, ballots, chosen, dropped)
  } else {
    every book in 0..book_count { chosen.has(book) or dropped.has(book) }
  }

  votes = votes_for_each(book_count, ballots, chosen)
  var leader: Int? = none, most = 0
  for book in 0..book_count {
    invariant if leader is some(so_far) {
      wins(so_far, book, ballots, chosen, dropped) and most == support(so_far, ballots, chosen)
    } else {
      every earlier in 0..book { chosen.has(earlier) or dropped.has(earlier) }
    }

    if chosen.has(book) or dropped.has(book) { continue }
    if leader is none or votes[book] > most { (leader, most) = (book, votes[book]) }
  }

  leader
}

// Returns each round's winner, in order.
pub fn choose(meetings: MeetingCount, book_count: Size, ballots: [Set<Int>]) -> List<Int> {
  claim every round in 0..result.size {
    wins(result[round], book_count, ballots, result[..round], [])
  }

  // No meeting goes without a book while one is left, and no book is read twice.
  claim result.size <= meetings
  claim result.size == meetings or every book in 0..book_count { result.has(book) }
  claim every later in 0..result.size {
    every earlier in 0..later { result[earlier] != result[later] }
  }

  var chosen = List<Int>()
  while chosen.size < meetings {
    winner = next_winner(book_count, ballots, chosen, []) else break
    chosen.push(winner)
  }

  chosen
}

// The club never reads a book that nobody wanted while one that somebody wanted is left.
pub proof fn wanted_books_come_first(
  winner: Int,
  passed_over: Int,
  book_count: Int,
  ballots: [Set<Int>],
  chosen: [Int],
  dropped: [Int],
) {
  require chosen.size <= max_meetings and wins(winner, book_count, ballots, chosen, dropped)
  require 0 <= passed_over < book_count
    and not chosen.has(passed_over)
    and not dropped.has(passed_over)
  claim if ballots.any(ballot => ballot.has(passed_over)) {
    ballots.any(ballot => ballot.has(winner))
  }
}

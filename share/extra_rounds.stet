// How a dropped book is replaced. Books and ballots are known here as they are in tally.stet.
//
// Each original round fills a *seat*, which has that round's number, from 0. An extra round puts
// another book in one seat, and *picks* are the books in all of them. Nothing here knows which
// meeting has which seat, so a swap can't change a round, and a round can't show a swap.
import ./tally

// `picks` are as they stood once `winner` had taken the seat from `dropped`.
pub data ExtraRound { seat: Int, dropped: Int, winner: Int, picks: List<Int> }

// The books at the other meetings, which are those that count against a reader in this round.
pub fn ExtraRound.others(self) -> List<Int> { all_but(@seat, @picks) }

fn all_but(seat: Int, picks: [Int]) -> List<Int> {
  claim result == picks.without(seat)

  picks[..seat] + picks[seat + 1..]
}

pub fn picks_after(winners: [Int], rounds: [ExtraRound]) -> List<Int> {
  if rounds.last() is some(latest) { latest.picks } else { winners }
}

pub fn dropped_in(rounds: [ExtraRound]) -> List<Int> { rounds.map(round => round.dropped) }

// ## The rule

// Whether this is the round that the rule gives for its seat, after the `earlier` ones.
pub spec fn ExtraRound.follows(
  self,
  winners: [Int],
  earlier: [ExtraRound],
  book_count: Int,
  ballots: [Set<Int>],
) -> Bool {
  before: [Int] = if earlier.is_empty() { winners } else { earlier[earlier.size - 1].picks }
  out = earlier.map(round => round.dropped) + [@dropped]
  0 <= @seat < before.size
    and @dropped == before[@seat]
    and @picks == before.with_item_at(@seat, @winner)
    and tally.wins(@winner, book_count, ballots, before.without(@seat), out)
}

// What must never happen to a program, whatever the rule is. No meeting is left without a book, no
// book is read twice, none is read once it's dropped, and none gets in without winning a round.
pub spec fn are_sound(picks: [Int], winners: [Int], rounds: [ExtraRound]) -> Bool {
  picks.size == winners.size
    and picks.all_distinct(book => book)
    and (every round in rounds { not picks.has(round.dropped) })
    and every book in picks {
      winners.has(book) or any round in rounds { round.winner == book }
    }
}

// ## The count

// The round that would fill this seat after the `earlier` ones, or none if no book is left.
pub fn next(
  seat: Int,
  winners: [Int],
  earlier: [ExtraRound],
  book_count: Size,
  ballots: [Set<Int>],
) -> ExtraRound? {
  claim if result is some(round) {
    round.seat == seat and round.follows(winners, earlier, book_count, ballots)
  }

  claim (result is none) == every book in 0..book_count {
    picks_after(winners, earlier).has(book) or dropped_in(earlier).has(book)
  }

  var picks = picks_after(winners, earlier)
  dropped = picks[seat]
  out = dropped_in(earlier) + [dropped]
  winner = try tally.next_winner(book_count, ballots, all_but(seat, picks), out)
  picks[seat] = winner
  ExtraRound { seat, dropped, winner, picks }
}

// Returns a round for each of the `seats` whose book was dropped, in order.
pub fn count(
  seats: [Int],
  winners: [Int],
  book_count: Size,
  ballots: [Set<Int>],
) -> List<ExtraRound> {
  claim result.size == seats.size
  claim every i in 0..result.size {
    result[i].seat == seats[i] and result[i].follows(winners, result[..i], book_count, ballots)
  }

  claim if winners.all_distinct(book => book) {
    are_sound(picks_after(winners, result), winners, result)
  }

  var rounds = List<ExtraRound>()
  for seat in seats {
    round = next(seat, winners, rounds, book_count, ballots)
      else panic("a book is only dropped while another is left")
    rounds.push(round)
  }

  rounds
}

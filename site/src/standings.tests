expect exactly(0) == "0" and exactly(whole_vote * 3) == "3"
expect exactly(whole_vote / 2 + whole_vote / 3) == "5/6"
expect exactly(whole_vote * 2 + whole_vote / 24) == "2 and 1/24"

type Divisor = Int where 1 <= it <= 24

// The votes that someone takes a figure for, if they neither see nor hear its spaces.
fn read_without_spaces(figure: Str) -> Int? {
  text = figure.replace(" ", "")
  (above, some(below)) = text.cut('/') else return (try text.to_int()) * whole_vote
  part = whole_vote / (try below.to_int())
  (whole, some(parts)) = above.cut_text("and") else return (try above.to_int()) * part
  (try whole.to_int()) * whole_vote + (try parts.to_int()) * part
}

test "a figure reads as exactly its votes, even without its spaces" (divisors: List<Divisor>) {
  votes = divisors.sum(divisor => whole_vote / divisor)
  expect read_without_spaces(exactly(votes)) == votes
}

fn verdict_after(chosen: [Int], ticks: List<List<Int>>) -> Text {
  verdict(
    after(chosen, 3, ticks.map(ticked => Set.of(ticked))),
    wording.titles_of(["Emma", "Dune", "Kim"]),
  )
}

test "a verdict says when there was no contest" {
  expect verdict_after([0, 1], [[2]]) == "It was the only book left."
  expect verdict_after([0], [[0]]).starts_with("Nobody ticked any of the books that were left")
  expect verdict_after([], [[1]])
    == "1 reader ticked it, for 1 vote. No other book that was left had any."
}

test "an extra round's verdict says who ticked the last book" {
  (titles, ballots) = (wording.titles_of(["Emma", "Dune", "Kim"]), [Set.of([0, 1])])
  expect extra_verdict(after([0], 3, ballots, dropped: [1]), titles)
    == "Nobody ticked it. It was the only book left."
  expect extra_verdict(after([0], 3, ballots, dropped: [2]), titles)
    == "1 reader ticked it, for 1/2 of a vote. It was the only book left."
}

test "a verdict counts the books that tied" {
  expect verdict_after([], [[0, 1, 2]])
    .ends_with("tied with 2 other books, and the earliest nomination won.")
}

test "a verdict explains why a book with more ticks lost" {
  text = verdict_after([0], [[0, 1], [0, 1], [0, 1], [2], [2]])
  expect text.starts_with("2 readers ticked it, for 2 votes. Dune came next, with 1 and 1/2.")
  expect text.contains("More readers ticked Dune, but their votes had shrunk")
}

// Each byte is a ballot on eight books.
test "each round's standings are led by the book that the server chose" (bytes: List<u8>) {
  books = List.filled_by(8, book => book)
  ballots = bytes.map(byte => Set.of(books.filter(book => (byte >> book) % 2 == 1)))
  winners = tally.choose(8, 8, ballots)
  for round, winner in winners { expect after(winners[..round], 8, ballots)[0].book == winner }
}

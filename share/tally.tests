fn picks(meetings: MeetingCount, book_count: Size, ticks: List<List<Int>>) -> List<Int> {
  choose(meetings, book_count, ticks.map(ticked => Set.of(ticked)))
}

test "a minority gets its share of the season" {
  // Three readers want books 0 to 2, and two want 3 and 4. The winners have 3, 2 and 1½ votes.
  expect picks(3, 5, [[0, 1, 2], [0, 1, 2], [0, 1, 2], [3, 4], [3, 4]]) == [0, 3, 1]
}

test "a vote counts as a half, a third and then a quarter" {
  ballots = [Set.of([0, 1, 2, 3])]
  expect votes_for(3, ballots, [4]) == whole_vote
  expect votes_for(3, ballots, [4, 0]) * 2 == whole_vote
  expect votes_for(3, ballots, [4, 0, 1]) * 3 == whole_vote
  expect votes_for(3, ballots, [4, 0, 1, 2]) * 4 == whole_vote
}

test "a tie goes to the earlier nomination, whoever voted first" {
  expect picks(2, 3, [[2], [1]]) == [1, 2]
}

test "six sixths tie with a whole vote, though as floats they'd add up to less" {
  (theirs, other) = each((5, 6), (6, 5))
  var ticks: List<List<Int>> = [[other]]
  for _ in 0..6 { ticks.push([0, 1, 2, 3, 4, theirs]) }
  expect picks(6, 7, ticks) == [0, 1, 2, 3, 4, 5]
}

test "books that nobody ticked come last, in the order of nomination" {
  expect picks(3, 4, [[3], []]) == [3, 0, 1]
  expect picks(2, 3, []) == [0, 1]
}

test "the count stops when the books run out" {
  expect picks(3, 2, [[1]]) == [1, 0]
  expect picks(3, 0, [[]]).is_empty()
}

// This counts as someone would on paper, in 840ths, with a running tally for each reader.
fn count_on_paper(meetings: Int, ticks: List<List<Int>>) -> List<Int> {
  var left = List.filled_by(8, book => book), chosen = List<Int>()
  var had = List.filled(ticks.size, 0)
  for _ in 0..meetings {
    var totals = List.filled(8, 0)
    for reader, ticked in ticks {
      for book in ticked { totals[book] += 840 / (1 + had[reader]) }
    }

    winner = left.first_where(book => left.all(rival => totals[rival] <= totals[book])) else never
    for reader, ticked in ticks {
      if ticked.has(winner) { had[reader] += 1 }
    }

    chosen.push(winner)
    left = left.filter(book => not chosen.has(book))
  }

  chosen
}

// Each byte is a ballot on eight books.
test "agrees with a count on paper" (bytes: List<u8>) {
  ticks = bytes.map(byte => List.filled_by(8, book => book).filter(book => (byte >> book) % 2 == 1))
  expect picks(8, 8, ticks) == count_on_paper(8, ticks)
}

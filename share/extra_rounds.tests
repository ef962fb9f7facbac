// Emma, Dune, Kim, Beloved, Rebecca, Ulysses and Ivanhoe are books 0 to 6, and the first three won.
const ticks: List<List<Int>> = [[0, 3, 4], [2, 3], [1], [0, 4, 6], [1, 2]]

fn club() -> List<Set<Int>> { ticks.map(ticked => Set.of(ticked)) }

fn rounds_for(seats: [Int]) -> List<ExtraRound> { count(seats, [0, 1, 2], 7, club()) }

test "a dropped book no longer counts against those who ticked it" {
  // If Emma still counted, Beloved would tie with Rebecca, and win.
  expect rounds_for([0]) == [ExtraRound { seat: 0, dropped: 0, winner: 4, picks: [4, 1, 2] }]
  expect rounds_for([0])[0].others() == [1, 2]
}

test "a tie in an extra round goes to the earlier nomination" {
  expect rounds_for([1])[0].picks == [0, 3, 2]
}

test "dropped books stay out, and an unticked one comes in last" {
  rounds = rounds_for([0, 0, 1, 2])
  expect rounds.map(round => round.winner) == [4, 3, 6, 5]
  expect dropped_in(rounds) == [0, 4, 1, 2]
  expect picks_after([0, 1, 2], rounds) == [3, 6, 5]
  expect next(each(0..3), [0, 1, 2], rounds, 7, club()) is none
}

test "a season of one meeting is counted with whole votes" {
  expect count([0, 0], [0], 7, club()).map(round => round.winner) == [1, 2]
}

// The two drawings of a round: each book's votes, and each reader's say.
import ../../share/direction { isolated }
import ../../share/tally
import ../../src/results { OpenBallot }
import ./standings { Standing, exactly, one_over }
import ./wording { Titles }

// The winner's bar fills the width.
pub view Race(ranking: List<Standing>, titles: Titles, ballots: List<OpenBallot>) {
  <div class="stack">
    <hgroup>
      <h3>"Each book's votes"</h3>
      <p>
        "Books are numbered as they were nominated. A block is one reader's vote."
        if ballots.any(ballot => ballot.is_mine) { " Yours are gold." }
      </p>
    </hgroup>
    <ol>
      for place, standing in ranking {
        <li class="standing" class.leader={place == 0}>
          <span>
            <span class="book">{titles.at(standing.book)}</span>" "
            <small class="order muted">"No. {standing.book + 1}"</small>
          </span>
          <small class="working muted">{standing.working()}</small>
          <span class="sr-only">", for a total of "</span>
          <strong class="votes">{exactly(standing.votes)}</strong>
          if standing.votes > 0 {
            <span
              class="bar"
              aria-hidden="true"
              style.width="{percent(standing.votes, ranking[0].votes)}%"
            >
              for backer in standing.backers {
                <span
                  class.mine={ballots[backer.reader].is_mine}
                  data-tip="{isolated(ballots[backer.reader].name)}: {one_over(backer.divisor)}"
                  style.width="{percent(tally.whole_vote / backer.divisor, standing.votes)}%"
                ></span>
              }
            </span>
          }
        </li>
      }
    </ol>
  </div>
}

fn percent(part: Int, whole: Int) -> F64 { 100.0 * F64(part) / F64(whole) }

pub view Say(ballots: List<OpenBallot>, chosen: List<Int>, winner: Int, is_extra: Bool) {
  <div class="stack">
    <hgroup>
      <h3>"Each reader's say"</h3>
      <p>
        if is_extra {
          "A vote counts as 1 ÷ (1 + their books at the other meetings)."
        } else {
          "A vote counts as 1 ÷ (1 + their books already in)."
        }
      </p>
    </hgroup>
    <ul class="list">
      for ballot in ballots {
        pleased = tally.pleased_by(ballot.ticks, chosen)
        <li>
          <Pie divisor={pleased + 1} is_mine={ballot.is_mine}/>
          <div>
            <span class="reader">{wording.voter(ballot)}</span>
            <small class="so-far">
              if pleased == 0 { "No books in yet" } else { "{wording.books(pleased)} in" }
            </small>
          </div>
          if ballot.ticks.has(winner) { <span class="badge">"Ticked this one"</span> }
          <strong class="say">{one_over(pleased + 1)}</strong>
        </li>
      }
    </ul>
  </div>
}

// The slice is a dash along a stroke that's thick enough to reach the center. A browser measures a
// small circle's length only roughly, so this one is drawn large and scaled down.
pub view Pie(divisor: Int, is_mine: Bool) {
  <svg class.mine={is_mine} viewBox="0 0 400 400" aria-hidden="true">
    <circle class="plate" cx="200" cy="200" r="200"/>
    <circle
      class="slice"
      cx="200"
      cy="200"
      r="100"
      pathLength="1"
      stroke-dasharray="{1.0 / F64(divisor)} 1"
    />
  </svg>
}

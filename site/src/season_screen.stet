// One season. What's shown follows its stage, so an open screen moves on when the host does.
import ../../share/direction { isolated }
import ../../src/account
import ../../src/books
import ../../src/history
import ../../src/program
import ../../src/results
import ../../src/seasons
import ../../src/voting
import ./ballot { Ballot }
import ./host_controls { NextStep, SeasonMenu }
import ./layout { Shell }
import ./nominations { Nominations }
import ./result_tabs { Part, ResultTabs }
import ./stages { StageSteps }
import ./wording

// `part` and `round` are kept in the address, so that a link can lead to one round.
view SeasonScreen(
  id: Text,
  edit part: Part? = none,
  edit round: Int? = none,
) at "/seasons/{id}" in Shell {
  live me = await Server.account.me()
  live overview = await Server.seasons.one(id)
  live nominated = await Server.books.list(id)
  live other_seasons = await Server.history.list(id)
  live my_ticks = await Server.voting.my_ticks(id)
  live outcome = await Server.results.outcome(id)
  live season_program = await Server.program.one(id)
  live season = @overview.season
  live season_books = @nominated.map(it => it.book)

  <title>{isolated(@season.details.name)}</title>
  <header>
    <hgroup>
      <h1>{isolated(@season.details.name)}</h1>
      <p>{wording.figures(@overview)}</p>
    </hgroup>
    if @me.is_host {
      <div class="row">
        <NextStep overview={@overview} books={@season_books}/>
        <SeasonMenu season={@season}/>
      </div>
    }
  </header>
  <StageSteps current={@season.stage}/>
  if @outcome is some(outcome) {
    <ResultTabs
      books={@season_books}
      outcome={outcome}
      program={@season_program}
      is_host={@me.is_host}
      part={edit @part}
      round={edit @round}
    />
  } else if @season.stage is :nominating {
    <Nominations season_id={id} nominations={@nominated} other_seasons={@other_seasons}/>
  } else {
    <Ballot
      season_id={id}
      nominations={@nominated}
      ticks={@my_ticks}
      other_seasons={@other_seasons}
    />
  }
}

// One season. What's shown follows its stage, so an open screen moves on when the host does.
import ../../src/account
import ../../src/seasons
import ../../src/voting
import ./ballot { Ballot }
import ./host_controls { NextStep, SeasonMenu }
import ./layout { Shell }
import ../../src/books
import ./nominations { Nominations }
import ./stages { StageSteps }
import ./wording

view SeasonScreen(id: Text) at "/seasons/{id}" in Shell {
  live me = await Server.account.me()
  live overview = await Server.seasons.one(id)
  live nominated = await Server.books.list(id)
  live my_ticks = await Server.voting.my_ticks(id)
  live season = @overview.season

  <title>{@season.details.name}</title>
  <header>
    <hgroup>
      <h1>{@season.details.name}</h1>
      <p id="figures">{wording.figures(@overview)}</p>
    </hgroup>
    if @me.is_host {
      <div class="row">
        <NextStep overview={@overview}/>
        <SeasonMenu season={@season}/>
      </div>
    }
  </header>
  <StageSteps current={@season.stage}/>
  match @season.stage {
    :nominating => <Nominations season_id={id} nominations={@nominated}/>
    :voting => <Ballot season_id={id} nominations={@nominated} ticks={@my_ticks}/>
    :closed | :published => <p>"Voting has closed."</p>
  }
}

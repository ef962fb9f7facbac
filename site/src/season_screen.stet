// One season. What's shown follows its stage, so an open screen moves on when the host does.
import ../../src/account
import ../../src/seasons
import ./host_controls { SeasonMenu }
import ./layout { Shell }
import ../../src/books
import ./nominations { Nominations }
import ./stages { StageSteps }
import ./wording

view SeasonScreen(id: Text) at "/seasons/{id}" in Shell {
  live me = await Server.account.me()
  live overview = await Server.seasons.one(id)
  live nominated = await Server.books.list(id)
  live season = @overview.season

  <title>{@season.details.name}</title>
  <header>
    <hgroup>
      <h1>{@season.details.name}</h1>
      <p id="figures">{wording.figures(@overview)}</p>
    </hgroup>
    if @me.is_host {
      <SeasonMenu season={@season}/>
    }
  </header>
  <StageSteps current={@season.stage}/>
  if @season.stage is :nominating { <Nominations season_id={id} nominations={@nominated}/> }
}

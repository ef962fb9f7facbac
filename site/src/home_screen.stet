// The first screen lists the club's seasons.
import icons { Icon }
import ../../share/direction { isolated }
import ../../src/account
import ../../src/program
import ../../src/seasons { Overview }
import ./layout { Shell }
import ./season_forms { NewSeasonDialog }
import ./shelves { NextMeeting, SeasonShelf }
import ./stages { StageSteps }
import ./wording

view HomeScreen() at "/" in Shell {
  live me = await Server.account.me()
  live overviews = await Server.seasons.list()
  live published = await Server.program.shelves()
  var is_starting = false

  <header>
    <h1>"Seasons"</h1>
    if @me.is_host {
      <button class.primary={@overviews.is_empty()} on.click={@is_starting = true}>
        <Icon name={icons.plus}/>"New season"
      </button>
    }
  </header>
  if @is_starting { <NewSeasonDialog on.close={@is_starting = false}/> }
  if @overviews.is_empty() {
    <p class="empty">
      if @me.is_host {
        "Start the club's first season, and then invite your readers from People."
      } else {
        "There are no seasons yet. When the host starts one, you can nominate books here."
      }
    </p>
  }
  <NextMeeting shelves={@published}/>
  for overview in @overviews key overview.season.id {
    if @published.first_where(shelf => shelf.season_id == overview.season.id) is some(shelf) {
      <SeasonShelf overview={overview} shelf={shelf}/>
    } else {
      <SeasonCard overview={overview}/>
    }
  }
}

view SeasonCard(overview: Overview) {
  live season = overview.season

  <article class="card stack">
    <div class="row">
      <hgroup>
        <h2>{isolated(@season.details.name)}</h2>
        <p>{wording.figures(overview)}</p>
      </hgroup>
      <a class="button primary end" href="/seasons/{@season.id}">
        {stages.invitation(@season.stage)}<Icon name={icons.arrow_right}/>
      </a>
    </div>
    <StageSteps current={@season.stage}/>
  </article>
}

// The buttons with which a host runs a season.
import calls
import icons { Icon }
import router
import widgets/dialog
import widgets/menus
import ../../src/hosting
import ../../src/seasons { Season }
import ./season_forms { SeasonEditor }

pub view SeasonMenu(season: Season) {
  live decision = calls.deciding_on(season)
  var is_editing = false

  fn delete() {
    detail = "Its nominations and ballots will be deleted too."
    if await dialog.confirm(
      "Delete {season.details.name}?",
      detail,
      accept: "Delete",
      is_destructive: true,
    ) {
      await Server.hosting.delete(@decision.seen)
      router.push("/")
    }
  }

  <menus.Menu class="icon" aria-label="More for the host">
    view label() { <Icon name={icons.ellipsis}/> }
    <menus.MenuItem on.click={@is_editing = true}>"Edit the season…"</menus.MenuItem>
    if not season.stage.is_voting_over() {
      <menus.MenuItem on.click={await delete()}>"Delete the season…"</menus.MenuItem>
    }
  </menus.Menu>
  if @is_editing {
    <SeasonEditor season={season} on.close={@is_editing = false}/>
  }
}

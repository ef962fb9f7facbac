// The buttons with which a host runs a season.
import calls { Seen }
import icons { Icon }
import router
import widgets/dialog
import widgets/menus
import ../../share/direction { isolated }
import ../../src/books { Book }
import ../../src/hosting
import ../../src/seasons { Overview, Season }
import ./season_forms { SeasonEditor }
import ./wording

pub view SeasonMenu(season: Season) {
  live decision = calls.deciding_on(season)
  var is_editing = false

  fn delete() {
    detail = "Its nominations and ballots will be deleted too."
    if await dialog.confirm(
      "Delete {isolated(season.details.name)}?",
      detail,
      accept: "Delete",
      is_destructive: true,
    ) {
      await Server.hosting.delete(@decision.seen)
      router.push("/")
    }
  }

  <menus.Menu class="icon" aria-label="More for the host">
    view label() { <Icon name={icons.ellipsis}/> }
    <menus.MenuItem on.click={@is_editing = true}>"Edit the season…"</menus.MenuItem>
    if not season.stage.is_voting_over() {
      <menus.MenuItem on.click={await delete()}>"Delete the season…"</menus.MenuItem>
    }
  </menus.Menu>
  if @is_editing {
    <SeasonEditor season={season} on.close={@is_editing = false}/>
  }
}

// Moves the season on to its next stage. None of these can be undone, so each asks first.
pub view NextStep(overview: Overview, books: List<Book>) {
  live decision = calls.deciding_on(overview.season)

  fn open_voting() {
    // allow(unchecked-edit): books come in as the host watches, so only a later change counts
    seen_books = Seen.of(books)
    detail = "Nominations will end, and the list of {wording.books(books.size)} will be final."
    if await dialog.confirm("Open voting?", detail, accept: "Open it") {
      await Server.hosting.open_voting(@decision.seen, seen_books)
    }
  }

  fn close_voting() {
    ballots = overview.ballot_count.with_noun("ballot", "ballots")
    meetings = wording.meetings(overview.season.details.meetings)
    detail = "This fills {meetings} from {ballots}, and shows the club everyone's ticks. Voting can't be reopened, and the number of meetings can't be changed."
    if await dialog.confirm("Close voting?", detail, accept: "Close and count") {
      await Server.hosting.close_voting(@decision.seen)
    }
  }

  fn publish() {
    detail = "Every reader will see the program, and how many picks pleased each of them."
    if await dialog.confirm("Publish the season?", detail, accept: "Publish") {
      await Server.hosting.publish(@decision.seen)
    }
  }

  match overview.season.stage {
    :nominating => <button on.click={await open_voting()}>
      <Icon name={icons.vote}/>"Open voting"
    </button>
    :voting => <button class="primary" on.click={await close_voting()}>
      <Icon name={icons.lock}/>"Close voting"
    </button>
    :closed => <button class="primary" on.click={await publish()}>
      <Icon name={icons.megaphone}/>"Publish the season"
    </button>
    :published => {}
  }
}

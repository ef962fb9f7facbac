// A season while its voting is open.
import icons { Icon }
import ../../share/direction { isolated }
import ../../src/books { Nomination }
import ../../src/history { OtherSeason }
import ../../src/voting { Turnout }
import ./book_views { Blurb, Cover }
import ./layout { Initials }
import ./wording

pub view Ballot(
  season_id: Text,
  nominations: List<Nomination>,
  ticks: List<Text>,
  other_seasons: List<OtherSeason>,
) {
  live turnout = Server.voting.turnout(season_id)

  <div class="voting">
    <div class="stack">
      <hgroup>
        <h2>"Tick every book you'd be glad to read"</h2>
        <p>"Your vote isn't split between them. It only shrinks when one of them gets in."</p>
      </hgroup>
      <p class="privacy">
        <Icon name={icons.lock}/>
        "Nobody sees your ticks until voting closes, not even the host. Then the whole club does."
      </p>
      <div class="choices">
        for nomination in nominations key nomination.book.id {
          <Choice
            season_id={season_id}
            nomination={nomination}
            is_saved_ticked={ticks.has(nomination.book.id)}
            other_seasons={other_seasons}
          />
        }
      </div>
    </div>
    <aside class="stack">
      <div class="paper stack">
        <hgroup>
          <p class="eyebrow">"Your ballot"</p>
          <h3 aria-live="polite">"{ticks.size} of {wording.books(nominations.size)} ticked"</h3>
        </hgroup>
        <p>
          "Each tick is saved as you make it, and you can change your mind until voting closes."
        </p>
      </div>
      if @turnout is some(turnout) { <WhoHasVoted turnout={turnout}/> }
    </aside>
  </div>
}

view Choice(
  season_id: Text,
  nomination: Nomination,
  is_saved_ticked: Bool,
  other_seasons: List<OtherSeason>,
) {
  live book = nomination.book

  // The box shows what's being saved until the server replies, and goes back if it refuses.
  live is_ticked = Server.voting.set_tick.pending_for(@book.id)?.is_ticked else is_saved_ticked

  <label class="choice">
    <Cover book={@book}/>
    <Blurb nomination={nomination} other_seasons={other_seasons}/>
    <input
      type="checkbox"
      aria-label={wording.title_and_author(@book)}
      checked={@is_ticked}
      on.change={Server.voting.set_tick(@book.id, season_id, checked)}
    />
  </label>
}

view WhoHasVoted(turnout: Turnout) {
  live everyone = turnout.voted.size + turnout.awaited.size

  <div class="card stack">
    <h3>"Ballots from {turnout.voted.size} of {wording.readers(@everyone)}"</h3>
    if not turnout.voted.is_empty() {
      <ul aria-label="Those who have voted">
        for i, name in turnout.voted key i {
          <li><Initials name={name}/><span class="voter">{isolated(name)}</span></li>
        }
      </ul>
    }
    if not turnout.awaited.is_empty() {
      <p class="muted">"Still to vote: {turnout.awaited.map(name => isolated(name)).join(", ")}"</p>
    }
  </div>
}

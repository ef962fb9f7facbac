// Steps through the count, a round at a time.
import browser
import icons { Icon }
import widgets/tabs
import ../../share/direction { isolated }
import ../../share/extra_rounds { ExtraRound }
import ../../src/books { Book }
import ../../src/results { Outcome }
import ./book_views { Cover }
import ./round_charts { Race, Say }
import ./standings
import ./wording { Titles }

// Extra rounds are numbered on from the original ones, but are called by their own count.
fn name_of(number: Int, originals: Int) -> Text {
  if number <= originals { "Round {number}" } else { "Extra round {number - originals}" }
}

// Why this book was dropped, or none if it wasn't.
fn reason_for(book: Int, outcome: Outcome) -> Text? {
  outcome.reasons[try outcome.extras.find_where(extra => extra.dropped == book)]
}

// `round` comes from the address, so it may be any number.
pub view Rounds(books: List<Book>, outcome: Outcome, edit round: Int?) {
  live titles = Titles(books)
  live originals = outcome.winners.size
  live winners = outcome.winners + outcome.extras.map(extra => extra.winner)
  live last = @winners.size
  live shown = (@round else 1).clamp(1, @last)
  live extras_so_far: List<ExtraRound> = outcome.extras[..max(0, @shown - @originals)]
  live extra = @extras_so_far.last()
  live chosen: List<Int> = if @extra is some(extra) {
    extra.others()
  } else {
    outcome.winners[..@shown - 1]
  }

  live winner = @winners[@shown - 1]
  live ticks = outcome.ballots.map(ballot => ballot.ticks)
  live ranking =
    standings.after(@chosen, books.size, @ticks, dropped: extra_rounds.dropped_in(@extras_so_far))

  task follow_round {
    restart on @shown

    await next_draw()
    show_current_round()
  }

  <div class="row-of-rounds" on.mount={ResizeObserver(_ => show_current_round()).observe(element)}>
    <tabs.Tabs
      id="rounds"
      aria-label="Rounds"
      items={List.filled_by(@last, i => i + 1)}
      selected={@shown}
      on.select={@round = value}
    >
      view label(number) {
        if number <= @shown {
          <Cover book={books[@winners[number - 1]]}/>
        } else {
          <span class="gap" aria-hidden="true">"?"</span>
        }
        {name_of(number, @originals)}
      }
    </tabs.Tabs>
  </div>
  <tabs.Panel id="rounds">
    <div class="round">
      <div class="paper verdict">
        <div class="stack" aria-live="polite">
          <p class="eyebrow">
            "{name_of(@shown, @originals)} of {if @extra is none { @originals } else { outcome.extras.size }}"
          </p>
          if @extra is some(extra) {
            <p id="cause" class="muted">
              "{@titles.at(extra.dropped)} was dropped: {isolated(outcome.reasons[@extras_so_far.size - 1])}"
            </p>
          }
          <h2 id="winner"><cite>{@titles.at(@winner)}</cite>" wins"</h2>
          <p id="verdict">
            if @extra is none {
              {standings.verdict(@ranking, @titles)}
            } else {
              {standings.extra_verdict(@ranking, @titles)}
            }
          </p>
          if reason_for(@winner, outcome) is some(reason) {
            <p id="dropped" class="alert warning">
              "{@titles.at(@winner)} was later dropped: {isolated(reason)}"
            </p>
          }
        </div>
        <div class="row">
          <button disabled={@shown == 1} on.click={@round = @shown - 1}>
            <Icon name={icons.arrow_left}/>"Back"
          </button>
          <button disabled={@shown == @last} on.click={@round = @shown + 1}>
            "Next round"<Icon name={icons.arrow_right}/>
          </button>
        </div>
      </div>
      <Race ranking={@ranking} titles={@titles} ballots={outcome.ballots}/>
      <Say
        ballots={outcome.ballots}
        chosen={@chosen}
        winner={@winner}
        is_extra={@extra is not none}
      />
    </div>
  </tabs.Panel>
}

// If any of the marked round is out of sight, this slides it toward the middle of its row. The
// browser's own `scroll_into_view` would move the page up or down too.
fn show_current_round() {
  row = document.query_selector(".row-of-rounds [role=tablist]") else return
  current = row.query_selector("[aria-selected=true]") else return
  (visible, wanted) = (row.get_bounding_client_rect(), current.get_bounding_client_rect())
  if visible.left <= wanted.left and wanted.right <= visible.right { return }
  row.scroll_left += wanted.left - visible.left - (visible.width - wanted.width) / 2.0
}

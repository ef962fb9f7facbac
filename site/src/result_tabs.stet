// A season once its voting has closed.
import widgets/tabs
import ../../src/books { Book }
import ../../src/results { Outcome }
import ./ballot_table { BallotTable }
import ./rounds { Rounds }

pub table Part | label: Str {
  rounds       | "The rounds"
  ballots      | "The ballots"
}

pub view ResultTabs(books: List<Book>, outcome: Outcome, edit part: Part, edit round: Int) {
  <tabs.Tabs
    id="results"
    aria-label="The results"
    items={Part.all}
    selected={@part}
    on.select={@part = value}
  >
    view label(item) { {item.label} }
  </tabs.Tabs>
  <tabs.Panel id="results">
    match @part {
      :rounds => <Rounds books={books} outcome={outcome} round={edit @round}/>
      :ballots => <BallotTable books={books} ballots={outcome.ballots}/>
    }
  </tabs.Panel>
}

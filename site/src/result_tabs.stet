// A season once its voting has closed.
import widgets/tabs
import ../../src/books { Book }
import ../../src/program { Program }
import ../../src/results { Outcome }
import ./ballot_table { BallotTable }
import ./program_view { ProgramView }
import ./rounds { Rounds }

pub table Part | label: Str {
  program      | "The program"
  rounds       | "The rounds"
  ballots      | "The ballots"
}

pub view ResultTabs(
  books: List<Book>,
  outcome: Outcome,
  program: Program?,
  is_host: Bool,
  edit part: Part?,
  edit round: Int?,
) {
  live parts = Part.all.filter(it => it is not :program or program is not none)

  // Publishing doesn't pull anyone out of a round that they've stepped or been linked to.
  live usual_part = if program?.is_published == true and @round is none {
    Part.program
  } else {
    Part.rounds
  }

  live shown = if @part is some(asked) and @parts.has(asked) { asked } else { @usual_part }

  <tabs.Tabs
    id="results"
    aria-label="The results"
    items={@parts}
    selected={@shown}
    on.select={@part = value}
  >
    view label(item) { {item.label} }
  </tabs.Tabs>
  <tabs.Panel id="results">
    match @shown {
      :program => if program is some(visible) {
        <ProgramView books={books} program={visible} is_host={is_host}/>
      }
      :rounds => <Rounds books={books} outcome={outcome} round={edit @round}/>
      :ballots => <BallotTable books={books} ballots={outcome.ballots}/>
    }
  </tabs.Panel>
}

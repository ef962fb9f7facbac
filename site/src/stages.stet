// Shows how far a season has got.
import ../../share/season { Stage }

table label(stage: Stage) -> Str {
  :nominating => "Nominate"
  :voting     => "Vote"
  :closed     => "Count"
  :published  => "Read"
}

// What a link to a season at this stage says.
pub table invitation(stage: Stage) -> Str {
  :nominating => "Nominate books"
  :voting     => "Open your ballot"
  :closed     => "See the rounds"
  :published  => "See the season"
}

pub view StageSteps(current: Stage) {
  <ol aria-label="The season's stages">
    for stage in Stage.all {
      <li class.done={Int(stage) < Int(current)} aria-current={if stage == current { "step" }}>
        {label(stage)}
      </li>
    }
  </ol>
}

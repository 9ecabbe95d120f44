// What each stage of a recall is called.
import ../../src/recalls { Stage }

pub table stage_title(stage: Stage) -> Str {
  :not_suspected => "Not under suspicion"
  :flagged       => "Flagged, waiting for a manager"
  :published     => "Notice published"
  :out_of_date   => "Notice needs updating"
  :withdrawn     => "Notice withdrawn"
}

// `findings` is how many wait for a manager.
pub view StageBadges(stage: Stage, findings: Int) {
  if stage is not :not_suspected {
    <span
      class="badge"
      class.danger={stage is :published}
      class.warning={stage is :flagged | :out_of_date}
    >
      {stage_title(stage)}
    </span>
  }
  if stage is not :flagged { <WaitingBadge findings={findings}/> }
}

pub view WaitingBadge(findings: Int) {
  if findings > 0 {
    <span class="badge warning">
      "{findings.with_noun("finding", "findings")} waiting for a manager"
    </span>
  }
}

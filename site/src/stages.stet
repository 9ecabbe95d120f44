// What each stage of a recall is called.
import ../../src/recalls { Stage }

pub table stage_title(stage: Stage) -> Str {
  :not_suspected => "Not under suspicion"
  :flagged       => "Flagged, waiting for a manager"
  :published     => "Notice published"
  :out_of_date   => "Notice needs updating"
  :withdrawn     => "Notice withdrawn"
}

pub view StageBadge(stage: Stage) {
  if stage is not :not_suspected {
    <span
      class="badge"
      class.danger={stage is :published}
      class.warning={stage is :flagged | :out_of_date}
    >
      {stage_title(stage)}
    </span>
  }
}

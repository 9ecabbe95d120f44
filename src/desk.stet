// What needs attention across all the deliveries.
import server/backend { User }
import ../share/cans { CanRange }
import ./access
import ./account
import ./explaining
import ./recalls { Stage }
import ./records { Delivery, EntryKind }
import ./state { State }
import ./tracing

// A delivery that's flagged, or whose notice is in force. `tank_ids` are the tanks still to clean.
pub data OpenRecall {
  key id: Text,
  delivery: Delivery,
  stage: Stage,
  ranges: List<CanRange>,
  batch_ids: List<Text>,
  tank_ids: List<Text>,
}

// Those that wait for a manager come first.
export query open_recalls(user: User, db: State) -> List<OpenRecall> {
  batches = access.batches(db, user)
  var found = List<OpenRecall>()
  for id in access.ever_suspected(db, user) {
    stage = recalls.stage_of(user, db, id)
    if stage is :not_suspected | :withdrawn { continue }
    steps = explaining.steps(batches, id)
    found.push(OpenRecall {
      id,
      delivery: access.delivery(db, user, id).details,
      stage,
      ranges: tracing.affected_cans(batches, id),
      batch_ids: steps.filter(step => not step.causes.is_empty()).map(step => copy step.id),
      tank_ids: access.tanks(db, user)
        .keys()
        .filter(tank_id => explaining.leaves_tank_suspect(steps, tank_id)),
    })
  }

  found.sorted_by(recall => recall.stage is :published)
}

pub data Amendment {
  batch_id: Text,
  code: Text,
  kind: EntryKind,
  reason: Text,
  author: Text,
  at: Moment,
}

const max_amendments = 10

// A correction can shrink a trace, so the desk shows who has made the latest ones.
export query recent_amendments(user: User, db: State) -> List<Amendment> {
  var newest = access.amendments(db, user).sorted_by(((_, entry)) => entry.at).reversed()
  newest.truncate(max_amendments)
  newest.map(((batch_id, entry)) => Amendment {
    batch_id,
    code: entry.sheet.code,
    kind: entry.kind,
    reason: entry.reason,
    author: account.name_of(db, entry.author_id),
    at: entry.at,
  })
}

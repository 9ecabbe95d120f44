// What needs attention across all the deliveries.
import server/backend { User }
import ../share/cans { CanRange }
import ./access
import ./account
import ./delivery_history { ShownCorrection }
import ./destinations
import ./explaining
import ./recalls { Stage }
import ./records { Delivery, Version, VersionKind }
import ./state { State }
import ./tracing

// A delivery that's flagged, or whose notice is in force. `findings` is how many wait for a
// manager, `ranges` are the trace's, `covered` are the notice's, and `tank_ids` are the tanks still
// to clean.
pub data OpenRecall {
  key id: Text,
  delivery: Delivery,
  stage: Stage,
  findings: Int,
  ranges: List<CanRange>,
  covered: List<CanRange>,
  batch_ids: List<Text>,
  tank_ids: List<Text>,
}

// Those that wait for a manager come first.
export query open_recalls(user: User, db: State) -> List<OpenRecall> {
  batches = access.batches(db, user)
  var found = List<OpenRecall>()
  for id in access.ever_suspected(db, user) {
    stage = recalls.stage_of(user, db, id)
    if stage is :not_suspected | :withdrawn { continue }
    steps = explaining.steps(batches, id)
    found.push(OpenRecall {
      id,
      delivery: access.delivery(db, user, id).details,
      stage,
      findings: recalls.waiting_flags(user, db, id).size,
      ranges: tracing.affected_cans(batches, id),
      covered: access.notice(db, id)?.current.ranges else [],
      batch_ids: steps.filter(step => not step.causes.is_empty()).map(step => copy step.id),
      tank_ids: access.tanks(db, user)
        .keys()
        .filter(tank_id => explaining.leaves_tank_suspect(steps, tank_id)),
    })
  }

  found.sorted_by(recall => recall.stage is :published and recall.findings == 0)
}

// How far a recall has got: how many stores are `to_call`, and how many of its `shipped` cans are
// `back`. `id` is the delivery's.
pub data Progress { key id: Text, to_call: Int, shipped: Int, back: Int }

// For each notice in force. It's apart from `open_recalls`, since other screens ask for those too.
export query progress(user: User, db: State) -> List<Progress> {
  ids = access.notices(db).filter((_, notice) => notice.is_in_force()).keys()
  if ids.is_empty() { return [] }
  all = destinations.fetch(user, db)
  ids.map(id => {
    rows = destinations.work_out(user, db, id, all).stores
    Progress {
      id,
      to_call: rows.count(row => not row.unheard.is_empty()),
      shipped: rows.sum(row => cans.total(row.ranges)),
      back: rows.sum(row => row.back),
    }
  })
}

pub type Change =
  | batch(code: Text, kind: VersionKind)
  | delivery(before: Delivery, after: Delivery)
  | store(name: Text)
  | shipment(cans: CanRange, kind: VersionKind)

// `id` is that of the record which was changed.
pub data ListedCorrection { id: Text, change: Change, reason: Text, author: Text, at: Moment }

const max_corrections = 10

// A correction can shrink a trace, so the desk shows who has made the latest ones.
export query latest_corrections(user: User, db: State) -> List<ListedCorrection> {
  to_batches = access.batch_corrections(db, user)
    .map(((id, version)) => listed(db, id, version, :batch(version.details.code, version.kind)))

  to_deliveries = access.delivery_corrections(db, user).map(((id, correction)) => {
    ShownCorrection { before, after, reason, author, at } =
      delivery_history.shown(user, db, correction)
    ListedCorrection { id, change: :delivery(before, after), reason, author, at }
  })

  to_stores = access.store_corrections(db, user)
    .map(((id, version)) => listed(db, id, version, :store(version.details.name)))

  to_shipments = access.shipment_corrections(db, user)
    .map(((id, version)) => listed(db, id, version, :shipment(version.details.cans, version.kind)))

  var newest =
    (to_batches + to_deliveries + to_stores + to_shipments).sorted_by(it => it.at).reversed()
  newest.truncate(max_corrections)
  newest
}

fn listed<T: Owned>(db: State, id: Text, version: Version<T>, change: Change) -> ListedCorrection {
  author = account.name_of(db, version.author_id)
  ListedCorrection { id, change, reason: version.reason, author, at: version.at }
}

// These tests break each rule on purpose. The mutations never do, so nothing else would notice if a
// rule were weakened or removed.
import time
import ./records { Delivery, Edition, Strike, Version, Wording }

fn beans(code: records.Code) -> Private<SavedDelivery> {
  received_on = time.date(Moment.epoch())
  details = Delivery { code, produce: "Beans", supplier: "A farm", received_on }
  Private(cannery, SavedDelivery { details })
}

// A batch that starts at that hour, and has the hundred cans from that hundred on.
pub fn sheet_at(hour: Int) -> Sheet {
  Sheet {
    code: "B-{hour}",
    product: "Beans",
    tank_id: "tank",
    started_at: Moment.epoch() + 1h * hour,
    was_cleaned: false,
    delivery_ids: ["beans"],
    leftover_ids: [],
    cans: CanRange { first: hour * 100, last: hour * 100 + 99 },
  }
}

fn anns_version<T: Owned>(kind: records.VersionKind, take details: T) -> Version<T> {
  Version { kind, details, reason: "", author_id: "ann", at: Moment.epoch() }
}

// Saves a batch and its history, without any of a mutation's checks.
pub fn force_batch(edit db: State, id: Text, sheet: Sheet) {
  version = anns_version(if db.batches.has(id) { :corrected } else { :recorded }, sheet)
  db.batches.put(id, Batch { id, sheet })
  db.batch_history.insert((id, db.batch_history.count_under(id)), version)
}

fn force_removal(edit db: State, id: Text) {
  removed = db.batches.get(id) else panic("it isn't in the sample")
  db.batches.remove(id)
  db.batch_history.insert((id, 1), anns_version(:removed, removed.sheet))
}

fn correction_to(code: records.Code) -> DeliveryCorrection {
  reason = Private(cannery, Text("A slip"))
  DeliveryCorrection {
    before: beans("D-1"),
    after: beans(code),
    reason,
    author_id: "ann",
    at: Moment.epoch(),
  }
}

// Changes the delivery's code to D-2, and puts this in its history.
fn force_correction(edit db: State, correction: DeliveryCorrection) {
  db.deliveries.put("beans", beans("D-2"))
  db.delivery_history.insert(("beans", db.delivery_history.count_under("beans")), correction)
}

fn edition_up_to(last: Int) -> Edition {
  Edition {
    wording: Wording { headline: "Recall", hazard: "Glass", advice: "Return it" },
    products: ["Beans"],
    ranges: [CanRange { first: 100, last }],
    withdrawal: none,
    author_id: "ann",
    at: Moment.epoch(),
  }
}

fn raised_flag() -> Flag {
  Flag {
    is_raised: true,
    reason: Private(cannery, "Glass"),
    notice_versions: 1,
    author_id: "ann",
    at: Moment.epoch(),
  }
}

fn store_called(name: records.Name) -> Store { Store { name, contact: "555-0101" } }

fn force_store(edit db: State, id: Text, name: records.Name) {
  version = anns_version(if db.stores.has(id) { :corrected } else { :recorded }, store_called(name))
  db.stores.put(id, SavedStore { details: version.details })
  db.store_history.insert((id, db.store_history.count_under(id)), version)
}

fn to_alder(first: Int, last: Int) -> Shipment {
  Shipment {
    store_id: "alder",
    shipped_on: time.date(Moment.epoch()),
    cans: CanRange { first, last },
  }
}

fn force_shipment(edit db: State, id: Text, shipment: Shipment) {
  version = anns_version(if db.shipments.has(id) { :corrected } else { :recorded }, shipment)
  db.shipments.put(id, shipment)
  db.shipment_history.insert((id, db.shipment_history.count_under(id)), version)
}

fn call_to_alder() -> Call {
  ranges: List<CanRange> = [CanRange { first: 150, last: 199 }]
  Call {
    store_id: "alder",
    ranges,
    note: "",
    notice_version: 1,
    author_id: "ann",
    at: Moment.epoch(),
  }
}

fn strike_by(author_id: Str) -> Strike {
  Strike { reason: "A slip", author_id, at: Moment.epoch() }
}

fn return_of(first: Int, last: Int) -> Return {
  Return { cans: CanRange { first, last }, author_id: "ann", at: Moment.epoch() }
}

// The second batch took the first's leftovers, and a notice covers both.
pub fn sample_state() -> State {
  var sample = State {}
  sample.tanks.insert("tank", Tank { name: "Tank A" })
  sample.deliveries.insert("beans", beans("D-1"))
  sample.delivery_history.insert(("beans", 0), DeliveryCorrection {
    ..correction_to("D-1"),
    before: beans("D-0"),
  })

  force_batch(edit sample, "first", sheet_at(1))
  force_batch(edit sample, "second", Sheet { ..sheet_at(2), leftover_ids: ["first"] })
  sample.flags.insert(("beans", 0), raised_flag())
  sample.notices.insert("beans", Notice { current: edition_up_to(299), earlier: [] })
  force_store(edit sample, "alder", "Alder")
  force_shipment(edit sample, "crate", to_alder(150, 199))
  force_shipment(edit sample, "pallet", to_alder(280, 299))
  sample.returns.insert("dented", return_of(285, 289))
  sample.returns.insert("struck", Return { ..return_of(290, 310), strike: strike_by("bo") })
  sample.calls.insert(("beans", 0), call_to_alder())
  sample.calls.insert(("beans", 1), Call { ..call_to_alder(), strike: strike_by("bo") })
  sample
}

// Returns the name of the rule that stops Ann from making this edit, or none if she may.
fn broken_rule(role: Role, make_edit: fn(edit State)) -> Text? {
  before = sample_state()
  var after = copy before, tx = saved_state.fake_tx("ann", Moment.epoch(), role.rank())
  make_edit(edit after)
  saved_state.run_rules(before, after, edit tx)
  tx.broken_rule.map(rule => "{rule.text()}")
}

test "only a manager can set someone else's name" {
  expect broken_rule(:viewer, db => db.names.put("ann", "Ann")) is none
  expect broken_rule(:quality, db => db.names.put("bo", "Bo")) is not none
  expect broken_rule(:manager, db => db.names.put("bo", "Bo")) is none
}

test "the name that someone joined under is kept" {
  var before = State {}, after = State {}
  before.names.put("ann", "Ann")
  after.names.put("ann", "Bo")
  was_renamed = each(false, true)
  if was_renamed { before.joining_names.put("ann", "Annie") }
  kept: UserName? = each(none, "Ann", "Annie", "Bo")
  if kept is some(name) { after.joining_names.put("ann", name) }

  var tx = saved_state.fake_tx("ann", Moment.epoch(), Role.manager.rank())
  saved_state.run_rules(before, after, edit tx)
  expect (tx.broken_rule is none) == (kept == if was_renamed { "Annie" } else { "Ann" })
}

test "a viewer can't change a tank" {
  tank = Tank { name: "Tank B" }
  expect broken_rule(:quality, db => db.tanks.put("tank", tank)) is none
  expect broken_rule(:viewer, db => db.tanks.put(each("tank", "new"), tank))
    == "only quality staff and managers can change the records"
}

test "a viewer can't change a delivery" {
  expect broken_rule(:quality, db => force_correction(edit db, correction_to("D-2"))) is none
  expect broken_rule(:viewer, db => db.deliveries.put(each("beans", "new"), beans("D-2")))
    == "only quality staff and managers can change the records"
}

test "a viewer can't record a batch" {
  expect broken_rule(:quality, db => force_batch(edit db, "new", sheet_at(3))) is none
  expect broken_rule(:viewer, db => force_batch(edit db, "new", sheet_at(3)))
    == "only quality staff and managers can change the records"
}

test "each change to a batch goes in its history, as it was made" {
  rule = "each change to a batch goes in its history"
  expect broken_rule(:manager, db => db.batches.remove("second")) == rule
  true_one = anns_version(:recorded, sheet_at(3))
  version = each(
    anns_version(:recorded, sheet_at(4)),
    Version { ..true_one, kind: :removed },
    Version { ..true_one, author_id: "bo" },
    Version { ..true_one, at: Moment.epoch() + 1h },
  )
  expect broken_rule(:manager, db => {
    db.batches.put("new", Batch { id: "new", sheet: sheet_at(3) })
    db.batch_history.put(("new", 0), version)
  }) == rule
}

test "a batch's history is never rewritten" {
  expect broken_rule(
    :manager,
    db => db.batch_history.put(("first", 0), anns_version(:recorded, sheet_at(9))),
  ) == "a batch's history is never rewritten"
}

test "a batch's history has only real changes" {
  rule = "a batch's history has only real changes"
  expect broken_rule(:manager, db => force_batch(edit db, "first", sheet_at(1))) == rule
  expect broken_rule(:manager, db => {
    force_batch(edit db, "new", sheet_at(3))
    db.batch_history.insert(each(("new", 1), ("other", 0)), anns_version(:recorded, sheet_at(3)))
  }) == rule
}

test "each change to a delivery goes in its history, as it was made" {
  rule = "each change to a delivery goes in its history"
  expect broken_rule(:manager, db => db.deliveries.put("beans", beans("D-2"))) == rule
  true_one = correction_to("D-2")
  correction = each(
    correction_to("D-3"),
    DeliveryCorrection { ..true_one, before: beans("D-3") },
    DeliveryCorrection { ..true_one, author_id: "bo" },
    DeliveryCorrection { ..true_one, at: Moment.epoch() + 1h },
  )
  expect broken_rule(:manager, db => force_correction(edit db, correction)) == rule
}

test "a delivery's history is never rewritten, and has only real changes" {
  rule = "a delivery's history is never rewritten"
  expect broken_rule(:manager, db => db.delivery_history.put(("beans", 0), correction_to("D-2")))
    == rule
  expect broken_rule(:manager, db => db.delivery_history.remove(("beans", 0))) == rule
  expect broken_rule(:manager, db => db.delivery_history.put(("beans", 1), correction_to("D-1")))
    == "a delivery's history has only real changes"
}

test "what a batch refers to is on record, and stays there" {
  expect broken_rule(:manager, db => db.tanks.remove("tank"))
    == "tanks and deliveries stay on record"
  expect broken_rule(:manager, db => db.deliveries.remove("beans"))
    == "tanks and deliveries stay on record"
  sheet = each(
    Sheet { ..sheet_at(3), tank_id: "gone" },
    Sheet { ..sheet_at(3), delivery_ids: ["gone"] },
    Sheet { ..sheet_at(3), leftover_ids: ["gone"] },
    Sheet { ..sheet_at(3), leftover_ids: ["new"] },
    Sheet { ..sheet_at(3), leftover_ids: ["first"], started_at: Moment.epoch() },
  )
  expect broken_rule(:manager, db => force_batch(edit db, "new", sheet))
    == "a batch's tank, deliveries and earlier leftovers are on record"
}

test "a batch stays ahead of those that took its leftovers" {
  rule = "a batch stays ahead of those that took its leftovers"
  expect broken_rule(:manager, db => force_batch(edit db, "first", sheet_at(3))) == rule
  expect broken_rule(:manager, db => force_removal(edit db, "first")) == rule
  expect broken_rule(:manager, db => force_removal(edit db, "second")) is none
}

test "no can number belongs to two batches" {
  (first, last) = each((1, 100), (299, 400), (150, 160), (1, 999))
  sheet = Sheet { ..sheet_at(3), cans: CanRange { first, last } }
  expect broken_rule(:manager, db => force_batch(edit db, "new", sheet))
    == "no can number belongs to two batches"
}

test "no batch is saved with over a million cans" {
  last = each(1_000_299, 1_000_300)
  sheet = Sheet { ..sheet_at(2), cans: CanRange { first: 300, last } }
  expect broken_rule(:manager, db => force_batch(edit db, "second", sheet))
    == if last == 1_000_299 { none } else { "no batch is saved with over a million cans" }
}

pub type Spot = Int where 1 <= it <= 24

// Short ranges among few numbers, so that they often touch or overlap.
pub fn short_range(start: Spot, length: Spot) -> CanRange {
  CanRange { first: start, last: start + length % 4 }
}

pub fn share_a_can(a: CanRange, b: CanRange) -> Bool {
  for number in a.first..=a.last {
    if b.has(number) { return true }
  }

  false
}

test "a change that adds several batches is refused just if two of them share a can" (
  drawn: List<(Spot, Spot)>,
) {
  ranges = drawn.map(((start, length)) => short_range(start, length))
  is_shared = ranges.any(range => ranges.count(other => share_a_can(range, other)) > 1)
  broken = broken_rule(:manager, db => {
    for i, cans in ranges {
      force_batch(edit db, "{i}", Sheet { ..sheet_at(i + 3), cans })
    }
  })

  expect if is_shared { broken == "no can number belongs to two batches" } else { broken is none }
}

test "only a manager can publish or change a notice" {
  update = Notice { current: edition_up_to(299), earlier: [edition_up_to(299)] }
  expect broken_rule(:manager, db => db.notices.put("beans", update)) is none
  expect broken_rule(each(:viewer, :quality), db => db.notices.put("beans", update))
    == "only a manager can publish or change a notice"
}

test "not even a manager can publish one can too many or too few" {
  update = Notice { current: edition_up_to(each(298, 300)), earlier: [edition_up_to(299)] }
  expect broken_rule(:manager, db => db.notices.put("beans", update))
    == "a notice is published with exactly the affected cans"
}

test "a notice's earlier versions are kept" {
  rule = "a notice's earlier versions are kept"
  rewritten = Notice { current: edition_up_to(299), earlier: [edition_up_to(150)] }
  expect broken_rule(:manager, db => db.notices.put("beans", rewritten)) == rule
  expect broken_rule(:manager, db => db.notices.remove("beans")) == rule
}

test "a flag stands until a manager answers it" {
  raised = raised_flag()
  dismissed = Flag { ..raised, is_raised: false }
  expect broken_rule(:viewer, db => db.flags.put(("beans", 1), raised)) is not none
  expect broken_rule(:quality, db => db.flags.put(("beans", 1), raised)) is none
  expect broken_rule(:quality, db => db.flags.put(("beans", 1), dismissed))
    == "a flag stands until a manager answers it"
  expect broken_rule(:manager, db => db.flags.put(("beans", 1), dismissed)) is none
  expect broken_rule(:manager, db => db.flags.remove(("beans", 0))) is not none
}

test "a new flag can't bury an open one by passing for answered, or be put in another's name" {
  flag = each(
    Flag { ..raised_flag(), notice_versions: 0 },
    Flag { ..raised_flag(), notice_versions: 2 },
    Flag { ..raised_flag(), author_id: "bo" },
  )
  expect broken_rule(:quality, db => db.flags.put(("beans", 1), flag))
    == "a flag is saved with its author and its notice's version"
}

const staff_only = "only quality staff and managers can change the shipping records"

test "a viewer can't change a store" {
  id = each("alder", "new")
  expect broken_rule(:quality, db => force_store(edit db, id, "Birch")) is none
  expect broken_rule(:viewer, db => force_store(edit db, id, "Birch")) == staff_only
}

test "a change to a store leaves the notices and the batches alone" {
  update = Notice { current: edition_up_to(299), earlier: [edition_up_to(299)] }
  is_notice = each(true, false)
  expect broken_rule(:manager, db => {
    force_store(edit db, "new", "Birch")
    if is_notice {
      db.notices.put("beans", update)
    } else {
      force_batch(edit db, "new", sheet_at(3))
    }
  }) == "a change to the shipping records leaves the notices and the other records alone"
}

test "a store's history has each change as it was made, and nothing else" {
  rule = "a store's history has each change to it, and nothing else, for good"
  renamed = SavedStore { details: store_called("Birch") }
  true_one = anns_version(:corrected, renamed.details)
  expect broken_rule(:manager, db => db.stores.put("alder", renamed)) == rule
  expect broken_rule(:manager, db => db.store_history.put(("alder", each(0, 1)), true_one)) == rule
  expect broken_rule(:manager, db => db.store_history.remove(("alder", 0))) == rule
  version = each(
    anns_version(:corrected, store_called("Cedar")),
    Version { ..true_one, kind: :recorded },
    Version { ..true_one, author_id: "bo" },
    Version { ..true_one, at: Moment.epoch() + 1h },
  )
  expect broken_rule(:manager, db => {
    db.stores.put("alder", renamed)
    db.store_history.put(("alder", 1), version)
  }) == rule
}

test "a store can't be removed" {
  expect broken_rule(:manager, db => {
    db.stores.remove("alder")
    db.store_history.put(("alder", 1), anns_version(:removed, store_called("Alder")))
  }) == "stores stay on record"
}

test "a viewer can't change a shipment" {
  (id, shipment) = each(("crate", to_alder(150, 200)), ("new", to_alder(200, 210)))
  expect broken_rule(:quality, db => force_shipment(edit db, id, shipment)) is none
  expect broken_rule(:viewer, db => force_shipment(edit db, id, shipment)) == staff_only
}

test "a shipment's history has each change as it was made, and nothing else" {
  rule = "a shipment's history has each change to it, and nothing else, for good"
  true_one = anns_version(:removed, to_alder(150, 199))
  expect broken_rule(:manager, db => db.shipments.remove("crate")) == rule
  expect broken_rule(:manager, db => db.shipments.put("crate", to_alder(150, 200))) == rule
  expect broken_rule(:manager, db => db.shipment_history.put(("crate", each(0, 1)), true_one))
    == rule
  version = each(true_one, anns_version(:removed, to_alder(150, 200)), Version {
    ..true_one,
    kind: :corrected,
  })

  expect broken_rule(:manager, db => {
    db.shipments.remove("crate")
    db.shipment_history.put(("crate", 1), version)
  }) == if version == true_one { none } else { rule }
}

test "a shipment's store is on record, and no can is in two shipments" {
  expect broken_rule(:manager, db => force_shipment(edit db, "new", Shipment {
    ..to_alder(100, 149),
    store_id: "gone",
  })) == "a shipment's store is on record"

  (first, last) = each((100, 150), (199, 250), (160, 170), (100, 299), (160, 199))
  expect broken_rule(:manager, db => force_shipment(edit db, "new", to_alder(first, last)))
    == "no can is in two shipments"
}

test "a call is saved by quality staff in their own name, under the notice in force" {
  rule = "a call is saved with its author, its time and the version of the notice in force"
  expect broken_rule(:quality, db => db.calls.put(("beans", 2), call_to_alder())) is none
  expect broken_rule(:viewer, db => db.calls.put(("beans", 2), call_to_alder())) == staff_only
  expect broken_rule(:quality, db => db.calls.put(("peas", 0), call_to_alder())) == rule
  call = each(
    Call { ..call_to_alder(), notice_version: 2 },
    Call { ..call_to_alder(), author_id: "bo" },
    Call { ..call_to_alder(), at: Moment.epoch() + 1h },
    Call { ..call_to_alder(), strike: strike_by("bo") },
  )
  expect broken_rule(:quality, db => db.calls.put(("beans", 2), call)) == rule
}

test "a call can only be struck out, and only once" {
  rule = "a call can only be struck out, and only once"
  struck = Call { ..call_to_alder(), strike: strike_by("ann") }
  expect broken_rule(:quality, db => db.calls.put(("beans", 0), struck)) is none
  expect broken_rule(:quality, db => db.calls.remove(("beans", 0))) == rule
  (place, call) = each(
    (0, Call { ..struck, ranges: [] }),
    (0, Call { ..struck, strike: strike_by("bo") }),
    (1, copy struck),
    (1, call_to_alder()),
  )
  expect broken_rule(:quality, db => db.calls.put(("beans", place), call)) == rule
}

test "a return is saved by quality staff in their own name, and can only be struck out, once" {
  rule = "a return is saved with its author and its time, and can only be struck out, once"
  struck = Return { ..return_of(285, 289), strike: strike_by("ann") }
  expect broken_rule(:quality, db => db.returns.put("new", return_of(290, 299))) is none
  expect broken_rule(:viewer, db => db.returns.put("new", return_of(290, 299))) == staff_only
  expect broken_rule(:quality, db => db.returns.put("dented", struck)) is none
  expect broken_rule(:quality, db => db.returns.remove("dented")) == rule
  (id, row) = each(
    ("new", Return { ..return_of(290, 299), author_id: "bo" }),
    ("dented", return_of(285, 288)),
    ("dented", Return { ..struck, strike: strike_by("bo") }),
    ("struck", Return { ..return_of(290, 310), strike: strike_by("ann") }),
  )
  expect broken_rule(:quality, db => db.returns.put(id, row)) == rule
}

test "no can is back twice, or without being shipped" {
  (first, last) = each((280, 285), (289, 290), (286, 287), (280, 299))
  expect broken_rule(:quality, db => db.returns.put("new", return_of(first, last)))
    == "no can is back twice"
  rule = "every can that's back is in a shipment"
  expect broken_rule(:quality, db => db.returns.put("new", return_of(279, 284))) == rule
  expect broken_rule(:quality, db => force_shipment(edit db, "pallet", to_alder(286, 299))) == rule
  expect broken_rule(:quality, db => force_shipment(edit db, "pallet", to_alder(285, 289))) is none
}

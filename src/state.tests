// These tests break each rule on purpose. The mutations never do, so nothing else would notice if a
// rule were weakened or removed.
import time

fn beans(code: records.Code) -> Private<SavedDelivery> {
  received_on = time.date(Moment.epoch())
  details = Delivery { code, produce: "Beans", supplier: "A farm", received_on }
  Private(cannery, SavedDelivery { details })
}

fn sample_state() -> State {
  var sample = State {}
  sample.tanks.insert("tank", Tank { name: "Tank A" })
  sample.deliveries.insert("beans", beans("D-1"))
  sample
}

// Returns the name of the rule that stops Ann from making this edit, or none if she may.
fn broken_rule(role: Role, make_edit: fn(edit State)) -> Text? {
  before = sample_state()
  var after = copy before, tx = saved_state.fake_tx("ann", Moment.epoch(), role.rank())
  make_edit(edit after)
  saved_state.run_rules(before, after, edit tx)
  tx.broken_rule.map(rule => "{rule.text()}")
}

test "only a manager can set someone else's name" {
  expect broken_rule(:viewer, db => db.names.put("ann", "Ann")) is none
  expect broken_rule(:quality, db => db.names.put("bo", "Bo")) is not none
  expect broken_rule(:manager, db => db.names.put("bo", "Bo")) is none
}

test "a viewer can't change a tank" {
  tank = Tank { name: "Tank B" }
  expect broken_rule(:quality, db => db.tanks.put("tank", tank)) is none
  expect broken_rule(:viewer, db => db.tanks.put(each("tank", "new"), tank))
    == "only quality staff and managers can change the records"
}

test "a viewer can't change a delivery" {
  expect broken_rule(:quality, db => db.deliveries.put("beans", beans("D-2"))) is none
  expect broken_rule(:viewer, db => db.deliveries.put(each("beans", "new"), beans("D-2")))
    == "only quality staff and managers can change the records"
}

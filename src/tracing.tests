import ./records { Sheet }

pub type Roll = Int where 0 <= it <= 5

// One generated batch. It uses the bad delivery if `delivery` is 0, and takes leftovers from those
// that are `leftovers` places before it.
pub data Plan {
  tank: Roll,
  was_cleaned: Bool,
  delivery: Roll,
  leftovers: (Roll?, Roll?),
  is_dumped: Bool = false,
}

// Batch `i` has the ten cans from 10 * i + 1 unless it's dumped, and starts a year after the one
// before it.
pub fn batches_from(plans: [Plan]) -> List<Batch> {
  var batches = List<Batch>()
  for i, plan in plans {
    var leftover_ids = List<Text>()
    for back in 1..=min(i, 5) {
      if plan.leftovers.0 == back or plan.leftovers.1 == back { leftover_ids.push("{i - back}") }
    }

    sheet = Sheet {
      code: "B-{i}",
      product: "Beans",
      tank_id: "{plan.tank % 3}",
      started_at: Moment.epoch() + 8760h * i,
      was_cleaned: plan.was_cleaned,
      delivery_ids: if plan.delivery == 0 { ["good", "bad"] } else { ["good"] },
      leftover_ids,
      cans: if plan.is_dumped { none } else { CanRange { first: 10 * i + 1, last: 10 * i + 10 } },
    }

    batches.push(Batch { id: "{i}", sheet })
  }

  batches
}

fn in_tank(
  tank: Roll,
  is_bad: Bool = false,
  was_cleaned: Bool = false,
  leftovers: Roll? = none,
) -> Plan {
  Plan { tank, was_cleaned, delivery: if is_bad { 0 } else { 1 }, leftovers: (leftovers, none) }
}

fn recalled(plans: [Plan]) -> Text {
  affected_cans(batches_from(plans), "bad").map(range => range.label()).join(", ")
}

test "a delivery that nothing used catches nothing" {
  expect recalled([]) == "" and recalled([in_tank(0), in_tank(0, leftovers: 1)]) == ""
}

test "suspicion stays in a tank for years, until that tank is cleaned" {
  plans = [
    in_tank(0),
    in_tank(0, is_bad: true),
    in_tank(0),
    in_tank(1, was_cleaned: true),
    in_tank(0),
    in_tank(0, was_cleaned: true),
    in_tank(0),
  ]
  expect recalled(plans) == "11–30, 41–50"
}

test "leftovers carry suspicion into a clean tank, and it stays there" {
  plans = [
    in_tank(0, is_bad: true, was_cleaned: true),
    in_tank(1),
    in_tank(1, was_cleaned: true, leftovers: 2),
    in_tank(1),
    in_tank(2, leftovers: 1),
  ]
  expect recalled(plans) == "1–10, 21–50"
}

test "suspicion passes through a batch with no cans, by its tank and by its leftovers" {
  dumped = Plan { ..in_tank(0, is_bad: true), is_dumped: true }
  expect recalled([dumped]) == ""
  expect recalled([dumped, in_tank(0), in_tank(1), in_tank(2, leftovers: 3)]) == "11–20, 31–40"
}

// The model works backward from one batch, where the trace works forward from the delivery.
fn leads_back_to_bad(batches: [Batch], start: Int) -> Bool {
  var pending: List<Int> = [start], visited = Set<Int>()
  while pending.pop() is some(i) {
    if not visited.add(i) { continue }
    sheet = batches[i].sheet
    if sheet.delivery_ids.has("bad") { return true }
    for id in sheet.leftover_ids {
      pending.push(id.to_int() else panic("each id is a position"))
    }

    previous = batches[..i].find_last_where(other => other.sheet.tank_id == sheet.tank_id)
    if not sheet.was_cleaned and previous is some(j) { pending.push(j) }
  }

  false
}

test "a can is affected just if working backward from it reaches the delivery" (plans: List<Plan>) {
  batches = batches_from(plans)
  ranges = affected_cans(batches, "bad")
  for i in 0..batches.size {
    is_recalled = leads_back_to_bad(batches, i) and not plans[i].is_dumped
    expect covers(ranges, 10 * i + 1) == is_recalled and covers(ranges, 10 * i + 10) == is_recalled
  }
}

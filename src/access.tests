import calls { Edit, Seen }
import time
import server/access_test { Customer }
import server/request_search
import server/scenarios { TestClient, anonymous }
import server/two_worlds
import ../share/cans { CanRange }
import ./account { signed_in }
import ./main { play }
import ./people { invited }
import ./records { Delivery, Sheet, Store }
import ./sample { publication, telling }
import ./shipments { Details }
import ./stores
import ./returns
import ./tanks
import ./deliveries
import ./batches
import ./recalls
import ./shoppers
import ./traces

// This finds each export by itself, and fails if a role can use one that isn't meant for it. What
// everyone with an account may read is listed as shared.
test "each route keeps users apart" with scenarios {
  set_time_limit(5m)
  access_test.run(play, set_up_users, [
    :shared("/_calls/account/join"),
    :shared("/_calls/reset/*"),
    :shared("/_calls/tanks/list /_calls/traces/* /_calls/recalls/of_delivery"),
    :shared("/_calls/batch_lists/* /_calls/batch_history/* /_calls/batches/sheet_of"),
    :shared("/_calls/deliveries/list /_calls/deliveries/one /_calls/delivery_history/*"),
    :shared("/_calls/notices/proposal /_calls/notices/wording"),
    :shared("/_calls/desk/* /_calls/shoppers/*"),
    :shared(
      "/_calls/stores/list /_calls/stores/versions /_calls/shipment_lists/* /_calls/returns/list"
    ),
    :shared("/_calls/destinations/* /_calls/store_calls/of_delivery /_calls/store_calls/handout"),
  ])
}

test "no request breaks a rule or panics" (seed: request_search.Seed) with scenarios {
  set_time_limit(5m)
  request_search.run(play, seed, set_up_users)
}

// The first test lets a `:shared` route send anything. This one plays a scene twice, changing only
// a secret, and fails if any route then sends an outsider something different.
test "only a manager can tell what someone's email address is" with scenarios {
  set_time_limit(5m)
  two_worlds.run(play, worlds => {
    (manager, (bo, _)) = (signed_in("manager"), invited("bo"))
    _ = worlds.secretly_either(
      owner: manager,
      outsiders: [bo, anonymous()],
      () => manager.post_call(Server.people.invite("Ann", "ann@example.com", :viewer)),
      () => manager.post_call(Server.people.invite("Ann", "amy@example.com", :viewer)),
    )
  })
}

test "a shopper can't tell that a delivery is flagged, who supplied it, or what's in a batch"
    with scenarios {
  set_time_limit(5m)
  two_worlds.run(play, worlds => {
    manager = signed_in("manager")
    (recalled_id, secret_id) = (keep_records(manager, "first"), keep_records(manager, "second"))
    _ = manager.send(publication(manager, recalled_id))
    other_id = keep_records(manager, "third")
    batch = copy manager.send(Server.traces.of_delivery(secret_id)).steps[0]
    _ = worlds.secretly(owner: manager, outsiders: [anonymous()], () => {
      remixing = Edit.of(batch.sheet, Sheet { ..batch.sheet, delivery_ids: [other_id] })
      _ = manager.send(Server.batches.correct(batch.id, remixing, "A slip"))
      delivery = manager.send(Server.deliveries.one(recalled_id))
      change = Edit.of(delivery, Delivery { ..delivery, supplier: "Moor Farm" })
      _ = manager.send(Server.deliveries.correct(recalled_id, change, "A slip"))
      manager.post_call(Server.recalls.raise_flag(secret_id, "It smells odd"))
    })

    for name in ["first", "second"] {
      can: Text = "{only_can(name)}"
      _ = anonymous().send(Server.shoppers.check(can))
      _ = anonymous().send(Server.shoppers.check_case(can, can))
    }
  })
}

test "a shopper can't tell that a can was shipped, that its store was told, or that it's back"
    with scenarios {
  set_time_limit(5m)
  two_worlds.run(play, worlds => {
    manager = signed_in("manager")
    id = keep_records(manager, "first")
    _ = manager.send(publication(manager, id))
    _ = worlds.secretly(owner: manager, outsiders: [anonymous()], () => {
      follow_up(manager, "first", id)
      manager.post_call(Server.stores.add(Store { name: "Alder Market", contact: "555-0101" }))
    })

    _ = anonymous().send(Server.shoppers.check("{only_can("first")}"))
    _ = anonymous().send(Server.shoppers.check_case("1", "999"))
  })
}

// List what a lower role may use after `except`, so that a route that's added later is refused too.
const only_for_managers = """
  /_calls/people/* /_calls/recalls/dismiss_flag
  /_calls/notices/* except /_calls/notices/proposal /_calls/notices/wording
  """

const not_for_viewers: List<Text> = [
  only_for_managers,
  "/_calls/recalls/* except /_calls/recalls/of_delivery",
  "/_calls/batches/* except /_calls/batches/sheet_of",
  "/_calls/tanks/* except /_calls/tanks/list",
  "/_calls/deliveries/* except /_calls/deliveries/list /_calls/deliveries/one",
  "/_calls/stores/* except /_calls/stores/list /_calls/stores/versions",
  "/_calls/shipments/*",
  "/_calls/returns/* except /_calls/returns/list",
  "/_calls/store_calls/* except /_calls/store_calls/of_delivery /_calls/store_calls/handout",
]

// This is called for each of two users, on one server. If the test can't make an export work, it
// prints a line to add here, and a release waits for that.
fn set_up_users(name: Str) -> Customer {
  (user, signed_out, manager) = (invited(name).0, invited("old-{name}").0, signed_in("manager"))
  expect signed_out.post("/_calls/sign_out", "").status() == 204
  ((clerk, _), (leaver, leaver_id)) =
    (invited("clerk-{name}", :quality), invited("left-{name}", :quality))
  delivery_id = keep_records(clerk, name)
  delivery = clerk.send(Server.deliveries.one(delivery_id))
  change = Edit.of(delivery, Delivery { ..delivery, produce: "Wax beans" })
  _ = clerk.send(Server.deliveries.correct(delivery_id, change, "A slip"))
  clerk.send(Server.recalls.raise_flag(delivery_id, "Glass"))
  manager.send(Server.recalls.dismiss_flag(delivery_id, Seen.of(1), "It was ice"))
  _ = manager.send(publication(manager, delivery_id))
  follow_up(manager, name, delivery_id)
  Customer {
    people: [user],
    staff: [copy manager, copy clerk],  // They may see every user's data.
    staff_only: not_for_viewers,
    refused: [(signed_out, "/_calls/account/me"), (clerk, only_for_managers)],
    leavers: [(leaver, manager.new_call(Server.people.set_disabled(leaver_id, true)))],
  }
}

// Records a batch, and returns the id of its delivery.
fn keep_records(clerk: TestClient, name: Str) -> Text {
  delivery = Delivery {
    code: name,
    produce: "Beans",
    supplier: name,
    received_on: time.date(Clock.now()),
  }

  sheet = Sheet {
    code: name,
    product: "Beans",
    tank_id: clerk.send(Server.tanks.add(name)),
    started_at: Clock.now(),
    was_cleaned: true,
    delivery_ids: [clerk.send(Server.deliveries.add(delivery))],
    leftover_ids: [],
    cans: CanRange { first: only_can(name), last: only_can(name) },
  }

  _ = clerk.send(Server.batches.record(sheet))
  sheet.delivery_ids[0]
}

// Ships the batch's can to a new store, tells that, and takes the can back.
fn follow_up(manager: TestClient, name: Str, delivery_id: Text) {
  store_id = manager.send(Server.stores.add(Store { name, contact: name }))
  can = CanRange { first: only_can(name), last: only_can(name) }
  details = Details { store_id, shipped_on: time.date(Clock.now()), cans: can }
  _ = manager.send(Server.shipments.record(details))
  manager.send(telling(manager, delivery_id, store_id))
  _ = manager.send(Server.returns.record(can))
}

// No two names here have the same initial.
fn only_can(name: Str) -> Int { name[0] }

import tasks
import server/scenarios { kill, start }
import ./main { play }
import ./people { invited }
import ./shipments
import ./sample { cannery_with_shipments, telling }

test "a call needs a notice in force, a store that has its cans, and quality staff" with scenarios {
  play(() => {
    (cannery, (viewer, _)) = (cannery_with_shipments(), invited("vic"))
    expect cannery.tell("D-41", "Alder") fails e
      and e.message == "This delivery has no notice in force."
    cannery.publish("D-41")
    expect cannery.tell("D-41", "Cedar") fails e
      and e.message == "That store has none of this delivery's cans."
    id = cannery.id("D-41")
    expect viewer.send(telling(viewer, id, cannery.id("Alder"))) fails e and e.kind is :forbidden
    cannery.tell("D-41", "Alder")
    expect viewer.send(Server.store_calls.strike_out(id, 0, "A slip")) fails e
      and e.kind is :forbidden
    cannery.withdraw("D-41")
    expect cannery.tell("D-41", "Birch") fails e
      and e.message == "This delivery has no notice in force."
    expect viewer.send(Server.store_calls.of_delivery(id)).size == 1
  })
}

test "a call counts only for its own delivery, and an update of the notice doesn't end it"
    with scenarios {
  play(() => {
    cannery = cannery_with_shipments()
    for code in ["D-40", "D-41"] { cannery.publish(code) }
    cannery.tell("D-41", "Birch")
    cannery.publish("D-41")
    expect cannery.to_call("D-41") == ["Alder Market: 2000–2199, 3700–3799"]
    expect cannery.to_call("D-40")
      == ["Alder Market: 1000–2199, 3700–3799", "Birch Grocers: 2200–2899, 3500–3599"]
  })
}

test "a store that a shipment moves to is to call about those cans, even after a restart"
    with scenarios {
  play(() => {
    cannery = cannery_with_shipments()
    cannery.publish("D-41")
    for store in ["Alder", "Birch"] { cannery.tell("D-41", store) }
    _ = cannery.ann.send(cannery.reshipment("3700–3999", cannery.shipment("Birch", 3700, 3999)))
    if each(false, true) {
      kill()
      start([])
    }

    rows = cannery.ann.send(Server.destinations.of_delivery(cannery.id("D-41"))).stores
    expect rows.map(row => "{row.name} {cans.total(row.ranges)}")
      == ["Birch Grocers 900", "Alder Market 200"]
    expect cannery.to_call("D-41") == ["Birch Grocers: 3700–3799"]
  })
}

test "a call from before a withdrawal isn't saved after the notice is published again"
    with scenarios {
  play(() => {
    cannery = cannery_with_shipments()
    cannery.publish("D-41")
    late = telling(cannery.ann, cannery.id("D-41"), cannery.id("Alder"))
    cannery.withdraw("D-41")
    cannery.publish("D-41")
    expect cannery.ann.send(late) fails e and e.code == "changed_elsewhere"
  })
}

test "a store is never told of cans that are shipped to it while the call is being saved"
    with scenarios {
  play(() => {
    cannery = cannery_with_shipments()
    cannery.publish("D-41")
    call = telling(cannery.ann, cannery.id("D-41"), cannery.id("Alder"))
    shipping = Server.shipments.record(cannery.shipment("Alder", 3600, 3699))
    var statuses = List<Int>()
    simulate(only: [], () => {
      statuses = tasks.map_index(2, i => {
        reply = if i == 0 {
          cannery.ann.post_call(call)
        } else {
          cannery.manager.post_call(shipping)
        }

        Int(reply.status())
      })
    })

    expect cannery.to_call("D-41")[1]
      == if statuses[0] < 300 {
        "Alder Market: 3600–3699"
      } else {
        "Alder Market: 2000–2199, 3600–3799"
      }
  })
}

test "a call can only be struck out once" with scenarios {
  play(() => {
    cannery = cannery_with_shipments()
    cannery.publish("D-41")
    cannery.tell("D-41", "Birch")
    striking = Server.store_calls.strike_out(cannery.id("D-41"), 0, "Nobody answered")
    cannery.ann.send(striking)
    expect cannery.manager.send(striking) fails e
      and e.message == "Ann has already struck that out."
    expect cannery.to_call("D-41").size == 2
  })
}

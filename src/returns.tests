import tasks
import server/scenarios
import ./main { play }
import ./people { invited }
import ./sample { cannery_with_shipments }
import ./shipments

test "a return is refused for the lowest can that wasn't shipped, or is already back"
    with scenarios {
  play(() => {
    cannery = cannery_with_shipments()
    _ = cannery.take_back(2100, 2299)
    refusals: List<(Int, Int, Text)> = [
      (2299, 2300, "Can 2299 is already back."),
      (3590, 3610, "Can 3600 wasn't shipped."),
      (2000, 3610, "Can 2100 is already back."),
      (999, 2100, "Can 999 wasn't shipped."),
    ]
    for (first, last, message) in refusals {
      expect cannery.take_back(first, last) fails e and e.message == message
    }

    expect cannery.take_back(2300, 3599) succeeds
  })
}

test "a returned can stays shipped, to whichever store, until its return is struck out"
    with scenarios {
  play(() => {
    cannery = cannery_with_shipments()
    (ann, id) = (copy cannery.ann, cannery.take_back(2100, 2299))
    expect ann.send(cannery.unshipment("2200–2599")) fails e
      and e.message.starts_with("Can 2200 has come back")
    expect ann.send(cannery.reshipment("2200–2599", cannery.shipment("Birch", 2200, 2298))) fails e
      and e.message.starts_with("Can 2299 has come back")
    expect ann.send(cannery.reshipment("2200–2599", cannery.shipment("Cedar", 2200, 2299))) succeeds
    expect ann.send(Server.shipments.record(cannery.shipment("Alder", 2250, 2350))) fails e
      and e.message == "Can 2250 was already shipped to Cedar Foods."
    expect ann.send(Server.returns.list(Query {})).rows[0].stores == ["Alder Market", "Cedar Foods"]

    ann.send(Server.returns.strike_out(id, "Counted twice"))
    expect ann.send(Server.returns.strike_out(id, "Again")) fails e
      and e.message == "Ann has already struck that out."
    expect ann.send(cannery.unshipment("2200–2599")) succeeds
    expect cannery.take_back(2100, 2199) succeeds
  })
}

test "a viewer can't record a return, or strike one out" with scenarios {
  play(() => {
    (cannery, (viewer, _)) = (cannery_with_shipments(), invited("vic"))
    id = cannery.take_back(2100, 2299)
    expect viewer.send(Server.returns.record(CanRange { first: 1000, last: 1000 })) fails e
      and e.kind is :forbidden
    expect viewer.send(Server.returns.strike_out(id, "A slip")) fails e and e.kind is :forbidden
  })
}

test "of two returns of a can and the removal of its shipment, all at once, just one is saved"
    with scenarios {
  play(() => {
    cannery = cannery_with_shipments()
    removal = cannery.unshipment("4000–4399")
    simulate(only: [], () => {
      replies = tasks.map_index(3, i => match i {
        0 => cannery.ann.post_call(Server.returns.record(CanRange { first: 4000, last: 4100 }))
        1 => cannery.manager.post_call(Server.returns.record(CanRange { first: 4100, last: 4200 }))
        else => cannery.manager.post_call(removal)
      })

      expect replies.map(reply => reply.status() / 100).sorted() == [2, 4, 4]
    })
  })
}

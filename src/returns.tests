import tasks
import test_tabs { BrowserTab, css }
import server/scenarios
import ./main { play }
import ./people { invited }
import ./sample { cannery_with_shipments }
import ./shipments

test "a return is refused for the lowest can that wasn't shipped, or is already back"
    with scenarios {
  play(() => {
    cannery = cannery_with_shipments()
    _ = cannery.take_back(2100, 2299)
    refusals: List<(Int, Int, Text)> = [
      (2299, 2300, "Can 2299 is already back."),
      (3590, 3610, "Can 3600 wasn't shipped."),
      (2000, 3610, "Can 2100 is already back."),
      (999, 2100, "Can 999 wasn't shipped."),
    ]
    for (first, last, message) in refusals {
      expect cannery.take_back(first, last) fails e and e.message == message
    }

    expect cannery.take_back(2300, 3599) succeeds
  })
}

test "a returned can stays shipped, to whichever store, until its return is struck out"
    with scenarios {
  play(() => {
    cannery = cannery_with_shipments()
    (ann, id) = (copy cannery.ann, cannery.take_back(2100, 2299))
    expect ann.send(cannery.unshipment("2200–2599")) fails e
      and e.message.starts_with("Can 2200 has come back")
    expect ann.send(cannery.reshipment("2200–2599", cannery.shipment("Birch", 2200, 2298))) fails e
      and e.message.starts_with("Can 2299 has come back")
    expect ann.send(cannery.reshipment("2200–2599", cannery.shipment("Cedar", 2200, 2299))) succeeds
    expect ann.send(Server.shipments.record(cannery.shipment("Alder", 2250, 2350))) fails e
      and e.message == "Can 2250 was already shipped to Cedar Foods."
    expect ann.send(Server.returns.list(Query {})).rows[0].stores == ["Alder Market", "Cedar Foods"]

    ann.send(Server.returns.strike_out(id, "Counted twice"))
    expect ann.send(Server.returns.strike_out(id, "Again")) fails e
      and e.message == "Ann has already struck that out."
    expect ann.send(cannery.unshipment("2200–2599")) succeeds
    expect cannery.take_back(2100, 2199) succeeds
  })
}

test "a viewer can't record a return, or strike one out" with scenarios {
  play(() => {
    (cannery, (viewer, _)) = (cannery_with_shipments(), invited("vic"))
    id = cannery.take_back(2100, 2299)
    expect viewer.send(Server.returns.record(CanRange { first: 1000, last: 1000 })) fails e
      and e.kind is :forbidden
    expect viewer.send(Server.returns.strike_out(id, "A slip")) fails e and e.kind is :forbidden
  })
}

test "of two returns of a can and the removal of its shipment, all at once, just one is saved"
    with scenarios {
  play(() => {
    cannery = cannery_with_shipments()
    removal = cannery.unshipment("4000–4399")
    simulate(only: [], () => {
      replies = tasks.map_index(3, i => match i {
        0 => cannery.ann.post_call(Server.returns.record(CanRange { first: 4000, last: 4100 }))
        1 => cannery.manager.post_call(Server.returns.record(CanRange { first: 4100, last: 4200 }))
        else => cannery.manager.post_call(removal)
      })

      expect replies.map(reply => reply.status() / 100).sorted() == [2, 4, 4]
    })
  })
}

fn record_return(tab: BrowserTab, first: Int, last: Int) {
  tab.click("Record a return")
  tab.type("First can", "{first}")
  tab.type("Last can", "{last}")
  tab.click("Save return")
}

// Each row's store, its count of cans, and how many are back.
fn counts(tab: BrowserTab, id: Str) -> List<Text> {
  tab.visit("/desk/deliveries/{id}")
  tab.texts(css(".destinations tr:has(a) :is(td:first-child a, td:nth-child(3), td:nth-child(4))"))
}

test "a return counts for each can's store, under every delivery, until it's struck out"
    with scenarios, test_tabs {
  play(() => {
    (cannery, (viewer, _)) = (cannery_with_shipments(), invited("vic"))
    cannery.publish("D-41")
    tab = cannery.ann.open_tab("/desk")
    tab.click("Returns")
    expect tab.is_visible("No returns have been recorded yet.")
    for (first, last) in [(2100, 2299), (1000, 1099), (2299, 2300)] {
      record_return(tab, first, last)
    }

    expect tab.texts(css(".field-error")) == ["Can 2299 is already back."]
    tab.click("Cancel")
    expect counts(tab, cannery.id("D-41"))
      == ["Birch Grocers", "800", "100", "Alder Market", "300", "100"]
    expect tab.texts(css(".standing .badge")) == ["To call", "To call"]
    expect counts(tab, cannery.id("D-40"))
      == ["Alder Market", "1,300", "200", "Birch Grocers", "800", "100"]

    tab.click("Returns")
    tab.click("Strike out 2100–2299")
    tab.type("Why is it being struck out?", "Those were peas")
    tab.click("Strike it out")
    expect counts(tab, cannery.id("D-41"))
      == ["Birch Grocers", "800", "0", "Alder Market", "300", "0"]

    reader = viewer.open_tab("/desk/returns")
    expect reader.texts(css("td:nth-child(-n + 3)")) == [
      "1000–1099 100 cans",
      "Alder Market",
      "Ann, Mar 1, 2027, 9:00 AM",
      "2100–2299 200 cans Struck out by Ann, Mar 1, 2027, 9:00 AM: Those were peas",
      "Alder Market, Birch Grocers",
      "Ann, Mar 1, 2027, 9:00 AM",
    ]
    expect reader.count(css("td button")) == 0 and not reader.is_visible("Record a return")
    reader.type("Can number", "2299")
    scenarios.wait(1s)
    expect reader.texts(css("td .stamp")) == ["2100–2299"]
  })
}

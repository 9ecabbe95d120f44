import tasks
import test_tabs { BrowserTab, css }
import extra/data_table { Query }
import server/scenarios
import ./main { play }
import ./people { invited }
import ./sample { cannery_with_shipments }
import ./shipment_lists

test "a shipment is refused for the lowest can that no batch has, or that's been shipped"
    with scenarios {
  play(() => {
    cannery = cannery_with_shipments()
    refusals: List<(Int, Int, Text)> = [
      (4900, 6010, "No batch has can 5000."),
      (4399, 4450, "Can 4399 was already shipped to Cedar Foods."),
      (4300, 5500, "Can 4300 was already shipped to Cedar Foods."),
      (3600, 5500, "Can 3700 was already shipped to Alder Market."),
      (999, 1500, "No batch has can 999."),
      (6999, 999_999_999_999, "No batch has can 7000."),
    ]
    for (first, last, message) in refusals {
      expect cannery.ann.send(
        Server.shipments.record(cannery.shipment("Birch", first, last))
      ) fails e and e.message == message
    }

    expect cannery.ann.send(Server.shipment_lists.list(Query {})).total == 5
  })
}

test "a shipment needs a store that's on record, a day that has come, and quality staff"
    with scenarios {
  play(() => {
    (cannery, (viewer, _)) = (cannery_with_shipments(), invited("vic"))
    today = Details { ..cannery.shipment("Birch", 3600, 3699), shipped_on: time.date(Clock.now()) }
    refusals: List<(Details, Text)> = [
      (Details { ..today, store_id: none }, "Choose a store."),
      (Details { ..today, store_id: "gone" }, "That store isn't on record."),
      (Details { ..today, shipped_on: time.date(Clock.now() + 24h) }, "That day hasn't come yet."),
    ]
    for (details, message) in refusals {
      expect cannery.ann.send(Server.shipments.record(details)) fails e and e.message == message
    }

    expect viewer.send(Server.shipments.record(today)) fails e and e.kind is :forbidden
    expect cannery.ann.send(Server.shipments.record(today)) succeeds
  })
}

test "of two people who ship the same can at once, one is refused" with scenarios {
  play(() => {
    cannery = cannery_with_shipments()
    people = [copy cannery.ann, copy cannery.manager]
    wanted = [cannery.shipment("Alder", 4400, 4500), cannery.shipment("Birch", 4500, 4600)]
    simulate(only: [], () => {
      replies = tasks.map_index(2, i => people[i].post_call(Server.shipments.record(wanted[i])))
      expect replies.map(reply => reply.status()).sorted() == [200, 400]
    })

    expect cannery.ann.send(Server.shipment_lists.list(Query { search: "4500" })).total == 1
  })
}

test "shipments are found by their store or by a can's number, newest first" with scenarios {
  play(() => {
    cannery = cannery_with_shipments()
    searches: List<(Query, List<Text>)> = [
      (Query { search: "2600" }, ["2600–3599"]),
      (Query { search: "2 599" }, ["2200–2599"]),
      (Query { search: "3600" }, []),
      (Query { search: "birch" }, ["2600–3599", "2200–2599"]),
      (Query { filter: "store:{cannery.id("Alder")}", sort: "cans" }, ["1000–2199", "3700–3999"]),
    ]
    for (query, expected) in searches {
      expect cannery.ann.send(Server.shipment_lists.list(query)).rows.map(row => row.cans.label())
        == expected
    }
  })
}

fn fill_in(tab: BrowserTab, store: Str, first: Int, last: Int) {
  tab.click("Record a shipment")
  tab.type(css("#pick-store"), store)
  tab.type("First can", "{first}")
  tab.type("Last can", "{last}")
}

test "the form says why a shipment is refused, and only warns of a flagged delivery's cans"
    with scenarios, test_tabs {
  play(() => {
    cannery = cannery_with_shipments()
    cannery.flag("D-41", "Glass")
    tab = cannery.ann.open_tab("/desk")
    tab.click("Shipments")
    fill_in(tab, "Cedar Foods", 4900, 6010)
    tab.click("Save shipment")
    expect tab.texts(css(".field-error")) == ["No batch has can 5000."]
    tab.type("First can", "4400")
    tab.type("Last can", "4499")
    expect tab.count(css(".alert")) == 0
    tab.type("Last can", "4799")
    expect tab.texts(css(".alert")) == ["Traced to suspect delivery D-41: 4500–4699."]
    tab.click("Save shipment")
    expect tab.texts(css("tbody tr:first-child td"))
      == ["4400–4799", "Cedar Foods", "Mar 1, 2027", "400 cans"]
  })
}

test "the form warns of recalled cans, even if they no longer trace, and of newly traced ones"
    with scenarios, test_tabs {
  play(() => {
    cannery = cannery_with_shipments()
    cannery.publish("D-41")
    cannery.set_cleaned("B-7", true)
    cannery.set_cleaned("B-6", false)
    tab = cannery.ann.open_tab("/desk/shipments")
    fill_in(tab, "Cedar Foods", 4400, 4799)
    expect tab.texts(css(".alert")) == [
      "Recalled under delivery D-41: 4500–4699.",
      "Traced to suspect delivery D-41: 4400–4499, 4700–4799.",
    ]
  })
}

test "the form refuses a day that hasn't come on the device" with scenarios, test_tabs {
  play(() => {
    cannery = cannery_with_shipments()
    scenarios.wait(6h)
    tab = cannery.ann.open_tab("/desk/shipments")
    fill_in(tab, "Cedar Foods", 4400, 4799)
    tab.type("Shipped on", "2027-03-02")
    tab.click("Save shipment")
    expect tab.count(css(".field-error")) == 1
    expect cannery.ann.send(Server.shipment_lists.list(Query {})).total == 5
  })
}

test "a viewer can look up a can, or a store's shipments, and can't record one"
    with scenarios, test_tabs {
  play(() => {
    (cannery, (viewer, _)) = (cannery_with_shipments(), invited("vic"))
    tab = viewer.open_tab("/desk/shipments")
    expect not tab.is_visible("Record a shipment")
    tab.type("Store or can", "2600")
    scenarios.wait(1s)
    expect tab.texts(css("td")) == ["2600–3599", "Birch Grocers", "Feb 26, 2027", "1,000 cans"]
    tab.visit("/desk/stores/{cannery.id("Alder")}")
    tab.click("See its shipments")
    expect tab.texts(css("td .stamp")) == ["3700–3999", "1000–2199"]
  })
}

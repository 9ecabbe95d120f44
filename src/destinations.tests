import test_tabs { BrowserTab, css }
import server/scenarios { wait }
import ../share/cans { CanRange }
import ./main { play }
import ./people { invited }
import ./sample { cannery_with_shipments, sample_cannery, verdict_on }
import ./returns

// Each row's store, can numbers and count.
fn rows(tab: BrowserTab) -> List<Text> { tab.texts(css(".destinations td:nth-child(-n + 3)")) }

test "a delivery's screen has a row for each store that has its cans, and one for the rest"
    with scenarios, test_tabs {
  play(() => {
    (cannery, (viewer, _)) = (cannery_with_shipments(), invited("vic"))
    tab = cannery.open_delivery(each(cannery.ann, viewer), "D-41")
    expect rows(tab) == [
      "Birch Grocers Bea, 555-0102", "2200–2899, 3500–3599", "800",
      "Alder Market Al, 555-0101", "2000–2199, 3700–3799", "300",
      "Not shipped", "3600–3699, 4500–4699, 6000–6099", "400",
    ]
  })
}

test "with no shipments, all of a delivery's cans are not shipped" with scenarios, test_tabs {
  play(() => {
    cannery = sample_cannery()
    tab = cannery.open_delivery(cannery.ann, "D-41")
    expect rows(tab) == ["Not shipped", "2000–2899, 3500–3799, 4500–4699, 6000–6099", "1,500"]
  })
}

test "stores with as many cans go by name, ignoring case, and the last row stays when it's empty"
    with scenarios, test_tabs {
  play(() => {
    var cannery = cannery_with_shipments()
    cannery.flag("D-41", "Glass")
    cannery.ship("Cedar", 4400, 4799)
    cannery.ship("Cedar", 6000, 6099)
    tab = cannery.open_delivery(cannery.ann, "D-41")
    expect rows(tab)[3..] == [
      "Alder Market Al, 555-0101", "2000–2199, 3700–3799", "300",
      "Cedar Foods Cy, 555-0103", "4500–4699, 6000–6099", "300",
      "Not shipped", "3600–3699", "100",
    ]

    cannery.add_store("bay Deli", "555-0104")
    _ = cannery.ann.send(cannery.reshipment("4400–4799", cannery.shipment("bay", 4400, 4799)))
    cannery.ship("bay", 3600, 3699)
    wait(15s)
    expect tab.texts(css(".destinations td:first-child a"))
      == ["Birch Grocers", "Alder Market", "bay Deli", "Cedar Foods"]
    expect rows(tab)[12..] == ["Not shipped", "None", "0"]
  })
}

test "newly caught cans are marked until the notice covers them" with scenarios, test_tabs {
  play(() => {
    cannery = cannery_with_shipments()
    cannery.publish("D-41")
    cannery.set_cleaned("B-6", false)
    tab = cannery.open_delivery(cannery.ann, "D-41")
    expect rows(tab) == [
      "Birch Grocers Bea, 555-0102",
      "2200–2899, 3500–3599",
      "800",
      "Alder Market Al, 555-0101",
      "2000–2199, 3700–3999 Not on the notice yet: 3800–3999",
      "500",
      "Cedar Foods Cy, 555-0103",
      "4000–4399 Not on the notice yet: 4000–4399",
      "400",
      "Not shipped",
      "3600–3699, 4400–4999, 6000–6099 Not on the notice yet: 4400–4499, 4700–4999",
      "800",
    ]

    if each(true, false) { cannery.publish("D-41") } else { cannery.withdraw("D-41") }
    wait(15s)
    expect rows(tab).size == 12 and not tab.has_text(css(".destinations"), "Not on the notice")
  })
}

test "a can that its batch has lost stays in its row while the notice covers it"
    with scenarios, test_tabs {
  play(() => {
    cannery = cannery_with_shipments()
    cannery.publish("D-41")
    cannery.correct("B-3", (edit it) => it.cans = CanRange { first: 2500, last: 2799 })
    tab = cannery.open_delivery(cannery.ann, "D-41")
    expect rows(tab)[1..3] == ["2200–2899, 3500–3599", "800"] and verdict_on(2850) is :recalled
    cannery.publish("D-41")
    wait(15s)
    expect rows(tab)[1..3] == ["2200–2799, 3500–3599", "700"] and verdict_on(2850) is :unknown
  })
}

test "the stores' screens fit a phone, even with the longest names and numbers"
    with scenarios, test_tabs {
  set_time_limit(2m)
  play(() => {
    var cannery = cannery_with_shipments()
    (name, first) = ("W".repeat(80), 999_999_999_000)
    cannery.record(11, "A", true, ["D-41"], first, first + 999)
    cannery.add_store(name, "w".repeat(1_000))
    cannery.publish("D-41")
    cannery.ship(name, first, first + 499)
    cannery.tell("D-41", name)
    cannery.ship(name, first + 600, first + 999)
    cannery.ann.send(
      Server.returns.strike_out(cannery.take_back(first, first + 9), "w".repeat(1_000))
    )
    tab = cannery.manager.open_tab("/desk")
    tab.resize(360, 740)
    (id, store_id) = (cannery.id("D-41"), cannery.id(name))
    addresses: List<Text> = [
      "/desk",
      "/desk/stores",
      "/desk/stores/{store_id}",
      "/desk/shipments",
      "/desk/shipments/{cannery.id("{first}–{first + 499}")}",
      "/desk/returns",
      "/desk/deliveries/{id}/stores/{store_id}",
      "/desk/deliveries/{id}",
    ]
    for address in addresses {
      tab.visit(address)
      expect not tab.overflows_horizontally(css("html"))
      expect tab.bounding_boxes(css("main :is(h1, a, button, .stamp, .contact, .mark)"))
        .all(it => it.x + it.width <= 360.0)
    }

    tab.click("Record a call to {name}")
    expect not tab.overflows_horizontally(css("dialog"))
  })
}

test "a delivery that reached many stores has every row and every call, in order"
    with scenarios, test_tabs {
  set_time_limit(2m)
  play(() => {
    var cannery = sample_cannery()
    count = each(49, 60)
    cannery.publish("D-41")
    for i in 0..count {
      cannery.add_store("S{i + 10}", "555-0100")
      cannery.ship("S{i + 10}", 2000 + i, 2000 + i)
      cannery.tell("D-41", "S{i + 10}")
    }

    tab = cannery.open_delivery(cannery.ann, "D-41")
    for _ in 0..4 {
      tab.press("end")
      wait(1s)
    }

    expect tab.is_visible("Ann told S10")

    // A long list is only drawn in full for printing.
    tab.set_printing(true)
    names: List<Text> = List.filled_by(count, i => "S{i + 10}")
    expect tab.texts(css(".destinations td:first-child :is(a, strong)")) == names + ["Not shipped"]
    expect tab.texts(css(".calls strong")) == names.reversed().map(name => "Ann told {name}")
  })
}

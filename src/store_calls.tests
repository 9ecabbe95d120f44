import calls { Edit }
import tasks
import test_tabs { BrowserTab, css }
import server/scenarios { kill, start, wait }
import ./main { play }
import ./people { invited }
import ./shipments
import ./sample { cannery_with_shipments, shoppers_replies, telling }
import ./stores { Store }

test "a call needs a notice in force, a store that has its cans, and quality staff" with scenarios {
  play(() => {
    (cannery, (viewer, _)) = (cannery_with_shipments(), invited("vic"))
    expect cannery.tell("D-41", "Alder") fails e
      and e.message == "This delivery has no notice in force."
    cannery.publish("D-41")
    expect cannery.tell("D-41", "Cedar") fails e
      and e.message == "That store has none of this delivery's cans."
    id = cannery.id("D-41")
    expect viewer.send(telling(viewer, id, cannery.id("Alder"))) fails e and e.kind is :forbidden
    cannery.tell("D-41", "Alder")
    expect viewer.send(Server.store_calls.strike_out(id, 0, "A slip")) fails e
      and e.kind is :forbidden
    cannery.withdraw("D-41")
    expect cannery.tell("D-41", "Birch") fails e
      and e.message == "This delivery has no notice in force."
    expect viewer.send(Server.store_calls.of_delivery(id)).size == 1
  })
}

test "a call counts only for its own delivery, and an update of the notice doesn't end it"
    with scenarios {
  play(() => {
    cannery = cannery_with_shipments()
    for code in ["D-40", "D-41"] { cannery.publish(code) }
    cannery.tell("D-41", "Birch")
    cannery.publish("D-41")
    expect cannery.to_call("D-41") == ["Alder Market: 2000–2199, 3700–3799"]
    expect cannery.to_call("D-40")
      == ["Alder Market: 1000–2199, 3700–3799", "Birch Grocers: 2200–2899, 3500–3599"]
  })
}

test "a store that a shipment moves to is to call about those cans, even after a restart"
    with scenarios {
  play(() => {
    cannery = cannery_with_shipments()
    cannery.publish("D-41")
    for store in ["Alder", "Birch"] { cannery.tell("D-41", store) }
    _ = cannery.ann.send(cannery.reshipment("3700–3999", cannery.shipment("Birch", 3700, 3999)))
    if each(false, true) {
      kill()
      start([])
    }

    rows = cannery.ann.send(Server.destinations.of_delivery(cannery.id("D-41"))).stores
    expect rows.map(row => "{row.name} {cans.total(row.ranges)}")
      == ["Birch Grocers 900", "Alder Market 200"]
    expect cannery.to_call("D-41") == ["Birch Grocers: 3700–3799"]
  })
}

test "a call from before a withdrawal isn't saved after the notice is published again"
    with scenarios {
  play(() => {
    cannery = cannery_with_shipments()
    cannery.publish("D-41")
    late = telling(cannery.ann, cannery.id("D-41"), cannery.id("Alder"))
    cannery.withdraw("D-41")
    cannery.publish("D-41")
    expect cannery.ann.send(late) fails e and e.code == "changed_elsewhere"
  })
}

test "a store is never told of cans that are shipped to it while the call is being saved"
    with scenarios {
  play(() => {
    cannery = cannery_with_shipments()
    cannery.publish("D-41")
    call = telling(cannery.ann, cannery.id("D-41"), cannery.id("Alder"))
    shipping = Server.shipments.record(cannery.shipment("Alder", 3600, 3699))
    var statuses = List<Int>()
    simulate(only: [], () => {
      statuses = tasks.map_index(2, i => {
        reply = if i == 0 {
          cannery.ann.post_call(call)
        } else {
          cannery.manager.post_call(shipping)
        }

        Int(reply.status())
      })
    })

    expect cannery.to_call("D-41")[1]
      == if statuses[0] < 300 {
        "Alder Market: 3600–3699"
      } else {
        "Alder Market: 2000–2199, 3600–3799"
      }
  })
}

test "a call can only be struck out once" with scenarios {
  play(() => {
    cannery = cannery_with_shipments()
    cannery.publish("D-41")
    cannery.tell("D-41", "Birch")
    striking = Server.store_calls.strike_out(cannery.id("D-41"), 0, "Nobody answered")
    cannery.ann.send(striking)
    expect cannery.manager.send(striking) fails e
      and e.message == "Ann has already struck that out."
    expect cannery.to_call("D-41").size == 2
  })
}

fn standings(tab: BrowserTab) -> List<Text> { tab.texts(css(".standing")) }

fn record_call(tab: BrowserTab, store: Str) {
  tab.click("Record a call to {store}")
  tab.click("Save call")
}

test "a store is told until its row gains cans, and is then to call about just those"
    with scenarios, test_tabs {
  play(() => {
    cannery = cannery_with_shipments()
    tab = cannery.open_delivery(cannery.ann, "D-41")
    expect standings(tab).is_empty() and not tab.is_visible("Record a call")
    cannery.publish("D-41")
    wait(15s)
    expect standings(tab)
      == ["To call about 2200–2899, 3500–3599", "To call about 2000–2199, 3700–3799"]
    for store in ["Alder Market", "Birch Grocers"] { record_call(tab, store) }
    expect standings(tab) == ["Told", "Told"]

    cannery.set_cleaned("B-6", false)
    wait(15s)
    expected: List<Text> = ["Told", "To call about 3800–3999", "To call about 4000–4399"]
    expect standings(tab) == expected
    cannery.publish("D-41")
    wait(15s)
    expect standings(tab) == expected
    tab.click("Record a call to Alder Market")
    expect tab.texts(css("dialog :is(li, .mark)"))
      == ["2000–2199", "3700–3999", "New to them: 3800–3999"]
  })
}

// When the change comes.
type Timing = before_opening | while_open | after_the_press

test "the first press is stopped if the store's cans have changed, and the second saves them"
    with scenarios, test_tabs {
  play(() => {
    cannery = cannery_with_shipments()
    cannery.publish("D-41")
    tab = cannery.open_delivery(cannery.ann, "D-41")
    timing = each(Timing.before_opening, :while_open, :after_the_press)
    if timing is not :before_opening { tab.click("Record a call to Alder Market") }
    if timing is :after_the_press {
      tab.set_network(:late_request(5s))
      tab.click("Save call")
    }

    _ = cannery.manager.send(Server.shipments.record(cannery.shipment("Alder", 3600, 3699)))
    wait(15s)
    if timing is :before_opening { tab.click("Record a call to Alder Market") }
    if timing is not :after_the_press { tab.click("Save call") }
    expect tab.count(css(".form-error")) == 1 and tab.count(css(".calls")) == 0
    expect tab.texts(css("dialog li")) == ["2000–2199", "3600–3799"]

    tab.type("Note (optional)", "Spoke to Al")
    tab.click("Save call")
    expect standings(tab)[1] == "Told"
    expect tab.texts(css(".calls :is(strong, small, p, q)"))
      == ["Ann told Alder Market", "Mar 1, 2027, 9:00 AM", "2000–2199, 3600–3799", "Spoke to Al"]
  })
}

test "the first press is stopped if the store's row has gone, and come back with other cans"
    with scenarios, test_tabs {
  play(() => {
    var cannery = cannery_with_shipments()
    cannery.ship("Cedar", 4500, 4599)
    cannery.publish("D-41")
    tab = cannery.open_delivery(cannery.ann, "D-41")
    tab.click("Record a call to Cedar Foods")
    cannery.manager.send(cannery.unshipment("4500–4599"))
    wait(10s)
    expect tab.count(css("dialog")) == 0
    _ = cannery.manager.send(Server.shipments.record(cannery.shipment("Cedar", 4500, 4699)))
    wait(10s)
    if each(false, true) {
      tab.click("Cancel")
      tab.click("Record a call to Cedar Foods")
    }

    tab.click("Save call")
    expect tab.count(css(".calls")) == 0 and standings(tab)[2] == "To call about 4500–4699"
    expect tab.has_text(css(".form-error"), "has changed")

    tab.click("Save call")
    expect standings(tab)[2] == "Told" and tab.texts(css(".calls .stamp")) == ["4500–4699"]
  })
}

test "a call stays listed, and stops counting, after a withdrawal or once it's struck out"
    with scenarios, test_tabs {
  play(() => {
    var cannery = cannery_with_shipments()
    (viewer, _) = invited("vic")
    cannery.publish("D-41")
    cannery.ship("Alder", 3600, 3699)
    tab = cannery.open_delivery(cannery.ann, "D-41")
    record_call(tab, "Alder Market")
    cannery.withdraw("D-41")
    cannery.publish("D-41")
    wait(15s)
    expect standings(tab)[1] == "To call about 2000–2199, 3600–3799"
    record_call(tab, "Alder Market")
    expect standings(tab)[1] == "Told"

    tab.click("Strike out call 2, to Alder Market")
    tab.type("Why is it being struck out?", "It was a wrong number")
    tab.click("Strike it out")
    reader = viewer.open_tab(tab.address())
    expect standings(reader)[1] == "To call about 2000–2199, 3600–3799"
    expect reader.texts(css(".calls :is(strong, .mark)")) == [
      "Ann told Alder Market",
      "Struck out by Ann, Mar 1, 2027, 9:00 AM: It was a wrong number",
      "Ann told Alder Market",
      "This no longer counts, since the notice was withdrawn after it.",
    ]
    expect reader.count(css(":is(.destinations td, .calls) button")) == 0
  })
}

test "a withdrawal while the dialog is open stops the first press, though the notice is back"
    with scenarios, test_tabs {
  play(() => {
    cannery = cannery_with_shipments()
    cannery.publish("D-41")
    tab = cannery.open_delivery(cannery.ann, "D-41")
    tab.click("Record a call to Alder Market")
    cannery.withdraw("D-41")
    wait(15s)
    cannery.publish("D-41")
    wait(15s)
    tab.click("Save call")
    expect tab.count(css(".form-error")) == 1 and tab.count(css(".calls")) == 0
    tab.click("Save call")
    expect standings(tab)[1] == "Told"
  })
}

test "a store's sheet has the notice's words and its own ranges, and names nobody else"
    with scenarios, test_tabs {
  play(() => {
    (cannery, (viewer, _)) = (cannery_with_shipments(), invited("vic"))
    cannery.publish("D-41")
    tab = cannery.open_delivery(viewer, "D-41")
    tab.click("Sheet for Birch Grocers")
    expect tab.texts(css(".poster :is(h1, p, li)")) == [
      "Product recall",
      "Green beans and mixed vegetables recalled",
      "For Birch Grocers",
      "Cut green beans, Mixed vegetables",
      "2200–2899",
      "3500–3599",
      "800 cans in all. Each range includes its first and last number.",
      "Some cans may contain small pieces of glass.",
      "Don't open the can. Take it back to the store for a full refund.",
    ]
    tab.set_printing(true)
    expect not tab.is_visible("Print this sheet") and not tab.is_visible("Staff")
    expect not ["Alder", "Cedar", "Moor Farm"].any(
      name => "{tab.title()} {tab.screen()}".contains(name)
    )
  })
}

test "a sheet marks the cans that its notice lacks, and goes when that's withdrawn"
    with scenarios, test_tabs {
  play(() => {
    cannery = cannery_with_shipments()
    cannery.publish("D-41")
    cannery.set_cleaned("B-6", false)
    tab = cannery.open_delivery(cannery.ann, "D-41")
    tab.click("Sheet for Alder Market")
    expect tab.texts(css(".poster :is(li, .mark)"))
      == ["2000–2199", "3700–3999", "Not on the notice yet: 3800–3999"]
    cannery.withdraw("D-41")
    wait(15s)
    expect tab.count(css(".poster")) == 0
      and tab.is_visible("This delivery has no notice in force.")
  })
}

test "no store, shipment, call or return changes what a shopper is sent" with scenarios {
  play(() => {
    var cannery = cannery_with_shipments()
    cannery.publish("D-41")
    before = shoppers_replies()
    birch = copy cannery.ann.send(Server.stores.versions(cannery.id("Birch")))[0].details
    renaming = Edit.of(birch, Store { ..birch, name: "Birch and Sons" })
    _ = cannery.ann.send(Server.stores.correct(cannery.id("Birch"), renaming, "They were sold"))
    cannery.tell("D-41", "Birch")
    cannery.ship("Birch", 4500, 4699)
    _ = cannery.take_back(2200, 2299)
    expect before.all(reply => reply.starts_with("200 ")) and shoppers_replies() == before
  })
}

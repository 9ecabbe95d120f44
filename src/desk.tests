import calls { Edit }
import test_tabs { css, open_tab }
import server/scenarios { wait }
import ./account { sign_in_by_form, signed_in }
import ./main { play }
import ./people { invited }
import ./sample { cannery_with_shipments, publication, sample_cannery }
import ./deliveries { Delivery }
import ./stores { Store }
import ./batches
import ./returns

test "staff reach an empty desk from the shoppers' page" with scenarios, test_tabs {
  play(() => {
    tab = open_tab("/")
    tab.click("Staff")
    sign_in_by_form(tab, "manager", "a-password")
    expect tab.is_visible("No delivery is under suspicion.")
  })
}

test "an empty server says what has to be added first" with scenarios, test_tabs {
  play(() => {
    tab = signed_in("manager").open_tab("/desk/tanks")
    expect tab.is_visible("No tanks have been added yet.")
    tab.visit("/desk/batches/new")
    expect tab.texts(css(".alert")) == ["A batch needs a tank. Add one first."]
    tab.visit("/desk/shipments")
    expect tab.texts(css(".alert")) == ["A shipment needs a store. Add one first."]
      and not tab.is_visible("Record a shipment")
  })
}

test "the desk lists open recalls with their totals, starting with those that need a manager"
    with scenarios, test_tabs {
  play(() => {
    cannery = sample_cannery()
    for code in ["D-40", "D-41", "D-42"] { cannery.flag(code, "Glass") }

    cannery.publish("D-40")
    cannery.publish("D-42")
    cannery.withdraw("D-42")
    tab = cannery.manager.open_tab("/desk")
    expect tab.texts(css(".recall h2"))
      == ["D-41 · Green beans from Moor Farm", "D-40 · Green beans from Vale Growers"]
    expect tab.texts(css(".recall .badge"))
      == ["Flagged, waiting for a manager", "Notice published"]
    expect tab.texts(css(".stats dd")) == ["5", "1,500", "Tank C", "6", "2,500", "Tank C"]

    cannery.remove("B-9")
    cannery.set_cleaned("B-4", false)
    wait(15s)
    expect tab.is_visible("Notice needs updating")
    expect tab.texts(css(".out_of_date .stats dd")) == ["5", "2,400", "None"]
    expect tab.texts(css(".timeline strong")) == ["Ann corrected B-4", "Ann removed B-9"]
  })
}

test "a notice with a finding comes before one that needs nothing" with scenarios {
  play(() => {
    cannery = sample_cannery()
    for code in ["D-40", "D-41"] {
      cannery.flag(code, "Glass")
      cannery.publish(code)
    }

    id = cannery.id(each("D-40", "D-41"))
    cannery.manager.send(Server.recalls.raise_flag(id, "Toxin"))
    expect cannery.ann.send(Server.desk.open_recalls())[0].id == id
  })
}

test "a flag marks its delivery, the batches that it catches and the tanks still to clean"
    with scenarios, test_tabs {
  play(() => {
    cannery = sample_cannery()
    cannery.flag("D-41", "Glass")
    tab = cannery.ann.open_tab("/desk/deliveries")
    expect tab.texts(css("tr:has(.badge) .row-link")) == ["D-41"]
    tab.click("Tanks")
    expect tab.texts(css(".tanks li:has(.alert) h2")) == ["Tank C"]
    tab.click("Batches in Tank C")
    expect tab.texts(css(".row-link")) == ["B-9", "B-8"]
    tab.click("B-9")
    expect tab.has_text(css(".alert"), "This batch is caught by suspect delivery D-41.")
    tab.visit("/desk/batches/{cannery.id("B-6")}")
    expect tab.count(css(".alert")) == 0
  })
}

test "a new batch's form warns of a suspect tank, leftovers or delivery" with scenarios, test_tabs {
  play(() => {
    cannery = sample_cannery()
    cannery.publish("D-41")
    tab = cannery.ann.open_tab("/desk/batches/new")
    tab.type("Tank", "Tank C")
    expect tab.has_text(css(".alert"), "That tank is suspect because of D-41.")
    tab.click("The tank was cleaned first")
    expect tab.count(css(".alert")) == 0
    tab.type("Leftovers from", "B-7")
    tab.press("enter")
    expect tab.has_text(css(".alert"), "Those leftovers trace back to D-41")
    tab.type("Deliveries used", "D-41")
    tab.press("enter")
    expect tab.has_text(css(".alert"), "Delivery D-41 is suspect")
  })
}

test "a viewer can read a trace, but is offered no changes and is refused them"
    with scenarios, test_tabs {
  play(() => {
    (cannery, (viewer, _)) = (sample_cannery(), invited("vic"))
    id = cannery.id("D-41")
    tab = cannery.open_delivery(viewer, "D-41")
    expect tab.is_visible("Took leftovers from B-3")
    buttons = [
      "Flag as suspect", "Publish a notice", "Correct details", "Correct", "Remove",
      "Record a batch", "Record a delivery",
    ]
    for link in ["Deliveries", "D-41", "Batches", "B-5"] {
      tab.click(link)
      expect not buttons.any(button => tab.is_visible(button))
    }

    delivery = viewer.send(Server.deliveries.one(id))
    sheet = cannery.sheet(11, "A", true, ["D-40"], 7000, 7999)
    expect viewer.send(Server.recalls.raise_flag(id, "Glass")) fails e and e.kind is :forbidden
    expect viewer.send(publication(viewer, id)) fails e and e.kind is :forbidden
    expect viewer.send(Server.batches.record(sheet)) fails e and e.kind is :forbidden
    expect viewer.send(Server.deliveries.add(delivery)) fails e and e.kind is :forbidden
    expect viewer.send(Server.deliveries.correct(id, Edit.of(delivery, delivery), "A slip")) fails e
      and e.kind is :forbidden
  })
}

test "each recall in force shows how many stores are to call, and how many cans are back"
    with scenarios, test_tabs {
  play(() => {
    cannery = cannery_with_shipments()
    cannery.flag("D-40", "Glass")
    cannery.publish("D-41")
    tab = cannery.ann.open_tab("/desk")
    expect tab.texts(css(".follow-up p")) == ["2 stores to call", "Shipped cans back: 0 of 1,100"]
    mistaken_id = cannery.take_back(2100, 2299)
    _ = cannery.take_back(1000, 1099)
    wait(15s)
    expect tab.texts(css(".follow-up p")) == ["2 stores to call", "Shipped cans back: 200 of 1,100"]

    cannery.ann.send(Server.returns.strike_out(mistaken_id, "Those were peas"))
    for store in ["Alder", "Birch"] { cannery.tell("D-41", store) }
    wait(15s)
    expect tab.texts(css(".follow-up p")) == ["No stores to call", "Shipped cans back: 0 of 1,100"]

    cannery.set_cleaned("B-6", false)
    if each(false, true) { cannery.publish("D-41") }
    wait(15s)
    expect tab.texts(css(".follow-up p")) == ["2 stores to call", "Shipped cans back: 0 of 1,700"]
    cannery.withdraw("D-41")
    wait(15s)
    expect tab.count(css(".follow-up")) == 0
  })
}

test "the latest corrections of every kind are listed newest first, and only a delivery's are spelled out"
    with scenarios, test_tabs {
  play(() => {
    cannery = cannery_with_shipments()
    (ann, store_id, delivery_id) = (cannery.ann, cannery.id("Birch"), cannery.id("D-42"))
    cannery.set_cleaned("B-4", false)
    wait(1m)
    store = Store { name: "Birch Grocers", contact: "Bea, 555-0102" }
    new_contact = Edit.of(store, Store { ..store, contact: "Bo, 555-0199" })
    _ = ann.send(Server.stores.correct(store_id, new_contact, "Bea has left"))
    wait(1m)
    delivery = ann.send(Server.deliveries.one(delivery_id))
    new_supplier = Edit.of(delivery, Delivery { ..delivery, supplier: "Hill Farm" })
    _ = ann.send(Server.deliveries.correct(delivery_id, new_supplier, "Misread the note"))
    wait(1m)
    ann.send(cannery.unshipment("4000–4399"))

    tab = ann.open_tab("/desk")
    expect tab.texts(css(".timeline strong")) == [
      "Ann removed shipment 4000–4399",
      "Ann corrected delivery D-42",
      "Ann corrected store Birch Grocers",
      "Ann corrected B-4",
    ]
    expect tab.texts(css(".change")) == ["Supplier: Ash Farm → Hill Farm"]
  })
}

import calls { Edit, Seen }
import test_tabs { css }
import server/scenarios { kill, start, wait }
import ../share/cans { CanRange }
import ./main { play }
import ./people { invited }
import ./sample { cannery_with_shipments }

test "a shipment's correction needs a reason, and is in its history and on the desk after a restart"
    with scenarios, test_tabs {
  play(() => {
    cannery = cannery_with_shipments()
    wait(5m)
    tab = cannery.ann.open_tab("/desk/shipments")
    tab.click("3700–3999")
    tab.click("Correct")
    expect tab.value(css("#pick-store")) == "Alder Market"
    tab.type(css("#pick-store"), "Birch Grocers")
    tab.type("Why is it being corrected?", " ")
    tab.click("Save shipment")
    expect tab.texts(css(".field-error")) == ["Enter 1 to 1,000 characters."]
    tab.type("Why is it being corrected?", "The van went to Birch")
    tab.click("Save shipment")
    kill()
    start([])

    tab.reload()
    expect tab.texts(css("hgroup p")) == ["300 cans to Birch Grocers, shipped Feb 26, 2027"]
    expect tab.texts(css(".timeline li > *")) == [
      "Ann corrected it", "Mar 1, 2027, 9:05 AM", "The van went to Birch",
      "Store: Alder Market → Birch Grocers",
      "Ann recorded it", "Mar 1, 2027, 9:00 AM",
    ]
    tab.visit("/desk")
    expect tab.texts(css(".timeline :is(strong, q)"))
      == ["Ann corrected shipment 3700–3999", "The van went to Birch"]
  })
}

test "a removed shipment keeps its history, and its cans can be shipped" with scenarios, test_tabs {
  play(() => {
    var cannery = cannery_with_shipments()
    tab = cannery.manager.open_tab("/desk/shipments/{cannery.id("4000–4399")}")
    tab.click("Remove")
    tab.type("Why is it being removed?", "The order was canceled")
    tab.click("Remove shipment")
    expect tab.texts(css(".timeline strong")) == ["Manager removed it", "Ann recorded it"]
    expect tab.has_text(css(".alert"), "has been removed") and not tab.is_visible("Correct")
    expect cannery.ann.send(cannery.unshipment("4000–4399")) fails e and e.kind is :not_found
    cannery.ship("Alder", 4000, 4099)
    tab.visit("/desk")
    expect tab.texts(css(".timeline :is(strong, q)"))
      == ["Manager removed shipment 4000–4399", "The order was canceled"]
  })
}

test "a shipment outlasts its batch, says which cans no batch has, and can't add to those"
    with scenarios, test_tabs {
  play(() => {
    cannery = cannery_with_shipments()
    cannery.correct("B-3", (edit it) => it.cans = CanRange { first: 2500, last: 2799 })
    tab = cannery.ann.open_tab("/desk/shipments")
    expect tab.texts(css(".mark")) == ["No batch has 2800–2899"]
    tab.click("2600–3599")
    expect tab.has_text(css(".alert"), "No batch has 2800–2899.")
    tab.click("Correct")
    tab.type("Shipped on", "2027-02-25")
    tab.type("Why is it being corrected?", "It left a day earlier")
    tab.click("Save shipment")
    expect tab.texts(css(".change")) == ["Shipped: Feb 26, 2027 → Feb 25, 2027"]

    cannery.remove("B-4")
    tab.reload()
    expect tab.has_text(css(".alert"), "No batch has 2800–3499.")
    ann = copy cannery.ann
    expect ann.send(cannery.reshipment("2600–3599", cannery.shipment("Birch", 2850, 3699))) succeeds
    expect ann.send(cannery.reshipment("2600–3599", cannery.shipment("Birch", 2700, 3799))) fails e
      and e.message == "No batch has can 2800."
    expect ann.send(cannery.reshipment("2600–3599", cannery.shipment("Birch", 2850, 3799))) fails e
      and e.message == "Can 3700 was already shipped to Alder Market."
  })
}

test "a viewer, or someone who hasn't seen a correction, can't change a shipment" with scenarios {
  play(() => {
    (cannery, (viewer, _)) = (cannery_with_shipments(), invited("vic"))
    late_removal = cannery.unshipment("4000–4399")
    late_correction = cannery.reshipment("4000–4399", cannery.shipment("Alder", 4000, 4399))
    expect viewer.send(late_removal) fails e and e.kind is :forbidden
    expect viewer.send(late_correction) fails e and e.kind is :forbidden

    // The second changes nothing, so it adds no version.
    for _ in 0..2 {
      _ = cannery.ann.send(cannery.reshipment("4000–4399", cannery.shipment("Birch", 4000, 4399)))
    }

    expect cannery.manager.send(late_removal) fails e and e.code == "changed_elsewhere"
    expect cannery.manager.send(late_correction) fails e and e.code == "changed_elsewhere"
    expect viewer.send(Server.shipment_lists.history(cannery.id("4000–4399"))).versions.size == 2
  })
}

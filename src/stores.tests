import test_tabs { css }
import server/scenarios { wait }
import ./main { play }
import ./people { invited }
import ./sample { cannery_with_stores, sample_cannery }

test "staff add stores, which are listed by name and can't share one" with scenarios, test_tabs {
  play(() => {
    tab = sample_cannery().ann.open_tab("/desk")
    tab.click("Stores")
    expect tab.is_visible("No stores have been added yet.")
    for name in ["Birch Grocers", "Alder Market", "alder market"] {
      tab.click("Add a store")
      tab.type("Store's name", name)
      tab.type("Contact details", "555-0101")
      tab.click("Save store")
    }

    expect tab.texts(css(".field-error")) == ["There's already a store called Alder Market."]
    tab.click("Cancel")
    expect tab.texts(css("td .row-link, td .contact"))
      == ["Alder Market", "555-0101", "Birch Grocers", "555-0101"]
  })
}

test "correcting a store takes a reason, goes in its history and is listed on the desk"
    with scenarios, test_tabs {
  play(() => {
    cannery = cannery_with_stores()
    wait(5m)
    tab = cannery.manager.open_tab("/desk/stores")
    tab.click("Birch Grocers")
    tab.click("Correct details")
    tab.type("Store's name", "CEDAR FOODS")
    tab.type("Why is it being corrected?", " ")
    tab.click("Save store")
    expect tab.texts(css(".field-error")) == ["Enter 1 to 1,000 characters."]
    tab.type("Why is it being corrected?", "They were sold")
    tab.click("Save store")
    expect tab.texts(css(".field-error")) == ["There's already a store called Cedar Foods."]
    tab.type("Store's name", "BIRCH GROCERS")
    tab.type("Contact details", "Bo, 555-0199")
    tab.click("Save store")
    expect tab.texts(css(".timeline li > *")) == [
      "Manager corrected it", "Mar 1, 2027, 9:05 AM", "They were sold",
      "Name: Birch Grocers → BIRCH GROCERS", "Contact: Bea, 555-0102 → Bo, 555-0199",
      "Ann recorded it", "Mar 1, 2027, 9:00 AM",
    ]

    tab.visit("/desk")
    expect tab.texts(css(".timeline :is(strong, q)"))
      == ["Manager corrected store BIRCH GROCERS", "They were sold"]
  })
}

test "a store's correction that changes nothing adds no version" with scenarios {
  play(() => {
    cannery = cannery_with_stores()
    id = cannery.id("Alder")
    store = copy cannery.ann.send(Server.stores.versions(id))[0].details
    _ = cannery.ann.send(Server.stores.correct(id, Edit.of(store, store), "Checking"))
    expect cannery.ann.send(Server.stores.versions(id)).size == 1
  })
}

test "a viewer can read the stores, but can't add or correct one" with scenarios, test_tabs {
  play(() => {
    (cannery, (viewer, _)) = (cannery_with_stores(), invited("vic"))
    tab = viewer.open_tab("/desk/stores")
    expect not tab.is_visible("Add a store")
    tab.click("Alder Market")
    expect tab.is_visible("Al, 555-0101") and not tab.is_visible("Correct details")
    store = Store { name: "Elm Stores", contact: "555-0104" }
    expect viewer.send(Server.stores.add(store)) fails e and e.kind is :forbidden
    expect viewer.send(
      Server.stores.correct(cannery.id("Alder"), Edit.of(store, store), "A slip")
    ) fails e and e.kind is :forbidden
  })
}

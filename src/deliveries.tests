import test_tabs { BrowserTab, css }
import server/scenarios { anonymous, wait }
import ./main { play }
import ./people { invited }

fn record_delivery(tab: BrowserTab, code: Str, supplier: Str, day: Str) {
  tab.click("Record a delivery")
  tab.type("Delivery code", code)
  tab.type("What arrived", "Green beans")
  tab.type("Who supplied it", supplier)
  tab.type("Received on", day)
  tab.click("Save delivery")
}

test "deliveries are listed newest first, and can be sorted, searched and corrected"
    with scenarios, test_tabs {
  play(() => {
    tab = invited("ann", :quality).0.open_tab("/desk/deliveries")
    expect tab.is_visible("No deliveries have been recorded yet.")
    record_delivery(tab, "D-1", "Moor Farm", "2027-02-20")
    record_delivery(tab, "D-2", "Vale Growers", "2027-02-25")
    record_delivery(tab, "D-3", "Ash Farm", "2027-02-22")
    expect tab.texts(css(".row-link")) == ["D-2", "D-3", "D-1"]
    tab.click("Supplier")
    expect tab.texts(css(".row-link")) == ["D-3", "D-1", "D-2"]
    tab.type("Search", "moor")
    wait(1s)
    expect tab.texts(css(".row-link")) == ["D-1"]

    tab.click("D-1")
    tab.click("Correct details")
    tab.type("What arrived", "Wax beans")
    tab.type("Why is it being corrected?", "Misread the note")
    tab.click("Save delivery")
    expect tab.is_visible("Wax beans from Moor Farm, received Feb 20, 2027")
  })
}

test "a delivery can't reuse a code, or arrive in the future" with scenarios, test_tabs {
  play(() => {
    tab = invited("ann", :quality).0.open_tab("/desk/deliveries")
    record_delivery(tab, "D-1", "Moor Farm", "2027-03-01")
    record_delivery(tab, "d-1", "Moor Farm", "2027-03-02")
    expect tab.is_visible("Delivery d-1 is already on record.")
    tab.type("Delivery code", "D-2")
    tab.click("Save delivery")
    expect tab.is_visible("That day hasn't come yet.")
    expect anonymous().send(Server.deliveries.list(Query {})) fails e and e.kind is :signed_out
  })
}

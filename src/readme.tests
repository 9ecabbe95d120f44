// The example in README.md, step by step.
import test_tabs { css, open_tab }
import server/scenarios
import ./account { sign_in_by_form }
import ./main { play }
import ./shoppers

test "an empty server gets to a recalled can, a clear one and an unknown one"
    with scenarios, test_tabs {
  play(() => {
    tab = open_tab("/desk")
    sign_in_by_form(tab, "manager", "a-password")
    tab.click("Tanks")
    tab.type("New tank's name", "Tank A")
    tab.click("Add tank")

    tab.click("Deliveries")
    for code in ["D-1", "D-2"] {
      tab.click("Record a delivery")
      tab.type("Delivery code", code)
      tab.type("What arrived", "Green beans")
      tab.type("Who supplied it", "Moor Farm")
      tab.click("Save delivery")
    }

    for (code, started, was_cleaned, delivery, first, last) in [
      ("B-1", "2026-09-01T08:00", true, "D-1", "1000", "1999"),
      ("B-2", "2026-09-01T12:00", false, "D-2", "2000", "2999"),
      ("B-3", "2026-09-01T16:00", true, "D-2", "3000", "3999"),
    ] {
      tab.click("Batches")
      tab.click("Record a batch")
      tab.type("Batch code", code)
      tab.type("Product", "Cut green beans")
      tab.type("Tank", "Tank A")
      tab.type("Started", started)
      if was_cleaned { tab.click("The tank was cleaned first") }
      tab.type("Deliveries used", delivery)
      tab.press("enter")
      tab.type("First can", first)
      tab.type("Last can", last)
      tab.click("Save batch")
    }

    tab.click("Deliveries")
    tab.click("D-1")
    expect tab.texts(css(".caught .causes p"))
      == ["Used delivery D-1", "Followed B-1 in Tank A, with no cleaning"]
    expect tab.texts(css(".ranges li")) == ["1000–2999"]
    tab.click("Publish a notice")
    tab.click("Publish to shoppers")

    tab.visit("/")
    expect shoppers.ask(tab, "2500") == "Can 2500 is recalled"
    expect shoppers.ask(tab, "3500") == "Can 3500 is not recalled"
    expect shoppers.ask(tab, "9000") == "Number 9000 is unknown"
  })
}

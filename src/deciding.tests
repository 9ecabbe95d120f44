// A press in one of these dialogs vouches for all that's above its button, however much that is.
import test_tabs { BrowserTab, css }
import server/scenarios { wait }
import ./main { play }
import ./recalls
import ./sample { cannery_with_stores }

table Decision     | opener: Str                    | button: Str           | needs_notice: Bool {
  publish          | "Publish a notice"             | "Publish to shoppers" | false
  dismiss_flag     | "It's a false alarm"           | "Dismiss flag"        | false
  update           | "Update the notice"            | "Publish to shoppers" | true
  withdraw         | "Withdraw"                     | "Withdraw notice"     | true
  dismiss_findings | "Dismiss the findings"         | "Dismiss findings"    | true
  call             | "Record a call to Cedar Foods" | "Save call"           | true
}

// The findings, ranges and changes that someone could miss by only scrolling down.
fn above_the_window(tab: BrowserTab) -> Int {
  top = tab.bounding_box(css("dialog")).y
  tab.bounding_boxes(css("dialog :is(.finding, .ranges li, .difference, .form-error)"))
    .count(box => box.y < top)
}

test "the way to a dialog's button passes all that it covers, at first and after a stopped press"
    with scenarios, test_tabs {
  set_time_limit(3m)
  play(() => {
    decision = each(Decision.all)
    var cannery = cannery_with_stores()
    id = cannery.id("D-41")
    for i in 0..30 { cannery.ship("Cedar", 2000 + 10 * i, 2004 + 10 * i) }
    if decision.needs_notice { cannery.publish("D-41") }
    cannery.set_cleaned("B-3", true)
    cannery.ann.send(Server.recalls.raise_flag(id, "Toxin. ".repeat(140)))

    tab = cannery.manager.open_tab("/desk/deliveries/{id}")
    for i, (width, height) in [(390, 664), (664, 390), (1366, 650)] {
      tab.resize(width, height)
      tab.click(decision.opener)
      expect above_the_window(tab) == 0

      tab.type(css("dialog div:last-of-type textarea"), "Careful words")
      cannery.ann.send(Server.recalls.raise_flag(id, "More toxin."))
      cannery.ship("Cedar", 2005 + 10 * i, 2006 + 10 * i)
      wait(15s)
      tab.click(decision.button)
      expect tab.count(css("dialog .form-error")) == 1 and above_the_window(tab) == 0
      tab.click("Cancel")
    }
  })
}

// A press in one of these dialogs vouches for all that's above its button, however much that is.
import test_tabs { BrowserTab, css }
import server/scenarios { wait }
import ./main { play }
import ./sample { cannery_with_stores }

table Decision | opener: Str                    | field: Str                      | button: Str {
  publish      | "Publish a notice"             | "What's wrong"                  | "Publish to shoppers"
  dismiss_flag | "It's a false alarm"           | "Why is no recall needed?"      | "Dismiss flag"
  update       | "Update the notice"            | "What's wrong"                  | "Publish to shoppers"
  withdraw     | "Withdraw"                     | "What should shoppers be told?" | "Withdraw notice"
  dismiss      | "Dismiss the findings"         | "Why are they being dismissed?" | "Dismiss findings"
  call         | "Record a call to Cedar Foods" | "Note (optional)"               | "Save call"
}

// The findings, ranges and changes that someone could miss by only scrolling down.
fn above_the_window(tab: BrowserTab) -> Int {
  top = tab.bounding_box(css("dialog")).y
  tab.bounding_boxes(css("dialog :is(.finding, .ranges li, .difference, .form-error)"))
    .count(box => box.y < top)
}

test "the way to a dialog's button passes all that it covers, at first and after a stopped press"
    with scenarios, test_tabs {
  set_time_limit(3m)
  play(() => {
    decision = each(Decision.all)
    var cannery = cannery_with_stores()
    id = cannery.id("D-41")
    for i in 0..30 { cannery.ship("Cedar", 2000 + 10 * i, 2004 + 10 * i) }
    if decision is not (:publish | :dismiss_flag) { cannery.publish("D-41") }
    cannery.set_cleaned("B-3", true)
    cannery.flag("D-41", "Toxin. ".repeat(140))

    tab = cannery.open_delivery(cannery.manager, "D-41")
    for i, (width, height) in [(390, 664), (664, 390), (1366, 650)] {
      tab.resize(width, height)
      tab.click(decision.opener)
      expect above_the_window(tab) == 0

      tab.type(decision.field, "Careful words")
      cannery.flag("D-41", "More toxin.")
      cannery.ship("Cedar", 2005 + 10 * i, 2006 + 10 * i)
      wait(15s)
      tab.click(decision.button)
      expect tab.count(css("dialog .form-error")) == 1 and above_the_window(tab) == 0
      tab.click("Cancel")
    }
  })
}

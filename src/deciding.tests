// What someone is shown before they decide, and where each dialog opens. A press in one of these
// dialogs vouches for all that's above its button, however much that is.
import test_tabs { BrowserTab, css }
import server/scenarios { wait }
import ./main { play }
import ./sample { Cannery, cannery_with_stores, sample_cannery }

table Decision | opener: Str                    | field: Str                      | button: Str {
  publish      | "Publish a notice"             | "What's wrong"                  | "Publish to shoppers"
  dismiss_flag | "It's a false alarm"           | "Why is no recall needed?"      | "Dismiss flag"
  update       | "Update the notice"            | "What's wrong"                  | "Publish to shoppers"
  withdraw     | "Withdraw"                     | "What should shoppers be told?" | "Withdraw notice"
  dismiss      | "Dismiss the findings"         | "Why are they being dismissed?" | "Dismiss findings"
  call         | "Record a call to Cedar Foods" | "Note (optional)"               | "Save call"
}

// The findings, ranges and changes that someone could miss by only scrolling down.
fn above_the_window(tab: BrowserTab) -> Int {
  top = tab.bounding_box(css("dialog")).y
  tab.bounding_boxes(css("dialog :is(.finding, .ranges li, .difference, .form-error)"))
    .count(box => box.y < top)
}

test "the way to a dialog's button passes all that it covers, at first and after a stopped press"
    with scenarios, test_tabs {
  set_time_limit(3m)
  play(() => {
    decision = each(Decision.all)
    var cannery = cannery_with_stores()
    id = cannery.id("D-41")
    for i in 0..30 { cannery.ship("Cedar", 2000 + 10 * i, 2004 + 10 * i) }
    if decision is not (:publish | :dismiss_flag) { cannery.publish("D-41") }
    cannery.set_cleaned("B-3", true)
    cannery.flag("D-41", "Toxin. ".repeat(140))

    tab = cannery.open_delivery(cannery.manager, "D-41")
    for i, (width, height) in [(390, 664), (664, 390), (1366, 650)] {
      tab.resize(width, height)
      tab.click(decision.opener)
      expect above_the_window(tab) == 0

      tab.type(decision.field, "Careful words")
      cannery.flag("D-41", "More toxin.")
      cannery.ship("Cedar", 2005 + 10 * i, 2006 + 10 * i)
      wait(15s)
      tab.click(decision.button)
      expect tab.count(css("dialog .form-error")) == 1 and above_the_window(tab) == 0
      tab.click("Cancel")
    }
  })
}

// ## With findings that would fill a phone

const toxin = "Botulinum toxin found in B-2."

fn reassurance(number: Int) -> Text {
  "Test {number}: {"All is well. ".repeat(30)}".first_bytes(300)
}

// The worst finding comes first, and the others would fill a phone's window.
fn raise_findings(cannery: Cannery, code: Str) {
  for finding in [Text(toxin), reassurance(1), reassurance(2)] { cannery.flag(code, finding) }
}

test "a flagged delivery's panel lists every waiting finding, oldest first"
    with scenarios, test_tabs {
  play(() => {
    cannery = sample_cannery()
    raise_findings(cannery, "D-40")
    tab = cannery.open_delivery(cannery.manager, "D-40")
    expect tab.texts(css(".recall q")) == [toxin, reassurance(1), reassurance(2)]
  })
}

test "on a phone, a flagged delivery's dialogs open at their titles" with scenarios, test_tabs {
  set_time_limit(2m)
  play(() => {
    cannery = sample_cannery()
    raise_findings(cannery, "D-40")
    tab = cannery.open_delivery(cannery.manager, "D-40")
    tab.resize(390, 664)
    for opener in ["It's a false alarm", "Publish a notice"] {
      tab.click(opener)
      expect is_in_dialog(tab, css("dialog h2")) and is_in_dialog(tab, css("dialog q", text: toxin))
      tab.click("Cancel")
    }
  })
}

test "a notice's dialogs open at their titles, with the cans to take off"
    with scenarios, test_tabs {
  set_time_limit(2m)
  play(() => {
    cannery = sample_cannery()
    cannery.publish("D-41")
    cannery.set_cleaned("B-3", true)
    raise_findings(cannery, "D-41")
    tab = cannery.open_delivery(cannery.manager, "D-41")
    for (width, height) in [(390, 664), (1366, 650)] {
      tab.resize(width, height)
      tab.click("Update the notice")
      expect is_in_dialog(tab, css("dialog h2", text: "Recall 600 cans"))
      expect is_in_dialog(tab, css("dialog strong", text: "To take off: 900 cans"))
      tab.click("Cancel")
      for opener in ["Withdraw", "Dismiss the findings"] {
        tab.click(opener)
        expect is_in_dialog(tab, css("dialog h2"))
        tab.click("Cancel")
      }
    }
  })
}

// Whether all of it is inside the open dialog's frame.
fn is_in_dialog(tab: BrowserTab, target: Str) -> Bool {
  (box, frame) = (tab.bounding_box(target), tab.bounding_box(css("dialog")))
  frame.y <= box.y and box.y + box.height <= frame.y + frame.height
}

test "a reason's dialog starts in its field unless it has findings, and a later one leaves the focus"
    with scenarios, test_tabs {
  play(() => {
    cannery = sample_cannery()
    cannery.publish("D-41")
    tab = cannery.open_delivery(cannery.manager, "D-41")
    tab.resize(390, 664)
    tab.click("Withdraw")
    expect tab.is_focused("What should shoppers be told?")
    cannery.flag("D-41", toxin)
    wait(15s)
    expect is_in_dialog(tab, css("dialog q")) and tab.is_focused("What should shoppers be told?")

    tab.click("Cancel")
    tab.click("Withdraw")
    expect tab.is_focused(css("dialog h2"))
  })
}

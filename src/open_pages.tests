// A shopper's page that's left open has to follow the facts, and to take down any all-clear that
// the server can't confirm.
import test_server { Server }
import test_tabs { BrowserTab, css, open_tab, role, wait }
import server/scenarios { kill, start }
import ./cases
import ./fake_site { AllClear, Fault, Seconds, cannery_site }
import ./main { play }
import ./sample { sample_cannery }
import ./shoppers

// ## One can, and a notice

fn answers(tab: BrowserTab) -> List<Text> { tab.texts(css(".answer h2")) }

test "an open page follows a publication, a correction and a withdrawal within half a minute"
    with scenarios, test_tabs {
  set_time_limit(2m)
  play(() => {
    cannery = sample_cannery()
    tab = open_tab("/")
    expect shoppers.ask(tab, "2500") == "Can 2500 is not recalled"
    cannery.publish("D-41")
    wait(31s)
    expect answers(tab) == ["Can 2500 is recalled"]
    expect not tab.is_visible("No recall notice is in force.")
      and tab.count(css(".in-force article")) == 1

    expect shoppers.ask(tab, "3800") == "Can 3800 is not recalled"
    wait(1h)
    expect answers(tab) == ["Can 3800 is not recalled"]
    cannery.set_cleaned("B-6", false)
    wait(31s)
    expect answers(tab) == ["Can 3800 is being checked"]

    cannery.withdraw("D-41")
    wait(31s)
    expect answers(tab) == ["Can 3800 is not recalled"]
      and tab.is_visible("No recall notice is in force.")
  })
}

test "an open notice follows its later versions" with scenarios, test_tabs {
  play(() => {
    cannery = sample_cannery()
    cannery.publish("D-41")
    cannery.withdraw("D-41")
    tab = open_tab("/notices/{cannery.id("D-41")}")
    expect tab.is_visible("Recall withdrawn")
    cannery.set_cleaned("B-6", false)
    cannery.publish("D-41")
    wait(31s)
    expect tab.texts(css(".poster .ranges li")) == ["2000–2899", "3500–4999", "6000–6099"]
  })
}

test "a page that loses the server takes down its all-clear, and keeps a warning"
    with scenarios, test_tabs {
  play(() => {
    cannery = sample_cannery()
    (reassured, warned) = (open_tab("/"), open_tab("/", browser: "phone"))
    expect shoppers.ask(reassured, "2500") == "Can 2500 is not recalled"
    reassured.set_network(:offline)
    cannery.publish("D-41")
    expect shoppers.ask(warned, "2500") == "Can 2500 is recalled"
    warned.set_network(:offline)
    wait(1m)
    expect answers(reassured).is_empty() and answers(warned) == ["Can 2500 is recalled"]
    expect not reassured.is_visible("No recall notice is in force.")
      and reassured.has_text(css(".checker"), "The server can't be reached")

    // The page's own warning lasts as long as the outage.
    expect reassured.has_text(css("main"), "couldn't be brought up to date")
      and not reassured.is_visible("Dismiss")

    reassured.set_network(:ok)
    wait(31s)
    expect answers(reassured) == ["Can 2500 is recalled"]
  })
}

test "an all-clear is taken down while the server is stopped" with scenarios, test_tabs {
  play(() => {
    _ = sample_cannery()
    tab = open_tab("/")
    expect shoppers.ask(tab, "2500") == "Can 2500 is not recalled"
    kill()
    wait(1m)
    expect answers(tab).is_empty() and not tab.is_visible("No recall notice is in force.")
    start([])
    wait(1m)
    expect answers(tab) == ["Can 2500 is not recalled"]
      and tab.is_visible("No recall notice is in force.")
  })
}

test "an old all-clear goes at once on a return to the tab, or another press of Check"
    with scenarios, test_tabs {
  play(() => {
    cannery = sample_cannery()
    tab = open_tab("/")
    expect shoppers.ask(tab, "2500") == "Can 2500 is not recalled"
    cannery.publish("D-41")
    kill()
    if each(true, false) {
      tab.hide()
      wait(1h)
      tab.show()
    } else {
      tab.click("Check")
    }

    expect answers(tab).is_empty()
    start([])
    wait(31s)
    expect answers(tab) == ["Can 2500 is recalled"]
  })
}

test "a notice that's back in force isn't shown as withdrawn by a page that has lost the server"
    with scenarios, test_tabs {
  play(() => {
    cannery = sample_cannery()
    cannery.publish("D-41")
    cannery.withdraw("D-41")
    tab = open_tab("/notices/{cannery.id("D-41")}")
    tab.set_network(:offline)
    cannery.publish("D-41")
    wait(1m)
    expect not tab.is_visible("Recall withdrawn")
    expect tab.has_text(css(".alert"), "can't tell you whether this recall is in force")
  })
}

// All that a screen says, apart from its warnings about the connection.
fn statements(tab: BrowserTab) -> List<Text> {
  tab.texts(css(":is(section, article) :is(h1, h2, h3, li, p):not(.alert)"))
}

test "a page that missed a recall says nothing that a fresh one wouldn't, and then catches up"
    with scenarios, test_tabs {
  play(() => {
    cannery = sample_cannery()
    poster: Text = "/notices/{cannery.id("D-41")}"
    (is_poster, was_withdrawn) = each((false, false), (false, true), (true, true))
    if was_withdrawn {
      cannery.publish("D-41")
      cannery.withdraw("D-41")
    }

    address = if is_poster { poster } else { "/" }
    stale = open_tab(address)
    if not is_poster { _ = shoppers.ask(stale, "2500") }
    stale.set_network(:offline)
    cannery.publish("D-41")
    wait(1m)

    fresh = open_tab(address, browser: "phone")
    if not is_poster { _ = shoppers.ask(fresh, "2500") }
    truth = statements(fresh)
    expect statements(stale).filter(line => not truth.has(line)) == []

    stale.set_network(:ok)
    wait(31s)
    expect statements(stale) == truth
  })
}

// ## A case

const no_answer = "The server can't be reached, so we can't tell you whether these cans are safe."

test "an open case follows a publication and a withdrawal within half a minute"
    with scenarios, test_tabs {
  play(() => {
    cannery = sample_cannery()
    tab = open_tab("/")
    at_first = cases.ask(tab, "2888", "2911")
    cannery.publish("D-41")
    wait(31s)
    expect cases.shown(tab) == ["12 of these 24 cans are recalled", "2888–2899"]
    cannery.withdraw("D-41")
    wait(31s)
    expect cases.shown(tab) == at_first and cases.is_green(tab)
  })
}

test "without the server, a green case is taken down, and a warning vouches for no other can"
    with scenarios, test_tabs {
  play(() => {
    sample_cannery().publish("D-41")
    (reassured, warned) = (open_tab("/"), open_tab("/", browser: "phone"))
    (all_clear, warning) = (cases.ask(reassured, "1000", "1023"), cases.ask(warned, "2888", "2911"))
    kill()
    wait(1m)
    expect cases.shown(reassured) == [no_answer]
    expect cases.shown(warned)[0].contains("any can which isn't listed here")
      and cases.shown(warned)[1..] == warning

    start([])
    wait(1m)
    expect cases.shown(reassured) == all_clear and cases.shown(warned) == warning
  })
}

test "an old green case goes at once on a return to the tab, or another press"
    with scenarios, test_tabs {
  play(() => {
    cannery = sample_cannery()
    tab = open_tab("/")
    _ = cases.ask(tab, "2888", "2911")
    expect cases.is_green(tab)
    cannery.publish("D-41")
    kill()
    if each(true, false) {
      tab.hide()
      wait(1h)
      tab.show()
    } else {
      tab.click("Check these cans")
    }

    expect not cases.is_green(tab)
    wait(1m)
    expect cases.shown(tab) == [no_answer]
    start([])
    wait(1m)
    expect cases.shown(tab) == ["12 of these 24 cans are recalled", "2888–2899"]
  })
}

// ## While its calls are refused or held up

fn check_both(tab: BrowserTab) {
  tab.type("Can number", "2250")
  tab.click("Check")
  tab.type("First can", "2888")
  tab.type("Last can", "2911")
  tab.click("Check these cans")
}

fn all_clears(tab: BrowserTab) -> List<AllClear> {
  screen = tab.screen()
  AllClear.all.filter(it => screen.contains(it.words))
}

test "all-clears last while they're confirmed, and go when a proxy asks for a password"
    with test_tabs, Server = cannery_site() {
  set_time_limit(2m)
  tab = open_tab("/")
  check_both(tab)
  always(() => all_clears(tab) == [:can, :case, :none_in_force], () => wait(5m))

  Server.set_fault(:password)
  Server.set_in_force(true)
  wait(40s)
  expect all_clears(tab) == []
  expect tab.texts(css(".alert")) == [
    "The server can't be reached, so we can't tell you whether this can is safe.",
    "The server can't be reached, so we can't tell you whether these cans are safe.",
    "There may be a newer recall that isn't shown here.",
  ]

  Server.set_fault(none)
  check_both(tab)
  expect tab.texts(css(".answer :is(h2, li)"))
    == ["Can 2250 is recalled", "12 of these 24 cans are recalled", "2888–2899"]
}

test "a green case goes when only cases are refused, and no dismissal brings it back"
    with test_tabs, Server = cannery_site() {
  tab = open_tab("/")
  check_both(tab)
  Server.set_fault(:rollback, only: "check_case")
  wait(40s)
  expect tab.has_text(css(".case-checker"), "This page is out of date")
  always(
    () => all_clears(tab) == [:can, :none_in_force],
    () => {
      if tab.is_visible("Dismiss") { tab.click("Dismiss") }
      wait(2m)
    },
  )
}

test "Back doesn't show a withdrawal that a hung server can't confirm"
    with test_tabs, Server = cannery_site() {
  Server.set_in_force(true)
  Server.set_in_force(false)
  tab = open_tab("/notices/D-41")
  expect tab.is_visible("Recall withdrawn")
  tab.click("Check a can")
  Server.set_in_force(true)
  wait(65s)
  Server.set_fault(:hang)
  always(
    () => not tab.is_visible("Recall withdrawn"),
    () => {
      tab.back()
      wait(40s)
    },
  )

  expect tab.has_text(css(".alert"), "can't tell you whether this recall is in force")
}

test "a page that's answered slowly doesn't flicker" with test_tabs, Server = cannery_site() {
  set_time_limit(2m)
  tab = open_tab("/")
  seconds: Seconds = each(1, 7, 9, 15)
  Server.set_fault(:slow(seconds))
  check_both(tab)
  wait(20s)

  // Stet gives up on a screen's own query after a silence of 8 seconds, which is then an outage.
  steady: List<AllClear> = if seconds < 8 { [:can, :case, :none_in_force] } else { [:can, :case] }
  always(() => all_clears(tab).filter(it => steady.has(it)) == steady, () => wait(5m))
}

test "a withdrawal lasts through a glance at another tab, and a longer one is no outage"
    with test_tabs, Server = cannery_site() {
  Server.set_in_force(true)
  Server.set_in_force(false)
  tab = open_tab("/notices/D-41")
  Server.set_fault(:slow(1))
  tab.hide()
  wait(10s)
  tab.show()
  expect all_clears(tab) == [:withdrawal]

  tab.hide()
  wait(1h)
  tab.show()
  expect all_clears(tab) == [] and tab.is_visible("Checking…")
  wait(2s)
  expect all_clears(tab) == [:withdrawal]
}

test "warnings stay through any refusal, and then vouch for no other can"
    with test_tabs, Server = cannery_site() {
  Server.set_in_force(true)
  tab = open_tab("/")
  check_both(tab)
  Server.set_fault(each(Fault.password, :rollback, :hang))
  wait(41s)
  expect tab.texts(css(".answer h2, .in-force h3"))
    == ["Can 2250 is recalled", "12 of these 24 cans are recalled", "Beans recalled"]
  expect tab.has_text(css(".case-checker .alert"), "any can which isn't listed here")
    and tab.is_visible("There may be a newer recall that isn't shown here.")
}

table Scope  | ending: Str {
  every_call | ""
  cans       | "check"
  cases      | "check_case"
  list       | "notices"
  poster     | "notice"
}

type Step =
  | break_calls(Fault, Scope)
  | mend
  | set_in_force(Bool)
  | check
  | follow_link
  | back
  | dismiss
  | switch_tabs

// The page is watched for that long after each step.
type Steps = List<(Step, Seconds)> where it.size <= 6

fn follow_link(tab: BrowserTab) {
  for link in ["Beans recalled", "Check a can"] {
    if tab.is_visible(role(:link, link)) {
      tab.click(role(:link, link))
      return
    }
  }
}

test "whatever goes wrong, a page only shows an all-clear that the server has just given" (
  steps: Steps,
) with test_tabs, Server = cannery_site() {
  set_time_limit(2m)
  Server.set_in_force(true)
  Server.set_in_force(false)
  tab = open_tab("/")
  for _ in 0..6 { follow_link(tab) }  // so that Back always has somewhere to go
  check_both(tab)
  expect all_clears(tab) == AllClear.all
  for (step, seconds) in steps {
    match step {
      :break_calls(fault, scope) => Server.set_fault(fault, only: scope.ending)
      :mend => Server.set_fault(none)
      :set_in_force(is_in_force) => Server.set_in_force(is_in_force)
      :check => if tab.is_visible("Can number") { check_both(tab) }
      :follow_link => follow_link(tab)
      :back => tab.back()
      :dismiss => if tab.count("Dismiss") == 1 { tab.click("Dismiss") }
      :switch_tabs => {
        tab.hide()
        wait(45s)
        tab.show()
      }
    }

    for _ in 0..=seconds {
      expect all_clears(tab).filter(it => not Server.has_just_given(it)) == []
      wait(1s)
    }
  }
}

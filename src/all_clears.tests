// A shopper's page that's left open while its calls are refused or held up. A scene can't put a
// proxy in the way, so a fake server answers with the real queries.
import calls
import json
import test_server { Server, TestRequest, TestResponse, text_response }
import test_tabs { BrowserTab, css, open_tab, wait }
import ../share/cans { CanRange }
import ./records { Edition, Notice, Sheet, Wording }
import ./shoppers
import ./state { State }

// `password` is a proxy that asks for one, and `rollback` is a release that lacks the call.
type Fault = password | rollback | hang

// The fault is for the calls whose names end in `only`.
shared type Site { db: State, fault: Fault? = none, only: Text = "" }

data Arguments { typed: Text = "", first: Text = "", last: Text = "", id: Text = "" }

Arguments is json.Json

Site is Server {
  fn handle(edit self, request: TestRequest) -> TestResponse? {
    name = request.path.strip_prefix("/_calls/shoppers/") else return text_response(401, "")
    fault = if name.ends_with(@only) { @fault } else { none }
    match fault {
      some(:password) => text_response(401, "Enter the site's password.")
      some(:rollback) => json_response(400, out_of_date)
      some(:hang) => text_response(504, "").after(1h)
      none => @answer(name, request.body) catch e { panic("{e}") }
    }
  }
}

const out_of_date =
  `{"kind": "out_of_date", "message": "This page is out of date. Please reload it."}`

fn json_response(status: Int, body: Text) -> TestResponse {
  TestResponse { status, body, headers: [("content-type", "application/json")] }
}

fn Site.answer(self, name: Str, body: Str) -> TestResponse {
  asked = json.decode<Arguments>(body)
  json_response(200, match name {
    "check" => calls.result_as_json(shoppers.check(@db, asked.typed))
    "check_case" => calls.result_as_json(shoppers.check_case(@db, asked.first, asked.last))
    "notice" => calls.result_as_json(shoppers.notice(@db, asked.id))
    else => calls.result_as_json(shoppers.notices(@db))
  })
}

// As in the sample cannery, cans 2000–2899 trace to the suspect delivery, and 2900–3499 don't.
fn cannery_site() -> Site {
  var db = State {}
  for (delivery_id, first, last) in [("D-41", 2000, 2899), ("D-42", 2900, 3499)] {
    state.force_batch(edit db, delivery_id, Sheet {
      code: delivery_id,
      product: "Beans",
      tank_id: "tank",
      started_at: Moment.epoch() + 1h * first,
      was_cleaned: true,
      delivery_ids: [delivery_id],
      leftover_ids: [],
      cans: CanRange { first, last },
    })
  }

  Site { db }
}

fn Site.set_in_force(edit self, is_in_force: Bool) {
  current = Edition {
    wording: Wording { headline: "Beans recalled", hazard: "Glass", advice: "Return it" },
    products: ["Beans"],
    ranges: if is_in_force { @db.affected_cans("D-41") } else { [] },
    withdrawal: if is_in_force { none } else { "A second test found nothing." },
    author_id: "manager",
    at: Moment.epoch(),
  }

  @db.notices.put("D-41", Notice { current, earlier: @db.notices.get("D-41")?.editions() else [] })
}

fn Site.set_fault(edit self, fault: Fault?, only: Str = "") {
  @fault = fault
  @only = only
}

fn check_both(tab: BrowserTab) {
  tab.type("Can number", "2250")
  tab.click("Check")
  tab.type("First can", "2888")
  tab.type("Last can", "2911")
  tab.click("Check these cans")
}

table AllClear  | words: Str {
  can           | "Can 2250 is not recalled"
  case          | "None of these 24 cans is recalled"
  none_in_force | "No recall notice is in force."
  withdrawal    | "A second test found nothing."
}

fn all_clears(tab: BrowserTab) -> List<AllClear> {
  screen = tab.screen()
  AllClear.all.filter(it => screen.contains(it.words))
}

test "all-clears last while they're confirmed, and go when a proxy asks for a password"
    with test_tabs, Server = cannery_site() {
  tab = open_tab("/")
  check_both(tab)
  always(() => all_clears(tab) == [:can, :case, :none_in_force], () => wait(5m))

  Server.set_fault(:password)
  Server.set_in_force(true)
  wait(40s)
  expect all_clears(tab) == []
  expect tab.texts(css(".alert")) == [
    "The server can't be reached, so we can't tell you whether this can is safe.",
    "The server can't be reached, so we can't tell you whether these cans are safe.",
    "There may be a newer recall that isn't shown here.",
  ]

  Server.set_fault(none)
  tab.click("Check")
  expect tab.texts(css(".answer :is(h2, li)"))
    == ["Can 2250 is recalled", "12 of these 24 cans are recalled", "2888–2899"]
}

test "a green case goes when only cases are refused, and no dismissal brings it back"
    with test_tabs, Server = cannery_site() {
  tab = open_tab("/")
  check_both(tab)
  Server.set_fault(:rollback, only: "check_case")
  wait(40s)
  expect tab.has_text(css(".case-checker"), "This page is out of date")
  always(
    () => all_clears(tab) == [:can, :none_in_force],
    () => {
      if tab.is_visible("Dismiss") { tab.click("Dismiss") }
      wait(2m)
    },
  )
}

test "Back doesn't show a withdrawal that a hung server can't confirm"
    with test_tabs, Server = cannery_site() {
  Server.set_in_force(true)
  Server.set_in_force(false)
  tab = open_tab("/notices/D-41")
  expect tab.is_visible("Recall withdrawn")
  tab.click("Check a can")
  Server.set_in_force(true)
  wait(65s)
  Server.set_fault(:hang)
  always(
    () => not tab.is_visible("Recall withdrawn"),
    () => {
      tab.back()
      wait(40s)
    },
  )

  expect tab.has_text(css(".alert"), "can't tell you whether this recall is in force")
}

// A shopper's page that's left open while its calls are refused or held up. A scene can't put a
// proxy in the way, so a fake server answers with the real queries.
import calls
import json
import test_server { Server, TestRequest, TestResponse, text_response }
import test_tabs { BrowserTab, css, open_tab, role, wait }
import ../share/cans { CanRange }
import ./records { Edition, Notice, Sheet, Wording }
import ./shoppers
import ./state { State }

with test_tabs, Server = cannery_site()

// `password` is a proxy that asks for one, and `rollback` is a release that lacks the call.
type Fault = password | rollback | hang | cut | status(Status) | own_page | slow(Seconds)
type Status = Int where 400 <= it <= 504
type Seconds = Int where 0 <= it <= 70

// The fault is for the calls whose names end in `only`. `given` has the last time that each
// all-clear went into a reply.
shared type Site {
  db: State,
  fault: Fault? = none,
  only: Text = "",
  given: Map<AllClear, Moment> = Map(),
}

data Arguments { typed: Text = "", first: Text = "", last: Text = "", id: Text = "" }

Arguments is json.Json

Site is Server {
  fn handle(edit self, request: TestRequest) -> TestResponse? {
    name = request.path.strip_prefix("/_calls/shoppers/") else return text_response(401, "")
    fault = if name.ends_with(@only) { @fault } else { none }
    match fault {
      some(:password) => text_response(401, "Enter the site's password.")
      some(:rollback) => json_response(400, out_of_date)
      some(:hang) => text_response(504, "").after(1h)
      some(:cut) => none
      some(:status(status)) => text_response(status, "")
      some(:own_page) => TestResponse { status: 200, headers: [("content-type", "text/html")] }
      some(:slow(seconds)) => @answer(name, request.body).after(1s * seconds)
      none => @answer(name, request.body)
    }
  }
}

const out_of_date =
  `{"kind": "out_of_date", "message": "This page is out of date. Please reload it."}`

fn json_response(status: Int, body: Text) -> TestResponse {
  TestResponse { status, body, headers: [("content-type", "application/json")] }
}

fn Site.answer(edit self, name: Str, body: Str) -> TestResponse {
  for all_clear in AllClear.all {
    if @is_true(all_clear) and all_clear.queries.has(name) { @given[all_clear] = Clock.now() }
  }

  json_response(200, result_of(@db, name, body) catch e { panic("{e}") })
}

fn result_of(db: State, name: Str, body: Str) -> Text {
  asked = json.decode<Arguments>(body)
  match name {
    "check" => calls.result_as_json(shoppers.check(db, asked.typed))
    "check_case" => calls.result_as_json(shoppers.check_case(db, asked.first, asked.last))
    "notice" => calls.result_as_json(shoppers.notice(db, asked.id))
    else => calls.result_as_json(shoppers.notices(db))
  }
}

fn Site.is_true(self, all_clear: AllClear) -> Bool {
  notice = @db.notices.get("D-41") else return all_clear is not :withdrawal
  not notice.is_in_force()
}

// As in the sample cannery, cans 2000–2899 trace to the suspect delivery, and 2900–3499 don't.
fn cannery_site() -> Site {
  var db = State {}
  for (delivery_id, first, last) in [("D-41", 2000, 2899), ("D-42", 2900, 3499)] {
    state.force_batch(edit db, delivery_id, Sheet {
      code: delivery_id,
      product: "Beans",
      tank_id: "tank",
      started_at: Moment.epoch() + 1h * first,
      was_cleaned: true,
      delivery_ids: [delivery_id],
      leftover_ids: [],
      cans: CanRange { first, last },
    })
  }

  Site { db }
}

fn Site.set_in_force(edit self, is_in_force: Bool) {
  current = Edition {
    wording: Wording { headline: "Beans recalled", hazard: "Glass", advice: "Return it" },
    products: ["Beans"],
    ranges: if is_in_force { @db.affected_cans("D-41") } else { [] },
    withdrawal: if is_in_force { none } else { "A second test found nothing." },
    author_id: "manager",
    at: Moment.epoch(),
  }

  @db.notices.put("D-41", Notice { current, earlier: @db.notices.get("D-41")?.editions() else [] })
}

fn Site.set_fault(edit self, fault: Fault?, only: Str = "") {
  @fault = fault
  @only = only
}

fn check_both(tab: BrowserTab) {
  tab.type("Can number", "2250")
  tab.click("Check")
  tab.type("First can", "2888")
  tab.type("Last can", "2911")
  tab.click("Check these cans")
}

table AllClear  | words: Str                          | queries: [Str] {
  can           | "Can 2250 is not recalled"          | ["check"]
  case          | "None of these 24 cans is recalled" | ["check_case"]
  none_in_force | "No recall notice is in force."     | ["notices"]
  withdrawal    | "A second test found nothing."      | ["notice", "notices"]
}

fn all_clears(tab: BrowserTab) -> List<AllClear> {
  screen = tab.screen()
  AllClear.all.filter(it => screen.contains(it.words))
}

test "all-clears last while they're confirmed, and go when a proxy asks for a password" {
  set_time_limit(2m)
  tab = open_tab("/")
  check_both(tab)
  always(() => all_clears(tab) == [:can, :case, :none_in_force], () => wait(5m))

  Server.set_fault(:password)
  Server.set_in_force(true)
  wait(40s)
  expect all_clears(tab) == []
  expect tab.texts(css(".alert")) == [
    "The server can't be reached, so we can't tell you whether this can is safe.",
    "The server can't be reached, so we can't tell you whether these cans are safe.",
    "There may be a newer recall that isn't shown here.",
  ]

  Server.set_fault(none)
  check_both(tab)
  expect tab.texts(css(".answer :is(h2, li)"))
    == ["Can 2250 is recalled", "12 of these 24 cans are recalled", "2888–2899"]
}

test "a green case goes when only cases are refused, and no dismissal brings it back" {
  tab = open_tab("/")
  check_both(tab)
  Server.set_fault(:rollback, only: "check_case")
  wait(40s)
  expect tab.has_text(css(".case-checker"), "This page is out of date")
  always(
    () => all_clears(tab) == [:can, :none_in_force],
    () => {
      if tab.is_visible("Dismiss") { tab.click("Dismiss") }
      wait(2m)
    },
  )
}

test "Back doesn't show a withdrawal that a hung server can't confirm" {
  Server.set_in_force(true)
  Server.set_in_force(false)
  tab = open_tab("/notices/D-41")
  expect tab.is_visible("Recall withdrawn")
  tab.click("Check a can")
  Server.set_in_force(true)
  wait(65s)
  Server.set_fault(:hang)
  always(
    () => not tab.is_visible("Recall withdrawn"),
    () => {
      tab.back()
      wait(40s)
    },
  )

  expect tab.has_text(css(".alert"), "can't tell you whether this recall is in force")
}

test "a page that's answered slowly doesn't flicker" {
  set_time_limit(2m)
  tab = open_tab("/")
  seconds: Seconds = each(1, 7, 9, 15)
  Server.set_fault(:slow(seconds))
  check_both(tab)
  wait(20s)

  // Stet gives up on a screen's own query after a silence of 8 seconds, which is then an outage.
  steady: List<AllClear> = if seconds < 8 { [:can, :case, :none_in_force] } else { [:can, :case] }
  always(() => all_clears(tab).filter(it => steady.has(it)) == steady, () => wait(5m))
}

test "a withdrawal lasts through a glance at another tab, and a longer one is no outage" {
  Server.set_in_force(true)
  Server.set_in_force(false)
  tab = open_tab("/notices/D-41")
  Server.set_fault(:slow(1))
  tab.hide()
  wait(10s)
  tab.show()
  expect all_clears(tab) == [:withdrawal]

  tab.hide()
  wait(1h)
  tab.show()
  expect all_clears(tab) == [] and tab.is_visible("Checking…")
  wait(2s)
  expect all_clears(tab) == [:withdrawal]
}

test "warnings stay through any refusal, and then vouch for no other can" {
  Server.set_in_force(true)
  tab = open_tab("/")
  check_both(tab)
  Server.set_fault(each(Fault.password, :rollback, :hang))
  wait(41s)
  expect tab.texts(css(".answer h2, .in-force h3"))
    == ["Can 2250 is recalled", "12 of these 24 cans are recalled", "Beans recalled"]
  expect tab.has_text(css(".case-checker .alert"), "any can which isn't listed here")
    and tab.is_visible("There may be a newer recall that isn't shown here.")
}

table Scope  | ending: Str {
  every_call | ""
  cans       | "check"
  cases      | "check_case"
  list       | "notices"
  poster     | "notice"
}

type Step =
  | break_calls(Fault, Scope)
  | mend
  | set_in_force(Bool)
  | check
  | follow_link
  | back
  | dismiss
  | switch_tabs

// The page is watched for that long after each step.
type Steps = List<(Step, Seconds)> where it.size <= 6

fn take_step(tab: BrowserTab, step: Step) {
  match step {
    :break_calls(fault, scope) => Server.set_fault(fault, only: scope.ending)
    :mend => Server.set_fault(none)
    :set_in_force(is_in_force) => Server.set_in_force(is_in_force)
    :check => if tab.is_visible("Can number") { check_both(tab) }
    :follow_link => for link in ["Beans recalled", "Check a can"] {
      if tab.is_visible(role(:link, link)) {
        tab.click(role(:link, link))
        return
      }
    }
    :back => tab.back()
    :dismiss => if tab.count("Dismiss") == 1 { tab.click("Dismiss") }
    :switch_tabs => {
      tab.hide()
      wait(45s)
      tab.show()
    }
  }
}

fn Site.has_just_given(self, all_clear: AllClear) -> Bool {
  @given.get(all_clear) is some(at) and Clock.now() - at <= 41s
}

test "whatever goes wrong, a page only shows an all-clear that the server has just given" (
  steps: Steps,
) {
  set_time_limit(2m)
  Server.set_in_force(true)
  Server.set_in_force(false)
  tab = open_tab("/")
  for _ in 0..6 { take_step(tab, :follow_link) }  // so that Back always has somewhere to go
  check_both(tab)
  expect all_clears(tab) == AllClear.all
  for (step, seconds) in steps {
    take_step(tab, step)
    for _ in 0..=seconds {
      expect all_clears(tab).filter(it => not Server.has_just_given(it)) == []
      wait(1s)
    }
  }
}

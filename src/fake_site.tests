// A fake server for open_pages.tests. A scene can't put a proxy in a page's way, so this refuses or
// holds up its calls as one would, and otherwise answers with the real queries.
import calls
import json
import test_server { Server, TestRequest, TestResponse, text_response }
import ../share/cans { CanRange }
import ./records { Edition, Notice, Sheet, Wording }
import ./shoppers
import ./state { State }

// `password` is a proxy that asks for one, and `rollback` is a release that lacks the call.
pub type Fault = password | rollback | hang | cut | status(Status) | own_page | slow(Seconds)
pub type Status = Int where 400 <= it <= 504
pub type Seconds = Int where 0 <= it <= 70

// What a page may say that would reassure a shopper, and the queries that it learns that from.
pub table AllClear | words: Str                          | queries: [Str] {
  can              | "Can 2250 is not recalled"          | ["check"]
  case             | "None of these 24 cans is recalled" | ["check_case"]
  none_in_force    | "No recall notice is in force."     | ["notices"]
  withdrawal       | "A second test found nothing."      | ["notice", "notices"]
}

// The fault is for the calls whose names end in `only`. `given` has the last time that each
// all-clear went into a reply.
pub shared type Site {
  db: State,
  fault: Fault? = none,
  only: Text = "",
  given: Map<AllClear, Moment> = Map(),
}

data Arguments { typed: Text = "", first: Text = "", last: Text = "", id: Text = "" }

Arguments is json.Json

pub Site is Server {
  fn handle(edit self, request: TestRequest) -> TestResponse? {
    name = request.path.strip_prefix("/_calls/shoppers/") else return text_response(401, "")
    fault = if name.ends_with(@only) { @fault } else { none }
    match fault {
      some(:password) => text_response(401, "Enter the site's password.")
      some(:rollback) => json_response(400, out_of_date)
      some(:hang) => text_response(504, "").after(1h)
      some(:cut) => none
      some(:status(status)) => text_response(status, "")
      some(:own_page) => TestResponse { status: 200, headers: [("content-type", "text/html")] }
      some(:slow(seconds)) => @answer(name, request.body).after(1s * seconds)
      none => @answer(name, request.body)
    }
  }
}

const out_of_date =
  `{"kind": "out_of_date", "message": "This page is out of date. Please reload it."}`

fn json_response(status: Int, body: Text) -> TestResponse {
  TestResponse { status, body, headers: [("content-type", "application/json")] }
}

fn Site.answer(edit self, name: Str, body: Str) -> TestResponse {
  for all_clear in AllClear.all {
    if @is_true(all_clear) and all_clear.queries.has(name) { @given[all_clear] = Clock.now() }
  }

  json_response(200, result_of(@db, name, body) catch e { panic("{e}") })
}

fn result_of(db: State, name: Str, body: Str) -> Text {
  asked = json.decode<Arguments>(body)
  match name {
    "check" => calls.result_as_json(shoppers.check(db, asked.typed))
    "check_case" => calls.result_as_json(shoppers.check_case(db, asked.first, asked.last))
    "notice" => calls.result_as_json(shoppers.notice(db, asked.id))
    else => calls.result_as_json(shoppers.notices(db))
  }
}

fn Site.is_true(self, all_clear: AllClear) -> Bool {
  notice = @db.notices.get("D-41") else return all_clear is not :withdrawal
  not notice.is_in_force()
}

// As in the sample cannery, cans 2000–2899 trace to the suspect delivery, and 2900–3499 don't.
pub fn cannery_site() -> Site {
  var db = State {}
  for (delivery_id, first, last) in [("D-41", 2000, 2899), ("D-42", 2900, 3499)] {
    state.force_batch(edit db, delivery_id, Sheet {
      code: delivery_id,
      product: "Beans",
      tank_id: "tank",
      started_at: Moment.epoch() + 1h * first,
      was_cleaned: true,
      delivery_ids: [delivery_id],
      leftover_ids: [],
      cans: CanRange { first, last },
    })
  }

  Site { db }
}

pub fn Site.set_in_force(edit self, is_in_force: Bool) {
  current = Edition {
    wording: Wording { headline: "Beans recalled", hazard: "Glass", advice: "Return it" },
    products: ["Beans"],
    ranges: if is_in_force { @db.affected_cans("D-41") } else { [] },
    withdrawal: if is_in_force { none } else { "A second test found nothing." },
    author_id: "manager",
    at: Moment.epoch(),
  }

  @db.notices.put("D-41", Notice { current, earlier: @db.notices.get("D-41")?.editions() else [] })
}

pub fn Site.set_fault(edit self, fault: Fault?, only: Str = "") {
  @fault = fault
  @only = only
}

pub fn Site.has_just_given(self, all_clear: AllClear) -> Bool {
  @given.get(all_clear) is some(at) and Clock.now() - at <= 41s
}

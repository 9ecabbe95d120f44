import tasks
import test_tabs { BrowserTab, css, open_blank_tab }
import time
import server/backend
import server/saved_state
import server/scenarios { wait }
import ../share/cans { CanRange }
import ./account { sign_in_by_form }
import ./deliveries { Delivery }
import ./main { play }
import ./roles { Role }
import ./sample { cannery_with_shipments, sample_cannery, verdict_on }
import ./batch_lists
import ./stock

test "each mistake on a sheet is explained" with scenarios {
  play(() => {
    cannery = sample_cannery()
    good = cannery.sheet(11, "B", true, ["D-40", "B-9"], 5000, 5999)
    mistakes: List<(Sheet, Text)> = [
      (Sheet { ..good, code: "b-1" }, "Batch b-1 is already on record."),
      (Sheet { ..good, tank_id: "" }, "Choose a tank."),
      (Sheet { ..good, started_at: Clock.now() + 1h }, "That time hasn't come yet."),
      (Sheet { ..good, started_at: Moment.epoch() }, "That's too long ago. Check the year."),
      (
        Sheet { ..good, started_at: good.started_at - 4h },
        "B-10 started in Tank B at that very time.",
      ),
      (
        Sheet { ..good, started_at: good.started_at - 8h },
        "B-9 didn't start before this batch, so it had no leftovers to give.",
      ),
      (
        Sheet { ..good, delivery_ids: [], leftover_ids: [] },
        "Choose at least one delivery, or some leftovers.",
      ),
      (Sheet { ..good, delivery_ids: ["gone"] }, "One of those deliveries isn't on record."),
      (Sheet { ..good, leftover_ids: ["gone"] }, "One of those batches is no longer on record."),
      (
        Sheet { ..good, cans: CanRange { first: 4999, last: 5999 } },
        "Cans 4700–4999 already belong to B-8.",
      ),
      (
        Sheet { ..good, cans: CanRange { first: 5000, last: 6000 } },
        "Cans 6000–6099 already belong to B-9.",
      ),
    ]

    for (sheet, message) in mistakes {
      expect cannery.ann.send(Server.batches.record(sheet)) fails e and e.message == message
    }

    _ = cannery.ann.send(Server.batches.record(good))
  })
}

test "of two people who claim the same can at once, only one succeeds" with scenarios {
  play(() => {
    cannery = sample_cannery()
    attempts = [
      (copy cannery.ann, cannery.sheet(11, "A", true, ["D-40"], 7000, 7500)),
      (copy cannery.manager, cannery.sheet(12, "B", true, ["D-40"], 7500, 7999)),
    ]

    simulate(only: [], () => {
      replies =
        tasks.map_index(2, i => attempts[i].0.post_call(Server.batches.record(attempts[i].1)))
      expect replies.count(reply => reply.status() == 200) == 1
      expect replies.count(reply => reply.contains("already belong to")) == 1
    })
  })
}

test "a larger batch from an earlier release can be removed or corrected to fit" {
  var db = state.sample_state()
  (user, now) = (backend.fake_user("ann"), sample.start_of(2))
  fitting = Sheet { ..sheet_of(user, db, "second"), started_at: now }
  large = Sheet { ..fitting, cans: CanRange { first: 200, last: 79_999_999 } }
  state.force_batch(edit db, "second", large)

  before = copy db
  var tx = saved_state.fake_tx("ann", now, Role.quality.rank())
  still_large = Edit.of(large, Sheet { ..large, was_cleaned: true })
  expect correct(user, edit db, edit tx, "second", still_large, "A slip") fails calls.CallError(e)
    and e.message.starts_with("A batch can't have over")
  if each(true, false) {
    _ = correct(user, edit db, edit tx, "second", Edit.of(large, fitting), "A slip")
  } else {
    remove(user, edit db, edit tx, "second", Seen.of(large), "A slip")
  }

  saved_state.run_rules(before, db, edit tx)
  expect tx.broken_rule is none
    and stock.batch_with_cans(db, CanRange { first: 300, last: 300 }) is none
}

// ## Through the page

pub fn fill_in_sheet(tab: BrowserTab) {
  tab.type("Batch code", "B-11")
  tab.type("Product", "Bean salad")
  tab.type("Tank", "Tank C")
  tab.type("Started", "2027-02-24T06:30")
  tab.type("Deliveries used", "40")
  tab.click("D-40 · Green beans")
  tab.type("Leftovers from", "B-6")
  tab.click("B-6 · Cut green beans")
  tab.type("First can", "7000")
  tab.type("Last can", "7249")
}

test "a batch is recorded once, whatever the network does" with scenarios, test_tabs {
  play(() => {
    tab = sample_cannery().ann.open_tab("/desk/batches/new")
    fill_in_sheet(tab)
    expect tab.is_visible("That's 250 cans.")
    tab.set_network(each(:ok, :lost_request(1), :lost_reply(1)))
    tab.click("Save batch")
    wait(45s)
    tab.visit("/desk/batches")
    expect tab.count(css("tbody tr")) == 11
    expect tab.texts(css("tbody td"))[..7] == [
      "B-11",
      "Bean salad",
      "Feb 24, 2027, 6:30 AM",
      "Tank C",
      "No",
      "D-40, B-6 leftovers",
      "7000–7249",
    ]
  })
}

test "a refused sheet says why, and keeps what was typed" with scenarios, test_tabs {
  play(() => {
    tab = sample_cannery().ann.open_tab("/desk/batches/new")
    fill_in_sheet(tab)
    tab.type("First can", "7300")
    tab.click("Save batch")
    expect tab.has_text(css("form"), "The last can's number can't be lower than the first's.")
    tab.type("First can", "6999")
    tab.click("Save batch")
    expect tab.is_visible("Cans 6100–6999 already belong to B-10.")
    expect tab.value("Batch code") == "B-11"
  })
}

test "a batch of over a million cans is refused, so that unknown numbers stay unknown"
    with scenarios, test_tabs {
  play(() => {
    tab = sample_cannery().ann.open_tab("/desk/batches/new")
    refusal: List<Text> = ["A batch can't have over 1,000,000 cans. Check both numbers."]
    fill_in_sheet(tab)
    for last in ["79999999", "1007000"] {
      tab.type("Last can", last)
      tab.click("Save batch")
      expect verdict_on(5_000_000) is :unknown and verdict_on(7000) is :unknown
      expect tab.texts(css(".field-error")) == refusal and tab.is_focused("Last can")
    }

    tab.type("Last can", "1006999")
    tab.click("Save batch")
    expect verdict_on(1_006_999) is :clear and verdict_on(1_007_000) is :unknown

    tab.click("Correct")
    tab.type("Last can", "1007000")
    tab.type("Why is it being corrected?", "One more")
    tab.click("Save correction")
    expect tab.texts(css(".field-error")) == refusal and verdict_on(1_007_000) is :unknown
  })
}

test "a start is read in the zone that the form names, and a repeated hour is the earlier one"
    with scenarios, test_tabs {
  play(() => {
    ann = sample_cannery().ann
    tab = open_blank_tab()
    tab.set_time_zone("America/New_York")
    tab.visit("/desk/batches/new")
    sign_in_by_form(tab, "ann", "a-password")
    expect tab.is_visible("In this device's time zone, America/New_York.")
    fill_in_sheet(tab)
    tab.click("Remove: B-6 · Cut green beans")
    tab.type("Started", "2026-11-01T01:30")
    tab.click("Save batch")
    id = tab.address().cut_last('/').1 else never
    expect ann.send(Server.batches.sheet_of(id)).started_at == time.parse("2026-11-01T05:30:00Z")
  })
}

test "a sheet is still there after a visit to another screen" with scenarios, test_tabs {
  play(() => {
    tab = sample_cannery().ann.open_tab("/desk/batches/new")
    fill_in_sheet(tab)
    tab.click("Deliveries")
    tab.back()
    expect tab.value("Batch code") == "B-11"
    tab.click("Save batch")
    expect tab.texts(css(".facts dd")) == [
      "Feb 24, 2027, 6:30 AM",
      "Tank C, not cleaned first",
      "D-40",
      "B-6 leftovers",
      "7000–7249",
    ]
    tab.back()
    expect tab.value("Batch code") == "" and tab.count(css(".chip")) == 0
  })
}

test "an ingredient that was typed but not picked isn't silently left out"
    with scenarios, test_tabs {
  play(() => {
    tab = sample_cannery().ann.open_tab("/desk/batches/new")
    fill_in_sheet(tab)
    tab.type("Deliveries used", "D-41")
    tab.click("Save batch")
    expect tab.is_visible("Pick that from the list, or clear it.")
  })
}

test "an ingredient past the fiftieth isn't silently left out" with scenarios, test_tabs {
  play(() => {
    cannery = sample_cannery()
    delivery = cannery.ann.send(Server.deliveries.one(cannery.id("D-40")))
    delivery_ids = List.filled_by(50, i => {
      cannery.ann.send(Server.deliveries.add(Delivery { ..delivery, code: "X-{i}" }))
    })

    sheet = Sheet { ..cannery.sheet(11, "A", true, [], 7000, 7999), delivery_ids }
    id = cannery.ann.send(Server.batches.record(sheet))
    tab = cannery.ann.open_tab("/desk/batches/{id}/correct")
    tab.type("Deliveries used", "D-41")
    tab.press("enter")
    tab.type("Why is it being corrected?", "It had D-41 in it")
    tab.click("Save correction")
    expect tab.is_visible("Choose up to 50, each only once.")

    tab.click("Remove: X-0 · Green beans")
    tab.click("Save correction")
    expect cannery.ann.send(Server.batches.sheet_of(id)).delivery_ids
      == delivery_ids[1..] + [cannery.id("D-41")]
  })
}

test "Enter picks the code that was typed, and not a newer one that begins with it"
    with scenarios, test_tabs {
  play(() => {
    tab = sample_cannery().ann.open_tab("/desk/batches/new")
    tab.type("Leftovers from", "b-1")
    tab.press("enter")
    expect tab.has_text(css(".chip"), "B-1 · Cut green beans")
  })
}

test "batches are listed newest first, and can be found by a can or a tank"
    with scenarios, test_tabs {
  play(() => {
    cannery = sample_cannery()
    tab = cannery.ann.open_tab("/desk/batches?filter=tank:{cannery.id("Tank A")}")
    expect tab.texts(css(".row-link")) == ["B-6", "B-3", "B-2", "B-1"]
    tab.type("Batch, product or can", "2500")
    wait(1s)
    expect tab.texts(css(".row-link")) == ["B-3"]
  })
}

test "batches can be put in order of their cans" with scenarios, test_tabs {
  play(() => {
    var cannery = sample_cannery()
    cannery.record(11, "A", true, ["D-40"], 5000, 5999)
    tab = cannery.ann.open_tab("/desk/batches?sort=-cans")
    expect tab.texts(css(".row-link"))[..4] == ["B-10", "B-9", "B-11", "B-8"]
  })
}

test "batches of one product are in the order that they started, or in just the reverse"
    with scenarios, test_tabs {
  play(() => {
    tab = cannery_with_shipments().ann.open_tab("/desk/batches")
    codes: List<Text> = ["B-1", "B-2", "B-3", "B-6", "B-4", "B-5", "B-7", "B-8", "B-9", "B-10"]
    tab.click("Product")
    expect tab.texts(css(".row-link")) == codes
    tab.click("Product")
    expect tab.texts(css(".row-link")) == codes.reversed()
  })
}

test "a search that would keep the server busy is refused" with scenarios {
  play(() => {
    search = Server.batch_lists.choices(:leftovers, "é".repeat(100_000), [])
    expect sample_cannery().ann.send(search) fails e and e.message == "That search is too long."
  })
}

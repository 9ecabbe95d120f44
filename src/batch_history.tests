import calls { Edit, Seen }
import test_tabs { css }
import server/scenarios { wait }
import ./account
import ./batches
import ./desk
import ./main { play }
import ./people { invited }
import ./recalls
import ./sample { cannery_with_shipments, sample_cannery }

test "a correction shows on the batch, with who made it, why, and what it changed"
    with scenarios, test_tabs {
  play(() => {
    cannery = sample_cannery()
    tab = cannery.manager.open_tab("/desk/batches/{cannery.id("B-5")}")
    tab.click("Correct")
    tab.click("The tank was cleaned first")
    tab.type("Last can", "3700")
    tab.type("Why is it being corrected?", "Misread the sheet")
    tab.click("Save correction")
    expect tab.texts(css(".facts dd")) == [
      "Feb 22, 2027, 10:00 PM",
      "Tank B, not cleaned first",
      "D-42",
      "B-3 leftovers",
      "3500–3700",
    ]
    expect tab.is_visible("201 cans") and tab.is_visible("Misread the sheet")
    expect tab.texts(css(".timeline strong")) == ["Manager corrected it", "Ann recorded it"]
    expect tab.texts(css(".change"))
      == ["Cleaning: cleaned first → not cleaned first", "Cans: 3500–3799 → 3500–3700"]
  })
}

test "a correction of several parts lists just those, in the sheet's order"
    with scenarios, test_tabs {
  play(() => {
    cannery = cannery_with_shipments()
    cannery.correct("B-5", (edit sheet) => {
      sheet.code = "B-5a"
      sheet.product = "Bean salad"
      sheet.tank_id = cannery.id("Tank C")
      sheet.delivery_ids = [cannery.id("D-40"), cannery.id("D-42")]
      sheet.leftover_ids = []
    })

    expect cannery.ann.open_tab("/desk/batches/{cannery.id("B-5")}").texts(css(".change")) == [
      "Code: B-5 → B-5a",
      "Product: Mixed vegetables → Bean salad",
      "Tank: Tank B → Tank C",
      "Deliveries: D-42 → D-40, D-42",
      "Leftovers: B-3 → none",
    ]
    expect cannery.open_delivery(cannery.ann, "D-41").texts(css(".ranges li"))
      == ["2000–2899", "6000–6099"]
  })
}

test "a correction that changes nothing adds no version" with scenarios, test_tabs {
  play(() => {
    cannery = sample_cannery()
    id = cannery.id("B-4")
    tab = cannery.ann.open_tab("/desk/batches/{id}/correct")
    tab.type("Why is it being corrected?", "Just checking")
    tab.click("Save correction")
    expect tab.texts(css(".timeline strong")) == ["Ann recorded it"]

    sheet = cannery.ann.send(Server.batches.sheet_of(id))
    _ = cannery.ann.send(Server.batches.correct(id, Edit.of(sheet, sheet), "Just checking"))
    expect cannery.ann.send(Server.batch_history.versions(id)).size == 1
    tab.visit("/desk")
    expect tab.is_visible("No delivery is under suspicion.")
      and not tab.is_visible("Latest corrections")
  })
}

test "a batch can be removed once nothing uses its leftovers, and its history stays"
    with scenarios, test_tabs {
  play(() => {
    cannery = sample_cannery()
    tab = cannery.ann.open_tab("/desk/batches/{cannery.id("B-6")}")
    tab.click("Remove")
    tab.type("Why is it being removed?", "Never made")
    tab.click("Remove batch")
    expect tab.is_visible("B-8 took this batch's leftovers, so correct that one first.")
    cannery.remove("B-8")
    tab.click("Remove batch")
    expect tab.texts(css(".timeline strong")) == ["Ann removed it", "Ann recorded it"]
    tab.visit("/desk/batches/{cannery.id("B-8")}")
    expect tab.is_visible("B-6 leftovers") and not tab.is_visible("Correct")
  })
}

test "a batch can't be moved after one that took its leftovers, or take its own" with scenarios {
  play(() => {
    cannery = sample_cannery()
    id = cannery.id("B-3")
    expect cannery.correct("B-3", (edit sheet) => sheet.started_at += 8h) fails e
      and e.message == "This batch has to start before B-5, which took its leftovers."
    circular = cannery.correction("B-3", (edit sheet) => {
      sheet.started_at += 1h
      sheet.leftover_ids = [id]
    })

    expect cannery.ann.send(circular) fails e
      and e.message.starts_with("B-3 didn't start before this batch")
  })
}

test "a batch isn't corrected or removed by a viewer, or from a screen that's behind"
    with scenarios {
  play(() => {
    cannery = sample_cannery()
    id = cannery.id("B-4")
    seen = cannery.manager.send(Server.batches.sheet_of(id))
    correction = cannery.correction("B-4", (edit sheet) => sheet.product = "Peas")
    removal = Server.batches.remove(id, Seen.of(seen), "A slip")
    (viewer, _) = invited("vic")
    expect viewer.send(correction) fails e and e.kind is :forbidden
    expect viewer.send(removal) fails e and e.kind is :forbidden

    cannery.set_cleaned("B-4", false)
    expect cannery.manager.send(correction) fails e and e.code == "changed_elsewhere"
    expect cannery.manager.send(removal) fails e and e.code == "changed_elsewhere"
  })
}

test "two people correct different parts of a batch at once, and both changes are kept"
    with scenarios, test_tabs {
  play(() => {
    cannery = sample_cannery()
    tab = cannery.manager.open_tab("/desk/batches/{cannery.id("B-5")}/correct")
    tab.press_in("Leftovers from", "backspace")
    tab.type("Leftovers from", "B-4")
    tab.press("enter")
    tab.type("Why is it being corrected?", "Wrong tub")
    cannery.set_cleaned("B-5", false)
    wait(15s)

    // The first press only points out Ann's change.
    tab.click("Save correction")
    expect tab.address().ends_with("/correct")
    tab.click("Save correction")
    expect tab.texts(css(".change"))
      == ["Leftovers: B-3 → B-4", "Cleaning: cleaned first → not cleaned first"]
  })
}

test "someone who takes a colleague's name doesn't pass their corrections off as that colleague's"
    with scenarios, test_tabs {
  play(() => {
    cannery = sample_cannery()
    cannery.set_cleaned("B-3", true)
    _ = cannery.ann.send(Server.account.rename(Edit.of("Ann", "Manager")))
    tab = cannery.manager.open_tab("/desk/batches/{cannery.id("B-3")}")
    expect tab.texts(css(".timeline strong"))
      == ["Manager (joined as Ann) corrected it", "Manager (joined as Ann) recorded it"]
  })
}

type Alias = Int where 0 <= it <= 3
type Renamings = List<(Bool, Alias)> where it.size <= 6

test "however people rename themselves, every history still has the name that they joined under" (
  renamings: Renamings,
) with scenarios {
  play(() => {
    cannery = sample_cannery()
    (ann, delivery_id) = (cannery.ann, cannery.id("D-41"))
    cannery.set_cleaned("B-3", true)
    cannery.flag("D-41", "Glass")
    cannery.publish("D-41")
    aliases: List<account.UserName> = ["Bo", "Ann", "Manager", "Bo (joined as Manager)"]
    for (is_manager, alias) in renamings {
      person = if is_manager { cannery.manager } else { ann }
      change = Edit.of(person.send(Server.account.me()).name, aliases[alias])
      _ = person.send(Server.account.rename(change))
    }

    versions = ann.send(Server.batch_history.versions(cannery.id("B-3")))
    events = ann.send(Server.recalls.of_delivery(delivery_id)).events
    authors = versions.map(it => copy it.author)
      + ann.send(Server.desk.latest_corrections()).map(it => copy it.author)
      + events.map(it => copy it.author)
    expect authors.map(author => joining_name_in(author)) == ["Ann", "Ann", "Ann", "Ann", "Manager"]
  })
}

// Gives "Ann" for "Ann", and for "Bo (joined as Ann)".
fn joining_name_in(author: Str) -> Text { (author.cut_last(' ').1 else author).replace(")", "") }

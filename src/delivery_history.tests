import calls { Edit }
import tasks
import test_tabs { BrowserTab, css }
import server/scenarios { anonymous, kill, start, wait }
import ./deliveries
import ./desk
import ./main { play }
import ./people { invited }
import ./sample { sample_cannery }

fn correct_code(tab: BrowserTab, id: Str, code: Str, reason: Str) {
  tab.visit("/desk/deliveries/{id}")
  tab.click("Correct details")
  tab.type("Delivery code", code)
  tab.type("Why is it being corrected?", reason)
  tab.click("Save delivery")
}

test "swapping two deliveries' codes leaves a history that a viewer can read after a restart"
    with scenarios, test_tabs {
  play(() => {
    (cannery, (viewer, _)) = (sample_cannery(), invited("vic"))
    (moor_id, ash_id) = (cannery.id("D-41"), cannery.id("D-42"))
    lab = cannery.ann.open_tab("/desk")
    correct_code(lab, moor_id, "X", "Making room")
    correct_code(lab, ash_id, "D-41", "The notes were mixed up")
    wait(5m)
    correct_code(lab, moor_id, "D-42", "Finishing the swap")
    kill()
    start([])

    tab = viewer.open_tab("/desk/deliveries/{moor_id}")
    expect tab.texts(css(".corrections li > *")) == [
      "Ann corrected it", "Mar 1, 2027, 9:05 AM", "Finishing the swap", "Code: X → D-42",
      "Ann corrected it", "Mar 1, 2027, 9:00 AM", "Making room", "Code: D-41 → X",
    ]
    tab.visit("/desk/deliveries/{ash_id}")
    expect tab.texts(css(".corrections li > *")) == [
      "Ann corrected it",
      "Mar 1, 2027, 9:00 AM",
      "The notes were mixed up",
      "Code: D-42 → D-41",
    ]

    tab.visit("/desk")
    expect tab.texts(css(".timeline strong"))
      == ["Ann corrected delivery D-42", "Ann corrected delivery D-41", "Ann corrected delivery X"]
    expect tab.texts(css(".change")) == ["Code: X → D-42", "Code: D-42 → D-41", "Code: D-41 → X"]
    tab.click("X")
    expect tab.address() == "/desk/deliveries/{moor_id}"
    expect anonymous().send(Server.delivery_history.corrections(ash_id)) fails e
      and e.kind is :signed_out
  })
}

test "a delivery's correction needs a reason, and only a real one is kept, with all that it changed"
    with scenarios, test_tabs {
  play(() => {
    cannery = sample_cannery()
    id = cannery.id("D-41")
    tab = cannery.ann.open_tab("/desk")
    correct_code(tab, id, "X", " ")
    expect tab.texts(css(".field-error")) == ["Enter 1 to 1,000 characters."]
    tab.click("Cancel")
    correct_code(tab, id, "D-41", "Just checking")
    delivery = cannery.ann.send(Server.deliveries.one(id))
    _ = cannery.ann.send(Server.deliveries.correct(id, Edit.of(delivery, delivery), "Checking"))
    tab.reload()
    expect tab.is_visible("Delivery D-41") and not tab.is_visible("Corrections")

    tab.click("Correct details")
    tab.type("What arrived", "Wax beans")
    tab.type("Who supplied it", "Hill Farm")
    tab.type("Received on", "2027-02-20")
    tab.type("Why is it being corrected?", "It was another note")
    tab.click("Save delivery")
    expect tab.texts(css(".change")) == [
      "Produce: Green beans → Wax beans",
      "Supplier: Moor Farm → Hill Farm",
      "Received: Feb 21, 2027 → Feb 20, 2027",
    ]
  })
}

test "of two people who correct a delivery at once, one is refused and the other is in its history"
    with scenarios {
  play(() => {
    cannery = sample_cannery()
    (id, people) = (cannery.id("D-41"), [copy cannery.ann, copy cannery.manager])
    delivery = cannery.ann.send(Server.deliveries.one(id))
    simulate(only: [], () => {
      replies = tasks.map_index(2, i => {
        change = Edit.of(delivery, Delivery { ..delivery, code: "X-{i}" })
        people[i].post_call(Server.deliveries.correct(id, change, "A slip"))
      })

      expect replies.count(reply => reply.status() == 200) == 1
    })

    saved = cannery.ann.send(Server.deliveries.one(id))
    [correction] =
      cannery.ann.send(Server.delivery_history.corrections(id)) else panic("there should be one")
    expect correction.before == delivery and correction.after == saved
    expect correction.author == if saved.code == "X-0" { "Ann" } else { "Manager" }
  })
}

test "the desk lists the latest ten corrections, whether of batches or of deliveries"
    with scenarios {
  play(() => {
    cannery = sample_cannery()
    id = cannery.id("D-41")
    for i in 1..=6 {
      cannery.set_cleaned("B-4", i % 2 == 0)
      delivery = cannery.ann.send(Server.deliveries.one(id))
      change = Edit.of(delivery, Delivery { ..delivery, code: "X-{i}" })
      _ = cannery.ann.send(Server.deliveries.correct(id, change, "A slip"))
    }

    codes = cannery.ann.send(Server.desk.latest_corrections()).map(it => match it.change {
      :batch(code, _) => copy code
      :delivery(_, after) => Text(after.code)
      else => panic("nothing else was corrected")
    })

    expect codes == ["X-6", "B-4", "X-5", "B-4", "X-4", "B-4", "X-3", "B-4", "X-2", "B-4"]
  })
}

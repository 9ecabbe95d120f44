// A batch that filled no cans, from its form to the notice.
import test_tabs { css }
import server/scenarios { kill, start }
import ./batches { fill_in_sheet }
import ./main { play }
import ./records { Sheet }
import ./sample { publication, sample_cannery, verdict_on }
import ./shoppers

test "a batch with no cans is caught and passes suspicion on, but adds nothing to the notice"
    with scenarios, test_tabs {
  play(() => {
    var cannery = sample_cannery()
    soup = Sheet {
      ..cannery.sheet(11, "A", true, ["D-41"], 1, 1),
      product: "Bean soup",
      cans: none,
    }

    _ = cannery.ann.send(Server.batches.record(soup))
    cannery.record(12, "A", false, ["D-40"], 7000, 7499)
    kill()
    start([])
    id = cannery.id("D-41")
    tab = cannery.open_delivery(cannery.ann, "D-41")
    expect tab.texts(css(".stats dd")) == ["7", "2,000", "Tank A, Tank C"]
    expect tab.texts(css(".caught a"))[5..] == ["B-11", "B-12"]
    expect tab.texts(css(".caught .causes p"))[6..]
      == ["Used delivery D-41", "Followed B-11 in Tank A, with no cleaning"]
    expect tab.texts(css(".caught .stamp"))[5..] == ["No cans", "7000–7499"]

    cannery.publish("D-41")
    notice = cannery.ann.send(Server.shoppers.notice(id))
    expect notice.ranges.map(range => range.label())
      == ["2000–2899", "3500–3799", "4500–4699", "6000–6099", "7000–7499"]
    expect notice.products == ["Cut green beans", "Mixed vegetables"]

    tab.click("B-12")
    tab.click("Correct")
    tab.click("This batch filled no cans")
    tab.type("Why is it being corrected?", "It was dumped too")
    tab.click("Save correction")
    expect tab.texts(css(".change")) == ["Cans: 7000–7499 → No cans"]
    expect verdict_on(7100) is :recalled
    tab.visit("/desk")
    expect tab.texts(css(".recall .badge")) == ["Notice needs updating"]
    cannery.publish("D-41")
    expect verdict_on(7100) is :unknown
  })
}

test "blank numbers are refused, unless staff say that there were no cans"
    with scenarios, test_tabs {
  play(() => {
    tab = sample_cannery().ann.open_tab("/desk/batches/new")
    fill_in_sheet(tab)
    blank = each("", " ")
    tab.type("First can", blank)
    tab.type("Last can", blank)
    tab.click("Save batch")
    expect tab.address() == "/desk/batches/new" and tab.is_focused("First can")

    tab.click("This batch filled no cans")
    tab.reload()
    expect tab.is_checked("This batch filled no cans") and not tab.is_visible("First can")
    tab.click("Save batch")
    expect tab.texts(css(".facts .stamp")) == ["No cans"]
    tab.visit("/desk/batches?sort=cans")
    expect tab.texts(css("td .stamp"))[..2] == ["No cans", "1000–1999"]
    tab.click("Record a batch")
    expect not tab.is_checked("This batch filled no cans")
  })
}

test "a correction can give a batch cans, and blanking its numbers doesn't take them away"
    with scenarios, test_tabs {
  play(() => {
    cannery = sample_cannery()
    dumped = Sheet { ..cannery.sheet(11, "A", true, ["D-40"], 1, 1), cans: none }
    address: Text = "/desk/batches/{cannery.ann.send(Server.batches.record(dumped))}/correct"
    tab = cannery.ann.open_tab(address)
    tab.click("This batch filled no cans")
    tab.type("Why is it being corrected?", "It was canned after all")
    tab.click("Save correction")
    expect tab.address() == address and tab.is_focused("First can")
    tab.type("First can", "7000")
    tab.type("Last can", "7099")
    tab.click("Save correction")
    expect tab.texts(css(".change")) == ["Cans: No cans → 7000–7099"] and verdict_on(7000) is :clear

    tab.click("Correct")
    blank = each("", " ")
    tab.type("First can", blank)
    tab.type("Last can", blank)
    tab.type("Why is it being corrected?", "Not sure")
    tab.click("Save correction")
    expect tab.address() == address and verdict_on(7000) is :clear
  })
}

test "a delivery that only reached a batch with no cans has a trace, but no notice"
    with scenarios, test_tabs {
  play(() => {
    var cannery = sample_cannery()
    cannery.receive("D-43", "Peas", "Hill Farm")
    dumped = Sheet { ..cannery.sheet(11, "A", true, ["D-43"], 1, 1), cans: none }
    _ = cannery.ann.send(Server.batches.record(dumped))
    (manager, id) = (cannery.manager, cannery.id("D-43"))
    tab = cannery.open_delivery(manager, "D-43")
    expect tab.texts(css(".stats dd")) == ["1", "0", "Tank A"]
    expect tab.texts(css("section > p")) == ["No cans"] and not tab.is_visible("Publish a notice")
    expect manager.send(publication(manager, id)) fails e
      and e.message.starts_with("No cans trace back")
  })
}

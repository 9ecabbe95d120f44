import test_tabs { BrowserTab, css }
import server/scenarios { wait }
import ./main { play }
import ./batches
import ./records { Sheet }
import ./tanks
import ./sample { cannery_with_shipments, sample_cannery }

test "a trace shows its totals, its ranges, and why each batch is caught or spared"
    with scenarios, test_tabs {
  play(() => {
    cannery = sample_cannery()
    tab = cannery.open_delivery(cannery.ann, "D-41")
    expect tab.texts(css(".stats dd")) == ["5", "1,500", "Tank C"]
    expect tab.texts(css(".ranges li")) == ["2000–2899", "3500–3799", "4500–4699", "6000–6099"]
    expect tab.texts(css(".caught a")) == ["B-2", "B-3", "B-5", "B-7", "B-9"]
    expect tab.texts(css(".caught .cans small"))
      == ["500 cans", "400 cans", "300 cans", "200 cans", "100 cans"]
    expect tab.texts(css(".caught .causes p")) == [
      "Used delivery D-41",
      "Followed B-2 in Tank A, with no cleaning",
      "Took leftovers from B-3",
      "Followed B-5 in Tank B, with no cleaning",
      "Used delivery D-41",
      "Took leftovers from B-7",
    ]
    expect tab.texts(css(".spared a")) == ["B-6", "B-10"]
    expect tab.texts(css(".spared .causes p"))
      == ["Tank A was cleaned after B-3", "Tank B was cleaned after B-7"]
  })
}

test "a delivery that no batch has used can be flagged, and has nothing to publish or to show"
    with scenarios, test_tabs {
  play(() => {
    var cannery = cannery_with_shipments()
    cannery.receive("D-43", "Peas", "Hill Farm")
    tab = cannery.open_delivery(cannery.manager, "D-43")
    expect tab.is_visible("Not under suspicion")
      and tab.is_visible("No batch on record has used this delivery.")
      and tab.is_visible("Flag as suspect")
    expect not tab.is_visible("Publish a notice") and not tab.is_visible("Where the cans went")
  })
}

test "an open trace follows a correction to the records" with scenarios, test_tabs {
  play(() => {
    cannery = sample_cannery()
    tab = cannery.open_delivery(cannery.ann, "D-41")
    cannery.set_cleaned("B-6", false)
    wait(15s)
    expect tab.texts(css(".stats dd")) == ["7", "2,500", "Tank A, Tank C"]
    expect tab.texts(css(".ranges li")) == ["2000–2899", "3500–4999", "6000–6099"]
  })
}

test "the map puts each batch in its tank's lane, and joins it to its causes"
    with scenarios, test_tabs {
  play(() => {
    cannery = sample_cannery()
    tab = cannery.open_delivery(cannery.ann, "D-41")
    expect tab.texts(css(".lane-name")) == ["Tank A", "Tank B", "Tank C"]
    expect tab.texts(css(".batch")) == ["B-2", "B-3", "B-5", "B-6", "B-7", "B-9", "B-10"]
    expect tab.texts(css(".batch.direct")) == ["B-2", "B-9"]
    expect tab.texts(css(".batch.indirect")) == ["B-3", "B-5", "B-7"]
    expect tab.count(css("path.by-tank")) == 2 and tab.count(css("path.by-leftovers")) == 2
    expect tab.count(css("path.stopped")) == 2 and tab.count(css("path.drop")) == 3

    // B-3's leftovers go down from the first lane, and into the top of B-5 in the second.
    expect tab.attribute(css(".batch", text: "B-3"), "transform") == "translate(288 42)"
    expect tab.attribute(css(".batch", text: "B-5"), "transform") == "translate(404 126)"
    expect tab.count(css(`path.by-leftovers[d="M304 42V84H396V106"]`)) == 1
  })
}

test "on a phone the map opens at its start with full-size text, however long its names"
    with scenarios, test_tabs {
  set_time_limit(2m)
  play(() => {
    var cannery = sample_cannery()
    if each(false, true) {
      for i in 11..=18 {
        name: Text = "Tank {i} by the door"
        cannery.ids[name] = cannery.ann.send(Server.tanks.add(name))
        sheet = cannery.sheet(i, "{i} by the door", true, ["D-41"], i * 1000, i * 1000 + 9)
        _ = cannery.ann.send(Server.batches.record(Sheet {
          ..sheet,
          code: "2027-02-25-BEANS-0{i}",
        }))
      }
    }

    tab = cannery.open_delivery(cannery.ann, "D-41")
    for (width, height) in [(844, 390), (360, 740)] {
      tab.resize(width, height)
      wait(1s)
      expect_readable_map(tab)
      tab.reload()
      expect_readable_map(tab)
    }
  })
}

fn expect_readable_map(tab: BrowserTab) {
  expect tab.bounding_boxes(css(".map-frame text")).all(text => 14.0 <= text.height <= 22.0)
  frame = tab.bounding_box(css(".map-frame"))
  for target in [css(".lane-name", text: "Tank A"), css(".batch", text: "B-2")] {
    expect tab.bounding_box(target).overlaps(frame)
  }
}

test "a long trace lists every batch, and draws its map when asked" with scenarios, test_tabs {
  set_time_limit(2m)
  play(() => {
    cannery = sample_cannery()
    for i in 11..=310 {
      sheet = cannery.sheet(i, "C", false, ["D-40"], 7000 + i, 7000 + i)
      _ = cannery.ann.send(Server.batches.record(Sheet {
        ..sheet,
        started_at: sample.start_of(10) + 1m * i,
      }))
    }

    tab = cannery.open_delivery(cannery.ann, "D-41")
    expect tab.count(css(".batch")) == 0
    tab.click("Draw the map of 307 batches")
    expect tab.count(css(".batch")) == 307
    tab.set_printing(true)
    expect tab.count(css(".caught a")) == 305
  })
}

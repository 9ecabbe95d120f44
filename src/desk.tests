import test_tabs { css, open_tab }
import server/scenarios { wait }
import ./account { sign_in_by_form }
import ./main { play }
import ./sample { sample_cannery }

test "staff reach an empty desk from the shoppers' page" with scenarios, test_tabs {
  play(() => {
    tab = open_tab("/")
    tab.click("Staff")
    sign_in_by_form(tab, "manager", "a-password")
    expect tab.is_visible("No delivery is under suspicion.")
  })
}

test "the desk lists open recalls with their totals, starting with those that need a manager"
    with scenarios, test_tabs {
  play(() => {
    cannery = sample_cannery()
    for code in ["D-40", "D-41", "D-42"] {
      cannery.ann.send(Server.recalls.raise_flag(cannery.id(code), "Glass"))
    }

    cannery.publish("D-40")
    cannery.publish("D-42")
    cannery.withdraw("D-42")
    tab = cannery.manager.open_tab("/desk")
    expect tab.texts(css(".recall h2"))
      == ["D-41 · Green beans from Moor Farm", "D-40 · Green beans from Vale Growers"]
    expect tab.texts(css(".recall .badge"))
      == ["Flagged, waiting for a manager", "Notice published"]
    expect tab.texts(css(".stats dd")) == ["5", "1,500", "Tank C", "6", "2,500", "Tank C"]

    cannery.remove("B-9")
    cannery.set_cleaned("B-4", false)
    wait(15s)
    expect tab.is_visible("Notice needs updating")
    expect tab.texts(css(".out_of_date .stats dd")) == ["5", "2,400", "None"]
    expect tab.texts(css(".timeline strong")) == ["Ann corrected B-4", "Ann removed B-9"]
  })
}

import test_tabs { css }
import server/scenarios
import ./main { play }
import ./people { invited }

test "quality staff add tanks and rename one, but can't use a name twice"
    with scenarios, test_tabs {
  play(() => {
    tab = invited("ann", :quality).0.open_tab("/desk/tanks")
    for name in ["Tank A", "Tank B", " tank a"] {
      tab.type("New tank's name", name)
      tab.click("Add tank")
    }

    expect tab.is_visible("There's already a tank called Tank A.")
    tab.click("Rename Tank B")
    tab.type("Name", "Kettle")
    tab.click("Save")
    expect tab.texts(css(".tanks h2")) == ["Tank A", "Kettle"]
  })
}

test "a viewer isn't offered a new tank, and is refused one" with scenarios, test_tabs {
  play(() => {
    (viewer, _) = invited("vic")
    expect not viewer.open_tab("/desk/tanks").is_visible("Add tank")
    expect viewer.send(Server.tanks.add("Tank A")) fails e
      and e.message == "Only quality staff and managers can change the records."
  })
}

// Names and codes that only differ in case, spaces or invisible characters.
import calls { Edit }
import server/scenarios
import ./batches
import ./deliveries
import ./main { play }
import ./records { Delivery, Sheet, Store }
import ./sample { cannery_with_stores }
import ./stores
import ./tanks

test "a tank can't be given a name that looks like another's" with scenarios {
  play(() => {
    cannery = cannery_with_stores()
    ann = cannery.ann
    for name in ["Tank  C", "Tank\u{a0}C", "Tank C\u{200b}"] {
      expect ann.send(Server.tanks.add(name)) fails e
        and e.message == "There's already a tank called Tank C."
      expect ann.send(Server.tanks.rename(cannery.id("Tank B"), Edit.of("Tank B", name))) fails e
        and e.message == "There's already a tank called Tank C."
    }

    _ = ann.send(Server.tanks.add("Tank C2"))
    _ = ann.send(Server.tanks.rename(cannery.id("Tank C"), Edit.of("Tank C", "TANK C")))
    expect ann.send(Server.tanks.list()).map(it => "{it.name}")
      == ["Tank A", "Tank B", "TANK C", "Tank C2"]
  })
}

test "an invisible character doesn't make a new delivery, batch or store" with scenarios {
  play(() => {
    cannery = cannery_with_stores()
    ann = cannery.ann
    delivery = Delivery {
      ..ann.send(Server.deliveries.one(cannery.id("D-41"))),
      code: "D-41\u{200b}",
    }

    expect ann.send(Server.deliveries.add(delivery)) fails e
      and e.message.ends_with("is already on record.")
    sheet = Sheet { ..cannery.sheet(11, "C", true, ["D-42"], 7000, 7999), code: "B-2\u{200b}" }
    expect ann.send(Server.batches.record(sheet)) fails e
      and e.message.ends_with("is already on record.")
    store = Store { name: "Cedar Foods\u{200b}", contact: "555-0104" }
    expect ann.send(Server.stores.add(store)) fails e
      and e.message == "There's already a store called Cedar Foods."
  })
}

// Names and codes that only differ in case, spaces or invisible characters.
import calls { Edit }
import time
import unicode
import server/backend
import server/private_rows { Private }
import server/saved_state
import server/scenarios
import ./batches
import ./deliveries
import ./main { play }
import ./records { Delivery, SavedDelivery, SavedStore, Sheet, Store, Tank }
import ./roles { Role }
import ./sample { cannery_with_stores }
import ./state { State }
import ./stores
import ./tanks
import ./access

test "a tank can't be given a name that looks like another's" with scenarios {
  play(() => {
    cannery = cannery_with_stores()
    ann = cannery.ann
    for name in ["Tank  C", "Tank\u{a0}C", "Tank C\u{200b}"] {
      expect ann.send(Server.tanks.add(name)) fails e
        and e.message == "There's already a tank called Tank C."
      expect ann.send(Server.tanks.rename(cannery.id("Tank B"), Edit.of("Tank B", name))) fails e
        and e.message == "There's already a tank called Tank C."
    }

    _ = ann.send(Server.tanks.add("Tank C2"))
    _ = ann.send(Server.tanks.rename(cannery.id("Tank C"), Edit.of("Tank C", "TANK C")))
    expect ann.send(Server.tanks.list()).map(it => "{it.name}")
      == ["Tank A", "Tank B", "TANK C", "Tank C2"]
  })
}

test "an invisible character doesn't make a new delivery, batch or store" with scenarios {
  play(() => {
    cannery = cannery_with_stores()
    ann = cannery.ann
    delivery = Delivery {
      ..ann.send(Server.deliveries.one(cannery.id("D-41"))),
      code: "D-41\u{200b}",
    }

    expect ann.send(Server.deliveries.add(delivery)) fails e
      and e.message.ends_with("is already on record.")
    sheet = Sheet { ..cannery.sheet(11, "C", true, ["D-42"], 7000, 7999), code: "B-2\u{200b}" }
    expect ann.send(Server.batches.record(sheet)) fails e
      and e.message.ends_with("is already on record.")
    store = Store { name: "Cedar Foods\u{200b}", contact: "555-0104" }
    expect ann.send(Server.stores.add(store)) fails e
      and e.message == "There's already a store called Cedar Foods."
  })
}

// ## Drawn names

type Kind = tank | store | delivery | batch

// No two of these read the same, however they're spelled.
table Reading  | words: Str {
  tank_c       | "Tank C"
  run_together | "TankC"
  tank_c2      | "Tank C2"
  plain        | "Cafe 0"
  letter       | "Cafe O"
  accented     | "Café O"
}

const spaces = " \t\n\u{85}\u{a0}\u{1680}\u{2003}\u{2009}\u{2028}\u{202f}\u{2800}\u{3000}"
const invisibles = "\u{0}\u{7f}\u{ad}\u{34f}\u{200b}\u{200d}\u{202e}\u{2060}\u{3164}\u{fe0f}\u{feff}\u{fff9}\u{e0020}"

// Each number picks a character or a place.
type Disguise =
  | capitals
  | split_accents
  | other_space(u8)
  | extra_space(u8)
  | padding(u8)
  | invisible(u8, u8)

type Disguises = List<Disguise> where it.size <= 3

fn pick(characters: Str, number: u8) -> Text {
  all = characters.chars.list()
  "{all[number % all.size]}"
}

fn spell(reading: Reading, disguises: [Disguise]) -> Text {
  var name = Text(reading.words)
  for disguise in disguises {
    name = match disguise {
      :capitals => unicode.upper(name)
      :split_accents => unicode.nfd(name)
      :other_space(which) => name.replace(" ", pick(spaces, which))
      :extra_space(which) => name.replace(" ", " {pick(spaces, which)}")
      :padding(which) => "{pick(spaces, which)}{name}{pick(spaces, which)}"
      :invisible(which, at) => {
        start = name.first_bytes(at % (name.size + 1))
        "{start}{pick(invisibles, which)}{name[start.size..]}"
      }
    }
  }

  name
}

data Record { id: Text, name: Text, reading: Reading }

// `version` varies what isn't the name, so that each correction is a real one.
fn store_of(name: Str, version: Int) -> Store { Store { name, contact: "{version}" } }

fn delivery_of(code: Str, version: Int) -> Delivery {
  Delivery {
    code,
    produce: "Beans",
    supplier: "{version}",
    received_on: time.date(sample.start_of(0)),
  }
}

fn sheet_of(code: Str, version: Int) -> Sheet {
  Sheet {
    code,
    product: "Beans",
    tank_id: "tank",
    started_at: sample.start_of(version),
    was_cleaned: true,
    delivery_ids: ["beans"],
    leftover_ids: [],
    cans: none,
  }
}

// Saves a name as an earlier release could have, with no check.
fn force(edit db: State, kind: Kind, id: Text, name: Str, version: Int) {
  match kind {
    :tank => db.tanks.insert(id, Tank { name })
    :store => db.stores.insert(id, SavedStore { details: store_of(name, version) })
    :delivery => db.deliveries.insert(id, Private(state.cannery, SavedDelivery {
      details: delivery_of(name, version),
    }))
    :batch => state.force_batch(edit db, id, sheet_of(name, version))
  }
}

// Adds a record, or corrects the one that has this id. Returns its id.
fn save(
  edit db: State,
  edit tx: backend.Tx,
  kind: Kind,
  saved_id: Text?,
  name: Str,
  version: Int,
) -> Text {
  user = backend.fake_user("ann")
  (store, delivery, sheet) =
    (store_of(name, version), delivery_of(name, version), sheet_of(name, version))
  id = saved_id else return match kind {
    :tank => tanks.add(user, edit db, edit tx, name)
    :store => stores.add(user, edit db, edit tx, store)
    :delivery => deliveries.add(user, edit db, edit tx, delivery)
    :batch => batches.record(user, edit db, edit tx, sheet)
  }

  match kind {
    :tank => {
      change = Edit<records.Code>.of(access.tank(db, user, id).name, name)
      _ = tanks.rename(user, edit db, edit tx, id, change)
    }
    :store => {
      change = Edit.of(access.store(db, user, id), store)
      _ = stores.correct(user, edit db, edit tx, id, change, "A slip")
    }
    :delivery => {
      change = Edit.of(deliveries.one(user, db, id), delivery)
      _ = deliveries.correct(user, edit db, edit tx, id, change, "A slip")
    }
    :batch => {
      change = Edit.of(batches.sheet_of(user, db, id), sheet)
      _ = batches.correct(user, edit db, edit tx, id, change, "A slip")
    }
  }

  id
}

// A number picks one of the records.
type Action = add(Reading, Disguises) | rename(u8, Reading, Disguises) | correct_the_rest(u8)

test "a name is refused just if it's new and reads as another does, even among saved twins" (
  kind: Kind,
  actions: List<Action>,
) {
  var db = state.sample_state(), saved = List<Record>()
  for i, name in ["Tank C", "Tank  C"] {
    force(edit db, kind, "twin {i}", name, i)
    saved.push(Record { id: "twin {i}", name, reading: :tank_c })
  }

  var tx = saved_state.fake_tx("ann", sample.start_of(1_000_000), Role.quality.rank())
  for i, action in actions {
    (place, name, reading) = match action {
      :add(reading, disguises) => (saved.size, spell(reading, disguises), reading)
      :rename(which, reading, disguises) => (which % saved.size, spell(reading, disguises), reading)
      :correct_the_rest(which) => {
        record = saved[which % saved.size]
        (which % saved.size, copy record.name, record.reading)
      }
    }

    was = copy saved.get(place)
    is_duplicate = was?.name != name and saved.any(it => it.reading == reading and it.id != was?.id)
    id = save(edit db, edit tx, kind, was?.id, name, 2 + i) catch refusal {
      expect is_duplicate and "{refusal}".contains("already")
      continue
    }

    expect not is_duplicate
    if was is none {
      saved.push(Record { id, name, reading })
    } else {
      saved[place] = Record { id, name, reading }
    }
  }
}

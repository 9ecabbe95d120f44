// The stores that cans are shipped to.
import calls { Edit }
import fields
import unicode
import server/backend { Tx, User }
import ./access
import ./histories { ShownVersion }
import ./look_alikes
import ./records { Reason, SavedStore }
import ./state { State }

pub type Store = records.Store

pub data ListedStore { key id: Text, name: Text, contact: Text }

pub ListedStore is fields.Fields

// In the order of their names.
export query list(user: User, db: State) -> List<ListedStore> {
  access.stores(db, user)
    .map((id, saved) => ListedStore {
      id,
      name: saved.details.name,
      contact: saved.details.contact,
    })
    .sorted_by(listed => unicode.name_key(listed.name))
}

// Oldest first, so the last is the store as it is now.
export query versions(user: User, db: State, id: Text) -> List<ShownVersion<Store>> {
  access.store_history(db, user, id).map(saved => histories.shown(db, saved, saved.details))
}

export mutation add(_user: User, edit db: State, edit tx: Tx, store: Store) -> Text {
  access.permit(tx.role, :record)
  id = tx.new_id()
  check_name(db, id, store.name)
  db.stores.insert(id, SavedStore { details: store })
  histories.add(edit db.store_history, tx, id, :recorded, store, "")
  id
}

export mutation correct(
  user: User,
  edit db: State,
  edit tx: Tx,
  id: Text,
  change: Edit<Store>,
  reason: Reason,
) -> Store {
  access.permit(tx.role, :record)
  saved = access.store(db, user, id)
  store = change.over(saved)
  if store == saved { return store }
  check_name(db, id, store.name)
  db.stores.put(id, SavedStore { details: store })
  histories.add(edit db.store_history, tx, id, :corrected, store, reason)
  store
}

fn check_name(db: State, id: Str, name: Str) {
  claim fails == look_alikes.is_taken(db.stores, row => copy row.details.name, id, name)

  namesake = look_alikes.namesake(db.stores, it => it.look, row => copy row.details.name, id, name)
  if namesake is some(other) {
    fail calls.invalid("There's already a store called {other.details.name}.", field: "name")
  }
}

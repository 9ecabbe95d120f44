// The tanks that batches are cooked in.
import calls { Edit }
import server/backend { Tx, User }
import ./access
import ./look_alikes { look_of }
import ./records { Code, Tank }
import ./state { State }

pub data ListedTank { key id: Text, name: Code }

export query list(user: User, db: State) -> List<ListedTank> {
  access.tanks(db, user).map((id, tank) => ListedTank { id, name: tank.name })
}

export mutation add(_user: User, edit db: State, edit tx: Tx, name: Code) -> Text {
  access.permit(tx.role, :record)
  id = tx.new_id()
  check_name(db, id, name)
  db.tanks.insert(id, Tank { name })
  id
}

export mutation rename(
  user: User,
  edit db: State,
  edit tx: Tx,
  id: Text,
  name: Edit<Code>,
) -> Code {
  access.permit(tx.role, :record)
  saved = access.tank(db, user, id)
  new_name = name.over(saved.name)
  if new_name != saved.name { check_name(db, id, new_name) }
  db.tanks.put(id, Tank { name: new_name })
  new_name
}

fn check_name(db: State, id: Str, name: Str) {
  claim fails == any other_id: Text {
    other_id != id
      and db.tanks.row(other_id) is some(other)
      and look_of(other.name) == look_of(name)
  }

  for (other_id, other) in db.tanks.all_with_key(it => it.look, look_of(name)).to_list() {
    if other_id != id {
      fail calls.invalid("There's already a tank called {other.name}.", field: "name")
    }
  }
}

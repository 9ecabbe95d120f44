// The tanks that batches are cooked in.
import calls { Edit }
import server/backend { Tx, User }
import ./access
import ./look_alikes
import ./records { Code, Tank }
import ./state { State }

pub data ListedTank { key id: Text, name: Code }

export query list(user: User, db: State) -> List<ListedTank> {
  access.tanks(db, user).map((id, tank) => ListedTank { id, name: tank.name })
}

export mutation add(_user: User, edit db: State, edit tx: Tx, name: Code) -> Text {
  access.permit(tx.role, :record)
  id = tx.new_id()
  check_name(db, id, name)
  db.tanks.insert(id, Tank { name })
  id
}

export mutation rename(
  user: User,
  edit db: State,
  edit tx: Tx,
  id: Text,
  name: Edit<Code>,
) -> Code {
  access.permit(tx.role, :record)
  saved = access.tank(db, user, id)
  new_name = name.over(saved.name)
  check_name(db, id, new_name)
  db.tanks.put(id, Tank { name: new_name })
  new_name
}

fn check_name(db: State, id: Str, name: Str) {
  claim fails == look_alikes.is_taken(db.tanks, tank => copy tank.name, id, name)

  namesake = look_alikes.namesake(db.tanks, it => it.look, tank => copy tank.name, id, name)
  if namesake is some(other) {
    fail calls.invalid("There's already a tank called {other.name}.", field: "name")
  }
}

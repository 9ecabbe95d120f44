// Every version of a batch's sheet, with names in place of ids.
import server/backend { User }
import ./access
import ./histories { ShownVersion }
import ./records { Sheet }
import ./state { State }

// A delivery or a batch that a screen links to.
pub data Link { key id: Text, code: Text }

pub data ShownSheet { sheet: Sheet, tank: Text, deliveries: List<Link>, leftovers: List<Link> }

// Oldest first, so the last is the batch as it is now.
export query versions(user: User, db: State, id: Text) -> List<ShownVersion<ShownSheet>> {
  access.batch_history(db, user, id)
    .map(saved => histories.shown(db, saved, with_names(user, db, saved.details)))
}

fn with_names(user: User, db: State, sheet: Sheet) -> ShownSheet {
  ShownSheet {
    sheet,
    tank: access.tank(db, user, sheet.tank_id).name,
    deliveries: sheet.delivery_ids.map(id => Link {
      id,
      code: access.delivery(db, user, id).details.code,
    }),
    leftovers: sheet.leftover_ids.map(id => Link { id, code: latest_code(user, db, id) }),
  }
}

// An old version may name a batch that has since been removed.
fn latest_code(user: User, db: State, batch_id: Str) -> Text {
  saved = access.batch_history(db, user, batch_id)
  saved[saved.size - 1].details.code
}

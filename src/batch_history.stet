// Every version of a batch's sheet, with names in place of ids.
import server/backend { User }
import ./access
import ./account
import ./records { Entry, EntryKind, Sheet }
import ./state { State }

// A delivery or a batch that a screen links to.
pub data Link { key id: Text, code: Text }

pub data Version {
  kind: EntryKind,
  sheet: Sheet,
  tank: Text,
  deliveries: List<Link>,
  leftovers: List<Link>,
  reason: Text,
  author: Text,
  at: Moment,
}

// Oldest first, so the last is the batch as it is now.
export query versions(user: User, db: State, id: Text) -> List<Version> {
  access.history(db, user, id).map(entry => version_for(user, db, entry))
}

fn version_for(user: User, db: State, entry: Entry) -> Version {
  sheet = entry.sheet
  Version {
    kind: entry.kind,
    sheet,
    tank: access.tank(db, user, sheet.tank_id).name,
    deliveries: sheet.delivery_ids.map(id => Link {
      id,
      code: access.delivery(db, user, id).details.code,
    }),
    leftovers: sheet.leftover_ids.map(id => Link { id, code: latest_code(user, db, id) }),
    reason: entry.reason,
    author: account.name_of(db, entry.author_id),
    at: entry.at,
  }
}

// An old version may name a batch that has since been removed.
fn latest_code(user: User, db: State, batch_id: Str) -> Text {
  entries = access.history(db, user, batch_id)
  entries[entries.size - 1].sheet.code
}

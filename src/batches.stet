// Recording batches.
import server/backend { Tx, User }
import ./access
import ./records { Batch, Entry, EntryKind }
import ./sheet_checks { check_sheet }
import ./state { State }

pub type Ids = records.Ids
pub type Sheet = records.Sheet

export mutation record(_user: User, edit db: State, edit tx: Tx, sheet: Sheet) -> Text {
  access.permit(tx.role, :record)
  id = tx.new_id()
  check_sheet(db, tx.now, id, sheet)
  db.batches.insert(id, Batch { id, sheet })
  add_to_history(edit db, tx, id, :recorded, sheet, "")
  id
}

fn add_to_history(edit db: State, tx: Tx, id: Text, kind: EntryKind, sheet: Sheet, reason: Str) {
  entry = Entry { kind, sheet, reason, author_id: tx.user_id, at: tx.now }
  db.history.insert((id, db.history.count_under(id)), entry)
}

// Recording batches, and putting mistakes right.
import calls { Edit, Seen }
import server/backend { Tx, User }
import ./access
import ./histories
import ./records { Batch }
import ./sheet_checks { check_sheet }
import ./state { State }

pub type Ids = records.Ids
pub type Reason = records.Reason
pub type Sheet = records.Sheet

export mutation record(_user: User, edit db: State, edit tx: Tx, sheet: Sheet) -> Text {
  access.permit(tx.role, :record)
  id = tx.new_id()
  check_sheet(db, tx.now, id, sheet)
  db.batches.insert(id, Batch { id, sheet })
  histories.add(edit db.batch_history, tx, id, :recorded, sheet, "")
  id
}

export query sheet_of(user: User, db: State, id: Text) -> Sheet { access.batch(db, user, id).sheet }

export mutation correct(
  user: User,
  edit db: State,
  edit tx: Tx,
  id: Text,
  change: Edit<Sheet>,
  reason: Reason,
) -> Sheet {
  access.permit(tx.role, :record)
  saved = access.batch(db, user, id)
  sheet = change.over(saved.sheet)
  if sheet == saved.sheet { return sheet }
  check_sheet(db, tx.now, id, sheet)
  if db.users_of_leftovers(id).first_where(it => it.sheet.started_at <= sheet.started_at)
      is some(taker) {
    fail calls.invalid(
      "This batch has to start before {taker.sheet.code}, which took its leftovers.",
      field: "started_at",
    )
  }

  db.batches.put(id, Batch { id, sheet })
  histories.add(edit db.batch_history, tx, id, :corrected, sheet, reason)
  sheet
}

// For a batch that was recorded by mistake. Its history stays.
export mutation remove(
  user: User,
  edit db: State,
  edit tx: Tx,
  id: Text,
  seen: Seen<Sheet>,
  reason: Reason,
) {
  access.permit(tx.role, :record)
  saved = access.batch(db, user, id)
  seen.check_unchanged(saved.sheet)
  if db.users_of_leftovers(id).first() is some(taker) {
    fail calls.invalid("{taker.sheet.code} took this batch's leftovers, so correct that one first.")
  }

  db.batches.remove(id)
  histories.add(edit db.batch_history, tx, id, :removed, saved.sheet, reason)
}

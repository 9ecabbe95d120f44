// Telling the stores of a recall. Each `id` is the delivery's.
import calls { Seen }
import server/backend { Tx, User }
import ../share/cans { CanRange }
import ./access
import ./account
import ./destinations { StoreRow }
import ./records { Call, Notice, Reason, Wording }
import ./state { State }
import ./strikes { ShownStrike }

pub type Note = records.Note

pub data ShownCall {
  key place: Int,
  store: Text,
  ranges: List<CanRange>,
  note: Text,
  author: Text,
  at: Moment,
  is_before_withdrawal: Bool,
  strike: ShownStrike?,
}

// Oldest first.
export query of_delivery(user: User, db: State, id: Text) -> List<ShownCall> {
  last_withdrawal = access.notice(db, id)?.last_withdrawal() else 0
  access.store_calls(db, user, id).map(((key, call)) => {
    ShownCall {
      place: key.1,
      store: access.store(db, user, call.store_id).name,
      ranges: call.ranges,
      note: call.note,
      author: account.name_of(db, call.author_id),
      at: call.at,
      is_before_withdrawal: call.notice_version <= last_withdrawal,
      strike: call.strike.map(strike => strikes.shown(db, strike)),
    }
  })
}

// `seen_withdrawal` stops a call that was made before a withdrawal from being saved as one after
// it.
export mutation record(
  user: User,
  edit db: State,
  edit tx: Tx,
  id: Text,
  store_id: Text,
  seen: Seen<List<CanRange>>,
  seen_withdrawal: Seen<Int>,
  note: Note,
) {
  // The call has the ranges that the caller was shown.
  spec key = (id, (old db).calls.count_under(id))
  claim if succeeds {
    db.calls.row(key) is some(saved)
      and saved.store_id == store_id
      and saved.ranges == seen.value
      and db.calls.differs_only_at(old db.calls, key)
  }

  access.permit(tx.role, :record)
  notice = notice_in_force(db, id)
  row = row_of(user, db, id, store_id)
  seen.check_unchanged(
    row.ranges,
    message: "This store's cans have changed since you saw them. Tell it of these, and save again.",
  )
  seen_withdrawal.check_unchanged(
    notice.last_withdrawal(),
    message: "The notice has been withdrawn and published again. Tell the store again, and then save.",
  )
  db.calls.insert((id, db.calls.count_under(id)), Call {
    store_id,
    ranges: row.ranges,
    note,
    notice_version: notice.version(),
    author_id: tx.user_id,
    at: tx.now,
  })
}

export mutation strike_out(
  user: User,
  edit db: State,
  edit tx: Tx,
  id: Text,
  place: Int,
  reason: Reason,
) {
  access.permit(tx.role, :record)
  call = access.store_call(db, user, id, place)
  db.calls.put((id, place), Call { ..call, strike: strikes.make(db, tx, call.strike, reason) })
}

// All that's on a store's printed sheet. `off_notice` are those of its `ranges` that the notice
// doesn't cover yet.
pub data Handout {
  store: Text,
  wording: Wording,
  products: List<Text>,
  ranges: List<CanRange>,
  off_notice: List<CanRange>,
}

export query handout(user: User, db: State, id: Text, store_id: Text) -> Handout {
  edition = notice_in_force(db, id).current
  row = row_of(user, db, id, store_id)
  Handout {
    store: row.name,
    wording: edition.wording,
    products: edition.products,
    ranges: row.ranges,
    off_notice: row.off_notice,
  }
}

// These two refuse with `not_found`, since that takes down a sheet that's already open.
fn notice_in_force(db: State, id: Str) -> Notice {
  if access.notice(db, id) is some(notice) and notice.is_in_force() { return notice }
  fail calls.not_found("This delivery has no notice in force.")
}

fn row_of(user: User, db: State, id: Text, store_id: Str) -> StoreRow {
  destinations.of_delivery(user, db, id).stores.first_where(row => row.id == store_id)
    else fail calls.not_found("That store has none of this delivery's cans.")
}

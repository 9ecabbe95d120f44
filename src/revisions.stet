// The entries in a store's or a shipment's history.
import server/backend { Tx }
import ./account
import ./records { EntryKind, Revision }
import ./state { State }

pub data Version<T: Owned> { kind: EntryKind, details: T, reason: Text, author: Text, at: Moment }

pub fn entry<T: Owned>(tx: Tx, kind: EntryKind, take details: T, reason: Str) -> Revision<T> {
  Revision { kind, details, reason, author_id: tx.user_id, at: tx.now }
}

// `details` are the entry's, in the form that the page needs.
pub fn shown<T: Owned, S: Owned>(db: State, saved: Revision<T>, take details: S) -> Version<S> {
  author = account.name_of(db, saved.author_id)
  Version { kind: saved.kind, details, reason: saved.reason, author, at: saved.at }
}

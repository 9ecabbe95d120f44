// Adding a version to the history of a batch, a store or a shipment, and showing one.
import server/backend { Tx }
import ./account
import ./records { History, Version, VersionKind, Versioned }
import ./state { State }

pub data ShownVersion<T: Owned> {
  kind: VersionKind,
  details: T,
  reason: Text,
  author: Text,
  at: Moment,
}

pub fn add<T: Versioned>(
  edit history: History<T>,
  tx: Tx,
  id: Text,
  kind: VersionKind,
  take details: T,
  reason: Str,
) {
  version = Version { kind, details, reason, author_id: tx.user_id, at: tx.now }
  history.insert((id, history.count_under(id)), version)
}

// `details` are the version's, in the form that the page needs.
pub fn shown<T: Owned, S: Owned>(db: State, saved: Version<T>, take details: S) -> ShownVersion<S> {
  author = account.name_of(db, saved.author_id)
  ShownVersion { kind: saved.kind, details, reason: saved.reason, author, at: saved.at }
}

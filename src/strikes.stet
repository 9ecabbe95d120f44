// Striking out a call or a return that was a mistake.
import calls
import server/backend { Tx }
import ./account
import ./records { Strike }
import ./state { State }

pub data ShownStrike { reason: Text, author: Text, at: Moment }

// `earlier` is the strike that the record already has, if any.
pub fn make(db: State, tx: Tx, earlier: Strike?, reason: Str) -> Strike {
  if earlier is some(strike) {
    fail calls.invalid("{account.name_of(db, strike.author_id)} has already struck that out.")
  }

  Strike { reason, author_id: tx.user_id, at: tx.now }
}

pub fn shown(db: State, strike: Strike) -> ShownStrike {
  ShownStrike {
    reason: strike.reason,
    author: account.name_of(db, strike.author_id),
    at: strike.at,
  }
}

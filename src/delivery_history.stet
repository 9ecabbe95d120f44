// The corrections to a delivery's details, as staff are shown them.
import server/backend { User }
import ./access
import ./account
import ./records { DeliveryCorrection, Delivery }
import ./state { State }

pub data ShownCorrection {
  before: Delivery,
  after: Delivery,
  reason: Text,
  author: Text,
  at: Moment,
}

// Oldest first.
export query corrections(user: User, db: State, id: Text) -> List<ShownCorrection> {
  access.delivery_history(db, user, id).map(correction => shown(user, db, correction))
}

pub fn shown(user: User, db: State, correction: DeliveryCorrection) -> ShownCorrection {
  ShownCorrection {
    before: access.inside(user, correction.before).details,
    after: access.inside(user, correction.after).details,
    reason: access.inside(user, correction.reason),
    author: account.name_of(db, correction.author_id),
    at: correction.at,
  }
}

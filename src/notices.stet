// Publishing, updating and withdrawing the notice for a delivery. Each `id` is the delivery's.
import calls { Edit, Seen }
import server/backend { Tx, User }
import ../share/cans { CanRange }
import ./access
import ./records { Batch, Edition, Notice, Reason }
import ./state { State }
import ./tracing

pub type Wording = records.Wording

// What a manager decides on: what the trace catches now, and how many flags and versions of the
// notice there have been. If any changes while they're looking, their decision is refused.
pub data Proposal { ranges: List<CanRange>, products: List<Text>, flags: Int, versions: Int }

const suggested_wording = Wording {
  headline: "Recall of canned vegetables",
  hazard: "An ingredient in these cans may not be safe to eat.",
  advice: "Don't eat what's in the can. Take it back to the store for a full refund.",
}

export query proposal(user: User, db: State, id: Text) -> Proposal { propose(user, db, id) }

export query wording(_user: User, db: State, id: Text) -> Wording { latest_wording(db, id) }

// The ranges come from the server's own trace, and never from the page.
export mutation publish(
  user: User,
  edit db: State,
  edit tx: Tx,
  id: Text,
  seen: Seen<Proposal>,
  change: Edit<Wording>,
) -> Wording {
  // The notice has the cans and the products that the manager was shown.
  claim if succeeds {
    db.notices.row(id) is some(saved)
      and saved.current.ranges == seen.value.ranges
      and saved.current.products == seen.value.products
      and saved.current.wording == result
      and db.notices.differs_only_at(old db.notices, id)
  }

  // It answers no finding that the manager's page hadn't had.
  claim if succeeds { seen.value.flags == access.flags(old db, user, id).size }

  access.permit(tx.role, :decide)
  current = propose(user, db, id)
  seen.check_unchanged(
    current,
    message: "The trace or the notice has changed since you saw it, or there's news of a flag. Look it over, and publish again.",
  )
  if current.ranges.is_empty() {
    fail calls.invalid("No cans trace back to this delivery, so there's nothing to recall.")
  }

  new_wording = change.over(latest_wording(db, id))
  add_edition(edit db, id, Edition {
    wording: new_wording,
    products: current.products,
    ranges: current.ranges,
    withdrawal: none,
    author_id: tx.user_id,
    at: tx.now,
  })

  new_wording
}

export mutation withdraw(
  user: User,
  edit db: State,
  edit tx: Tx,
  id: Text,
  seen: Seen<Proposal>,
  reason: Reason,
) {
  claim if succeeds {
    db.notices.row(id) is some(saved)
      and saved.current.ranges.is_empty()
      and saved.current.withdrawal == reason
      and db.notices.differs_only_at(old db.notices, id)
  }

  // It answers no finding that the manager's page hadn't had.
  claim if succeeds { seen.value.flags == access.flags(old db, user, id).size }

  access.permit(tx.role, :decide)
  notice = access.notice(db, id) else fail calls.not_found("This delivery has no notice.")
  if not notice.is_in_force() {
    fail calls.invalid("That notice has already been withdrawn.")
  }

  seen.check_unchanged(propose(user, db, id))
  add_edition(edit db, id, Edition {
    ..notice.current,
    ranges: [],
    withdrawal: reason,
    author_id: tx.user_id,
    at: tx.now,
  })
}

pub fn propose(user: User, db: State, id: Text) -> Proposal {
  claim result.ranges == db.affected_cans(id)
  claim result.products == products_in(db.batches_in_order(), result.ranges)

  batches = access.batches(db, user)
  ranges = tracing.affected_cans(batches, id)
  Proposal {
    ranges,
    products: products_in(batches, ranges),
    flags: access.flags(db, user, id).size,
    versions: access.notice(db, id)?.version() else 0,
  }
}

fn products_in(batches: [Batch], ranges: [CanRange]) -> List<Text> {
  // A shopper who doesn't see their product named may never check its number.
  claim every name: Text {
    result.has(name) == any batch in batches {
      batch.sheet.product == name
        and batch.sheet.cans is some(range)
        and cans.covers(ranges, range.first)
    }
  }

  var products = List<Text>()
  for batch in batches {
    range = batch.sheet.cans else continue
    product: Text = batch.sheet.product
    if not products.has(product) and cans.covers(ranges, range.first) { products.push(product) }
  }

  products.sorted()
}

fn latest_wording(db: State, id: Str) -> Wording {
  access.notice(db, id)?.current.wording else suggested_wording
}

fn add_edition(edit db: State, id: Str, edition: Edition) {
  earlier = access.notice(db, id)?.editions() else []
  db.notices.put(id, Notice { current: edition, earlier })
}

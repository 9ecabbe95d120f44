// Where a delivery's recall stands, and how it got there. Each `id` is the delivery's.
import calls { Seen }
import server/backend { Tx, User }
import server/private_rows { Private }
import ../share/cans { CanRange }
import ./access
import ./account
import ./notices
import ./records { Edition, Flag, Reason }
import ./state { State }

// A notice is `out_of_date` if the records now give it different cans or products.
pub type Stage = not_suspected | flagged | published | out_of_date | withdrawn

pub type EventKind = flagged | dismissed | published(version: Int) | withdrawn

pub data Event {
  kind: EventKind,
  text: Text,
  ranges: List<CanRange> = [],
  author: Text,
  at: Moment,
}

// `covered` and `products` are the notice's, and `events` is oldest first.
pub data Recall { stage: Stage, covered: List<CanRange>, products: List<Text>, events: List<Event> }

export query of_delivery(user: User, db: State, id: Text) -> Recall {
  notice = access.notice(db, id)
  Recall {
    stage: stage_of(user, db, id),
    covered: notice?.current.ranges else [],
    products: notice?.current.products else [],
    events: events_of(user, db, id),
  }
}

// A delivery that's already flagged can be flagged again, as when a second test result comes in.
export mutation raise_flag(user: User, edit db: State, edit tx: Tx, id: Text, reason: Reason) {
  access.permit(tx.role, :record)
  _ = access.delivery(db, user, id)
  if stage_of(user, db, id) is :published | :out_of_date {
    fail calls.invalid("A notice for this delivery has already been published.")
  }

  add_flag(edit db, tx, id, reason, is_raised: true)
}

// `seen_events` is how many the manager was shown, so that they can't dismiss a flag unread.
export mutation dismiss_flag(
  user: User,
  edit db: State,
  edit tx: Tx,
  id: Text,
  seen_events: Seen<Int>,
  reason: Reason,
) {
  access.permit(tx.role, :decide)
  if stage_of(user, db, id) is not :flagged {
    fail calls.invalid("This delivery is no longer flagged.")
  }

  seen_events.check_unchanged(events_of(user, db, id).size)
  add_flag(edit db, tx, id, reason, is_raised: false)
}

fn add_flag(edit db: State, tx: Tx, id: Text, reason: Text, is_raised: Bool) {
  flag = Flag {
    is_raised,
    reason: Private(state.cannery, reason),
    notice_versions: access.notice(db, id)?.version() else 0,
    author_id: tx.user_id,
    at: tx.now,
  }

  db.flags.insert((id, db.flags.count_under(id)), flag)
}

pub fn stage_of(user: User, db: State, id: Text) -> Stage {
  // Managers leave a published notice alone, so it mustn't miss a can or a product.
  claim if result is :published {
    db.notices.row(id) is some(published)
      and published.current.ranges == db.affected_cans(id)
      and every batch in db.batches_in_order() {
        if cans.covers(published.current.ranges, batch.sheet.cans.first) {
          published.current.products.has(batch.sheet.product)
        }
      }
  }

  saved = access.notice(db, id)
  if access.flags(db, user, id).last() is some(flag)
      and flag.is_raised
      and flag.notice_versions == (saved?.version() else 0) {
    return :flagged
  }

  notice = saved else return :not_suspected
  if not notice.is_in_force() { return :withdrawn }
  traced = notices.propose(user, db, id)
  is_current = notice.current.ranges == traced.ranges and notice.current.products == traced.products
  if is_current { :published } else { :out_of_date }
}

fn events_of(user: User, db: State, id: Text) -> List<Event> {
  var events = access.flags(db, user, id).map(flag => Event {
    kind: if flag.is_raised { :flagged } else { :dismissed },
    text: access.inside(user, flag.reason),
    author: account.name_of(db, flag.author_id),
    at: flag.at,
  })

  for i, edition in (access.notice(db, id)?.editions() else []) {
    events.push(edition_event(db, i + 1, edition))
  }

  events.sorted_by(event => event.at)
}

fn edition_event(db: State, version: Int, edition: Edition) -> Event {
  wording = edition.wording
  Event {
    kind: if edition.withdrawal is none { :published(version) } else { :withdrawn },
    text: if edition.withdrawal is some(reason) {
      "{reason}"
    } else {
      "{wording.headline}: {wording.hazard} {wording.advice}"
    },
    ranges: edition.ranges,
    author: account.name_of(db, edition.author_id),
    at: edition.at,
  }
}

// Where a delivery's recall stands, and how it got there. Each `id` is the delivery's.
import calls { Seen }
import server/backend { Tx, User }
import server/private_rows { Private }
import ../share/cans { CanRange }
import ./access
import ./account
import ./notices
import ./records { Edition, Flag, Reason }
import ./state { State }

// A notice is `out_of_date` if the records now give it different cans or products. A delivery is
// only `flagged` while it has no notice in force, though findings can wait at any time.
pub type Stage = not_suspected | flagged | published | out_of_date | withdrawn

pub type EventKind = flagged | dismissed | published(version: Int) | withdrawn

pub data Event {
  kind: EventKind,
  text: Text,
  ranges: List<CanRange> = [],
  author: Text,
  at: Moment,
}

// `covered` and `products` are the notice's. `events` is oldest first, and so is `findings`, which
// are those that wait for a manager. `flags` is how many have ever been raised or dismissed.
pub data Recall {
  stage: Stage,
  covered: List<CanRange>,
  products: List<Text>,
  events: List<Event>,
  findings: List<Event>,
  flags: Int,
}

export query of_delivery(user: User, db: State, id: Text) -> Recall {
  spec waiting = waiting_flags(user, db, id)

  // A decision brings back one of these counts, so they have to come with every waiting finding.
  claim succeeds and result.flags == access.flags(db, user, id).size
  claim succeeds and result.events.size == result.flags + notice_versions(db, id)
  claim succeeds and result.findings.size == waiting.size and every i in 0..waiting.size {
    result.findings[i].text == access.inside(user, waiting[i].reason)
  }

  notice = access.notice(db, id)
  Recall {
    stage: stage_of(user, db, id),
    covered: notice?.current.ranges else [],
    products: notice?.current.products else [],
    events: events_of(user, db, id),
    findings: waiting_flags(user, db, id).map(flag => flag_event(user, db, flag)),
    flags: access.flags(db, user, id).size,
  }
}

// A delivery that's already flagged or recalled can be flagged again, as when a second test result
// comes in.
export mutation raise_flag(user: User, edit db: State, edit tx: Tx, id: Text, reason: Reason) {
  // Nothing that shoppers are told depends on the flags, as privacy.stet shows.
  claim identical(db, State { ..old db, flags: db.flags })

  access.permit(tx.role, :record)
  _ = access.delivery(db, user, id)
  add_flag(edit db, tx, id, reason, is_raised: true)
}

// `seen_events` is how many the manager was shown, so that they can't dismiss a flag unread.
export mutation dismiss_flag(
  user: User,
  edit db: State,
  edit tx: Tx,
  id: Text,
  seen_events: Seen<Int>,
  reason: Reason,
) {
  claim identical(db, State { ..old db, flags: db.flags })
  claim if succeeds {
    seen_events.value == access.flags(old db, user, id).size + notice_versions(old db, id)
  }

  access.permit(tx.role, :decide)
  if waiting_flags(user, db, id).is_empty() {
    fail calls.invalid("This delivery is no longer flagged.")
  }

  seen_events.check_unchanged(events_of(user, db, id).size)
  add_flag(edit db, tx, id, reason, is_raised: false)
}

fn add_flag(edit db: State, tx: Tx, id: Text, reason: Text, is_raised: Bool) {
  flag = Flag {
    is_raised,
    reason: Private(state.cannery, reason),
    notice_versions: notice_versions(db, id),
    author_id: tx.user_id,
    at: tx.now,
  }

  db.flags.insert((id, db.flags.count_under(id)), flag)
}

fn notice_versions(db: State, id: Text) -> Int { access.notice(db, id)?.version() else 0 }

// Oldest first. This doesn't go by their times, since a decision may share one with a finding.
pub fn waiting_flags(user: User, db: State, id: Text) -> List<Flag> {
  spec saved = access.flags(db, user, id)

  // A finding waits just until there's a dismissal, or a new version of the notice.
  claim result.size <= saved.size and result == saved[saved.size - result.size..]
  claim every i in 0..saved.size {
    (i >= saved.size - result.size) == every flag in saved[i..] {
      flag.is_raised and flag.notice_versions == (db.notices.row(id)?.version() else 0)
    }
  }

  (flags, versions) = (access.flags(db, user, id), notice_versions(db, id))
  last_answered =
    flags.find_last_where(flag => not flag.is_raised or flag.notice_versions != versions) else -1
  flags[last_answered + 1..]
}

pub fn stage_of(user: User, db: State, id: Text) -> Stage {
  // Managers leave a published notice alone, so it mustn't miss a can or a product.
  claim if result is :published {
    db.notices.row(id) is some(published)
      and published.current.ranges == db.affected_cans(id)
      and every batch in db.batches_in_order() {
        if batch.sheet.cans is some(range) and cans.covers(published.current.ranges, range.first) {
          published.current.products.has(batch.sheet.product)
        }
      }
  }

  // No finding hides a notice that's in force.
  claim (result is :published | :out_of_date) == (db.notices.row(id)?.is_in_force() == true)

  is_flagged = not waiting_flags(user, db, id).is_empty()
  notice = access.notice(db, id) else return if is_flagged { :flagged } else { :not_suspected }
  if not notice.is_in_force() {
    return if is_flagged { :flagged } else { :withdrawn }
  }

  traced = notices.propose(user, db, id)
  is_current = notice.current.ranges == traced.ranges and notice.current.products == traced.products
  if is_current { :published } else { :out_of_date }
}

fn events_of(user: User, db: State, id: Text) -> List<Event> {
  var events = access.flags(db, user, id).map(flag => flag_event(user, db, flag))
  for i, edition in (access.notice(db, id)?.editions() else []) {
    events.push(edition_event(db, i + 1, edition))
  }

  events.sorted_by(event => event.at)
}

fn flag_event(user: User, db: State, flag: Flag) -> Event {
  Event {
    kind: if flag.is_raised { :flagged } else { :dismissed },
    text: access.inside(user, flag.reason),
    author: account.name_of(db, flag.author_id),
    at: flag.at,
  }
}

fn edition_event(db: State, version: Int, edition: Edition) -> Event {
  wording = edition.wording
  Event {
    kind: if edition.withdrawal is none { :published(version) } else { :withdrawn },
    text: if edition.withdrawal is some(reason) {
      "{reason}"
    } else {
      "{wording.headline}: {wording.hazard} {wording.advice}"
    },
    ranges: edition.ranges,
    author: account.name_of(db, edition.author_id),
    at: edition.at,
  }
}

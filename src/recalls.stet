// Where a delivery's recall stands, and how it got there. Each `id` is the delivery's.
import server/backend { User }
import ../share/cans { CanRange }
import ./access
import ./account
import ./records { Edition }
import ./state { State }

// A notice is `out_of_date` if the records now catch different cans from those that it covers.
pub type Stage = not_suspected | published | out_of_date | withdrawn

pub type EventKind = published(version: Int) | withdrawn

pub data Event {
  kind: EventKind,
  text: Text,
  ranges: List<CanRange> = [],
  author: Text,
  at: Moment,
}

// `covered` is what the notice covers, and `events` is oldest first.
pub data Recall { stage: Stage, covered: List<CanRange>, events: List<Event> }

export query of_delivery(_user: User, db: State, id: Text) -> Recall {
  notice = access.notice(db, id)
  var events = List<Event>()
  for i, edition in (notice?.editions() else []) { events.push(edition_event(db, i + 1, edition)) }

  Recall { stage: stage_of(db, id), covered: notice?.current.ranges else [], events }
}

fn stage_of(db: State, id: Text) -> Stage {
  notice = access.notice(db, id) else return :not_suspected
  if not notice.is_in_force() { return :withdrawn }
  if notice.current.ranges == db.affected_cans(id) { :published } else { :out_of_date }
}

fn edition_event(db: State, version: Int, edition: Edition) -> Event {
  wording = edition.wording
  Event {
    kind: if edition.withdrawal is none { :published(version) } else { :withdrawn },
    text: if edition.withdrawal is some(reason) {
      "{reason}"
    } else {
      "{wording.headline}: {wording.hazard} {wording.advice}"
    },
    ranges: edition.ranges,
    author: account.name_of(db, edition.author_id),
    at: edition.at,
  }
}

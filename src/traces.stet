// A delivery's trace, as the desk shows it. It's worked out from the records each time.
import server/backend { User }
import ../share/cans { CanRange }
import ./access
import ./explaining
import ./state { State }
import ./tracing

pub type Cause = explaining.Cause
pub type Step = explaining.Step

pub data TracedTank { key id: Text, name: Text, is_suspect: Bool }

// `tanks` has only those that the suspicion reached.
pub data Trace { steps: List<Step>, tanks: List<TracedTank>, ranges: List<CanRange> }

export query of_delivery(user: User, db: State, id: Text) -> Trace {
  batches = access.batches(db, user)
  steps = explaining.steps(batches, id)
  var tanks = List<TracedTank>()
  for tank_id, tank in access.tanks(db, user) {
    if not steps.any(step => step.sheet.tank_id == tank_id) { continue }
    is_suspect = explaining.leaves_tank_suspect(steps, tank_id)
    tanks.push(TracedTank { id: tank_id, name: tank.name, is_suspect })
  }

  Trace { steps, tanks, ranges: tracing.affected_cans(batches, id) }
}

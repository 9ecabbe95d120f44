// A delivery's trace, as the desk shows it. It's worked out from the records each time.
import server/backend { User }
import ../share/cans { CanRange }
import ./access
import ./explaining
import ./state { State }
import ./tracing

pub type Cause = explaining.Cause
pub type Step = explaining.Step

pub data TracedTank { key id: Text, name: Text, is_suspect: Bool }

// `tanks` has only those that the suspicion reached.
pub data Trace { steps: List<Step>, tanks: List<TracedTank>, ranges: List<CanRange> }

export query of_delivery(user: User, db: State, id: Text) -> Trace {
  spec saved = db.batches_in_order()

  // Staff read the very ranges that a notice would be published with.
  claim succeeds and result.ranges == db.affected_cans(id)
  claim succeeds
    and explaining.explains(result.steps, saved, id, tracing.catches(saved, id), saved.size)
  claim succeeds and lists_tanks_of(result.tanks, db, result.steps)
  claim succeeds and every tank in result.tanks {
    tank.is_suspect == tracing.is_still_in_tank(saved, id, tank.id)
  }

  batches = access.batches(db, user)
  steps = explaining.steps(batches, id)
  Trace { steps, tanks: tanks_in(user, db, steps), ranges: tracing.affected_cans(batches, id) }
}

fn tanks_in(user: User, db: State, steps: [Step]) -> List<TracedTank> {
  claim lists_tanks_of(result, db, steps)
  claim every listed in result {
    listed.is_suspect == explaining.leaves_tank_suspect(steps, listed.id)
  }

  saved = access.tanks(db, user)
  var tanks = List<TracedTank>()
  for tank_id, tank in saved {
    invariant every step in steps {
      db.tanks.row(step.sheet.tank_id) is none
        or _rest.has(step.sheet.tank_id)
        or any listed in tanks { listed.id == step.sheet.tank_id }
    }

    if not steps.any(step => step.sheet.tank_id == tank_id) { continue }
    is_suspect = explaining.leaves_tank_suspect(steps, tank_id)
    tanks.push(TracedTank { id: tank_id, name: tank.name, is_suspect })
  }

  tanks
}

// The list has just the saved tanks that these steps were in, under their own names.
spec fn lists_tanks_of(tanks: [TracedTank], db: State, steps: [Step]) -> Bool {
  every tank in tanks {
    db.tanks.row(tank.id)?.name == tank.name and any step in steps { step.sheet.tank_id == tank.id }
  }
    and every step in steps {
      db.tanks.row(step.sheet.tank_id) is none
        or any tank in tanks { tank.id == step.sheet.tank_id }
    }
}

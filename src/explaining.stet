// Says why each batch in a trace is caught, and where a cleaning stopped the suspicion.
import ./records { Batch, Sheet }
import ./tracing

// Each number is the position of the earlier step that the suspicion came from.
pub type Cause = delivery | leftovers(Int) | tank(Int)

// A batch that's caught, or that would have been if its tank hadn't been cleaned. `cleaned_after`
// is the position of the caught batch that was cleaned out of the tank just before it.
pub data Step { key id: Text, sheet: Sheet, causes: List<Cause>, cleaned_after: Int? }

// Takes every batch, in the order that they started.
pub fn steps(batches: [Batch], delivery_id: Text) -> List<Step> {
  caught = tracing.catches(batches, delivery_id)

  // These have the positions of caught steps, by batch and by the tank that each was last in.
  var positions = Map<Text, Int>(), last_in_tank = Map<Text, Int>()
  var found = List<Step>()
  for i, Batch { id, sheet } in batches {
    previous = last_in_tank.swap_remove(sheet.tank_id)
    if not caught[i] and previous is none { continue }

    var step = Step { id, sheet, causes: [], cleaned_after: none }
    if sheet.delivery_ids.has(delivery_id) { step.causes.push(:delivery) }
    for source_id in sheet.leftover_ids {
      if positions.get(source_id) is some(source) { step.causes.push(:leftovers(source)) }
    }

    if previous is some(source) {
      if sheet.was_cleaned { step.cleaned_after = source } else { step.causes.push(:tank(source)) }
    }

    if caught[i] {
      positions[id] = found.size
      last_in_tank[sheet.tank_id] = found.size
    }

    found.push(step)
  }

  found
}

// Whatever follows a caught batch in its tank is a step too, so the tank's last step decides.
pub fn leaves_tank_suspect(trace: [Step], tank_id: Str) -> Bool {
  trace.last_where(step => step.sheet.tank_id == tank_id) is some(last)
    and not last.causes.is_empty()
}

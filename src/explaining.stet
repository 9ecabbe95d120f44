// Says why each batch in a trace is caught, and where a cleaning stopped the suspicion.
import ./records { Batch, Sheet }
import ./tracing

// Each number is the position of the earlier step that the suspicion came from.
pub type Cause = delivery | leftovers(Int) | tank(Int)

// A batch that's caught, or that would have been if its tank hadn't been cleaned. `cleaned_after`
// is the position of the caught batch that was cleaned out of the tank just before it.
pub data Step { key id: Text, sheet: Sheet, causes: List<Cause>, cleaned_after: Int? }

// Takes every batch, in the order that they started.
pub fn steps(batches: [Batch], delivery_id: Text) -> List<Step> {
  claim explains(result, batches, delivery_id, tracing.catches(batches, delivery_id), batches.size)
  claim every id: Text {
    leaves_tank_suspect(result, id) == tracing.is_still_in_tank(batches, delivery_id, id)
  }

  caught = tracing.catches(batches, delivery_id)

  // These have the positions of caught steps, by batch and by the tank that each was last in.
  var positions = Map<Text, Int>(), last_in_tank = Map<Text, Int>()
  var found = List<Step>()
  for i, batch in batches {
    invariant explains(found, batches, delivery_id, caught, i)
    invariant every id: Text { positions.get(id) == step_of_batch(batches, caught, id, i) }
    invariant every id: Text {
      last_in_tank.get(id) == step_left_in_tank(batches, caught, id, i)
    }

    invariant every id: Text { leaves_tank_suspect(found, id) == last_in_tank.has(id) }

    previous = last_in_tank.swap_remove(batch.sheet.tank_id)
    if not caught[i] and previous is none { continue }

    step = step_for(batch, delivery_id, positions, previous)
    proof caught_if_it_has_a_cause(batches, delivery_id, caught, i)
    prove step.causes.is_empty() == not caught[i]
    prove is_true_of(step, batches, delivery_id, caught, i)
    if caught[i] {
      positions[batch.id] = found.size
      last_in_tank[batch.sheet.tank_id] = found.size
    }

    found.push(step)
  }

  found
}

fn step_for(batch: Batch, delivery_id: Text, positions: Map<Text, Int>, previous: Int?) -> Step {
  claim result.id == batch.id and result.sheet == batch.sheet
  claim result.cleaned_after == if batch.sheet.was_cleaned { previous } else { none }
  claim every cause: Cause {
    result.causes.has(cause) == match cause {
      :delivery => batch.sheet.delivery_ids.has(delivery_id)
      :leftovers(from) => any id in batch.sheet.leftover_ids { positions.get(id) == from }
      :tank(from) => previous == from and not batch.sheet.was_cleaned
    }
  }

  claim result.causes.is_empty()
    == not (batch.sheet.delivery_ids.has(delivery_id)
      or any id in batch.sheet.leftover_ids { positions.has(id) }
      or (previous is not none and not batch.sheet.was_cleaned))

  sheet = batch.sheet
  var step = Step { id: batch.id, sheet, causes: [], cleaned_after: none }
  if sheet.delivery_ids.has(delivery_id) { step.causes.push(:delivery) }
  for source_id in sheet.leftover_ids {
    if positions.get(source_id) is some(source) { step.causes.push(:leftovers(source)) }
  }

  if previous is some(source) {
    if sheet.was_cleaned { step.cleaned_after = source } else { step.causes.push(:tank(source)) }
  }

  step
}

// Whatever follows a caught batch in its tank is a step too, so the tank's last step decides.
pub fn leaves_tank_suspect(trace: [Step], tank_id: Str) -> Bool {
  trace.last_where(step => step.sheet.tank_id == tank_id) is some(last)
    and not last.causes.is_empty()
}

// ## What a true explanation is
// `caught` says which batches are caught. Where there's an `end`, only those before it count.

// The trace has a true step for each batch that needs one, in order, and no other.
pub spec fn explains(
  trace: [Step],
  batches: [Batch],
  delivery_id: Text,
  caught: [Bool],
  end: Int,
) -> Bool {
  require 0 <= end <= batches.size and caught.size == batches.size

  trace.size == steps_before(batches, caught, end) and every i in 0..end {
    if needs_step(batches, caught, i) {
      trace.get(steps_before(batches, caught, i)) is some(step)
        and is_true_of(step, batches, delivery_id, caught, i)
    }
  }
}

// The step gives every cause that batch `i` has, and no other. The screens take a step with no
// cause for one that's spared.
spec fn is_true_of(
  step: Step,
  batches: [Batch],
  delivery_id: Text,
  caught: [Bool],
  i: Int,
) -> Bool {
  opaque

  require 0 <= i < batches.size and caught.size == batches.size

  sheet = batches[i].sheet
  previous = step_left_in_tank(batches, caught, sheet.tank_id, i)
  step.id == batches[i].id
    and step.sheet == sheet
    and step.causes.is_empty() == not caught[i]
    and step.cleaned_after == (if sheet.was_cleaned { previous } else { none })
    and every cause: Cause {
      step.causes.has(cause) == match cause {
        :delivery => sheet.delivery_ids.has(delivery_id)
        :leftovers(source) => any id in sheet.leftover_ids {
          step_of_batch(batches, caught, id, i) == source
        }
        :tank(source) => previous == source and not sheet.was_cleaned
      }
    }
}

// Batch `i` is caught, or comes straight after a caught batch in its tank.
spec fn needs_step(batches: [Batch], caught: [Bool], i: Int) -> Bool {
  require 0 <= i < batches.size and caught.size == batches.size

  caught[i] or (tracing.last_in_tank(batches, batches[i].sheet.tank_id, i) is some(j) and caught[j])
}

spec fn steps_before(batches: [Batch], caught: [Bool], end: Int) -> Int {
  require 0 <= end <= batches.size and caught.size == batches.size
  claim 0 <= result <= end

  if end == 0 { return 0 }
  steps_before(batches, caught, end - 1) + if needs_step(batches, caught, end - 1) { 1 } else { 0 }
}

// The position of this batch's step, if it's caught.
spec fn step_of_batch(batches: [Batch], caught: [Bool], id: Text, end: Int) -> Int? {
  require 0 <= end <= batches.size and caught.size == batches.size
  claim (result is not none) == any j in 0..end { caught[j] and batches[j].id == id }

  if end == 0 { return none }
  if batches[end - 1].id == id and caught[end - 1] { return steps_before(batches, caught, end - 1) }
  step_of_batch(batches, caught, id, end - 1)
}

// The position of the step for the tank's last batch, if that's caught.
spec fn step_left_in_tank(batches: [Batch], caught: [Bool], tank_id: Text, end: Int) -> Int? {
  require 0 <= end <= batches.size and caught.size == batches.size

  j = try tracing.last_in_tank(batches, tank_id, end)
  if caught[j] { steps_before(batches, caught, j) } else { none }
}

// The brief's rule looks back to the tank's last cleaning, and a cause only to its last batch. They
// agree, since a batch that's caught passes the suspicion on.
proof fn caught_if_it_has_a_cause(batches: [Batch], delivery_id: Text, caught: [Bool], i: Int) {
  require 0 <= i < batches.size and caught.size == batches.size
  require every k in 0..batches.size {
    caught[k] == tracing.is_exposed(batches, delivery_id, caught, k)
  }

  claim caught[i]
    == (batches[i].sheet.delivery_ids.has(delivery_id)
      or any id in batches[i].sheet.leftover_ids {
        step_of_batch(batches, caught, id, i) is not none
      }
      or (step_left_in_tank(batches, caught, batches[i].sheet.tank_id, i) is not none
        and not batches[i].sheet.was_cleaned))
}

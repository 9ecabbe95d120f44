import ./tracing { batches_from, Plan }

test "each caught batch has a cause, no other has one, and each cause is true" (plans: List<Plan>) {
  batches = batches_from(plans)
  (trace, caught) = (steps(batches, "bad"), tracing.catches(batches, "bad"))
  for i, Batch { id, sheet } in batches {
    causes = trace.first_where(step => step.id == id)?.causes else []
    previous = batches[..i].last_where(other => other.sheet.tank_id == sheet.tank_id)
    expect caught[i] != causes.is_empty()
    expect causes.all(cause => match cause {
      :delivery => sheet.delivery_ids.has("bad")
      :leftovers(source) =>
        sheet.leftover_ids.has(trace[source].id) and not trace[source].causes.is_empty()
      :tank(source) => not sheet.was_cleaned
        and previous?.id == trace[source].id
        and not trace[source].causes.is_empty()
    })
  }
}

test "a tank is suspect just if it would catch the next batch" (plans: List<Plan>) {
  next = Plan { tank: 0, was_cleaned: false, delivery: 1, leftovers: (none, none) }
  would_catch = tracing.catches(batches_from(plans + [next]), "bad")[plans.size]
  expect leaves_tank_suspect(steps(batches_from(plans), "bad"), "0") == would_catch
}

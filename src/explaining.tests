import ./tracing { batches_from, Plan }

test "each caught batch has a cause, no other has one, and each cause is true" (plans: List<Plan>) {
  batches = batches_from(plans)
  (trace, caught) = (steps(batches, "bad"), tracing.catches(batches, "bad"))
  for i, Batch { id, sheet } in batches {
    causes = trace.first_where(step => step.id == id)?.causes else []
    previous = batches[..i].last_where(other => other.sheet.tank_id == sheet.tank_id)
    expect caught[i] != causes.is_empty()
    expect causes.all(cause => match cause {
      :delivery => sheet.delivery_ids.has("bad")
      :leftovers(source) =>
        sheet.leftover_ids.has(trace[source].id) and not trace[source].causes.is_empty()
      :tank(source) => not sheet.was_cleaned
        and previous?.id == trace[source].id
        and not trace[source].causes.is_empty()
    })
  }
}

test "a tank is suspect just if it would catch the next batch" (plans: List<Plan>) {
  next = Plan { tank: 0, was_cleaned: false, delivery: 1, leftovers: (none, none) }
  would_catch = tracing.catches(batches_from(plans + [next]), "bad")[plans.size]
  expect leaves_tank_suspect(steps(batches_from(plans), "bad"), "0") == would_catch
}

// The model looks back through all the earlier batches, where `steps` keeps notes as it goes.
fn true_reasons(batches: [Batch], caught: [Bool], i: Int) -> List<Text> {
  sheet = batches[i].sheet
  var reasons = List<Text>()
  if sheet.delivery_ids.has("bad") { reasons.push("delivery") }
  for j, earlier in batches[..i] {
    if not caught[j] { continue }
    if sheet.leftover_ids.has(earlier.id) { reasons.push("leftovers of {earlier.id}") }
    in_tank = batches[j..i].filter(other => other.sheet.tank_id == sheet.tank_id)
    if in_tank == [copy earlier] {
      reasons.push(
        if sheet.was_cleaned { "cleaned after {earlier.id}" } else { "after {earlier.id}" }
      )
    }
  }

  reasons.sorted()
}

fn given_reasons(trace: [Step], step: Step) -> List<Text> {
  var reasons: List<Text> = step.causes.map(cause => match cause {
    :delivery => "delivery"
    :leftovers(source) => "leftovers of {trace[source].id}"
    :tank(source) => "after {trace[source].id}"
  })

  if step.cleaned_after is some(source) { reasons.push("cleaned after {trace[source].id}") }
  reasons.sorted()
}

test "a trace gives every true cause and cleaning once, and lists no other batch" (
  plans: List<Plan>,
) {
  batches = batches_from(plans)
  (trace, caught) = (steps(batches, "bad"), tracing.catches(batches, "bad"))
  var expected = List<(Text, List<Text>)>()
  for i, batch in batches {
    reasons = true_reasons(batches, caught, i)
    if not reasons.is_empty() { expected.push((batch.id, reasons)) }
  }

  expect trace.map(step => (copy step.id, given_reasons(trace, step))) == expected
}

test "a batch can have every kind of cause at once" {
  bad = Plan { tank: 0, was_cleaned: false, delivery: 0, leftovers: (1, 2) }
  trace = steps(batches_from([bad, bad, bad]), "bad")
  expect given_reasons(trace, trace[2])
    == ["after 1", "delivery", "leftovers of 0", "leftovers of 1"]
}

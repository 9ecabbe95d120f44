// What a delivery's trace found.
import icons { Icon }
import locale
import ../../share/cans { CanRange }
import ../../src/traces { Cause, Step, Trace }
import ./long_list { Items }
import ./ranges { count_cans, Ranges }
import ./trace_map { TraceMap }

// A larger map would hold up the whole screen, so it's only drawn when it's asked for.
const most_mapped = 300

pub view TraceSummary(trace: Trace) {
  live batch_count = trace.steps.count(step => not step.causes.is_empty())
  live suspect_tanks = trace.tanks.filter(tank => tank.is_suspect).map(tank => copy tank.name)

  <Totals batch_count={@batch_count} ranges={trace.ranges} tanks_to_clean={@suspect_tanks}/>
  <section>
    <h2>"Affected can numbers"</h2>
    if trace.ranges.is_empty() {
      <p>"No cans"</p>
    } else {
      <Ranges ranges={trace.ranges} label="Affected can numbers"/>
    }
  </section>
}

pub view TraceReport(trace: Trace, delivery_code: Str) {
  live caught = trace.steps.filter(step => not step.causes.is_empty())
  live spared = trace.steps.filter(step => step.causes.is_empty())
  var wants_map = false

  <section>
    <h2>"How it spread"</h2>
    if trace.steps.size <= most_mapped or @wants_map {
      <TraceMap trace={trace} delivery_code={delivery_code}/>
    } else {
      <button on.click={@wants_map = true}>
        "Draw the map of {trace.steps.size.with_commas()} batches"
      </button>
    }
  </section>
  <section class="caught">
    <h2>"Why each batch is caught"</h2>
    <ul class="list steps">
      <Items items={@caught}>
        view item(step) {
          <StepRow trace={trace} step={step} delivery_code={delivery_code}/>
        }
      </Items>
    </ul>
  </section>
  if not @spared.is_empty() {
    <section class="spared">
      <h2>"Where a cleaning stopped it"</h2>
      <ul class="list steps">
        <Items items={@spared}>
          view item(step) {
            <StepRow trace={trace} step={step} delivery_code={delivery_code}/>
          }
        </Items>
      </ul>
    </section>
  }
}

pub view Totals(batch_count: Int, ranges: [CanRange], tanks_to_clean: [Text]) {
  <dl class="stats">
    <div><dt>"Batches caught"</dt><dd>"{batch_count}"</dd></div>
    <div><dt>"Cans affected"</dt><dd>{cans.total(ranges).with_commas()}</dd></div>
    <div>
      <dt>"Tanks still to clean"</dt>
      <dd class="tank-names">
        if tanks_to_clean.is_empty() { "None" } else { {tanks_to_clean.join(", ")} }
      </dd>
    </div>
  </dl>
}

view StepRow(trace: Trace, step: Step, delivery_code: Str) {
  live sheet = step.sheet

  <li>
    <div>
      <span><a href="/desk/batches/{step.id}">{@sheet.code}</a> " · {@sheet.product}"</span>
      <small>"{tank_name(trace, step)} · {locale.date_time(@sheet.started_at)}"</small>
    </div>
    <div class="causes">
      for i, cause in step.causes key i {
        <p><CauseIcon cause={cause}/>{cause_text(trace, cause, delivery_code)}</p>
      }
      if step.causes.is_empty() and step.cleaned_after is some(source) {
        <p>
          <Icon name={icons.droplets}/>
          "{tank_name(trace, step)} was cleaned after {trace.steps[source].sheet.code}"
        </p>
      }
    </div>
    <div class="cans">
      <span class="stamp">{cans.label_of(@sheet.cans)}</span>
      if @sheet.cans is some(range) { <small>{count_cans([range])}</small> }
    </div>
  </li>
}

view CauseIcon(cause: Cause) {
  match cause {
    :delivery => <Icon name={icons.truck}/>
    :leftovers(_) => <Icon name={icons.recycle}/>
    :tank(_) => <Icon name={icons.cylinder}/>
  }
}

fn cause_text(trace: Trace, cause: Cause, delivery_code: Str) -> Text {
  match cause {
    :delivery => "Used delivery {delivery_code}"
    :leftovers(source) => "Took leftovers from {trace.steps[source].sheet.code}"
    :tank(source) => {
      earlier = trace.steps[source]
      "Followed {earlier.sheet.code} in {tank_name(trace, earlier)}, with no cleaning"
    }
  }
}

fn tank_name(trace: Trace, step: Step) -> Text {
  trace.tanks.first_where(tank => tank.id == step.sheet.tank_id)?.name
    else panic("a trace has each step's tank")
}

// The desk's first screen: the recalls that are open, and the latest changes to the records.
import locale
import ../../src/desk { ListedCorrection, OpenRecall, Progress }
import ../../src/tanks { ListedTank }
import ./delivery_corrections { DeliveryChanges }
import ./layout { Desk }
import ./stages { StageBadges }
import ./trace_report { Totals }

view DeskScreen() at "/desk" in Desk {
  live recalls = await Server.desk.open_recalls()
  live progress = await Server.desk.progress()
  live corrections = await Server.desk.latest_corrections()
  live all_tanks = await Server.tanks.list()

  <title>"Recalls"</title>
  <header>
    <hgroup>
      <h1>"Recalls"</h1><p>"Deliveries that are under suspicion, and how far each has spread."</p>
    </hgroup>
    <a class="button ghost" href="/">"Shoppers' page"</a>
    <a class="button primary" href="/desk/deliveries">"Trace a delivery"</a>
  </header>
  if @recalls.is_empty() {
    <p class="empty">"No delivery is under suspicion."</p>
    <HowItWorks/>
  }
  for recall in @recalls {
    <RecallCard
      recall={recall}
      progress={@progress.first_where(it => it.id == recall.id)}
      all_tanks={@all_tanks}
    />
  }
  if not @corrections.is_empty() {
    <section>
      <h2>"Latest corrections"</h2>
      <ol class="timeline">
        for i, correction in @corrections key i { <CorrectionRow correction={correction}/> }
      </ol>
    </section>
  }
}

view RecallCard(recall: OpenRecall, progress: Progress?, all_tanks: [ListedTank]) {
  live delivery = recall.delivery
  live to_clean = all_tanks.filter(tank => recall.tank_ids.has(tank.id)).map(tank => "{tank.name}")

  <article class="card stack recall {recall.stage.name}">
    <div class="row">
      <h2>
        <a href="/desk/deliveries/{recall.id}">
          "{@delivery.code} · {@delivery.produce} from {@delivery.supplier}"
        </a>
      </h2>
      <div class="row end"><StageBadges stage={recall.stage} findings={recall.findings}/></div>
    </div>
    <Totals batch_count={recall.batch_ids.size} ranges={recall.ranges} tanks_to_clean={@to_clean}/>
    if progress is some(made) { <ProgressLine progress={made}/> }
  </article>
}

view ProgressLine(progress: Progress) {
  <div class="row follow-up">
    if progress.to_call == 0 {
      <p class="status success">"No stores to call"</p>
    } else {
      <p class="status warning">"{progress.to_call.with_noun("store", "stores")} to call"</p>
    }
    <p>"Shipped cans back: {progress.back.with_commas()} of {progress.shipped.with_commas()}"</p>
  </div>
}

view CorrectionRow(correction: ListedCorrection) {
  <li>
    <strong>
      match correction.change {
        :batch(code, kind) => {
          "{correction.author} {kind.name} " <a href="/desk/batches/{correction.id}">{code}</a>
        }
        :delivery(_, after) => {
          "{correction.author} corrected delivery "
          <a href="/desk/deliveries/{correction.id}">{after.code}</a>
        }
        :store(name) => {
          "{correction.author} corrected store " <a href="/desk/stores/{correction.id}">{name}</a>
        }
        :shipment(range, kind) => {
          "{correction.author} {kind.name} shipment "
          <a href="/desk/shipments/{correction.id}">{range.label()}</a>
        }
      }
    </strong>
    <small>{locale.date_time(correction.at)}</small>
    <q>{correction.reason}</q>
    if correction.change is :delivery(before, after) {
      <DeliveryChanges before={before} after={after}/>
    }
  </li>
}

view HowItWorks() {
  <div class="columns">
    <section>
      <h2>"1. Keep the records"</h2>
      <p>
        "Quality staff add the " <a href="/desk/tanks">"tanks"</a> ", and then record each "
        <a href="/desk/deliveries">"delivery"</a>
        " and each "
        <a href="/desk/batches">"batch"</a> "."
      </p>
    </section>
    <section>
      <h2>"2. Flag a delivery"</h2>
      <p>"If one is suspect, open it to see every batch and can that it reached, and flag it."</p>
    </section>
    <section>
      <h2>"3. Publish the notice"</h2>
      <p>"A manager reviews the trace and publishes it. Shoppers can then check their cans."</p>
    </section>
  </div>
}

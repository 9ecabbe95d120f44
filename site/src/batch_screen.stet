// One batch, and the history of its sheet.
import calls
import locale
import ../../share/cans
import ../../src/account
import ../../src/batch_history { ShownSheet }
import ../../src/batches { Sheet }
import ../../src/desk
import ./layout { Desk }
import ./ranges { count_cans }
import ./reason_dialog { ReasonDialog }
import ./version_history { VersionHistory }

view BatchScreen(id: Text) at "/desk/batches/{id}" in Desk {
  live me = await Server.account.me()
  live versions = await Server.batch_history.versions(id)
  live recalls = await Server.desk.open_recalls()
  live latest = @versions[@versions.size - 1]
  live sheet = @latest.details.sheet

  <title>"Batch {@sheet.code}"</title>
  <header>
    <hgroup><h1>"Batch {@sheet.code}"</h1><p>{@sheet.product}</p></hgroup>
    if @me.may_record and @latest.kind is not :removed {
      <BatchButtons id={id} sheet={@sheet}/>
    }
  </header>
  if @latest.kind is :removed {
    <p class="alert warning">"This batch has been removed, and plays no part in any trace."</p>
  }
  for recall in @recalls if recall.batch_ids.has(id) {
    <p class="alert danger">
      <span>
        "This batch is caught by suspect delivery {recall.delivery.code}. "
        <a href="/desk/deliveries/{recall.id}">"See why"</a>
      </span>
    </p>
  }
  <Facts shown={@latest.details}/>
  <VersionHistory versions={@versions} parts_of={parts_of}/>
}

view BatchButtons(id: Str, sheet: Sheet) {
  live decision = calls.deciding_on(sheet)
  var is_removing = false

  <button class="ghost" on.click={@is_removing = true}>"Remove"</button>
  <a class="button" href="/desk/batches/{id}/correct">"Correct"</a>
  if @is_removing {
    <ReasonDialog
      title="Remove batch {sheet.code}?"
      question="Why is it being removed?"
      accept="Remove batch"
      on.accept={await Server.batches.remove(id, @decision.seen, value)}
      on.close={@is_removing = false}
    >
      "Do this only if the batch was never made. It leaves every trace, and its history is kept."
    </ReasonDialog>
  }
}

view Facts(shown: ShownSheet) {
  live sheet = shown.sheet

  <dl class="facts card">
    <div><dt>"Started"</dt><dd>{locale.date_time(@sheet.started_at)}</dd></div>
    <div><dt>"Tank"</dt><dd>"{shown.tank}, {cleaning(@sheet)}"</dd></div>
    <div>
      <dt>"Made from"</dt>
      for link in shown.deliveries {
        <dd><a href="/desk/deliveries/{link.id}">{link.code}</a></dd>
      }
      for link in shown.leftovers {
        <dd><a href="/desk/batches/{link.id}">{link.code}</a> " leftovers"</dd>
      }
    </div>
    <div>
      <dt>
        if @sheet.cans is some(range) { {count_cans([range])} } else { "Filled" }
      </dt>
      <dd class="stamp">{cans.label_of(@sheet.cans)}</dd>
    </div>
  </dl>
}

fn parts_of(shown: ShownSheet) -> List<(Text, Text)> {
  sheet = shown.sheet
  [
    ("Code", sheet.code),
    ("Product", sheet.product),
    ("Started", locale.date_time(sheet.started_at)),
    ("Tank", shown.tank),
    ("Cleaning", cleaning(sheet)),
    ("Deliveries", codes(shown.deliveries)),
    ("Leftovers", codes(shown.leftovers)),
    ("Cans", cans.label_of(sheet.cans)),
  ]
}

fn cleaning(sheet: Sheet) -> Text {
  if sheet.was_cleaned { "cleaned first" } else { "not cleaned first" }
}

fn codes(links: [batch_history.Link]) -> Text {
  if links.is_empty() { "none" } else { links.map(link => copy link.code).join(", ") }
}

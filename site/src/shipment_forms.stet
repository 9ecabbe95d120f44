// The dialogs that record a shipment and correct one.
import drafts
import editing { Draft }
import locale
import text_search
import widgets/combobox { Option, SelectField }
import widgets/dialog { Dialog }
import widgets/toasts
import ../../share/cans { CanRange }
import ../../src/desk
import ../../src/shipments { Details }
import ../../src/stores { ListedStore }
import ./form_parts { Field, FormButtons }
import ./ranges { list_cans, RangeFields }

pub view NewShipmentDialog(all_stores: [ListedStore], on.close) {
  var today = locale.local_date(Clock.now())
  var draft =
    Draft<Details>.blank().preset((edit new) => if @today is some(day) { new.shipped_on.set(day) })

  <Dialog aria-label="New shipment" on.close={on.close()}>
    <form
      edits={edit @draft}
      key={1}
      on.submit={
        _ = await Server.shipments.record(form)
        toasts.show("The shipment has been recorded.", kind: :success)
        on.close()
      }
    >
      <h2>"New shipment"</h2>
      <drafts.Autosave name="shipment"/>
      <ShipmentFields details={edit @draft} all_stores={all_stores}/>
      <FormButtons save="Save shipment" on.cancel={on.close()}/>
    </form>
  </Dialog>
}

pub view CorrectShipmentDialog(id: Str, details: Details, all_stores: [ListedStore], on.close) {
  var draft = Draft.of(details)

  <Dialog aria-label="Correct this shipment" on.close={on.close()}>
    <form
      edits={edit @draft}
      key={id}
      on.submit={
        await Server.shipments.correct(id, form)
        on.close()
      }
    >
      <h2>"Correct this shipment"</h2>
      <drafts.Autosave name="shipment"/>
      <ShipmentFields details={edit @draft} all_stores={all_stores}/>
      <Field label="Why is it being corrected?" name="reason" required/>
      <FormButtons save="Save shipment" on.cancel={on.close()}/>
    </form>
  </Dialog>
}

view ShipmentFields(edit details: Draft<Details>, all_stores: [ListedStore]) {
  // The server allows any day that has come somewhere, and only the device knows which it is here.
  var today = locale.local_date(Clock.now())
  var search = ""
  live options = all_stores.map(store => Option { value: store.id, label: store.name })
  live recalls = Server.desk.open_recalls()

  <div class="picker">
    <label for="pick-store">"Store"</label>
    <SelectField
      id="pick-store"
      value={edit @details.store_id}
      options={@options.filter(option => text_search.contains(option.label, @search))}
      saved={@options.first_where(option => option.value == @details.store_id.text())}
      placeholder="Search by name"
      no_options="No store has that name."
      on.search={@search = value}
      required
    />
  </div>
  <Field label="Shipped on" type="date" max={@today} value={edit @details.shipped_on} required/>
  <RangeFields first={edit @details.cans.first} last={edit @details.cans.last}/>
  if @details.cans.value() is some(range) {
    for recall in (@recalls else []) { <Warnings range={range} recall={recall}/> }
  }
}

// These never stop a save, since the records have to say what really happened.
view Warnings(range: CanRange, recall: desk.OpenRecall) {
  live recalled = cans.common(recall.covered, [range])
  live suspect = cans.without(cans.common(recall.ranges, [range]), @recalled)

  if not @recalled.is_empty() {
    <p class="alert danger">
      "Recalled under delivery {recall.delivery.code}: {list_cans(@recalled)}."
    </p>
  }
  if not @suspect.is_empty() {
    <p class="alert warning">
      "Traced to suspect delivery {recall.delivery.code}: {list_cans(@suspect)}."
    </p>
  }
}

// The dialogs that record a delivery and correct one.
import drafts
import editing { Draft }
import locale
import widgets/dialog { Dialog }
import ../../src/deliveries { Delivery }
import ./form_parts { Field, FormButtons }

pub view NewDeliveryDialog(on.close) {
  var today = locale.local_date(Clock.now())
  var draft = Draft<Delivery>.blank()
    .preset((edit new) => if @today is some(day) { new.received_on.set(day) })

  <Dialog aria-label="New delivery" on.close={on.close()}>
    <form
      edits={edit @draft}
      key={1}
      on.submit={
        _ = await Server.deliveries.add(form)
        on.close()
      }
    >
      <h2>"New delivery"</h2>
      <drafts.Autosave name="delivery"/>
      <DeliveryFields delivery={edit @draft}/>
      <FormButtons save="Save delivery" on.cancel={on.close()}/>
    </form>
  </Dialog>
}

pub view CorrectDeliveryDialog(id: Str, delivery: Delivery, on.close) {
  var draft = Draft.of(delivery)

  <Dialog aria-label="Correct this delivery" on.close={on.close()}>
    <form
      edits={edit @draft}
      key={id}
      on.submit={
        await Server.deliveries.correct(id, form)
        on.close()
      }
    >
      <h2>"Correct this delivery"</h2>
      <drafts.Autosave name="delivery"/>
      <DeliveryFields delivery={edit @draft}/>
      <Field label="Why is it being corrected?" name="reason" required/>
      <FormButtons save="Save delivery" on.cancel={on.close()}/>
    </form>
  </Dialog>
}

view DeliveryFields(edit delivery: Draft<Delivery>) {
  <Field
    label="Delivery code"
    value={edit @delivery.code}
    placeholder="As on the delivery note"
    required
    autofocus
  />
  <Field label="What arrived" value={edit @delivery.produce} placeholder="Green beans" required/>
  <Field label="Who supplied it" value={edit @delivery.supplier} required/>
  <Field label="Received on" type="date" value={edit @delivery.received_on} required/>
}

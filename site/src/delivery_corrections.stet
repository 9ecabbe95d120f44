// The corrections that have been made to a delivery's details, newest first.
import locale
import ../../src/deliveries { Delivery }
import ../../src/delivery_history { ShownCorrection }
import ./version_history { Changes }

pub view DeliveryCorrections(corrections: [ShownCorrection]) {
  <section class="corrections">
    <h2>"Corrections"</h2>
    <ol class="timeline">
      for i, correction in reverse corrections key i {
        <li>
          <strong>"{correction.author} corrected it"</strong>
          <small>{locale.date_time(correction.at)}</small>
          <q>{correction.reason}</q>
          <DeliveryChanges before={correction.before} after={correction.after}/>
        </li>
      }
    </ol>
  </section>
}

pub view DeliveryChanges(before: Delivery, after: Delivery) {
  <Changes before={parts_of(before)} after={parts_of(after)}/>
}

fn parts_of(delivery: Delivery) -> List<(Text, Text)> {
  Delivery { code, produce, supplier, received_on } = delivery
  [
    ("Code", code),
    ("Produce", produce),
    ("Supplier", supplier),
    ("Received", locale.date(received_on)),
  ]
}

// The corrections that have been made to a delivery's details, newest first.
import locale
import ../../src/deliveries { Delivery }
import ../../src/delivery_history { ShownCorrection }

pub view DeliveryCorrections(corrections: [ShownCorrection]) {
  <section class="corrections">
    <h2>"Corrections"</h2>
    <ol class="timeline">
      for i, correction in reverse corrections key i {
        <li>
          <strong>"{correction.author} corrected it"</strong>
          <small>{locale.date_time(correction.at)}</small>
          <q>{correction.reason}</q>
          <DeliveryChanges before={correction.before} after={correction.after}/>
        </li>
      }
    </ol>
  </section>
}

pub view DeliveryChanges(before: Delivery, after: Delivery) {
  live earlier_parts = parts_of(before)

  for i, (label, text) in parts_of(after) key i {
    if text != @earlier_parts[i].1 {
      <p class="change">"{label}: {@earlier_parts[i].1} → {text}"</p>
    }
  }
}

fn parts_of(delivery: Delivery) -> List<(Text, Text)> {
  Delivery { code, produce, supplier, received_on } = delivery
  [
    ("Code", code),
    ("Produce", produce),
    ("Supplier", supplier),
    ("Received", locale.date(received_on)),
  ]
}

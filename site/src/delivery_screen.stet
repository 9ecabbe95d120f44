// One delivery: where it went, and what has been done about it.
import locale
import ../../src/account
import ../../src/deliveries
import ../../src/delivery_history
import ../../src/destinations
import ../../src/notices
import ../../src/recalls
import ../../src/store_calls
import ../../src/traces
import ./call_list { CallList }
import ./delivery_corrections { DeliveryCorrections }
import ./delivery_forms { CorrectDeliveryDialog }
import ./destination_table { WhereCansWent }
import ./layout { Desk }
import ./recall_history { RecallHistory }
import ./recall_panel { RecallPanel }
import ./trace_report { TraceReport, TraceSummary }

view DeliveryScreen(id: Text) at "/desk/deliveries/{id}" in Desk {
  live me = await Server.account.me()
  live delivery = await Server.deliveries.one(id)
  live corrections = await Server.delivery_history.corrections(id)
  live traced = await Server.traces.of_delivery(id)
  live recall = await Server.recalls.of_delivery(id)
  live proposal = await Server.notices.proposal(id)
  live wording = await Server.notices.wording(id)
  live went_to = await Server.destinations.of_delivery(id)
  live calls_made = await Server.store_calls.of_delivery(id)
  var is_correcting = false

  <title>"Delivery {@delivery.code}"</title>
  <header>
    <hgroup>
      <h1>"Delivery {@delivery.code}"</h1>
      <p>
        "{@delivery.produce} from {@delivery.supplier}, received {locale.date(@delivery.received_on)}"
      </p>
    </hgroup>
    if @me.may_record {
      <button on.click={@is_correcting = true}>"Correct details"</button>
    }
  </header>
  <RecallPanel id={id} me={@me} recall={@recall} proposal={@proposal} wording={@wording}/>
  if @traced.steps.is_empty() {
    <p class="empty">"No batch on record has used this delivery."</p>
  } else {
    <TraceSummary trace={@traced}/>
  }
  <WhereCansWent id={id} destinations={@went_to} may_record={@me.may_record}/>
  if not @traced.steps.is_empty() {
    <TraceReport trace={@traced} delivery_code={@delivery.code}/>
  }
  if not @calls_made.is_empty() {
    <CallList id={id} made={@calls_made} may_record={@me.may_record}/>
  }
  if not @recall.events.is_empty() { <RecallHistory events={@recall.events}/> }
  if not @corrections.is_empty() { <DeliveryCorrections corrections={@corrections}/> }
  if @is_correcting {
    <CorrectDeliveryDialog id={id} delivery={@delivery} on.close={@is_correcting = false}/>
  }
}

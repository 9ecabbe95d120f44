// One shipment, and the history of its details.
import calls
import locale
import ../../src/account
import ../../src/shipment_lists { ShownShipment }
import ../../src/shipments { Details }
import ../../src/stores { ListedStore }
import ./layout { Desk }
import ./ranges { count_cans, list_cans }
import ./reason_dialog { ReasonDialog }
import ./shipment_forms { CorrectShipmentDialog }
import ./version_history { VersionHistory }

view ShipmentScreen(id: Text) at "/desk/shipments/{id}" in Desk {
  live me = await Server.account.me()
  live all_stores = await Server.stores.list()
  live history = await Server.shipment_lists.history(id)
  live latest = @history.versions[@history.versions.size - 1]
  live details = @latest.details.details

  <title>"Shipment {@details.cans.label()}"</title>
  <header>
    <hgroup>
      <h1>"Shipment {@details.cans.label()}"</h1>
      <p>
        "{count_cans([@details.cans])} to "
        if @details.store_id is some(store_id) {
          <a href="/desk/stores/{store_id}">{@latest.details.store}</a>
        }
        ", shipped {locale.date(@details.shipped_on)}"
      </p>
    </hgroup>
    if @me.may_record and @latest.kind is not :removed {
      <ShipmentButtons id={id} details={@details} all_stores={@all_stores}/>
    }
  </header>
  if @latest.kind is :removed {
    <p class="alert warning">"This shipment has been removed, and plays no part in any recall."</p>
  } else if not @history.unbatched.is_empty() {
    <p class="alert warning">
      "No batch has {list_cans(@history.unbatched)}. A batch was corrected or removed after this was recorded."
    </p>
  }
  <VersionHistory versions={@history.versions} parts_of={parts_of}/>
}

view ShipmentButtons(id: Str, details: Details, all_stores: [ListedStore]) {
  live decision = calls.deciding_on(details)
  var is_correcting = false
  var is_removing = false

  <button class="ghost" on.click={@is_removing = true}>"Remove"</button>
  <button on.click={@is_correcting = true}>"Correct"</button>
  if @is_correcting {
    <CorrectShipmentDialog
      id={id}
      details={details}
      all_stores={all_stores}
      on.close={@is_correcting = false}
    />
  }
  if @is_removing {
    <ReasonDialog
      title="Remove shipment {details.cans.label()}?"
      question="Why is it being removed?"
      accept="Remove shipment"
      on.accept={await Server.shipments.remove(id, @decision.seen, value)}
      on.close={@is_removing = false}
    >
      "Do this only if these cans were never sent. They'll count as not shipped, and its history is kept."
    </ReasonDialog>
  }
}

fn parts_of(shown: ShownShipment) -> List<(Text, Text)> {
  [
    ("Store", copy shown.store),
    ("Shipped", locale.date(shown.details.shipped_on)),
    ("Cans", shown.details.cans.label()),
  ]
}

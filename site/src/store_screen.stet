// One store, and the history of its details.
import ../../src/account
import ../../src/stores { Store }
import ./layout { Desk }
import ./store_forms { CorrectStoreDialog }
import ./version_history { VersionHistory }

view StoreScreen(id: Text) at "/desk/stores/{id}" in Desk {
  live me = await Server.account.me()
  live versions = await Server.stores.versions(id)
  live store = @versions[@versions.size - 1].details
  var is_correcting = false

  <title>{@store.name}</title>
  <header>
    <hgroup><h1>{@store.name}</h1><p class="contact">{@store.contact}</p></hgroup>
    <a class="button ghost" href="/desk/shipments?filter=store:{id}">"See its shipments"</a>
    if @me.may_record {
      <button on.click={@is_correcting = true}>"Correct details"</button>
    }
  </header>
  <VersionHistory versions={@versions} parts_of={parts_of}/>
  if @is_correcting {
    <CorrectStoreDialog id={id} store={@store} on.close={@is_correcting = false}/>
  }
}

fn parts_of(store: Store) -> List<(Text, Text)> {
  [("Name", copy store.name), ("Contact", copy store.contact)]
}

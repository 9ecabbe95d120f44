// Every store, by name.
import extra/data_table
import ../../src/account
import ../../src/stores
import ./layout { Desk }
import ./store_forms { NewStoreDialog }

const columns = [
  data_table.column("name", "Store", cell_class: "wrap"),
  data_table.column("contact", "Contact", sortable: false, cell_class: "wrap"),
]

view StoresScreen() at "/desk/stores" in Desk {
  live me = await Server.account.me()
  live all_stores = await Server.stores.list()
  live table = data_table.table(@all_stores, store => store.id, columns)
  var is_adding = false

  <title>"Stores"</title>
  <header>
    <hgroup><h1>"Stores"</h1><p>"Where cans are shipped, and who to phone there."</p></hgroup>
    if @me.may_record {
      <button class="primary" on.click={@is_adding = true}>"Add a store"</button>
    }
  </header>
  <div class="row"><data_table.Search table={@table} label="Name or contact"/></div>
  <data_table.Table table={@table} label="All stores" empty="No stores have been added yet.">
    view cell(store, field) {
      match field {
        "name" => <a class="row-link" href="/desk/stores/{store.id}">{store.name}</a>
        else => <span class="contact">{store.contact}</span>
      }
    }
  </data_table.Table>
  <data_table.Footer table={@table}/>
  if @is_adding { <NewStoreDialog on.close={@is_adding = false}/> }
}

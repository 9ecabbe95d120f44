// Every shipment, newest first.
import locale
import extra/data_table { FilterOption, Query }
import ../../src/account
import ../../src/shipment_lists { ShipmentRow }
import ../../src/stores
import ./layout { Desk }
import ./ranges { count_cans, list_cans }
import ./shipment_forms { NewShipmentDialog }

view ShipmentsScreen(
  edit search: Text = "",
  edit filter: Text = "",
  edit sort: Text = "",
  edit page: Int = 1,
  edit page_size: Int = 25,
) at "/desk/shipments" in Desk {
  live me = await Server.account.me()
  live all_stores = await Server.stores.list()
  live found = await Server.shipment_lists.list(Query {
    search: @search,
    filter: @filter,
    sort: @sort,
    page: @page,
    page_size: @page_size,
  })

  live query = Query {
    search: @search,
    filter: @filter,
    sort: @sort,
    page: @page,
    page_size: @page_size,
  }

  live columns =
    columns_with(@all_stores.map(store => FilterOption { value: store.id, label: store.name }))
  live table = data_table.table(
    @found.rows,
    row => row.id,
    @columns,
    @query,
    default_sort: "-shipped_on",
    server_total: @found.total,
    is_loading: @found.query != @query,
    on.query: (@search, @filter, @sort, @page, @page_size) = value.parts(),
  )
  var is_adding = false

  <title>"Shipments"</title>
  <header>
    <hgroup><h1>"Shipments"</h1><p>"Which cans went to which store."</p></hgroup>
    if @me.may_record and not @all_stores.is_empty() {
      <button class="primary" on.click={@is_adding = true}>"Record a shipment"</button>
    }
  </header>
  if @me.may_record and @all_stores.is_empty() {
    <p class="alert warning">
      <span>"A shipment needs a store. " <a href="/desk/stores">"Add one first."</a></span>
    </p>
  }
  <div class="row">
    <data_table.Search table={@table} label="Store or can"/>
    <data_table.Filter table={@table} field="store"/>
  </div>
  <data_table.Table
    table={@table}
    label="All shipments"
    empty="No shipments have been recorded yet."
  >
    view cell(row, field) {
      match field {
        "cans" => <Cans row={row}/>
        "count" => "{count_cans([row.cans])}"
        "shipped_on" => "{locale.date(row.shipped_on)}"
        else => "{row.store}"
      }
    }
  </data_table.Table>
  <data_table.Footer table={@table}/>
  if @is_adding {
    <NewShipmentDialog all_stores={@all_stores} on.close={@is_adding = false}/>
  }
}

fn columns_with(store_options: [FilterOption]) -> List<data_table.Column> {
  [
    data_table.column("cans", "Cans", cell_class: "wrap"),
    data_table.column(
      "store",
      "Store",
      sortable: false,
      options: store_options,
      cell_class: "wrap",
    ),
    data_table.column("shipped_on", "Shipped"),
    data_table.column("count", "Count", sortable: false, numeric: true),
  ]
}

view Cans(row: ShipmentRow) {
  <a class="row-link stamp" href="/desk/shipments/{row.id}">{row.cans.label()}</a>
  if not row.unbatched.is_empty() {
    <small class="mark warning">"No batch has {list_cans(row.unbatched)}"</small>
  }
}

// Every delivery, newest first.
import locale
import extra/data_table { DataTable, Query }
import ../../src/account
import ../../src/deliveries
import ./delivery_forms { NewDeliveryDialog }
import ./layout { Desk }
import ./stages { StageBadges }

const columns = [
  data_table.column("code", "Delivery"),
  data_table.column("produce", "Produce"),
  data_table.column("supplier", "Supplier"),
  data_table.column("received_on", "Received"),
  data_table.column("stage", "Recall", sortable: false),
]

view DeliveriesScreen(
  edit search: Text = "",
  edit sort: Text = "",
  edit page: Int = 1,
  edit page_size: Int = 25,
) at "/desk/deliveries" in Desk {
  live me = await Server.account.me()
  live found = await Server.deliveries.list(Query {
    search: @search,
    sort: @sort,
    page: @page,
    page_size: @page_size,
  })

  live query = Query { search: @search, sort: @sort, page: @page, page_size: @page_size }
  live table = data_table.table(
    @found.rows,
    row => row.id,
    columns,
    @query,
    default_sort: "-received_on",
    server_total: @found.total,
    is_loading: @found.query != @query,
    on.query: (@search, _, @sort, @page, @page_size) = value.parts(),
  )
  var is_adding = false

  <title>"Deliveries"</title>
  <header>
    <hgroup><h1>"Deliveries"</h1><p>"Open any delivery to trace where it went."</p></hgroup>
    if @me.may_record {
      <button class="primary" on.click={@is_adding = true}>"Record a delivery"</button>
    }
  </header>
  <DataTable table={@table} label="All deliveries" empty="No deliveries have been recorded yet.">
    view cell(row, field) {
      match field {
        "code" => <a class="row-link" href="/desk/deliveries/{row.id}">{row.code}</a>
        "received_on" => "{locale.date(row.received_on)}"
        "stage" => <div class="row"><StageBadges stage={row.stage} findings={row.findings}/></div>
        else => "{@table.cell_text(row, field)}"
      }
    }
  </DataTable>
  if @is_adding { <NewDeliveryDialog on.close={@is_adding = false}/> }
}

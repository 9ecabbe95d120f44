// Every batch, newest first.
import icons { Icon }
import extra/data_table { FilterOption, Query }
import ../../src/account
import ../../src/batch_lists
import ../../src/tanks
import ./layout { Desk }

view BatchesScreen(
  edit search: Text = "",
  edit filter: Text = "",
  edit sort: Text = "",
  edit page: Int = 1,
  edit page_size: Int = 25,
) at "/desk/batches" in Desk {
  live me = await Server.account.me()
  live all_tanks = await Server.tanks.list()
  live found = await Server.batch_lists.list(Query {
    search: @search,
    filter: @filter,
    sort: @sort,
    page: @page,
    page_size: @page_size,
  })

  live query = Query {
    search: @search,
    filter: @filter,
    sort: @sort,
    page: @page,
    page_size: @page_size,
  }

  live columns =
    columns_with(@all_tanks.map(tank => FilterOption { value: tank.id, label: tank.name }))
  live table = data_table.table(
    @found.rows,
    row => row.id,
    @columns,
    @query,
    default_sort: "-started_at",
    server_total: @found.total,
    is_loading: @found.query != @query,
    on.query: (@search, @filter, @sort, @page, @page_size) = value.parts(),
  )

  <title>"Batches"</title>
  <header>
    <hgroup><h1>"Batches"</h1><p>"What went into each tank, and which cans came out."</p></hgroup>
    if @me.may_record {
      <a class="button primary" href="/desk/batches/new">"Record a batch"</a>
    }
  </header>
  <div class="row">
    <data_table.Search table={@table} label="Batch, product or can"/>
    <data_table.Filter table={@table} field="tank"/>
  </div>
  <data_table.Table table={@table} label="All batches" empty="No batches have been recorded yet.">
    view cell(row, field) {
      match field {
        "code" => <a class="row-link" href="/desk/batches/{row.id}">{row.code}</a>
        "was_cleaned" => <Cleaning was_cleaned={row.was_cleaned}/>
        "cans" => <span class="stamp">{row.cans}</span>
        else => "{@table.cell_text(row, field)}"
      }
    }
  </data_table.Table>
  <data_table.Footer table={@table}/>
}

fn columns_with(tank_options: [FilterOption]) -> List<data_table.Column> {
  [
    data_table.column("code", "Batch", sortable: false),
    data_table.column("product", "Product"),
    data_table.column("started_at", "Started"),
    data_table.column("tank", "Tank", sortable: false, options: tank_options),
    data_table.column("was_cleaned", "Cleaned first", sortable: false),
    data_table.column("made_from", "Made from", sortable: false, cell_class: "wrap"),
    data_table.column("cans", "Cans"),
  ]
}

view Cleaning(was_cleaned: Bool) {
  if was_cleaned {
    <span class="badge cleaned"><Icon name={icons.droplets}/>"Yes"</span>
  } else {
    <span class="muted">"No"</span>
  }
}

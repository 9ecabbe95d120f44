// Every return, newest first.
import drafts
import editing { Draft }
import locale
import extra/data_table { Query }
import widgets/dialog { Dialog }
import ../../share/cans { CanRange }
import ../../src/account
import ../../src/returns { ReturnRow }
import ./form_parts { FormButtons }
import ./layout { Desk }
import ./ranges { count_cans, RangeFields }
import ./striking { StrikeDialog, StruckOut }

const columns = [
  data_table.column("cans", "Cans", sortable: false, cell_class: "wrap"),
  data_table.column("stores", "Shipped to", sortable: false, cell_class: "wrap"),
  data_table.column("at", "Recorded", sortable: false, cell_class: "wrap"),
  data_table.actions_column("Strike out", width: 110),
]

view ReturnsScreen(
  edit search: Text = "",
  edit page: Int = 1,
  edit page_size: Int = 25,
) at "/desk/returns" in Desk {
  live me = await Server.account.me()
  live found =
    await Server.returns.list(Query { search: @search, page: @page, page_size: @page_size })
  live query = Query { search: @search, page: @page, page_size: @page_size }
  live table = data_table.table(
    @found.rows,
    row => row.id,
    columns,
    @query,
    server_total: @found.total,
    is_loading: @found.query != @query,
    on.query: (@search, _, _, @page, @page_size) = value.parts(),
  )
  var is_adding = false
  var to_strike: ReturnRow? = none

  <title>"Returns"</title>
  <header>
    <hgroup><h1>"Returns"</h1><p>"The cans that have come back from the stores."</p></hgroup>
    if @me.may_record {
      <button class="primary" on.click={@is_adding = true}>"Record a return"</button>
    }
  </header>
  <div class="row"><data_table.Search table={@table} label="Can number"/></div>
  <data_table.Table table={@table} label="All returns" empty="No returns have been recorded yet.">
    view cell(row, field) {
      match field {
        "cans" => <Cans row={row}/>
        "stores" => "{row.stores.join(", ")}"
        "at" => "{row.author}, {locale.date_time(row.at)}"
        else => if @me.may_record and row.strike is none {
          <button
            class="ghost small"
            aria-label="Strike out {row.cans.label()}"
            on.click={@to_strike = row}
          >
            "Strike out"
          </button>
        }
      }
    }
  </data_table.Table>
  <data_table.Footer table={@table}/>
  if @is_adding { <NewReturnDialog on.close={@is_adding = false}/> }
  if @to_strike is some(row) {
    <StrikeDialog
      what="the return of {row.cans.label()}"
      on.accept={await Server.returns.strike_out(row.id, value)}
      on.close={@to_strike = none}
    />
  }
}

view Cans(row: ReturnRow) {
  <div class.void={row.strike is not none}>
    <p>
      <span class="stamp">{row.cans.label()}</span> " "
      <small class="muted">{count_cans([row.cans])}</small>
    </p>
    if row.strike is some(strike) { <StruckOut strike={strike}/> }
  </div>
}

view NewReturnDialog(on.close) {
  var draft = Draft<CanRange>.blank()

  <Dialog aria-label="New return" on.close={on.close()}>
    <form
      edits={edit @draft}
      key={1}
      on.submit={
        _ = await Server.returns.record(form)
        on.close()
      }
    >
      <hgroup>
        <h2>"New return"</h2><p>"Each can counts for the store that it was shipped to."</p>
      </hgroup>
      <drafts.Autosave name="return"/>
      <RangeFields first={edit @draft.first} last={edit @draft.last}/>
      <FormButtons save="Save return" on.cancel={on.close()}/>
    </form>
  </Dialog>
}

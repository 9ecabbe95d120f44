// Where a delivery's cans went: a row for each store, and one for the rest.
import fields
import extra/data_table { Query }
import ../../share/cans { CanRange }
import ../../src/destinations { Destinations, StoreRow }
import ./call_dialog { CallDialog, RememberShownCans }
import ./long_list { most_at_once }
import ./ranges { OffNotice, Stamps }

// `store` is none in the last row.
data Line { place: Text, store: StoreRow?, ranges: List<CanRange>, off_notice: List<CanRange> }

Line is fields.Fields

const columns: List<data_table.Column> = [
  data_table.column("place", "Store", sortable: false, cell_class: "wrap"),
  data_table.column("numbers", "Can numbers", cell_class: "wrap", has_data: false),
  data_table.column("count", "Cans", width: 110, numeric: true, has_data: false),
  data_table.column("back", "Back", width: 110, numeric: true, has_data: false),
]

const call_column = data_table.column("call", "Call", cell_class: "wrap", has_data: false)

// This stays on the screen while it has nothing to draw, since its rows may come back.
pub view WhereCansWent(id: Str, destinations: Destinations, may_record: Bool) {
  live rows = Map.of(destinations.stores, row => (copy row.id, copy row))
  var calling_id: Text? = none

  // Every store that has had a row, so that its cans are remembered while that's away. These keep
  // their order when the rows change theirs, so that an open dialog isn't moved.
  var store_ids = Set<Text>()

  task note_stores {
    restart on @rows.keys()

    for row in destinations.stores { _ = @store_ids.add(row.id) }
  }

  if not destinations.stores.is_empty() or not destinations.unshipped.is_empty() {
    <DestinationTable
      id={id}
      destinations={destinations}
      may_record={may_record}
      on.call={@calling_id = value}
    />
  }
  for store_id in @store_ids {
    <RememberShownCans row={@rows.get(store_id)}>
      view dialog(shown_cans) {
        if @calling_id == store_id {
          <CallDialog
            id={id}
            current_row={@rows.get(store_id)}
            shown_cans={shown_cans}
            last_withdrawal={destinations.last_withdrawal}
            on.close={@calling_id = none}
          />
        }
      }
    </RememberShownCans>
  }
}

view DestinationTable(id: Str, destinations: Destinations, may_record: Bool, on.call: Text) {
  live lines = lines_of(destinations)
  live shown_columns = if destinations.is_in_force { columns + [call_column] } else { columns }

  // The rows are always in one list, so that they can all be found and printed.
  live table = data_table.table(
    @lines,
    line => line.store?.id else "",
    @shown_columns,
    Query { page_size: most_at_once },
    is_paged: @lines.size <= most_at_once,
  )

  <section class="destinations">
    <h2>"Where the cans went"</h2>
    <data_table.Table table={@table} label="Where the cans went">
      view cell(line, field) {
        match field {
          "place" => <Place line={line}/>
          "numbers" => <Numbers line={line}/>
          "count" => "{cans.total(line.ranges).with_commas()}"
          "back" => if line.store is some(store) { "{store.back.with_commas()}" }
          else => if line.store is some(store) {
            <CallStatus id={id} store={store} may_record={may_record} on.call={on.call(store.id)}/>
          }
        }
      }
    </data_table.Table>
  </section>
}

fn lines_of(destinations: Destinations) -> List<Line> {
  rest = Line {
    place: "Not shipped",
    store: none,
    ranges: destinations.unshipped,
    off_notice: destinations.unshipped_off_notice,
  }

  destinations.stores.map(row => Line {
    place: row.name,
    store: row,
    ranges: row.ranges,
    off_notice: row.off_notice,
  }) + [rest]
}

view Place(line: Line) {
  if line.store is some(store) {
    <div>
      <a href="/desk/stores/{store.id}">{store.name}</a>
      <small class="contact">{store.contact}</small>
    </div>
  } else {
    <strong>{line.place}</strong>
  }
}

view Numbers(line: Line) {
  <div>
    <p>
      if line.ranges.is_empty() { "None" } else { <Stamps ranges={line.ranges}/> }
    </p>
    <OffNotice ranges={line.off_notice}/>
  </div>
}

view CallStatus(id: Str, store: StoreRow, may_record: Bool, on.call) {
  <div>
    if store.unheard.is_empty() {
      <p class="standing"><span class="badge success">"Told"</span></p>
    } else {
      <p class="standing">
        <span class="badge warning">"To call"</span> " about " <Stamps ranges={store.unheard}/>
      </p>
    }
    <div class="row">
      if may_record {
        <button class="small" aria-label="Record a call to {store.name}" on.click={on.call()}>
          "Record a call"
        </button>
      }
      <a
        class="button ghost small"
        href="/desk/deliveries/{id}/stores/{store.id}"
        aria-label="Sheet for {store.name}"
      >
        "Sheet"
      </a>
    </div>
  </div>
}

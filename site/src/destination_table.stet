// Where a delivery's cans went: a row for each store, and one for the rest.
import fields
import extra/data_table { Query }
import ../../share/cans { CanRange }
import ../../src/destinations { Destinations, StoreRow }
import ./ranges { Stamps }

// `store` is none in the last row.
data Line { place: Text, store: StoreRow?, ranges: List<CanRange>, off_notice: List<CanRange> }

Line is fields.Fields

const columns = [
  data_table.column("place", "Store", sortable: false, cell_class: "wrap"),
  data_table.column("numbers", "Can numbers", cell_class: "wrap", has_data: false),
  data_table.column("count", "Cans", numeric: true, has_data: false),
]

pub view DestinationTable(destinations: Destinations) {
  // One page has every row, so that they can all be searched and printed.
  live lines = lines_of(destinations)
  live table = data_table.table(@lines, line => line.store?.id else "", columns, Query {
    page_size: @lines.size,
  })

  <section class="destinations">
    <h2>"Where the cans went"</h2>
    <data_table.Table table={@table} label="Where the cans went">
      view cell(line, field) {
        match field {
          "place" => <Place line={line}/>
          "numbers" => <Numbers line={line}/>
          else => "{cans.total(line.ranges).with_commas()}"
        }
      }
    </data_table.Table>
  </section>
}

fn lines_of(destinations: Destinations) -> List<Line> {
  rest = Line {
    place: "Not shipped",
    store: none,
    ranges: destinations.unshipped,
    off_notice: destinations.unshipped_off_notice,
  }

  destinations.stores.map(row => Line {
    place: row.name,
    store: row,
    ranges: row.ranges,
    off_notice: row.off_notice,
  }) + [rest]
}

view Place(line: Line) {
  if line.store is some(store) {
    <div>
      <a href="/desk/stores/{store.id}">{store.name}</a>
      <small class="contact">{store.contact}</small>
    </div>
  } else {
    <strong>{line.place}</strong>
  }
}

view Numbers(line: Line) {
  <div>
    <p>
      if line.ranges.is_empty() { "None" } else { <Stamps ranges={line.ranges}/> }
    </p>
    if not line.off_notice.is_empty() {
      <p class="mark warning">"Not on the notice yet: " <Stamps ranges={line.off_notice}/></p>
    }
  </div>
}

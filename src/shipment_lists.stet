// Shipments as staff are shown them.
import fields
import text_search
import time
import extra/data_table { Query, ServerPage }
import server/backend { User }
import ../share/cans { CanRange }
import ./access
import ./histories { ShownVersion }
import ./searches
import ./shipments { Details }
import ./state { State }
import ./stock

// `unbatched` are those of its cans that no batch has any more.
pub data ShipmentRow {
  id: Text,
  store: Text,
  shipped_on: time.Date,
  cans: CanRange,
  unbatched: List<CanRange>,
}

pub ShipmentRow is fields.Fields

// The search finds a shipment by its store's name, or by the number of any of its cans.
export query list(user: User, db: State, query: Query) -> ServerPage<ShipmentRow> {
  searches.check_size(query.search, filter: query.filter)
  (words, number) = (query.search_words(), cans.read_number(query.search))
  store_ids = Set.of(query.filter_values("store"))
  var named = access.stores(db, user)
  named.retain((_, saved) => words.all(word => text_search.contains(saved.details.name, word)))
  var found = access.shipments(db, user)
  found.retain(((_, shipment)) => store_ids.is_empty() or store_ids.has(shipment.store_id))
  found.retain(((_, shipment)) => {
    (number is some(can) and shipment.cans.has(can)) or named.has(shipment.store_id)
  })

  order = query.order("-shipped_on")
  if order.field == "cans" {
    found.sort_by(((_, shipment)) => shipment.cans.first)
  } else {
    found.sort_by(((_, shipment)) => shipment.shipped_on)
  }

  if order.is_descending { found.reverse() }
  page = query.page_of(found)
  rows = page.rows.map(((id, shipment)) => ShipmentRow {
    id,
    store: access.store(db, user, shipment.store_id).name,
    shipped_on: shipment.shipped_on,
    cans: shipment.cans,
    unbatched: stock.unbatched(db, shipment.cans),
  })

  ServerPage { rows, total: page.total, query: page.query }
}

// `store` is the name that the store has now.
pub data ShownShipment { details: Details, store: Text }

// `versions` is oldest first, so the last is the shipment as it is now.
pub data ShipmentHistory { versions: List<ShownVersion<ShownShipment>>, unbatched: List<CanRange> }

export query history(user: User, db: State, id: Text) -> ShipmentHistory {
  saved = access.shipment_history(db, user, id)
  versions = saved.map(version => {
    store = access.store(db, user, version.details.store_id).name
    histories.shown(db, version, ShownShipment {
      details: shipments.details_of(version.details),
      store,
    })
  })

  ShipmentHistory { versions, unbatched: stock.unbatched(db, saved[saved.size - 1].details.cans) }
}

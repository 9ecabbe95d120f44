// Where a delivery's cans went. It's worked out from the records each time.
import unicode
import server/backend { User }
import ../share/cans { CanRange, covers, is_merged }
import ./access
import ./records { Batch, Shipment }
import ./state { State }
import ./stock
import ./tracing

// One store's share of the cans. `off_notice` are those that the notice doesn't cover yet, and
// `unheard` are those that no call has told it of. It's told just if there are none of those.
pub data StoreRow {
  key id: Text,
  name: Text,
  contact: Text,
  ranges: List<CanRange>,
  off_notice: List<CanRange>,
  unheard: List<CanRange>,
  back: Int,  // how many of them have come back
}

// `stores` has the most cans first. Nothing is off the notice unless that `is_in_force`, and
// `last_withdrawal` is the latest of its versions that was a withdrawal, or 0.
pub data Destinations {
  is_in_force: Bool,
  last_withdrawal: Int,
  stores: List<StoreRow>,
  unshipped: List<CanRange>,
  unshipped_off_notice: List<CanRange>,
}

export query of_delivery(user: User, db: State, id: Text) -> Destinations {
  claim if succeeds { accounts_for_all(result, db, id) }

  // No store passes for told while its row has a can that it wasn't told of.
  claim if succeeds {
    every row in result.stores {
      every number: Int {
        covers(row.unheard, number)
          == (covers(row.ranges, number) and not was_told(db, id, row.id, number))
      }
    }
  }

  // No can is in two rows.
  claim succeeds
    and if stock.has_separate_shipments(db) {
      every number: Int {
        every j in 0..result.stores.size {
          if covers(result.stores[j].ranges, number) {
            not covers(result.unshipped, number)
              and every i in 0..j { not covers(result.stores[i].ranges, number) }
          }
        }
      }
    }

  work_out(user, db, id, fetch(user, db))
}

// The records that every delivery needs all of, so that the desk only has to fetch them once.
pub type Records {
  batches: List<Batch>,
  shipments: List<(Text, Shipment)>,
  returned: List<CanRange>,
}
  claim is_merged(@returned)

pub fn fetch(user: User, db: State) -> Records {
  standing = access.returns(db, user).filter(((_, row)) => row.strike is none)
  Records {
    batches: access.batches(db, user),
    shipments: access.shipments(db, user),
    returned: cans.merge(standing.map(((_, row)) => row.cans)),
  }
}

pub fn work_out(user: User, db: State, id: Text, all: Records) -> Destinations {
  notice = access.notice(db, id)
  covered = notice?.current.ranges else []
  all_cans = cans.merge(tracing.affected_cans(all.batches, id) + covered)
  is_in_force = not covered.is_empty()
  off_notice = cans.without(if is_in_force { all_cans } else { [] }, covered)
  last_withdrawal = notice?.last_withdrawal() else 0
  counted = access.store_calls(db, user, id)
    .filter(call => call.strike is none and call.notice_version > last_withdrawal)
  var stores = List<StoreRow>()
  for store_id, pieces in by_store(all_cans, all.shipments) {
    store = access.store(db, user, store_id)
    ranges = cans.merge(pieces)
    heard = counted.filter(call => call.store_id == store_id).flat_map(call => copy call.ranges)
    stores.push(StoreRow {
      id: store_id,
      name: store.name,
      contact: store.contact,
      ranges,
      off_notice: cans.common(ranges, off_notice),
      unheard: cans.without(ranges, heard),
      back: cans.total(cans.common(ranges, all.returned)),
    })
  }

  stores.sort_by(row => (-cans.total(row.ranges), unicode.name_key(row.name)))
  unshipped = cans.without(all_cans, stores.flat_map(row => copy row.ranges))
  Destinations {
    is_in_force,
    last_withdrawal,
    stores,
    unshipped,
    unshipped_off_notice: cans.common(unshipped, off_notice),
  }
}

// Returns those of these cans that were shipped, by their store's id.
fn by_store(merged: [CanRange], shipments: [(Text, Shipment)]) -> Map<Text, List<CanRange>> {
  var found = Map<Text, List<CanRange>>()
  for (_, shipment) in shipments {
    pieces = cans.within(merged, shipment.cans)
    if not pieces.is_empty() { found.get_or_insert(shipment.store_id, []).append(pieces) }
  }

  found
}

// The trace catches this can now, or the delivery's notice covers it.
spec fn is_of_delivery(db: State, id: Text, number: Int) -> Bool {
  tracing.is_affected(db.batches_in_order(), id, number)
    or (db.notices.row(id) is some(notice) and covers(notice.current.ranges, number))
}

// Each row has just the delivery's cans that went there, and every store that has any has a row.
spec fn accounts_for_all(shown: Destinations, db: State, id: Text) -> Bool {
  every number: Int {
    covers(shown.unshipped, number)
        == (is_of_delivery(db, id, number) and not stock.is_shipped(db, number))
      and every row in shown.stores {
        covers(row.ranges, number)
          == (is_of_delivery(db, id, number) and stock.is_shipped_to(db, row.id, number))
      }
      and if is_of_delivery(db, id, number) and stock.is_shipped(db, number) {
        any row in shown.stores { covers(row.ranges, number) }
      }
  }
}

// A call about this delivery told the store of this can. It hasn't been struck out, and the notice
// hasn't been withdrawn since.
spec fn was_told(db: State, id: Text, store_id: Text, number: Int) -> Bool {
  any place: Int {
    db.calls.row((id, place)) is some(call)
      and call.store_id == store_id
      and covers(call.ranges, number)
      and call.strike is none
      and call.notice_version > (db.notices.row(id)?.last_withdrawal() else 0)
  }
}

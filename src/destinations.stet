// Where a delivery's cans went. It's worked out from the records each time.
import unicode
import server/backend { User }
import ../share/cans { CanRange, covers, is_merged }
import ./access
import ./records { Batch, Call, Shipment }
import ./state { State }
import ./stock
import ./tracing

// One store's share of the cans. `off_notice` are those that the notice doesn't cover yet, and
// `unheard` are those that no call has told it of. It's told just if there are none of those.
pub data StoreRow {
  key id: Text,
  name: Text,
  contact: Text,
  ranges: List<CanRange>,
  off_notice: List<CanRange>,
  unheard: List<CanRange>,
  back: Int,  // how many of them have come back
}

// `stores` has the most cans first. Nothing is off the notice unless that `is_in_force`, and
// `last_withdrawal` is the latest of its versions that was a withdrawal, or 0.
pub data Destinations {
  is_in_force: Bool,
  last_withdrawal: Int,
  stores: List<StoreRow>,
  unshipped: List<CanRange>,
  unshipped_off_notice: List<CanRange>,
}

export query of_delivery(user: User, db: State, id: Text) -> Destinations {
  claim if succeeds { is_true(result, db, id) }

  // No can is in two rows.
  claim if succeeds and stock.has_separate_shipments(db) {
    every number: Int {
      every row in result.stores {
        if covers(row.ranges, number) {
          not covers(result.unshipped, number) and every other in result.stores {
            other.id == row.id or not covers(other.ranges, number)
          }
        }
      }
    }
  }

  work_out(user, db, id, fetch(user, db))
}

// The records that every delivery needs all of, so that the desk only has to fetch them once.
pub type Records {
  batches: List<Batch>,
  shipments: List<(Text, Shipment)>,
  returned: List<CanRange>,
}
  claim is_merged(@returned)

pub fn fetch(user: User, db: State) -> Records {
  claim result.are_from(db)

  standing = access.returns(db, user).filter(((_, row)) => row.strike is none)
  Records {
    batches: access.batches(db, user),
    shipments: access.shipments(db, user),
    returned: cans.merge(standing.map(((_, row)) => row.cans)),
  }
}

pub fn work_out(user: User, db: State, id: Text, all: Records) -> Destinations {
  proved require all.are_from(db)
  claim if succeeds { is_true(result, db, id) }

  notice = access.notice(db, id)
  all_cans = cans_of(db, id, all.batches)
  is_in_force = notice?.is_in_force() == true
  off_notice = cans.without(if is_in_force { all_cans } else { [] }, notice?.current.ranges else [])
  stores = rows_for(user, db, id, all, all_cans, off_notice)
    .sorted_by(row => (-cans.total(row.ranges), unicode.name_key(row.name)))
  unshipped = cans.without(all_cans, cans_in(stores))
  proof rows_have_shipped_cans(stores, db, id)
  Destinations {
    is_in_force,
    last_withdrawal: notice?.last_withdrawal() else 0,
    stores,
    unshipped,
    unshipped_off_notice: cans.common(unshipped, off_notice),
  }
}

fn cans_of(db: State, id: Text, batches: [Batch]) -> List<CanRange> {
  proved require identical(batches, db.batches_in_order())
  claim every number: Int { covers(result, number) == is_of_delivery(db, id, number) }
  claim is_merged(result)

  cans.merge(tracing.affected_cans(batches, id) + (access.notice(db, id)?.current.ranges else []))
}

fn rows_for(
  user: User,
  db: State,
  id: Text,
  all: Records,
  all_cans: [CanRange],
  off_notice: [CanRange],
) -> List<StoreRow> {
  proved require all.are_from(db) and is_merged(all_cans) and is_merged(off_notice)
  proved require every number: Int { covers(all_cans, number) == is_of_delivery(db, id, number) }
  claim if succeeds { are_true_rows(result, db, id) }

  counted = calls_that_count(user, db, id)
  shares = by_store(all_cans, all.shipments)
  prove every store_id: Text {
    every number: Int {
      (shares.get(store_id) is some(pieces) and covers(pieces, number))
        == (is_of_delivery(db, id, number) and stock.is_shipped_to(db, store_id, number))
    }
  }

  var rows = List<StoreRow>()
  for store_id, pieces in shares {
    invariant every row in rows { is_true_row(row, db, id) }
    invariant every other_id: Text {
      rows.count(row => row.id == other_id)
        == if shares.has(other_id) and not _rest.has(other_id) { 1 } else { 0 }
    }

    store = access.store(db, user, store_id)
    ranges = cans.merge(pieces)
    row = StoreRow {
      id: store_id,
      name: store.name,
      contact: store.contact,
      ranges,
      off_notice: cans.common(ranges, off_notice),
      unheard: cans.without(ranges, heard_by(counted, store_id)),
      back: cans.total(cans.common(ranges, all.returned)),
    }

    prove is_true_row(row, db, id)
    rows.push(row)
  }

  rows
}

fn cans_in(rows: [StoreRow]) -> List<CanRange> {
  claim every number: Int {
    covers(result, number) == any row in rows { covers(row.ranges, number) }
  }

  rows.flat_map(row => copy row.ranges)
}

// Returns those of these cans that were shipped, by their store's id.
fn by_store(merged: [CanRange], shipments: [(Text, Shipment)]) -> Map<Text, List<CanRange>> {
  proved require is_merged(merged)
  claim every store_id: Text {
    every number: Int {
      (result.get(store_id) is some(pieces) and covers(pieces, number))
        == (covers(merged, number) and any (_, shipment) in shipments {
          shipment.store_id == store_id and shipment.cans.has(number)
        })
    }
  }

  var found = Map<Text, List<CanRange>>()
  for (_, shipment) in shipments {
    pieces = cans.within(merged, shipment.cans)
    if not pieces.is_empty() { found.get_or_insert(shipment.store_id, []).append(pieces) }
  }

  found
}

fn calls_that_count(user: User, db: State, id: Text) -> List<Call> {
  claim every store_id: Text {
    every number: Int {
      was_told(db, id, store_id, number)
        == any call in result { call.store_id == store_id and covers(call.ranges, number) }
    }
  }

  last_withdrawal = access.notice(db, id)?.last_withdrawal() else 0
  access.store_calls(db, user, id)
    .map(((_, call)) => copy call)
    .filter(call => call.strike is none and call.notice_version > last_withdrawal)
}

fn heard_by(counted: [Call], store_id: Text) -> List<CanRange> {
  claim every number: Int {
    covers(result, number)
      == any call in counted { call.store_id == store_id and covers(call.ranges, number) }
  }

  counted.filter(call => call.store_id == store_id).flat_map(call => copy call.ranges)
}

// ## What true rows are

pub spec fn Records.are_from(self, db: State) -> Bool {
  identical(@batches, db.batches_in_order())
    and every (id, listed) in @shipments { db.shipments.row(id) == listed }
    and every id: Text {
      if db.shipments.row(id) is some(saved) { @shipments.has((id, saved)) }
    }
}

// Each of the delivery's cans is in its own store's row, or else among those not shipped.
spec fn is_true(shown: Destinations, db: State, id: Text) -> Bool {
  are_true_rows(shown.stores, db, id) and every number: Int {
    covers(shown.unshipped, number)
      == (is_of_delivery(db, id, number) and not stock.is_shipped(db, number))
  }
}

// Each store that was shipped any of the delivery's cans has a row, and none has two.
spec fn are_true_rows(rows: [StoreRow], db: State, id: Text) -> Bool {
  every row in rows { is_true_row(row, db, id) }
    and every store_id: Text { rows.count(row => row.id == store_id) <= 1 }
    and every store_id: Text {
      every number: Int {
        if is_of_delivery(db, id, number) and stock.is_shipped_to(db, store_id, number) {
          any row in rows { row.id == store_id }
        }
      }
    }
}

// The row has just the delivery's cans that went to its store, and the store doesn't pass for told
// while it has one that it wasn't told of.
spec fn is_true_row(row: StoreRow, db: State, id: Text) -> Bool {
  every number: Int {
    covers(row.ranges, number)
      == (is_of_delivery(db, id, number) and stock.is_shipped_to(db, row.id, number))
  }
    and every number: Int {
      covers(row.unheard, number)
        == (covers(row.ranges, number) and not was_told(db, id, row.id, number))
    }
}

// The trace catches this can now, or the delivery's notice covers it.
spec fn is_of_delivery(db: State, id: Text, number: Int) -> Bool {
  opaque

  covers(db.affected_cans(id), number)
    or (db.notices.row(id) is some(notice) and covers(notice.current.ranges, number))
}

// A call about this delivery told the store of this can. It hasn't been struck out, and the notice
// hasn't been withdrawn since.
spec fn was_told(db: State, id: Text, store_id: Text, number: Int) -> Bool {
  opaque

  any place: Int {
    db.calls.row((id, place)) is some(call)
      and call.store_id == store_id
      and covers(call.ranges, number)
      and call.strike is none
      and call.notice_version > (db.notices.row(id)?.last_withdrawal() else 0)
  }
}

proof fn rows_have_shipped_cans(rows: [StoreRow], db: State, id: Text) {
  require are_true_rows(rows, db, id)
  claim every number: Int {
    (any row in rows { covers(row.ranges, number) })
      == (is_of_delivery(db, id, number) and stock.is_shipped(db, number))
  }

  prove every shipment_id: Text {
    every number: Int {
      if db.shipments.row(shipment_id) is some(shipment) and shipment.cans.has(number) {
        stock.is_shipped_to(db, shipment.store_id, number)
      }
    }
  }
}

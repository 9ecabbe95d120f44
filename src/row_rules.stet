// What's true of all the saved rows, whichever release saved them. The trace and the searches in
// stock.stet rely on these. A mutation still checks first, since a broken rule can't say why.
import server/saved_state { Checks, Tx }
import ../share/cans
import ./records { Sheet }
import ./state { State }
import ./stock

// ## What batches are made from

pub fn for_sources(before: State, after: State, edit checks: Checks) {
  State { tanks, deliveries, batches, .. } = after
  none_removed = tanks.all_changes(before.tanks, (id, _, _) => tanks.has(id))
    and deliveries.all_changes(before.deliveries, (id, _, _) => deliveries.has(id))
  sources_stay = checks.keeps_rule("tanks and deliveries stay on record", none_removed)
  proved require sources_stay

  have_sources = batches.all_new_values(
    before.batches,
    batch => copy batch.sheet,
    sheet => has_sources_of(after, sheet),
  )
  checks.guard_rule("a batch's tank, deliveries and earlier leftovers are on record", have_sources)

  stay_earlier = batches.all_old_rows(before.batches, source => {
    after.users_of_leftovers(source.id).all(batch => has_sources_of(after, batch.sheet))
  })

  checks.guard_rule("a batch stays ahead of those that took its leftovers", stay_earlier)
}

fn has_sources_of(db: State, sheet: Sheet) -> Bool {
  db.tanks.has(sheet.tank_id)
    and sheet.delivery_ids.all(id => db.deliveries.has(id))
    and sheet.leftover_ids.all(
      id => db.batches.get(id) is some(source) and source.sheet.started_at < sheet.started_at
    )
}

// ## Batches' cans

pub fn for_cans(before: State, after: State, edit checks: Checks) {
  have_own_cans = after.batches.all_changes(before.batches, (id, _, _) => has_own_cans(after, id))
  checks.guard_rule("no can number belongs to two batches", have_own_cans)
}

fn has_own_cans(db: State, id: Text) -> Bool {
  // Of two batches that overlap, one ends inside the other, so they can't both pass.
  claim if result and db.batches.row(id) is some(batch) {
    batch.id == id and every other_id: Text {
      if db.batches.row(other_id) is some(other)
          and other.id != id
          and other.sheet.cans is some(range) {
        not batch.sheet.has_can(range.last)
      }
    }
  }

  saved = db.batches.get(id) else return true
  is_shared =
    saved.sheet.cans is some(range) and stock.batch_with_cans(db, range, except_id: id) is not none
  saved.id == id and not is_shared
}

// ## Shipments

pub fn for_shipments(before: State, after: State, edit checks: Checks) {
  State { stores, shipments, .. } = after
  none_removed = stores.all_changes(before.stores, (id, _, _) => stores.has(id))
  stores_stay = checks.keeps_rule("stores stay on record", none_removed)
  proved require stores_stay

  have_stores = shipments.all_new_values(before.shipments, it => it.store_id, id => stores.has(id))
  shipments_have_stores = checks.keeps_rule("a shipment's store is on record", have_stores)
  proved require shipments_have_stores

  share_no_can = shipments.all_changes(before.shipments, (id, _, row) => {
    shipment = row else return true
    stock.shipments_with(after, shipment.cans).all(((other_id, _)) => other_id == id)
  })

  checks.guard_rule("no can is in two shipments", share_no_can)
}

// ## Returns

pub fn for_returns(before: State, after: State, edit checks: Checks) {
  State { shipments, returns, .. } = after
  are_back_once = returns.all_changes(before.returns, (id, _, row) => {
    added = row else return true
    added.strike is not none
      or stock.returns_with(after, added.cans).all(((other_id, _)) => other_id == id)
  })

  checks.guard_rule("no can is back twice", are_back_once)

  were_shipped = returns.all_new_values(
    before.returns,
    row => copy row,
    row => stock.stranded(after, row.cans).is_empty(),
  ) and shipments.all_old_rows(before.shipments, row => stock.stranded(after, row.cans).is_empty())
  checks.guard_rule("every can that's back is in a shipment", were_shipped)
}

// ## Proofs

// The guards above and an index refuse a change that breaks these. This shows that no mutation
// makes one.
pub fn prove_kept(before: State, after: State, tx: Tx) {
  if not tx.skips_proof {
    proved require if stock.has_separate_cans(before) { stock.has_separate_cans(after) }
    proved require if has_all_sources(before) { has_all_sources(after) }
    proved require if has_separate_starts(before) { has_separate_starts(after) }
    proved require if stock.has_separate_shipments(before) { stock.has_separate_shipments(after) }
    proved require if stock.has_separate_returns(before) { stock.has_separate_returns(after) }
    proved require if stock.is_sound(before) { stock.has_only_shipped_returns(after) }
  }
}

// A batch's tank, deliveries and leftovers are on record. Its leftovers come from earlier batches,
// or else the trace would miss them.
spec fn has_all_sources(db: State) -> Bool {
  every id: Text {
    if db.batches.row(id) is some(batch) {
      db.tanks.row(batch.sheet.tank_id) is not none
        and every delivery_id in batch.sheet.delivery_ids {
          db.deliveries.row(delivery_id) is not none
        }
        and every source_id in batch.sheet.leftover_ids {
          db.batches.row(source_id) is some(source)
            and source.sheet.started_at < batch.sheet.started_at
        }
    }
  }
}

// No two batches start in one tank at once, so the trace never has to guess which came first.
spec fn has_separate_starts(db: State) -> Bool {
  every id: Text {
    every other_id: Text {
      if db.batches.row(id) is some(batch)
          and db.batches.row(other_id) is some(other)
          and other_id != id {
        batch.sheet.tank_id != other.sheet.tank_id
          or batch.sheet.started_at != other.sheet.started_at
      }
    }
  }
}

pub proof fn new_state_is_valid() {
  claim stock.has_separate_cans(State {})
    and has_all_sources(State {})
    and has_separate_starts(State {})
    and stock.is_sound(State {})
}

// Recording shipments, and putting mistakes right.
import calls { Edit, Seen }
import time
import server/backend { Tx, User }
import ../share/cans { CanNumber, CanRange, covers }
import ./access
import ./days
import ./histories
import ./records { Reason, Shipment }
import ./state { State }
import ./stock

// A shipment as its form has it. `store_id` is none until a store is chosen.
pub data Details { store_id: Text?, shipped_on: time.Date, cans: CanRange }

export mutation record(user: User, edit db: State, edit tx: Tx, details: Details) -> Text {
  claim if succeeds and stock.has_separate_cans(old db) {
    every number: Int {
      if details.cans.has(number) { stock.is_batched(old db, number) }
    }
  }

  access.permit(tx.role, :record)
  id = tx.new_id()
  shipment = checked(user, db, tx.now, details, had: [])
  db.shipments.insert(id, shipment)
  histories.add(edit db.shipment_history, tx, id, :recorded, shipment, "")
  id
}

export mutation correct(
  user: User,
  edit db: State,
  edit tx: Tx,
  id: Text,
  change: Edit<Details>,
  reason: Reason,
) -> Details {
  claim if succeeds
      and stock.has_separate_cans(old db)
      and (old db).shipments.row(id) is some(before) {
    db.shipments.row(id)?.cans == result.cans and every number: Int {
      if result.cans.has(number) { before.cans.has(number) or stock.is_batched(old db, number) }
    }
  }

  access.permit(tx.role, :record)
  saved = access.shipment(db, user, id)
  details = change.over(details_of(saved))
  if details == details_of(saved) { return details }
  shipment = checked(user, db, tx.now, details, had: [saved.cans])
  check_none_back(db, saved.cans, keeps: [shipment.cans])
  db.shipments.put(id, shipment)
  histories.add(edit db.shipment_history, tx, id, :corrected, shipment, reason)
  details
}

// For a shipment that was recorded by mistake. Its history stays.
export mutation remove(
  user: User,
  edit db: State,
  edit tx: Tx,
  id: Text,
  seen: Seen<Details>,
  reason: Reason,
) {
  access.permit(tx.role, :record)
  saved = access.shipment(db, user, id)
  seen.check_unchanged(details_of(saved))
  check_none_back(db, saved.cans, keeps: [])
  db.shipments.remove(id)
  histories.add(edit db.shipment_history, tx, id, :removed, saved, reason)
}

pub fn details_of(shipment: Shipment) -> Details {
  Details { store_id: shipment.store_id, shipped_on: shipment.shipped_on, cans: shipment.cans }
}

// `had` has the cans that the shipment had before. Those aren't checked again, since their batch
// may have been corrected since.
fn checked(user: User, db: State, now: Moment, details: Details, had: [CanRange]) -> Shipment {
  store_id = details.store_id else fail calls.invalid("Choose a store.", field: "store_id")
  if not db.stores.has(store_id) {
    fail calls.invalid("That store isn't on record.", field: "store_id")
  }

  days.check_has_come(details.shipped_on, now, field: "shipped_on")
  if lowest_refused(db, details.cans, had) is some(can) {
    why = if stock.shipments_with(db, CanRange { first: can, last: can }).first()
        is some((_, other)) {
      "Can {can} was already shipped to {access.store(db, user, other.store_id).name}."
    } else {
      "No batch has can {can}."
    }

    fail calls.invalid(why, field: "cans.first")
  }

  Shipment { store_id, shipped_on: details.shipped_on, cans: details.cans }
}

fn lowest_refused(db: State, range: CanRange, had: [CanRange]) -> CanNumber? {
  claim if stock.has_separate_cans(db) and stock.has_separate_shipments(db) {
    cans.is_lowest(result, number => {
      range.has(number)
        and not covers(had, number)
        and (not stock.is_batched(db, number) or stock.is_shipped(db, number))
    })
  }

  claim if stock.has_separate_cans(db) and result is none {
    every number: Int {
      if range.has(number) { covers(had, number) or stock.is_batched(db, number) }
    }
  }

  // If it shares any can with a shipment, then it had the first of those already.
  claim if stock.has_separate_shipments(db) and result is none {
    every id: Text {
      if db.shipments.row(id) is some(saved) and cans.overlap(saved.cans, range) {
        covers(had, max(saved.cans.first, range.first))
      }
    }
  }

  cans.without(stock.unbatched(db, range) + stock.shipped(db, range), had).first()?.first
}

// Refuses to take a can that has come back out of its shipment.
fn check_none_back(db: State, had: CanRange, keeps: [CanRange]) {
  claim if stock.has_separate_returns(db) {
    succeeds == every number: Int {
      if had.has(number) and stock.is_back(db, number) { covers(keeps, number) }
    }
  }

  if cans.without(stock.back(db, had), keeps).first() is some(dropped) {
    prove had.has(dropped.first)
      and stock.is_back(db, dropped.first)
      and not covers(keeps, dropped.first)
    fail calls.invalid(
      "Can {dropped.first} has come back, so it has to stay shipped. If that return was a mistake, strike it out first."
    )
  }
}

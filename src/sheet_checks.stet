// Says what's wrong with a batch's sheet, at the field that it's in. row_rules.stet would stop
// most of these too, but couldn't tell the person why.
import calls
import time
import ../share/cans { CanRange }
import ./look_alikes
import ./records { Sheet }
import ./state { State }
import ./stock

// A clock on the factory floor may be a little ahead of the server's.
const clock_allowance = 10m

// An earlier year is a slip, and would put the batch in the wrong place in its tank's history.
const earliest_year = 2000

// A longer range is a slip, and would turn numbers that were never stamped from unknown to clear.
const max_cans = 1_000_000

pub fn check_sheet(db: State, now: Moment, id: Text, sheet: Sheet) {
  check_code(db, id, sheet.code)
  check_start(db, now, id, sheet)
  check_ingredients(db, id, sheet)
  if sheet.cans is some(range) { check_cans(db, id, range) }
}

fn check_code(db: State, id: Str, code: Str) {
  claim fails == look_alikes.is_taken(db.batches, batch => copy batch.sheet.code, id, code)

  namesake =
    look_alikes.namesake(db.batches, it => it.look, batch => copy batch.sheet.code, id, code)
  if namesake is not none {
    fail calls.invalid("Batch {code} is already on record.", field: "code")
  }
}

fn check_cans(db: State, id: Text, range: CanRange) {
  if range.count() > max_cans {
    fail calls.invalid(
      "A batch can't have over {max_cans.with_commas()} cans. Check both numbers.",
      field: "cans.last",
    )
  }

  if stock.batch_with_cans(db, range, except_id: id) is some(other) {
    fail calls.invalid(
      "Cans {cans.label_of(other.sheet.cans)} already belong to {other.sheet.code}.",
      field: "cans.first",
    )
  }
}

fn check_start(db: State, now: Moment, id: Text, sheet: Sheet) {
  claim if succeeds {
    every other_id: Text {
      if other_id != id and db.batches.row(other_id) is some(other) {
        other.sheet.tank_id != sheet.tank_id or other.sheet.started_at != sheet.started_at
      }
    }
  }

  tank = db.tanks.get(sheet.tank_id) else fail calls.invalid("Choose a tank.", field: "tank_id")
  if sheet.started_at > now + clock_allowance {
    fail calls.invalid("That time hasn't come yet.", field: "started_at")
  }

  if time.date(sheet.started_at).year < earliest_year {
    fail calls.invalid("That's too long ago. Check the year.", field: "started_at")
  }

  rival = db.batches.find(it => it.tank_and_start, (sheet.tank_id, sheet.started_at))
  if rival is some((other_id, other)) and other_id != id {
    fail calls.invalid(
      "{other.sheet.code} started in {tank.name} at that very time.",
      field: "started_at",
    )
  }
}

fn check_ingredients(db: State, id: Str, sheet: Sheet) {
  claim succeeds
    == (sheet.delivery_ids.size + sheet.leftover_ids.size > 0
      and every delivery_id in sheet.delivery_ids { db.deliveries.row(delivery_id) is not none }
      and every source_id in sheet.leftover_ids {
        source_id != id
          and db.batches.row(source_id) is some(earlier)
          and earlier.sheet.started_at < sheet.started_at
      })

  if sheet.delivery_ids.is_empty() and sheet.leftover_ids.is_empty() {
    fail calls.invalid("Choose at least one delivery, or some leftovers.", field: "delivery_ids")
  }

  if not sheet.delivery_ids.all(delivery_id => db.deliveries.has(delivery_id)) {
    fail calls.invalid("One of those deliveries isn't on record.", field: "delivery_ids")
  }

  for source_id in sheet.leftover_ids {
    source = db.batches.get(source_id)
      else fail calls.invalid("One of those batches is no longer on record.", field: "leftover_ids")
    if source_id == id or source.sheet.started_at >= sheet.started_at {
      fail calls.invalid(
        "{source.sheet.code} didn't start before this batch, so it had no leftovers to give.",
        field: "leftover_ids",
      )
    }
  }
}

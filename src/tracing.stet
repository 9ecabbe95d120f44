// Follows a delivery forward through tanks and leftovers. These functions take every batch, in the
// order that they started.
import ../share/cans { CanRange, covers }
import ./records { Batch }

// Returns whether each batch is caught.
pub fn catches(batches: [Batch], delivery_id: Text) -> List<Bool> {
  claim result.size == batches.size
  claim every i in 0..batches.size { result[i] == is_exposed(batches, delivery_id, result, i) }

  var caught = List<Bool>(), suspect_leftovers = Set<Text>(), suspect_tanks = Set<Text>()
  for done, batch in batches {
    invariant caught.size == done
    invariant every i in 0..done { caught[i] == is_exposed(batches, delivery_id, caught, i) }
    invariant every id: Text {
      suspect_leftovers.has(id) == any j in 0..done { caught[j] and batches[j].id == id }
    }

    invariant every tank_id: Text {
      suspect_tanks.has(tank_id)
        == any j in 0..done { caught[j] and lingers(batches, j, tank_id, done) }
    }

    sheet = batch.sheet
    if sheet.was_cleaned { _ = suspect_tanks.swap_remove(sheet.tank_id) }
    is_caught = sheet.delivery_ids.has(delivery_id)
      or sheet.leftover_ids.any(id => suspect_leftovers.has(id))
      or suspect_tanks.has(sheet.tank_id)
    if is_caught {
      _ = suspect_leftovers.add(batch.id)
      _ = suspect_tanks.add(sheet.tank_id)
    }

    caught.push(is_caught)
  }

  caught
}

// The brief's rule: batch `i` used the delivery, or a caught batch reached it by leftovers or a
// tank.
pub spec fn is_exposed(batches: [Batch], delivery_id: Text, caught: [Bool], i: Int) -> Bool {
  require 0 <= i < batches.size and i <= caught.size

  sheet = batches[i].sheet
  sheet.delivery_ids.has(delivery_id)
    or any j in 0..i { caught[j] and sheet.leftover_ids.has(batches[j].id) }
    or any j in 0..i { caught[j] and lingers(batches, j, sheet.tank_id, i + 1) }
}

// Whether batch `j` was in this tank, and none of the batches from there to `end` recorded cleaning
// it.
spec fn lingers(batches: [Batch], j: Int, tank_id: Text, end: Int) -> Bool {
  require 0 <= j < end <= batches.size

  batches[j].sheet.tank_id == tank_id and every k in j + 1..end {
    not (batches[k].sheet.tank_id == tank_id and batches[k].sheet.was_cleaned)
  }
}

// The last batch before `end` that was in this tank.
pub spec fn last_in_tank(batches: [Batch], tank_id: Text, end: Int) -> Int? {
  require 0 <= end <= batches.size
  claim if result is some(j) { 0 <= j < end and batches[j].sheet.tank_id == tank_id }
  claim every k in 0..end {
    if batches[k].sheet.tank_id == tank_id { result is some(j) and k <= j }
  }

  if end == 0 { return none }
  if batches[end - 1].sheet.tank_id == tank_id { return end - 1 }
  last_in_tank(batches, tank_id, end - 1)
}

// A caught batch was in this tank, and no cleaning has been recorded since.
pub spec fn is_still_in_tank(batches: [Batch], delivery_id: Text, tank_id: Text) -> Bool {
  any j in 0..batches.size {
    catches(batches, delivery_id)[j] and lingers(batches, j, tank_id, batches.size)
  }
}

pub spec fn is_affected(batches: [Batch], delivery_id: Text, number: Int) -> Bool {
  any i in 0..batches.size {
    catches(batches, delivery_id)[i] and batches[i].sheet.has_can(number)
  }
}

pub fn affected_cans(batches: [Batch], delivery_id: Text) -> List<CanRange> {
  claim every number: Int {
    covers(result, number) == is_affected(batches, delivery_id, number)
  }

  claim every i in 1..result.size { result[i - 1].last + 1 < result[i].first }

  // Whatever has been cleaned, no can that has the delivery in it is left out.
  claim every batch in batches {
    if batch.sheet.delivery_ids.has(delivery_id) {
      every number: Int {
        if batch.sheet.has_can(number) { covers(result, number) }
      }
    }
  }

  caught = catches(batches, delivery_id)
  var ranges = List<CanRange>()
  for done, batch in batches {
    invariant every number: Int {
      covers(ranges, number) == any i in 0..done { caught[i] and batches[i].sheet.has_can(number) }
    }

    if caught[done] and batch.sheet.cans is some(range) { ranges.push(range) }
  }

  cans.merge(ranges)
}

// Finds the batches, shipments and returns that have some cans, by the cans' numbers.
import server/store { Index, Indexes, InMemory, Table }
import ../share/cans { CanNumber, CanRange, covers, overlap }
import ./indexes { BatchIndexes, ReturnIndexes, ShipmentIndexes }
import ./records { Batch, Return, Shipment }
import ./state { State }

// ## The search

// `held` gives the cans that a row is found by, and `ends` its table's index of their last numbers.
trait HoldsCans: Copy + Owned + Equal { held(self) -> CanRange? }
trait ByLastCan { ends(self) -> Index<Int> }

Batch is HoldsCans {
  fn held(self) -> CanRange? { @sheet.cans }
}

Shipment is HoldsCans {
  fn held(self) -> CanRange? { @cans }
}

Return is HoldsCans {
  fn held(self) -> CanRange? {
    if @strike is none { @cans } else { none }
  }
}

BatchIndexes is ByLastCan {
  fn ends(self) -> Index<Int> { @last_can }
}

ShipmentIndexes is ByLastCan {
  fn ends(self) -> Index<Int> { @last_can }
}

ReturnIndexes is ByLastCan {
  fn ends(self) -> Index<Int> { @last_can }
}

// Returns the rows that have any of these cans, with their ids.
fn rows_with<V: HoldsCans, By: Indexes<Text, V> + ByLastCan>(
  rows: Table<Text, V, InMemory, By>,
  range: CanRange,
) -> List<(Text, V)> {
  var found = List<(Text, V)>()
  for id in ids_near(rows, range) {
    row = rows.get(id) else panic("an index only has saved rows")
    theirs = row.held() else panic("that index only has rows with cans")
    if theirs.first <= range.last { found.push((id, row)) }
  }

  found
}

// Returns the ids of the rows that may have any of these cans. A table's ranges don't overlap, so
// such a row either ends among them, or is the next to end after them.
fn ids_near<V: HoldsCans, By: Indexes<Text, V> + ByLastCan>(
  rows: Table<Text, V, InMemory, By>,
  range: CanRange,
) -> List<Text> {
  ids_ending_in(rows, range.first, next_end(rows, range.last) else range.last)
}

fn next_end<V: HoldsCans, By: Indexes<Text, V> + ByLastCan>(
  rows: Table<Text, V, InMemory, By>,
  number: CanNumber,
) -> CanNumber? {
  claim if result is some(last) {
    last > number and any id: Text { rows.row(id)?.held()?.last == last }
  } else {
    every id: Text {
      if rows.row(id)?.held() is some(range) { range.last <= number }
    }
  }

  rows.all_by(it => it.ends()).from(number + 1).limit(1).values().first()?.held()?.last
}

fn ids_ending_in<V: HoldsCans, By: Indexes<Text, V> + ByLastCan>(
  rows: Table<Text, V, InMemory, By>,
  low: Int,
  high: Int,
) -> List<Text> {
  claim every id in result {
    rows.row(id)?.held() is some(range) and low <= range.last <= high
  }

  claim every id: Text {
    if rows.row(id)?.held() is some(range) and low <= range.last <= high { result.has(id) }
  }

  rows.all_by(it => it.ends()).from(low).through(high).keys()
}

// ## Batches

// Returns a batch that has any of these cans.
pub fn batch_with_cans(db: State, range: CanRange, except_id: Str? = none) -> Batch? {
  // A row rule and a sheet's check both call this, so only these claims would notice a mistake
  // in it.
  claim if result is some(found) {
    found.id != except_id
      and found.sheet.cans is some(theirs)
      and overlap(theirs, range)
      and any id: Text { db.batches.row(id) == found }
  }

  claim if has_separate_cans(db) and result is none {
    every id: Text {
      if db.batches.row(id) is some(batch)
          and id != except_id
          and batch.sheet.cans is some(theirs) {
        not overlap(theirs, range)
      }
    }
  }

  // This much is true even if batches do overlap.
  claim if result is none {
    every id: Text {
      if db.batches.row(id) is some(batch)
          and batch.id != except_id
          and batch.sheet.cans is some(theirs) {
        not range.has(theirs.last)
      }
    }
  }

  for nearby_id in ids_near(db.batches, range) {
    nearby = db.batches.get(nearby_id) else panic("an index only has saved rows")
    theirs = nearby.sheet.cans else panic("that index only has batches with cans")
    if nearby.id != except_id and theirs.first <= range.last { return nearby }
  }

  none
}

// Returns those of these cans that no batch has.
pub fn unbatched(db: State, range: CanRange) -> List<CanRange> {
  claim cans.is_merged(result)
  claim if has_separate_cans(db) {
    every number: Int {
      covers(result, number) == (range.has(number) and not is_batched(db, number))
    }
  }

  var batched = List<CanRange>()
  for id in ids_near(db.batches, range) {
    batched.push(db.batches.get(id)?.sheet.cans else panic("that index only has batches with cans"))
  }

  cans.without([range], batched)
}

// ## Shipments

// Returns the shipments that have any of these cans, with their ids.
pub fn shipments_with(db: State, range: CanRange) -> List<(Text, Shipment)> {
  claim every (id, found) in result { db.shipments.row(id) == found and overlap(found.cans, range) }
  claim if has_separate_shipments(db) {
    every id: Text {
      if db.shipments.row(id) is some(saved) and overlap(saved.cans, range) {
        result.has((id, saved))
      }
    }
  }

  rows_with(db.shipments, range)
}

// Returns those of these cans that a shipment has.
pub fn shipped(db: State, range: CanRange) -> List<CanRange> {
  claim if has_separate_shipments(db) {
    every number: Int {
      covers(result, number) == (range.has(number) and is_shipped(db, number))
    }
  }

  cans.common(shipments_with(db, range).map(((_, shipment)) => shipment.cans), [range])
}

// ## Returns

// The same as `shipments_with`, for the returns that haven't been struck out.
pub fn returns_with(db: State, range: CanRange) -> List<(Text, Return)> {
  claim every (id, found) in result {
    db.returns.row(id) == found and found.strike is none and overlap(found.cans, range)
  }

  claim if has_separate_returns(db) {
    every id: Text {
      if db.returns.row(id) is some(saved) and saved.strike is none and overlap(saved.cans, range) {
        result.has((id, saved))
      }
    }
  }

  rows_with(db.returns, range)
}

// Returns those of these cans that are back.
pub fn back(db: State, range: CanRange) -> List<CanRange> {
  claim if has_separate_returns(db) {
    every number: Int {
      covers(result, number) == (range.has(number) and is_back(db, number))
    }
  }

  cans.common(returns_with(db, range).map(((_, row)) => row.cans), [range])
}

// Returns those of these cans that are back, and yet in no shipment.
pub fn stranded(db: State, range: CanRange) -> List<CanRange> {
  cans.without(back(db, range), shipped(db, range))
}

// ## Specifications

pub spec fn is_batched(db: State, number: Int) -> Bool {
  any id: Text {
    db.batches.row(id) is some(batch) and batch.sheet.has_can(number)
  }
}

pub spec fn is_back(db: State, number: Int) -> Bool {
  any id: Text {
    db.returns.row(id) is some(row) and row.strike is none and row.cans.has(number)
  }
}

pub spec fn is_shipped(db: State, number: Int) -> Bool {
  any id: Text {
    db.shipments.row(id) is some(shipment) and shipment.cans.has(number)
  }
}

pub spec fn is_shipped_to(db: State, store_id: Text, number: Int) -> Bool {
  any id: Text {
    db.shipments.row(id) is some(shipment)
      and shipment.store_id == store_id
      and shipment.cans.has(number)
  }
}

// No can number belongs to two batches, and each batch is saved under its own id.
pub spec fn has_separate_cans(db: State) -> Bool {
  every id: Text {
    if db.batches.row(id) is some(batch) {
      batch.id == id and every other_id: Text {
        if db.batches.row(other_id) is some(other)
            and other_id != id
            and batch.sheet.cans is some(ours)
            and other.sheet.cans is some(theirs) {
          not overlap(ours, theirs)
        }
      }
    }
  }
}

pub spec fn has_separate_shipments(db: State) -> Bool {
  every id: Text {
    every other_id: Text {
      if db.shipments.row(id) is some(ours)
          and db.shipments.row(other_id) is some(theirs)
          and other_id != id {
        not overlap(ours.cans, theirs.cans)
      }
    }
  }
}

pub spec fn has_separate_returns(db: State) -> Bool {
  every id: Text {
    every other_id: Text {
      if db.returns.row(id) is some(ours)
          and db.returns.row(other_id) is some(theirs)
          and other_id != id
          and ours.strike is none
          and theirs.strike is none {
        not overlap(ours.cans, theirs.cans)
      }
    }
  }
}

pub spec fn has_only_shipped_returns(db: State) -> Bool {
  every number: Int {
    if is_back(db, number) { is_shipped(db, number) }
  }
}

pub spec fn is_sound(db: State) -> Bool {
  has_separate_shipments(db) and has_separate_returns(db) and has_only_shipped_returns(db)
}

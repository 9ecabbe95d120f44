// Finds where cans are, by their numbers.
import ../share/cans { CanNumber, CanRange, covers, overlap }
import ./records { Return, Shipment }
import ./state { State }

// Returns the shipments that have any of these cans, with their ids. Shipments don't overlap, so
// each either ends among them, or is the next to end after them.
pub fn shipments_with(db: State, range: CanRange) -> List<(Text, Shipment)> {
  claim every (id, found) in result { db.shipments.row(id) == found and overlap(found.cans, range) }
  claim if has_separate_shipments(db) {
    every id: Text {
      if db.shipments.row(id) is some(saved) and overlap(saved.cans, range) {
        result.has((id, saved))
      }
    }
  }

  var found = List<(Text, Shipment)>()
  for id in shipments_ending_in(
    db,
    range.first,
    next_shipment_end(db, range.last) else range.last,
  ) {
    shipment = db.shipments.get(id) else panic("an index only has saved rows")
    if shipment.cans.first <= range.last { found.push((id, shipment)) }
  }

  found
}

fn next_shipment_end(db: State, number: CanNumber) -> CanNumber? {
  claim if result is some(last) {
    last > number and any id: Text { db.shipments.row(id)?.cans.last == last }
  } else {
    every id: Text {
      if db.shipments.row(id) is some(saved) { saved.cans.last <= number }
    }
  }

  db.shipments.all_by(it => it.last_can).from(number + 1).limit(1).values().first()?.cans.last
}

fn shipments_ending_in(db: State, low: Int, high: Int) -> List<Text> {
  claim every id in result {
    db.shipments.row(id) is some(saved) and low <= saved.cans.last <= high
  }

  claim every id: Text {
    if db.shipments.row(id) is some(saved) and low <= saved.cans.last <= high { result.has(id) }
  }

  db.shipments.all_by(it => it.last_can).from(low).through(high).keys()
}

// Returns those of these cans that a shipment has.
pub fn shipped(db: State, range: CanRange) -> List<CanRange> {
  claim if has_separate_shipments(db) {
    every number: Int {
      covers(result, number) == (range.has(number) and is_shipped(db, number))
    }
  }

  cans.common(shipments_with(db, range).map(((_, shipment)) => shipment.cans), [range])
}

// The same as `shipments_with`, for the returns that haven't been struck out.
pub fn returns_with(db: State, range: CanRange) -> List<(Text, Return)> {
  claim every (id, found) in result {
    db.returns.row(id) == found and found.strike is none and overlap(found.cans, range)
  }

  claim if has_separate_returns(db) {
    every id: Text {
      if db.returns.row(id) is some(saved) and saved.strike is none and overlap(saved.cans, range) {
        result.has((id, saved))
      }
    }
  }

  var found = List<(Text, Return)>()
  for id in returns_ending_in(db, range.first, next_return_end(db, range.last) else range.last) {
    row = db.returns.get(id) else panic("an index only has saved rows")
    if row.cans.first <= range.last { found.push((id, row)) }
  }

  found
}

fn next_return_end(db: State, number: CanNumber) -> CanNumber? {
  claim if result is some(last) {
    last > number and any id: Text {
      db.returns.row(id) is some(saved) and saved.strike is none and saved.cans.last == last
    }
  } else {
    every id: Text {
      if db.returns.row(id) is some(saved) and saved.strike is none { saved.cans.last <= number }
    }
  }

  db.returns.all_by(it => it.last_can).from(number + 1).limit(1).values().first()?.cans.last
}

fn returns_ending_in(db: State, low: Int, high: Int) -> List<Text> {
  claim every id in result {
    db.returns.row(id) is some(saved) and saved.strike is none and low <= saved.cans.last <= high
  }

  claim every id: Text {
    if db.returns.row(id) is some(saved)
        and saved.strike is none
        and low <= saved.cans.last <= high {
      result.has(id)
    }
  }

  db.returns.all_by(it => it.last_can).from(low).through(high).keys()
}

// Returns those of these cans that are back.
pub fn back(db: State, range: CanRange) -> List<CanRange> {
  claim if has_separate_returns(db) {
    every number: Int {
      covers(result, number) == (range.has(number) and is_back(db, number))
    }
  }

  cans.common(returns_with(db, range).map(((_, row)) => row.cans), [range])
}

// Returns those of these cans that are back, and yet in no shipment.
pub fn stranded(db: State, range: CanRange) -> List<CanRange> {
  cans.without(back(db, range), shipped(db, range))
}

pub spec fn is_back(db: State, number: Int) -> Bool {
  any id: Text {
    db.returns.row(id) is some(row) and row.strike is none and row.cans.has(number)
  }
}

pub spec fn is_shipped(db: State, number: Int) -> Bool {
  any id: Text {
    db.shipments.row(id) is some(shipment) and shipment.cans.has(number)
  }
}

pub spec fn is_shipped_to(db: State, store_id: Text, number: Int) -> Bool {
  any id: Text {
    db.shipments.row(id) is some(shipment)
      and shipment.store_id == store_id
      and shipment.cans.has(number)
  }
}

pub spec fn has_separate_shipments(db: State) -> Bool {
  every id: Text {
    every other_id: Text {
      if db.shipments.row(id) is some(ours)
          and db.shipments.row(other_id) is some(theirs)
          and other_id != id {
        not overlap(ours.cans, theirs.cans)
      }
    }
  }
}

pub spec fn has_separate_returns(db: State) -> Bool {
  every id: Text {
    every other_id: Text {
      if db.returns.row(id) is some(ours)
          and db.returns.row(other_id) is some(theirs)
          and other_id != id
          and ours.strike is none
          and theirs.strike is none {
        not overlap(ours.cans, theirs.cans)
      }
    }
  }
}

pub spec fn has_only_shipped_returns(db: State) -> Bool {
  every number: Int {
    if is_back(db, number) { is_shipped(db, number) }
  }
}

pub spec fn is_sound(db: State) -> Bool {
  has_separate_shipments(db) and has_separate_returns(db) and has_only_shipped_returns(db)
}

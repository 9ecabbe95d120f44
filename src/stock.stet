// Finds where cans are, by their numbers.
import ../share/cans { CanRange, covers, overlap }
import ./records { Shipment }
import ./state { State }

// Returns the shipments that have any of these cans, with their ids. Shipments don't overlap, so
// each either ends among them, or is the next to end after them.
pub fn shipments_with(db: State, range: CanRange) -> List<(Text, Shipment)> {
  claim every (id, found) in result { db.shipments.row(id) == found and overlap(found.cans, range) }
  claim if has_separate_shipments(db) {
    every id: Text {
      if db.shipments.row(id) is some(saved) and overlap(saved.cans, range) {
        result.has((id, saved))
      }
    }
  }

  among = db.shipments.all_by(it => it.last_can).from(range.first).through(range.last).to_list()
  next = db.shipments.all_by(it => it.last_can).from(range.last + 1).limit(1).to_list()
  among + next.filter(((_, shipment)) => shipment.cans.first <= range.last)
}

// Returns those of these cans that a shipment has.
pub fn shipped(db: State, range: CanRange) -> List<CanRange> {
  claim if has_separate_shipments(db) {
    every number: Int {
      covers(result, number) == (range.has(number) and is_shipped(db, number))
    }
  }

  cans.common(shipments_with(db, range).map(((_, shipment)) => shipment.cans), [range])
}

pub spec fn is_shipped(db: State, number: Int) -> Bool {
  any id: Text {
    db.shipments.row(id) is some(shipment) and shipment.cans.has(number)
  }
}

pub spec fn is_shipped_to(db: State, store_id: Text, number: Int) -> Bool {
  any id: Text {
    db.shipments.row(id) is some(shipment)
      and shipment.store_id == store_id
      and shipment.cans.has(number)
  }
}

pub spec fn has_separate_shipments(db: State) -> Bool {
  every id: Text {
    every other_id: Text {
      if db.shipments.row(id) is some(ours)
          and db.shipments.row(other_id) is some(theirs)
          and other_id != id {
        not overlap(ours.cans, theirs.cans)
      }
    }
  }
}

// How saved rows are found by something other than their ids. `add_unique` also keeps two rows from
// sharing a key. A `look` can't be unique, since an earlier release may have saved look-alikes.
import unicode
import server/private_rows { Private }
import server/store
import ./look_alikes { look_of }
import ./records { Batch, Return, SavedDelivery, SavedStore, Shipment, Tank }

pub data TankIndexes { name: store.Index<Text>, look: store.Index<Text> }

pub TankIndexes is store.Indexes<Text, Tank> {
  fn add_keys(edit self, _id: Text, tank: Tank) {
    @name.add_unique(unicode.name_key(tank.name))
    @look.add(look_of(tank.name))
  }
}

pub data DeliveryIndexes { code: store.Index<Text>, look: store.Index<Text> }

pub DeliveryIndexes is store.Indexes<Text, Private<SavedDelivery>> {
  fn add_keys(edit self, _id: Text, row: Private<SavedDelivery>) {
    code = copy row.read_for_index(@code).details.code
    @code.add_unique(unicode.name_key(code))
    @look.add(look_of(code))
  }
}

pub data BatchIndexes {
  code: store.Index<Text>,
  look: store.Index<Text>,
  tank_and_start: store.Index<(Text, Moment)>,
  last_can: store.Index<Int>,
}

pub BatchIndexes is store.Indexes<Text, Batch> {
  fn add_keys(edit self, _id: Text, batch: Batch) {
    @code.add_unique(unicode.name_key(batch.sheet.code))
    @look.add(look_of(batch.sheet.code))
    @tank_and_start.add_unique((batch.sheet.tank_id, batch.sheet.started_at))
    if batch.sheet.cans is some(range) { @last_can.add(range.last) }
  }
}

pub data StoreIndexes { name: store.Index<Text>, look: store.Index<Text> }

pub StoreIndexes is store.Indexes<Text, SavedStore> {
  fn add_keys(edit self, _id: Text, row: SavedStore) {
    @name.add_unique(unicode.name_key(row.details.name))
    @look.add(look_of(row.details.name))
  }
}

pub data ShipmentIndexes { last_can: store.Index<Int> }

pub ShipmentIndexes is store.Indexes<Text, Shipment> {
  fn add_keys(edit self, _id: Text, shipment: Shipment) { @last_can.add(shipment.cans.last) }
}

// This leaves out the returns that have been struck out.
pub data ReturnIndexes { last_can: store.Index<Int> }

pub ReturnIndexes is store.Indexes<Text, Return> {
  fn add_keys(edit self, _id: Text, row: Return) {
    if row.strike is none { @last_can.add(row.cans.last) }
  }
}

// Who may see and do what. Everyone with an account works for the cannery, and may read its
// records. Queries and mutations get their rows from these functions, and don't test the user
// themselves.
import calls
import server/backend { User }
import server/private_rows { Private }
import ../share/cans { CanNumber, CanRange }
import ./records {
  Batch, Call, DeliveryCorrection, Flag, History, Notice, Return, SavedDelivery, SavedStore, Sheet,
  Shipment, Store, Tank, Version, Versioned,
}
import ./roles { Role }
import ./state { State }
import ./stock

// Recording covers tanks, deliveries, batches, flags and all that's about the stores. Deciding is
// what becomes of a recall.
pub type Action = record | decide

pub fn may(rank: Int, action: Action) -> Bool {
  match action {
    :record => rank >= Role.quality.rank()
    :decide => rank >= Role.manager.rank()
  }
}

table refusal(action: Action) -> Str {
  :record => "Only quality staff and managers can change the records."
  :decide => "Only a manager can decide on a recall or change its notice."
}

pub fn permit(rank: Int, action: Action) {
  if not may(rank, action) { fail calls.forbidden(refusal(action)) }
}

// ## Reading
// Each of these takes a User, which an export that's open to shoppers doesn't have.

pub fn inside<T: Copy + Owned>(_user: User, row: Private<T>) -> T {
  copy (row.read(private_rows.read_as(row.owner)) else panic("its owner can read a row"))
}

pub fn tanks(db: State, _user: User) -> Map<Text, Tank> {
  claim every id: Text { result.get(id) == db.tanks.row(id) }

  db.tanks.all().to_map()
}

pub fn tank(db: State, _user: User, id: Str) -> Tank {
  db.tanks.get(id) else fail calls.not_found("That tank isn't on record.")
}

pub fn deliveries(db: State, user: User) -> List<(Text, SavedDelivery)> {
  db.deliveries.all().map(row => (row.key(), inside(user, row.value())))
}

pub fn delivery(db: State, user: User, id: Str) -> SavedDelivery {
  inside(user, db.deliveries.get(id) else fail calls.not_found("That delivery isn't on record."))
}

// Oldest first.
pub fn batches(db: State, _user: User) -> List<Batch> { db.batches_in_order() }

pub fn batch(db: State, _user: User, id: Str) -> Batch {
  db.batches.get(id)
    else fail calls.not_found("That batch isn't on record. It may have been removed.")
}

// Oldest first.
pub fn flags(db: State, _user: User, delivery_id: Str) -> List<Flag> {
  db.flags.all().under(delivery_id).values()
}

// The ids of the deliveries that have ever had a flag or a notice.
pub fn ever_suspected(db: State, _user: User) -> Set<Text> {
  Set.of(db.flags.all().keys().map(((id, _)) => copy id) + db.notices.all().keys())
}

pub fn stores(db: State, _user: User) -> Map<Text, SavedStore> {
  claim every id: Text { result.get(id) == db.stores.row(id) }

  db.stores.all().to_map()
}

pub fn store(db: State, _user: User, id: Str) -> Store {
  db.stores.get(id)?.details else fail calls.not_found("That store isn't on record.")
}

// With their ids, in the order that they were recorded.
pub fn shipments(db: State, _user: User) -> List<(Text, Shipment)> {
  claim every (id, listed) in result { db.shipments.row(id) == listed }
  claim every id: Text {
    if db.shipments.row(id) is some(saved) { result.has((id, saved)) }
  }

  db.shipments.all().to_list()
}

pub fn shipment(db: State, _user: User, id: Str) -> Shipment {
  db.shipments.get(id)
    else fail calls.not_found("That shipment isn't on record. It may have been removed.")
}

// With their keys, oldest first.
pub fn store_calls(db: State, _user: User, delivery_id: Str) -> List<((Text, Int), Call)> {
  claim every (key, call) in result { key.0 == delivery_id and db.calls.row(key) == call }
  claim every place: Int {
    if db.calls.row((delivery_id, place)) is some(call) { result.has(((delivery_id, place), call)) }
  }

  db.calls.all().under(delivery_id).to_list()
}

pub fn store_call(db: State, _user: User, delivery_id: Str, place: Int) -> Call {
  db.calls.get((delivery_id, place)) else fail calls.not_found("That call isn't on record.")
}

// With their ids, oldest first. This has those that were struck out too.
pub fn returns(db: State, _user: User) -> List<(Text, Return)> {
  claim every (id, listed) in result { db.returns.row(id) == listed }
  claim every id: Text {
    if db.returns.row(id) is some(saved) { result.has((id, saved)) }
  }

  db.returns.all().to_list()
}

pub fn one_return(db: State, _user: User, id: Str) -> Return {
  db.returns.get(id) else fail calls.not_found("That return isn't on record.")
}

// ## Reading a history
// Each is oldest first. A batch or a shipment that has been removed still has one.

pub fn batch_history(db: State, _user: User, id: Str) -> List<Version<Sheet>> {
  versions_in(db.batch_history, id) else fail calls.not_found("That batch isn't on record.")
}

pub fn store_history(db: State, _user: User, id: Str) -> List<Version<Store>> {
  versions_in(db.store_history, id) else fail calls.not_found("That store isn't on record.")
}

pub fn shipment_history(db: State, _user: User, id: Str) -> List<Version<Shipment>> {
  versions_in(db.shipment_history, id) else fail calls.not_found("That shipment isn't on record.")
}

pub fn delivery_history(db: State, _user: User, id: Str) -> List<DeliveryCorrection> {
  db.delivery_history.all().under(id).values()
}

fn versions_in<T: Versioned>(history: History<T>, id: Str) -> List<Version<T>>? {
  versions = history.all().under(id).values()
  if versions.is_empty() { none } else { versions }
}

// ## Reading every correction of one kind
// Each comes with its record's id. A removal counts as a correction.

pub fn batch_corrections(db: State, _user: User) -> List<(Text, Version<Sheet>)> {
  corrections_in(db.batch_history)
}

pub fn store_corrections(db: State, _user: User) -> List<(Text, Version<Store>)> {
  corrections_in(db.store_history)
}

pub fn shipment_corrections(db: State, _user: User) -> List<(Text, Version<Shipment>)> {
  corrections_in(db.shipment_history)
}

pub fn delivery_corrections(db: State, _user: User) -> List<(Text, DeliveryCorrection)> {
  db.delivery_history.all().map(row => (copy row.key().0, row.value()))
}

// Leaves out each record's first version, which only says that it was recorded.
fn corrections_in<T: Versioned>(history: History<T>) -> List<(Text, Version<T>)> {
  var found = List<(Text, Version<T>)>()
  for row in history.all() {
    (id, place) = row.key()
    if place > 0 { found.push((id, row.value())) }
  }

  found
}

// ## What's public

pub fn notice(db: State, delivery_id: Str) -> Notice? { db.notices.get(delivery_id) }

pub fn notices(db: State) -> Map<Text, Notice> {
  claim every id: Text { result.get(id) == db.notices.row(id) }

  db.notices.all().to_map()
}

// This is all that a shopper learns about a batch. It's on their can's label too.
pub fn product_in(db: State, number: CanNumber) -> Text? {
  claim if stock.has_separate_cans(db) {
    every id: Text {
      if db.batches.row(id) is some(saved) and saved.sheet.has_can(number) {
        result == saved.sheet.product
      }
    }
  }

  claim result is none or any id: Text {
    db.batches.row(id) is some(saved) and saved.sheet.has_can(number)
  }

  stock.batch_with_cans(db, CanRange { first: number, last: number })?.sheet.product
}

// The same for a case. It has a product once for each of its batches that has any of the cans.
pub fn products_in(db: State, case: CanRange) -> List<Text> {
  claim every name: Text { result.has(name) == is_product_in(db, case, name) }

  db.batches_in_order()
    .filter(batch => batch.sheet.cans is some(range) and range.meets(case))
    .map(batch => copy batch.sheet.product)
}

pub spec fn is_product_in(db: State, case: CanRange, name: Text) -> Bool {
  any id: Text {
    db.batches.row(id) is some(batch)
      and batch.sheet.product == name
      and batch.sheet.cans is some(range)
      and cans.overlap(range, case)
  }
}

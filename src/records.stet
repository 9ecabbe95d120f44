// What the cannery writes down. A form shows the message that follows each `where`.
import time
import server/private_rows { Private }
import server/store
import ../share/cans { CanRange }

// A short name that's painted on a tank, or written on a delivery note or a batch sheet.
pub type Code = Text where not it.is_blank() and it.char_count() <= 20, "Enter 1 to 20 characters."

pub type Name = Text where not it.is_blank() and it.char_count() <= 80, "Enter 1 to 80 characters."

pub type Reason = Text
  where not it.is_blank() and it.char_count() <= 1_000, "Enter 1 to 1,000 characters."

pub data Tank { name: Code }
pub data Delivery { code: Code, produce: Name, supplier: Name, received_on: time.Date }
pub data SavedDelivery { details: Delivery }

pub type Ids = List<Text>
  where it.size <= 50 and Set.of(it).size == it.size, "Choose up to 50, each only once."

// All that's written down about one batch. `was_cleaned` is whether its tank was cleaned first, and
// `leftover_ids` are the earlier batches whose leftovers went into it. `cans` is none if it filled
// none, as when it was dumped.
pub data Sheet {
  code: Code,
  product: Name,
  tank_id: Text,
  started_at: Moment,
  was_cleaned: Bool,
  delivery_ids: Ids,
  leftover_ids: Ids,
  cans: CanRange?,
}

pub fn Sheet.has_can(self, number: Int) -> Bool {
  // The claims about ranges and verdicts call this too, so only this one would notice a mistake in
  // it.
  claim result == (@cans is some(range) and range.first <= number <= range.last)

  @cans is some(range) and range.has(number)
}

pub data Batch { id: Text, sheet: Sheet }

// Someone raised a flag on a delivery, or a manager dismissed one. `notice_versions` is how many
// versions its notice had then, since any later one answers the flag.
pub data Flag {
  is_raised: Bool,
  reason: Private<Text>,
  notice_versions: Int,
  author_id: Text,
  at: Moment,
}

pub data Wording { headline: Name, hazard: Reason, advice: Reason }

// A notice as it was published. It has its own copy of everything, so that later changes to the
// records can't alter it. One that's withdrawn says why, and covers no cans.
pub data Edition {
  wording: Wording,
  products: List<Text>,
  ranges: List<CanRange>,
  withdrawal: Reason?,
  author_id: Text,
  at: Moment,
} where (withdrawal is none) == (ranges.size > 0)

// `earlier` is oldest first.
pub data Notice { current: Edition, earlier: List<Edition> }

pub fn Notice.is_in_force(self) -> Bool {
  // The rule about publishing lets off a notice that isn't in force, so that has to mean that it
  // covers nothing.
  claim result == not @current.ranges.is_empty()

  @current.withdrawal is none
}

pub fn Notice.version(self) -> Int { @earlier.size + 1 }

pub fn Notice.editions(self) -> List<Edition> {
  // The rule that keeps old versions calls this too, so only this claim would notice one being
  // dropped.
  claim result.size == @earlier.size + 1
    and result[..@earlier.size] == @earlier
    and result.last() == @current

  @earlier + [copy @current]
}

// The latest version that was a withdrawal, or 0 if none was.
pub fn Notice.last_withdrawal(self) -> Int {
  claim 0 <= result <= @version()
  claim result == 0 or @editions()[result - 1].withdrawal is not none
  claim every i in result..@version() { @editions()[i].withdrawal is none }

  if not @is_in_force() { return @version() }
  (@earlier.find_last_where(edition => edition.withdrawal is not none) else -1) + 1
}

pub type Contact = Text
  where not it.is_blank() and it.char_count() <= 1_000, "Enter 1 to 1,000 characters."

pub data Store { name: Name, contact: Contact }
pub data SavedStore { details: Store }
pub data Shipment { store_id: Text, shipped_on: time.Date, cans: CanRange }

// Someone struck out a call or a return that was a mistake.
pub data Strike { reason: Text, author_id: Text, at: Moment }

pub type Note = Text where it.char_count() <= 1_000, "Enter up to 1,000 characters."

// Someone told a store of these cans. `notice_version` is the version that was then in force.
pub data Call {
  store_id: Text,
  ranges: List<CanRange>,
  note: Note,
  notice_version: Int,
  author_id: Text,
  at: Moment,
  strike: Strike? = none,
}

// These cans came back. Which store sent each is worked out from the shipments.
pub data Return { cans: CanRange, author_id: Text, at: Moment, strike: Strike? = none }

// ## Histories

// The versions of every batch, of every store or of every shipment. The key is the record's id, and
// the version's place in its history, from 0.
pub type History<T: Versioned> = store.Table<(Text, Int), Version<T>>

pub type VersionKind = recorded | corrected | removed

// `details` are the record's as they were saved, or as they were when it was removed.
pub data Version<T: Owned> {
  kind: VersionKind,
  details: T,
  reason: Text,
  author_id: Text,
  at: Moment,
}

// Earlier releases saved a batch's `details` under another name, which is kept so that they and
// this one can read each other's data.
pub trait Versioned: store.Row + Copy + Equal + Owned { const saved_as: Str = "details" }

pub Sheet is Versioned { saved_as = "sheet" }
pub Store is Versioned
pub Shipment is Versioned
pub Version<T: Versioned> is store.Row { details as T.saved_as }

// A delivery's history has only its corrections, so each has the row from before as well as after.
pub data DeliveryCorrection {
  before: Private<SavedDelivery>,
  after: Private<SavedDelivery>,
  reason: Private<Text>,
  author_id: Text,
  at: Moment,
}

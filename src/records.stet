// What quality staff write down. A form shows the message that follows each `where`.
import time
import ../share/cans { CanRange }

// A short name that's painted on a tank, or written on a delivery note or a batch sheet.
pub type Code = Text where not it.is_blank() and it.char_count() <= 20, "Enter 1 to 20 characters."

pub type Name = Text where not it.is_blank() and it.char_count() <= 80, "Enter 1 to 80 characters."

pub type Reason = Text
  where not it.is_blank() and it.char_count() <= 1_000, "Enter 1 to 1,000 characters."

pub data Tank { name: Code }
pub data Delivery { code: Code, produce: Name, supplier: Name, received_on: time.Date }
pub data SavedDelivery { details: Delivery }

pub type Ids = List<Text>
  where it.size <= 50 and Set.of(it).size == it.size, "Choose up to 50, each only once."

// All that's written down about one batch. `was_cleaned` is whether its tank was cleaned first, and
// `leftover_ids` are the earlier batches whose leftovers went into it.
pub data Sheet {
  code: Code,
  product: Name,
  tank_id: Text,
  started_at: Moment,
  was_cleaned: Bool,
  delivery_ids: Ids,
  leftover_ids: Ids,
  cans: CanRange,
}

pub data Batch { id: Text, sheet: Sheet }

pub type EntryKind = recorded | corrected | removed

// One entry in a batch's history. It has the sheet as it was saved, or as it was when it was
// removed.
pub data Entry { kind: EntryKind, sheet: Sheet, reason: Text, author_id: Text, at: Moment }

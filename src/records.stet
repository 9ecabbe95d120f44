// What quality staff write down. A form shows the message that follows each `where`.
import time

// A short name that's painted on a tank, or written on a delivery note or a batch sheet.
pub type Code = Text where not it.is_blank() and it.char_count() <= 20, "Enter 1 to 20 characters."

pub type Name = Text where not it.is_blank() and it.char_count() <= 80, "Enter 1 to 80 characters."

pub data Tank { name: Code }
pub data Delivery { code: Code, produce: Name, supplier: Name, received_on: time.Date }

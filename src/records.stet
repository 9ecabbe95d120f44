// What quality staff write down. A form shows the message that follows each `where`.

// A short name that's painted on a tank, or written on a delivery note or a batch sheet.
pub type Code = Text where not it.is_blank() and it.char_count() <= 20, "Enter 1 to 20 characters."

pub data Tank { name: Code }

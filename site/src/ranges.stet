// Ranges of can numbers, as staff and shoppers both see them.
import ../../share/cans { CanRange }

pub view Ranges(ranges: [CanRange], label: Str) {
  <ul class="ranges" aria-label={label}>
    for range in ranges key range.first { <li class="stamp">{range.label()}</li> }
  </ul>
}

// Gives "1 can" or "1,500 cans".
pub fn count_cans(ranges: [CanRange]) -> Text {
  total = cans.total(ranges)
  if total == 1 { "1 can" } else { "{total.with_commas()} cans" }
}

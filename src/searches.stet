// A search is tried on every row, so a huge one would keep the server from answering shoppers.
import calls

// No row has 200 characters to search.
const max_search_chars = 500

// This is enough to name over 500 tanks.
const max_filter_bytes = 20_000

pub fn check_size(search: Str, filter: Str = "") {
  if search.char_count() > max_search_chars or filter.size > max_filter_bytes {
    fail calls.invalid("That search is too long.")
  }
}

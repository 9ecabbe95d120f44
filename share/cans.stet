// The numbers that are stamped on cans, and ranges of them.

pub type CanNumber = Int where 1 <= it <= 999_999_999_999, "Enter a can number of up to 12 digits."

const highest_number = 999_999_999_999

// The most cans that a shopper can check at once.
pub const most_in_a_check = 10_000

// Both ends are included.
pub data CanRange { first: CanNumber, last: CanNumber }
  where first <= last, "The last can's number can't be lower than the first's."

pub fn CanRange.has(self, number: Int) -> Bool {
  // The other claims rest on this function, so only this one would notice a mistake in it.
  claim result == not (number < @first or number > @last)

  @first <= number <= @last
}

// Whether some can is in both.
pub spec fn overlap(a: CanRange, b: CanRange) -> Bool {
  max(a.first, b.first) <= min(a.last, b.last)
}

pub fn CanRange.meets(self, other: CanRange) -> Bool {
  claim result == overlap(self, other)

  @first <= other.last and other.first <= @last
}

pub fn CanRange.count(self) -> Int { @last - @first + 1 }

pub fn CanRange.label(self) -> Text {
  if @first == @last { "{@first}" } else { "{@first}–{@last}" }
}

// For a batch's cans.
pub fn label_of(filled: CanRange?) -> Text { filled?.label() else "No cans" }

pub fn covers(ranges: [CanRange], number: Int) -> Bool {
  claim result == any range in ranges { range.has(number) }

  ranges.any(range => range.has(number))
}

// The ranges mustn't overlap.
pub fn total(ranges: [CanRange]) -> Int {
  claim result == lengths(ranges)

  ranges.sum(range => range.count())
}

// How many of the numbers from `start` up to `end`, which is left out, are in these ranges.
pub spec fn count_one_by_one(ranges: [CanRange], start: Int, end: Int) -> Int {
  decreases end - start

  if end <= start { return 0 }
  count_one_by_one(ranges, start, end - 1) + if covers(ranges, end - 1) { 1 } else { 0 }
}

// Adding up the lengths of merged ranges counts each of their cans once.
pub proof fn lengths_count_each_once(merged: [CanRange], window: CanRange) {
  require is_merged(merged)
  require every number: Int {
    if covers(merged, number) { window.has(number) }
  }

  claim lengths(merged) == count_one_by_one(merged, window.first, window.last + 1)

  prove every range in merged { covers(merged, range.first) and covers(merged, range.last) }

  counted_so_far(merged, merged.size, window.first, window.last + 1)
}

pub spec fn lengths(ranges: [CanRange]) -> Int { ranges.sum(range => range.last - range.first + 1) }

// The numbers before `end` have the first `done` ranges, though perhaps only part of the last.
proof fn counted_so_far(merged: [CanRange], done: Int, start: Int, end: Int) {
  require is_merged(merged) and 0 <= done <= merged.size
  require every i in 0..merged.size {
    start <= merged[i].first and (merged[i].first < end) == (i < done)
  }

  decreases end - start
  claim count_one_by_one(merged, start, end)
    == lengths(merged[..done]) - if done == 0 { 0 } else { max(0, merged[done - 1].last + 1 - end) }

  if end <= start { return }
  starts_here = done > 0 and merged[done - 1].first == end - 1
  counted_so_far(merged, if starts_here { done - 1 } else { done }, start, end - 1)
}

// They're in order, and no two touch.
pub spec fn is_merged(ranges: [CanRange]) -> Bool {
  every j in 0..ranges.size {
    every i in 0..j { ranges[i].last + 1 < ranges[j].first }
  }
}

// Returns the shortest list of ranges that has the same cans.
pub fn merge(ranges: [CanRange]) -> List<CanRange> {
  claim every number: Int { covers(result, number) == covers(ranges, number) }
  claim is_merged(result)

  in_order = ranges.sorted_by(range => range.first)
  var merged = List<CanRange>()
  for done, range in in_order {
    invariant every number: Int { covers(merged, number) == covers(in_order[..done], number) }

    extend(edit merged, range)
  }

  merged
}

// Adds a range at the end, as part of the last one if the two touch.
fn extend(edit merged: List<CanRange>, range: CanRange) {
  proved require if merged.last() is some(latest) { latest.first <= range.first }
  claim every number: Int {
    covers(merged, number) == (covers(old merged, number) or range.has(number))
  }

  if merged.last() is some(previous) and range.first <= previous.last + 1 {
    merged[merged.size - 1] = CanRange {
      first: previous.first,
      last: max(previous.last, range.last),
    }
  } else {
    merged.push(range)
  }
}

// Returns the cans that are in both.
pub fn common(ranges: [CanRange], merged: [CanRange]) -> List<CanRange> {
  proved require is_merged(merged)
  claim every number: Int {
    covers(result, number) == (covers(ranges, number) and covers(merged, number))
  }

  claim is_merged(result)

  var pieces = List<CanRange>()
  for range in ranges { pieces.append(within(merged, range)) }

  merge(pieces)
}

// Returns the cans that are inside `window`. It reads only the ranges that reach into that.
pub fn within(merged: [CanRange], window: CanRange) -> List<CanRange> {
  proved require is_merged(merged)
  claim every number: Int {
    covers(result, number) == (covers(merged, number) and window.has(number))
  }

  start = merged.partition_point(range => range.last < window.first)
  var pieces = List<CanRange>()
  for CanRange { first, last } in merged[start..] {
    if first > window.last { break }
    pieces.push(CanRange { first: max(first, window.first), last: min(last, window.last) })
  }

  pieces
}

// Returns the cans that are in `ranges` and not in `others`.
pub fn without(ranges: [CanRange], others: [CanRange]) -> List<CanRange> {
  claim every number: Int {
    covers(result, number) == (covers(ranges, number) and not covers(others, number))
  }

  claim is_merged(result)

  common(ranges, gaps_in(merge(others)))
}

// Returns every can number that these ranges leave out.
fn gaps_in(merged: [CanRange]) -> List<CanRange> {
  proved require is_merged(merged)
  claim every number: Int {
    covers(result, number) == (1 <= number <= highest_number and not covers(merged, number))
  }

  claim is_merged(result)

  var gaps = List<CanRange>(), next = 1
  for done, range in merged {
    invariant next == if done == 0 { 1 } else { merged[done - 1].last + 1 }
    invariant is_merged(gaps) and every gap in gaps { gap.last + 1 < next }
    invariant every number: Int {
      covers(gaps, number) == (1 <= number < next and not covers(merged, number))
    }

    if next < range.first { gaps.push(CanRange { first: next, last: range.first - 1 }) }
    next = range.last + 1
  }

  if next <= highest_number { gaps.push(CanRange { first: next, last: highest_number }) }
  gaps
}

// It's the lowest number that passes the test, or none if none does.
pub spec fn is_lowest(found: CanNumber?, passes: fn(Int) -> Bool) -> Bool {
  if found is some(can) {
    passes(can) and every number: Int {
      if passes(number) { can <= number }
    }
  } else {
    every number: Int { not passes(number) }
  }
}

// Reads a number as someone copies it from a can, perhaps with spaces. Anything else is refused,
// since a guess could give them the answer for a different can.
pub fn read_number(typed: Str) -> CanNumber? {
  spec kept = typed.trim().bytes.filter(c => c != ' ')
  spec value = value_of_digits(kept, 10)
  claim (result is not none)
    == (every c in kept { '0' <= c <= '9' } and 1 <= value <= 999_999_999_999)
  claim if result is some(number) { number == value }

  proof dropping_spaces(typed.trim())
  digits = typed.trim().replace(" ", "")
  CanNumber.of(try digits.parse_digits(10))
}

proof fn dropping_spaces(text: [u8]) {
  decreases text.size
  claim text.replace(" ", "") == text.filter(c => c != ' ')

  if text.find_bytes(" ") is some(i) {
    dropping_spaces(text[i + 1..])
    prove every c in text[..i] { c != ' ' }
    prove text == text[..i] + [text[i]] + text[i + 1..]
  } else {
    prove every c in text { c != ' ' }
  }
}

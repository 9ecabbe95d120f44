fn ranges_of(ends: [(Int, Int)]) -> List<CanRange> {
  ends.map(((first, last)) => CanRange { first, last })
}

test "ranges that touch or overlap are joined, and a gap of one can is kept" {
  expect merge([]).is_empty()
  expect merge(ranges_of([(11, 20), (1, 10), (22, 30)])) == ranges_of([(1, 20), (22, 30)])
  expect merge(ranges_of([(1, 50), (5, 6), (51, 51)])) == ranges_of([(1, 51)])
}

test "merged ranges count each can once" (pieces: List<(u8, u8)>) {
  ranges = ranges_of(pieces.map(((start, length)) => (Int(start) + 1, Int(start) + 1 + length % 9)))
  var numbers = Set<Int>()
  for range in ranges {
    for number in range.first..=range.last { _ = numbers.add(number) }
  }

  expect total(merge(ranges)) == numbers.size
}

test "taking cans away can trim a range, split it or remove it" {
  remaining = without(ranges_of([(1, 10), (20, 30), (40, 50)]), ranges_of([(4, 6), (20, 41)]))
  expect remaining == ranges_of([(1, 3), (7, 10), (42, 50)])
}

test "taking cans away reaches the lowest and the highest number" {
  (all, ends) =
    (ranges_of([(1, highest_number)]), ranges_of([(1, 1), (highest_number, highest_number)]))
  expect without(all, []) == all and without(all, all).is_empty()
  expect without(all, ends) == ranges_of([(2, highest_number - 1)])
  expect without(all, without(all, ends)) == ends
}

type Spot = Int where 1 <= it <= 30

test "what two lists share, and what's left of one, agree with trying every can" (
  ours: List<(Spot, Spot)>,
  theirs: List<(Spot, Spot)>,
) {
  a = ranges_of(ours.map(((start, length)) => (Int(start), start + length % 5)))
  b = ranges_of(theirs.map(((start, length)) => (Int(start), start + length % 5)))
  in_a = ranges_of(List.filled_by(40, i => (i + 1, i + 1))).filter(can => covers(a, can.first))
  expect common(a, merge(b)) == merge(in_a.filter(can => covers(b, can.first)))
  expect without(a, b) == merge(in_a.filter(can => not covers(b, can.first)))
}

test "a range of one can is shown as that number" {
  expect ranges_of([(7, 7), (8, 1200)]).map(range => range.label()) == ["7", "8–1200"]
}

test "a typed number may have spaces and leading zeros, and nothing else" {
  expect read_number(each("104200", " 104 200 ", "00104200")) == 104200
  expect read_number("999999999999") == 999_999_999_999
  expect read_number(
    each("", "0", "-5", "+5", "104-200", "1O4200", "1.5", "1e3", "1_0", "1000000000000")
  ) is none
  expect read_number("9".repeat(40)) is none
}

type Zeros = Int where 0 <= it <= 30

// The number as someone might type it, with a space put in at each of these places.
fn as_typed(number: CanNumber, zeros: Zeros, spaces: [u8]) -> Text {
  var typed: Text = "{"0".repeat(zeros)}{number}"
  for place in spaces { typed = with_inserted(typed, place, " ") }
  typed
}

fn with_inserted(text: Str, place: Int, extra: Str) -> Text {
  at = place % (text.size + 1)
  "{text[..at]}{extra}{text[at..]}"
}

test "every can's number is read back, wherever the spaces go" (
  number: CanNumber,
  zeros: Zeros,
  spaces: List<u8>,
) {
  expect read_number(as_typed(number, zeros, spaces)) == number
}

test "one stray character among the digits makes a number unknown" (
  number: CanNumber,
  place: u8,
  stray: Char,
) {
  if stray is '0'..='9' | ' ' { return }
  expect read_number("0{with_inserted("{number / 10}", place, "{stray}")}1") is none
}

test "a pasted number may have a tab or a line break at an end, but not inside" {
  expect read_number("\t2500\r\n") == 2500
  expect read_number(each("25\t00", "25\n00", "25\u{a0}00")) is none
}

test "a number that's too long doesn't wrap round to another can's" {
  expect read_number(each("18446744073709554116", "9223372036854778308", "1000000002500")) is none
}

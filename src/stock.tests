import ./records { Sheet }
import ./state { Spot, force_batch, share_a_can, sheet_at, short_range }

test "the lookup of a range's batch agrees with trying every can" (
  drawn: List<(Spot, Spot)>,
  ends: (Spot, Spot),
  excepted: Spot,
) {
  var db = State {}, ranges = List<CanRange>()
  for (start, length) in drawn {
    cans = short_range(start, length)
    if ranges.any(other => share_a_can(cans, other)) { continue }
    ranges.push(cans)
    force_batch(edit db, "{cans.first}", Sheet { ..sheet_at(ranges.size), cans })
  }

  wanted = CanRange { first: min(ends.0, ends.1), last: max(ends.0, ends.1) }
  lowest =
    ranges.filter(it => it.first != excepted and share_a_can(it, wanted)).min_by(it => it.first)
  expect batch_with_cans(db, wanted, except_id: "{excepted}")?.sheet.cans == lowest
}

import extra/data_table { Query }
import server/scenarios
import ./batch_lists
import ./deliveries
import ./main { play }
import ./returns
import ./sample { sample_cannery }
import ./shipment_lists

test "each list takes the longest search that could match, and refuses a huge one" with scenarios {
  play(() => {
    ann = sample_cannery().ann

    // A delivery's code, produce and supplier come to 182 characters.
    (length, tank_count, status) = each((182, 500, 200), (1_000, 0, 400), (0, 5_000, 400))
    search = "🥫".repeat(length)
    filter = List.filled_by(tank_count, i => "tank:{i.zero_pad(32)}").join(",")
    query = Query { search, filter }
    expect ann.post_call(Server.batch_lists.list(query)).status() == status
    expect ann.post_call(Server.deliveries.list(query)).status() == status
    expect ann.post_call(Server.shipment_lists.list(query)).status() == status
    expect ann.post_call(Server.returns.list(query)).status() == status
    if search.is_empty() { return }
    for ingredient in batch_lists.Ingredient.all {
      expect ann.post_call(Server.batch_lists.choices(ingredient, search, [])).status() == status
    }
  })
}

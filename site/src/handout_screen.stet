// A store's own sheet for a recall, to print and send. It names no supplier and no other store.
// It has the shoppers' frame, since the desk's would be printed with it.
import ../../src/store_calls
import ./layout { Storefront }
import ./poster { Poster, Recalled }
import ./ranges { OffNotice }

view HandoutScreen(
  id: Text,
  store_id: Text,
) at "/desk/deliveries/{id}/stores/{store_id}" in Storefront {
  live handout = await Server.store_calls.handout(id, store_id)

  task live { await Server.follow_changes() }

  <title>"Recall sheet for {@handout.store}"</title>
  <nav class="row unprinted">
    <a class="button" href="/desk/deliveries/{id}">"Back to the delivery"</a>
    <button class="primary" on.click={Window.print()}>"Print this sheet"</button>
  </nav>
  <Poster headline={@handout.wording.headline} products={@handout.products} is_withdrawn={false}>
    view byline() { "For {@handout.store}" }
    <Recalled
      wording={@handout.wording}
      ranges={@handout.ranges}
      heading="Can numbers that were sent to you"
    >
      <OffNotice ranges={@handout.off_notice}/>
    </Recalled>
  </Poster>
}

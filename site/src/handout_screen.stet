// A store's own sheet for a recall, to print and send. It names no supplier and no other store.
import ../../src/store_calls
import ./layout { Desk }
import ./poster { Poster, Recalled }
import ./ranges { OffNotice }

view HandoutScreen(id: Text, store_id: Text) at "/desk/deliveries/{id}/stores/{store_id}" in Desk {
  live handout = await Server.store_calls.handout(id, store_id)

  <title>"Recall sheet for {@handout.store}"</title>
  <nav class="row">
    <a class="button ghost" href="/desk/deliveries/{id}">"Back to the delivery"</a>
    <button class="primary" on.click={Window.print()}>"Print this sheet"</button>
  </nav>
  <Poster headline={@handout.wording.headline} products={@handout.products} is_withdrawn={false}>
    view byline() { "For {@handout.store}" }
    <Recalled
      wording={@handout.wording}
      ranges={@handout.ranges}
      heading="Can numbers that were sent to you"
    >
      <OffNotice ranges={@handout.off_notice}/>
    </Recalled>
  </Poster>
}

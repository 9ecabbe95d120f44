// The screen that records a batch.
import editing { Draft }
import router
import widgets/toasts
import ../../src/batches { Sheet }
import ../../src/tanks
import ./layout { Desk }
import ./sheet_fields { SheetFields }

view NewBatchScreen() at "/desk/batches/new" in Desk {
  live all_tanks = await Server.tanks.list()
  var draft = Draft<Sheet>.blank()

  <title>"Record a batch"</title>
  <h1>"Record a batch"</h1>
  if @all_tanks.is_empty() {
    <p class="alert warning">
      <span>"A batch needs a tank. " <a href="/desk/tanks">"Add one first."</a></span>
    </p>
  }
  <form
    class="batch-sheet"
    edits={edit @draft}
    key={1}
    on.submit={
      _ = await Server.batches.record(form)
      form.reset()
      toasts.show("The batch has been recorded.", kind: :success)
      router.push("/desk/batches")
    }
  >
    <SheetFields sheet={edit @draft} all_tanks={@all_tanks}/>
    <footer>
      <button type="button" on.click={router.push("/desk/batches")}>"Cancel"</button>
      <button class="primary">"Save batch"</button>
    </footer>
  </form>
}

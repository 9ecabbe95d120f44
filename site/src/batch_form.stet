// The screens that record a batch and correct one.
import drafts
import editing { Draft }
import router
import widgets/toasts
import ../../src/batches { Sheet }
import ../../src/tanks
import ./form_parts { Field, FormButtons }
import ./layout { Desk }
import ./sheet_fields { SheetFields }

view NewBatchScreen() at "/desk/batches/new" in Desk {
  live all_tanks = await Server.tanks.list()

  // Otherwise a sheet whose numbers were merely left blank would say that it filled no cans.
  var draft = Draft<Sheet>.blank().preset((edit new) => new.cans.switch(true))

  <title>"Record a batch"</title>
  <h1>"Record a batch"</h1>
  if @all_tanks.is_empty() {
    <p class="alert warning">
      <span>"A batch needs a tank. " <a href="/desk/tanks">"Add one first."</a></span>
    </p>
  }
  <form
    class="batch-sheet"
    edits={edit @draft}
    key={1}
    on.submit={
      id = await Server.batches.record(form)
      form.reset()
      toasts.show("The batch has been recorded.", kind: :success)
      router.push("/desk/batches/{id}")
    }
  >
    <SheetFields sheet={edit @draft} all_tanks={@all_tanks}/>
    <drafts.Autosave name="batch sheet"/>
    <FormButtons save="Save batch" on.cancel={router.push("/desk/batches")}/>
  </form>
}

view CorrectBatchScreen(id: Text) at "/desk/batches/{id}/correct" in Desk {
  live all_tanks = await Server.tanks.list()
  live sheet = await Server.batches.sheet_of(id)
  var draft = Draft.of(@sheet)

  <title>"Correct batch {@sheet.code}"</title>
  <h1>"Correct batch {@sheet.code}"</h1>
  <form
    class="batch-sheet"
    edits={edit @draft}
    key={id}
    on.submit={
      await Server.batches.correct(id, form)
      router.push("/desk/batches/{id}")
    }
  >
    <SheetFields sheet={edit @draft} all_tanks={@all_tanks}/>
    <Field label="Why is it being corrected?" name="reason" required/>
    <drafts.Autosave name="batch sheet"/>
    <FormButtons save="Save correction" on.cancel={router.push("/desk/batches/{id}")}/>
  </form>
}

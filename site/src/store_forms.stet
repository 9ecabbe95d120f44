// The dialogs that add a store and correct one.
import drafts
import editing { Draft }
import widgets/dialog { Dialog }
import ../../src/stores { Store }
import ./form_parts { Field, FormButtons }

pub view NewStoreDialog(on.close) {
  var draft = Draft<Store>.blank()

  <Dialog aria-label="New store" on.close={on.close()}>
    <form
      edits={edit @draft}
      key={1}
      on.submit={
        _ = await Server.stores.add(form)
        on.close()
      }
    >
      <h2>"New store"</h2>
      <drafts.Autosave name="store"/>
      <StoreFields store={edit @draft}/>
      <FormButtons save="Save store" on.cancel={on.close()}/>
    </form>
  </Dialog>
}

pub view CorrectStoreDialog(id: Str, store: Store, on.close) {
  var draft = Draft.of(store)

  <Dialog aria-label="Correct this store" on.close={on.close()}>
    <form
      edits={edit @draft}
      key={id}
      on.submit={
        await Server.stores.correct(id, form)
        on.close()
      }
    >
      <h2>"Correct this store"</h2>
      <drafts.Autosave name="store"/>
      <StoreFields store={edit @draft}/>
      <Field label="Why is it being corrected?" name="reason" required/>
      <FormButtons save="Save store" on.cancel={on.close()}/>
    </form>
  </Dialog>
}

view StoreFields(edit store: Draft<Store>) {
  <Field label="Store's name" value={edit @store.name} required autofocus/>
  <div>
    <label>
      "Contact details"
      <textarea
        value={edit @store.contact}
        placeholder="Who to phone, and their number"
        required
      ></textarea>
    </label>
  </div>
}

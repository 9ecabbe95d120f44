// A dialog that asks why before something is done.
import drafts
import editing { Draft }
import widgets/dialog { Dialog }
import ../../src/batches { Reason }
import ../../src/recalls { Event }
import ./findings { Findings }

// `findings` are those that accepting would answer. A screen that asks the same of several records
// gives each a `draft_name`.
pub view ReasonDialog(
  title: Str,
  question: Str,
  accept: Str,
  findings: List<Event> = [],
  draft_name: Text? = none,
  children: view(),
  on.accept: Reason,
  on.close,
) {
  var draft = Draft<Reason>.blank()

  fn give(reason: Reason) { await on.accept(reason) }

  <Dialog aria-label={title} on.close={on.close()}>
    <form
      edits={edit @draft}
      key={accept}
      on.submit={
        await give(form)
        form.reset()
        on.close()
      }
    >
      <h2>{title}</h2>
      <p class="muted">children()</p>
      <Findings findings={findings}/>
      <div>
        <label>{question} <textarea value={edit @draft} required autofocus></textarea></label>
      </div>
      <drafts.Autosave name={draft_name else accept}/>
      <footer>
        <button
          type="button"
          on.click={
            form.reset()
            on.close()
          }
        >
          "Cancel"
        </button>
        <button class="danger">{accept}</button>
      </footer>
    </form>
  </Dialog>
}

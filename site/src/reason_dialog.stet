// A dialog that asks why before something is done.
import drafts
import editing { Draft }
import widgets/dialog { Dialog }
import ../../src/batches { Reason }
import ../../src/recalls { Event }
import ./findings { Findings }
import ./form_parts { DialogTitle, FormButtons }

// `findings` are those that accepting would answer. A screen that asks the same of several records
// gives each a `draft_name`.
pub view ReasonDialog(
  title: Str,
  question: Str,
  accept: Str,
  findings: List<Event> = [],
  draft_name: Text? = none,
  children: view(),
  on.accept: Reason,
  on.close,
) {
  var draft = Draft<Reason>.blank()

  // This is settled as it opens, so that findings which come or go later don't move the focus.
  var starts_in_field = findings.is_empty()

  fn give(reason: Reason) { await on.accept(reason) }

  <Dialog aria-label={title} on.close={on.close()}>
    <form
      edits={edit @draft}
      key={accept}
      on.submit={
        await give(form)
        form.reset()
        on.close()
      }
    >
      <DialogTitle title={title} is_vouching={not findings.is_empty()}>
        <p>children()</p>
      </DialogTitle>
      <Findings findings={findings}/>
      <div>
        <label>
          {question} <textarea value={edit @draft} required autofocus={@starts_in_field}></textarea>
        </label>
      </div>
      <drafts.Autosave name={draft_name else accept}/>
      <FormButtons save={accept} is_dangerous on.cancel={on.close()}/>
    </form>
  </Dialog>
}

// A dialog that asks why before something is done.
import drafts
import editing { Draft }
import widgets/dialog { Dialog }
import ../../src/batches { Reason }
import ../../src/recalls { Event }
import ./findings { Findings }
import ./form_parts { FormButtons, StartHere }

// `findings` are those that accepting would answer. A screen that asks the same of several records
// gives each a `draft_name`.
pub view ReasonDialog(
  title: Str,
  question: Str,
  accept: Str,
  findings: List<Event> = [],
  draft_name: Text? = none,
  children: view(),
  on.accept: Reason,
  on.close,
) {
  var draft = Draft<Reason>.blank()

  // A finding that comes later mustn't take the focus from someone who is typing.
  var opened_with_findings = not findings.is_empty()

  fn give(reason: Reason) { await on.accept(reason) }

  <Dialog aria-label={title} on.close={on.close()}>
    <form
      edits={edit @draft}
      key={accept}
      on.submit={
        await give(form)
        form.reset()
        on.close()
      }
    >
      if findings.is_empty() {
        <h2>{title}</h2>
        <p class="muted">children()</p>
      } else {
        <StartHere title={title} takes_focus={@opened_with_findings}><p>children()</p></StartHere>
      }
      <Findings findings={findings}/>
      <div>
        <label>
          {question} <textarea
            value={edit @draft}
            required
            autofocus={not @opened_with_findings}
          ></textarea>
        </label>
      </div>
      <drafts.Autosave name={draft_name else accept}/>
      <FormButtons save={accept} is_dangerous on.cancel={on.close()}/>
    </form>
  </Dialog>
}

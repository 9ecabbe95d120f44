// A dialog that asks why before something is done.
import widgets/dialog { Dialog }
import ../../src/batches { Reason }

pub view ReasonDialog(
  title: Str,
  question: Str,
  accept: Str,
  children: view(),
  on.accept: Reason,
  on.close,
) {
  fn give(reason: Reason) { await on.accept(reason) }

  <Dialog aria-label={title} on.close={on.close()}>
    <form
      on.submit={
        await give(form)
        on.close()
      }
    >
      <h2>{title}</h2>
      <p class="muted">children()</p>
      <div><label>{question} <textarea name="reason" required autofocus></textarea></label></div>
      <footer>
        <button type="button" on.click={on.close()}>"Cancel"</button>
        <button class="danger">{accept}</button>
      </footer>
    </form>
  </Dialog>
}

// The parts that forms share.
import notices { Notices }

// An input and its label. If what's typed is refused, Stet puts the reason after the label, inside
// the div.
pub view Field(label: Str, ...input) {<div><label>{label} <input .../></label></div>}

// Starts a dialog whose button vouches for all that's in it. The dialog opens here, and a press
// that's stopped comes back here for the reason, so the way to the button passes everything.
pub view StartHere(title: Str, takes_focus: Bool = true, children: view()) {
  <hgroup><h2 id="start-here" tabindex="-1" autofocus={takes_focus}>{title}</h2>children()</hgroup>
  <Notices
    fields_shown_elsewhere
    class="form-error"
    on.mount={Window.scroll_into_view("start-here")}
  />
}

// The end of a form. Canceling erases its draft.
pub view FormButtons(save: Str, is_dangerous: Bool = false, on.cancel) {
  <footer>
    <button
      type="button"
      on.click={
        form.reset()
        on.cancel()
      }
    >
      "Cancel"
    </button>
    <button class={if is_dangerous { "danger" } else { "primary" }}>
      {save}
    </button>
  </footer>
}

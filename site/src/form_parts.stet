// The parts that forms share.
import notices { Notices }

// An input and its label. If what's typed is refused, Stet puts the reason after the label, inside
// the div.
pub view Field(label: Str, ...input) {<div><label>{label} <input .../></label></div>}

// A dialog's title, and a paragraph about it. The dialog opens here, unless a later field takes the
// focus. If its button vouches for all that's in it, a press that's stopped comes back here for the
// reason, so that the way to the button passes everything.
pub view DialogTitle(title: Str, is_vouching: Bool, children: view()) {
  <hgroup class.plain={not is_vouching}>
    <h2 id="start-here" tabindex="-1" autofocus>{title}</h2>children()
  </hgroup>
  if is_vouching {
    <Notices
      fields_shown_elsewhere
      class="form-error"
      on.mount={Window.scroll_into_view("start-here")}
    />
  }
}

// The end of a form. Canceling erases its draft.
pub view FormButtons(save: Str, is_dangerous: Bool = false, on.cancel) {
  <footer>
    <button
      type="button"
      on.click={
        form.reset()
        on.cancel()
      }
    >
      "Cancel"
    </button>
    <button class={if is_dangerous { "danger" } else { "primary" }}>
      {save}
    </button>
  </footer>
}

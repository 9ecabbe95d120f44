// A user's own account.
import editing { Draft }
import widgets/toasts
import ../../src/account
import ./form_parts { Field }
import ./layout { Desk }

view AccountScreen() at "/account" in Desk {
  live me = await Server.account.me()
  var name = Draft.of(@me.name)

  <title>"Your account"</title>
  <h1>"Your account"</h1>
  <div class="columns">
    <form
      class="card"
      edits={edit @name}
      key={1}
      on.submit={
        await Server.account.rename(form)
        toasts.show("Your name has been changed.", kind: :success)
      }
    >
      <Field label="Your name" value={edit @name} required autocomplete="name"/>
      <p class="muted">
        "Colleagues see this beside what you record, with the name that you joined under. Shoppers never do."
      </p>
      <button>"Change name"</button>
    </form>
    <PasswordForm/>
  </div>
}

view PasswordForm() {
  var is_changed = false

  <form
    class="card"
    on.submit={
      @is_changed = false
      await Server.account.change_password(form)
      form.reset()
      @is_changed = true
    }
  >
    <Field
      label="Current password"
      name="old_password"
      type="password"
      required
      autocomplete="current-password"
    />
    <Field
      label="New password"
      name="new_password"
      type="password"
      required
      autocomplete="new-password"
    />
    <button class="primary">"Change password"</button>
    <p role="status">
      if @is_changed { "Your password has been changed." }
    </p>
  </form>
}

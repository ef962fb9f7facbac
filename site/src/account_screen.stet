// A user's own account.
import editing { Draft }
import widgets/toasts
import ../../src/account { UserName }
import ./form_fields { DraftField, Field }
import ./layout { Shell }

view AccountScreen() at "/account" in Shell {
  live me = await Server.account.me()

  <title>"Your account"</title>
  <header><h1>"Your account"</h1></header>
  <div class="columns">
    <section><h2>"Name"</h2><NameForm name={@me.name}/></section>
    <section><h2>"Password"</h2><PasswordForm/></section>
  </div>
}

view NameForm(name: UserName) {
  var draft = Draft.of(name)

  <form
    edits={edit @draft}
    key={1}
    on.submit={
      await Server.account.rename(form)
      toasts.show("Your name has been saved.", kind: :success)
    }
  >
    <DraftField
      label="What the club calls you"
      draft={edit @draft}
      enter={editing.enter}
      required
      autocomplete="name"
    />
    <button>"Save name"</button>
  </form>
}

view PasswordForm() {
  <form
    on.submit={
      await Server.account.change_password(form)
      form.reset()
      toasts.show("Your password has been changed.", kind: :success)
    }
  >
    <Field
      label="Current password"
      name="old_password"
      type="password"
      required
      autocomplete="current-password"
    />
    <Field
      label="New password"
      name="new_password"
      type="password"
      required
      autocomplete="new-password"
    />
    <button>"Change password"</button>
  </form>
}

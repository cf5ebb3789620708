// A person's own account.
import editing { Draft }
import widgets/toasts
import ../../src/account
import ./layout { Field, Shell }

view AccountScreen() at "/account" in Shell {
  live me = await Server.account.me()

  <title>"Your account"</title>
  <main class="flow narrow">
    <h1>"Your account"</h1>
    <NameForm name={@me.name}/>
    <MailSwitch wants_mail={@me.wants_mail}/>
    <PasswordForm/>
  </main>
}

view NameForm(name: account.UserName) {
  var draft = Draft.of(name)

  <form
    class="card"
    edits={edit @draft}
    key={1}
    on.submit={
      await Server.account.rename(form)
      toasts.show("Your name has been saved.", kind: :success)
    }
  >
    <Field label="Your name" value={edit @draft} required autocomplete="nickname"/>
    <footer><button>"Save name"</button></footer>
  </form>
}

view MailSwitch(wants_mail: Bool) {
  live is_on = Server.account.set_wants_mail.pending.last()?.args.wants_mail else wants_mail

  <div class="card stack">
    <label>
      <input
        type="checkbox"
        role="switch"
        checked={@is_on}
        on.change={Server.account.set_wants_mail(checked)}
      />
      "Email me when a thread needs me"
    </label>
    <small class="muted">
      "That's when one starts, is paused, reopens, has two days left or closes, and when the moderator changes who's in the family. Replies send no email."
    </small>
  </div>
}

view PasswordForm() {
  <form
    class="card"
    on.submit={
      await Server.account.change_password(form)
      form.reset()
      toasts.show("Your password has been changed.", kind: :success)
    }
  >
    <Field
      label="Current password"
      name="old_password"
      type="password"
      required
      autocomplete="current-password"
    />
    <Field
      label="New password"
      name="new_password"
      type="password"
      required
      autocomplete="new-password"
    />
    <footer><button>"Change password"</button></footer>
  </form>
}

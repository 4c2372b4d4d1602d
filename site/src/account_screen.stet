// A user's own account.
import widgets/toasts
import ../../src/account
import ./layout { Field, Heading }
import ./shell { Shell }

view AccountScreen() at "/account" in Shell {
  live me = await Server.account.me()

  <Heading title="Your account" about="You're signed in as {@me.name}."/>
  <PasswordForm/>
}

view PasswordForm() {
  <form
    class="card form-card"
    on.submit={
      await Server.account.change_password(form)
      form.reset()
      toasts.show("Your password has been changed.", kind: :success)
    }
  >
    <Field
      label="Current password"
      name="old_password"
      type="password"
      required
      autocomplete="current-password"
    />
    <Field
      label="New password"
      name="new_password"
      type="password"
      required
      autocomplete="new-password"
    />
    <footer><button>"Change password"</button></footer>
  </form>
}

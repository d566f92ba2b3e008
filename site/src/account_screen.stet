// A user's own account.
import editing { Draft }
import widgets/toasts
import ../../share/joining { no_renaming_yet }
import ../../src/account
import ./forms { Field }
import ./layout { Shell }

view AccountScreen() at "/account" in Shell {
  live name = await Server.account.my_name()
  live may_rename = await Server.account.may_rename()
  var draft = Draft.of(@name)

  <title>"Your account"</title>
  <h1>"Your account"</h1>
  if @may_rename {
    <form
      class="card single-form"
      edits={edit @draft}
      key="name"
      on.submit={
        await Server.account.rename(form)
        toasts.show("Your name has been changed.", kind: :success)
      }
    >
      <Field
        label="Your name, as the league sees it"
        value={edit @draft}
        required
        autocomplete="name"
      />
      <button>"Change name"</button>
    </form>
  } else {
    <p class="card single-form">{no_renaming_yet}</p>
  }
  <form
    class="card single-form"
    on.submit={
      await Server.account.change_password(form)
      form.reset()
      toasts.show("Your password has been changed.", kind: :success)
    }
  >
    <Field
      label="Current password"
      name="old_password"
      type="password"
      required
      autocomplete="current-password"
    />
    <Field
      label="New password"
      name="new_password"
      type="password"
      required
      autocomplete="new-password"
    />
    <button>"Change password"</button>
  </form>
}

// A user's own account.
import editing { Draft }
import widgets/toasts
import ../../src/account { Contact }
import ../../src/orders
import ./layout { Field, Shell }

view AccountScreen() at "/account" in Shell {
  live contact = await Server.account.contact()
  live is_grower = await Server.account.is_grower()
  live is_expecting = await Server.orders.is_expecting()

  // An address that's no longer needed can still be erased.
  live shows_address = not @is_grower or @is_expecting or not @contact.address.is_empty()

  <title>"Your account"</title>
  <h1>"Your account"</h1>
  <div class="columns">
    <section>
      <h2>"Your details"</h2>
      <ContactForm contact={@contact} shows_address={@shows_address}/>
    </section>
    <section><h2>"Your password"</h2><PasswordForm/></section>
  </div>
}

view ContactForm(contact: Contact, shows_address: Bool) {
  var draft = Draft.of(contact)

  <form
    edits={edit @draft}
    key={1}
    on.submit={
      await Server.account.update_contact(form)
      toasts.show("Your details have been saved.", kind: :success)
    }
  >
    <Field label="Name" value={edit @draft.name} required autocomplete="name"/>
    if shows_address {
      <div>
        <label>"Postal address" <textarea rows="4" value={edit @draft.address}></textarea></label>
      </div>
      <small class="muted">
        "Include your country. The grower only sees this while she has bulbs to post to you."
      </small>
    }
    <footer><button class="primary">"Save"</button></footer>
  </form>
}

view PasswordForm() {
  <form
    on.submit={
      await Server.account.change_password(form)
      form.reset()
      toasts.show("Your password has been changed.", kind: :success)
    }
  >
    <Field
      label="Current password"
      name="old_password"
      type="password"
      required
      autocomplete="current-password"
    />
    <Field
      label="New password"
      name="new_password"
      type="password"
      required
      autocomplete="new-password"
    />
    <footer><button>"Change password"</button></footer>
  </form>
}

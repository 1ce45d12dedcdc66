// The grower's list of accounts.
import icons { Icon }
import extra/data_table { DataTable }
import widgets/dialog
import widgets/menus
import widgets/toasts
import ../../src/people { Person }
import ../../src/roles { Role }
import ./layout { Field, Shell }

const withdrawal_warning = "Disabling or demoting a grower withdraws every other unaccepted invitation to be a grower, whoever sent it."

view PeopleScreen() at "/people" in Shell {
  live everyone = await Server.people.list()
  live columns = [
    data_table.column("name", "Name"),
    data_table.column("email", "Email"),
    data_table.column("role", "Role"),
    data_table.actions_column("Actions"),
  ]
  live table = data_table.table(@everyone, person => person.id, @columns, default_sort: "name")

  <title>"People"</title>
  <hgroup>
    <h1>"People"</h1>
    <p>"Collectors can join by themselves, or you can invite them."</p>
  </hgroup>
  <DataTable table={@table} label="People">
    view cell(person, field) {
      match field {
        "role" => <RoleBadges person={person}/>
        "actions" => if person.may_change { <PersonMenu person={person}/> }
        else => "{@table.cell_text(person, field)}"
      }
    }
  </DataTable>
  <p class="muted">{withdrawal_warning}</p>
  <section><h2>"Invite someone"</h2><InviteForm/></section>
}

view RoleBadges(person: Person) {
  <span class="row">
    <span class="badge" class.primary={person.role is :grower}>{person.role.name}</span>
    if person.is_invited { <span class="badge warning">"invited"</span> }
    if person.is_disabled { <span class="badge danger">"disabled"</span> }
  </span>
}

view PersonMenu(person: Person) {
  live other_role: Role = if person.role is :grower { :collector } else { :grower }

  action switch_role(role: Role) {
    skip if running

    var detail: Text = "A grower runs all the beds, and can demote or disable any other grower."
    if role is :collector { detail += " {withdrawal_warning}" }
    if await dialog.confirm(
      "Make {person.name} a {role.name}?",
      detail: detail,
      accept: "Change role",
    ) {
      report_withdrawn(await Server.people.set_role(person.id, role))
    }
  }

  fn report_withdrawn(count: Int) {
    if count == 0 { return }
    toasts.show("Withdrew {count.with_noun("invitation", "invitations")} to be a grower.")
  }

  <menus.Menu class="ghost icon small" aria-label="Manage {person.email}">
    view label() { <Icon name={icons.ellipsis}/> }
    <menus.MenuItem on.click={switch_role(@other_role)}>"Make {@other_role.name}"</menus.MenuItem>
    <menus.MenuItem
      on.click={report_withdrawn(
        await Server.people.set_disabled(person.id, not person.is_disabled)
      )}
    >
      if person.is_disabled { "Enable" } else { "Disable" }
    </menus.MenuItem>
    if person.is_invited {
      <menus.MenuItem on.click={await Server.people.withdraw(person.id)}>
        "Withdraw invitation"
      </menus.MenuItem>
    }
  </menus.Menu>
}

view InviteForm() {
  <form
    on.submit={
      await Server.people.invite(form)
      form.reset()
      toasts.show("The invitation is on its way.", kind: :success)
    }
  >
    <div class="fields">
      <Field label="Their name" name="name" required autocomplete="off"/>
      <Field label="Their email" name="email" type="email" required autocomplete="off"/>
      <label>
        "Their role"
        <select name="role">
          for role in Role.all key role { <option value={role}>{role.name}</option> }
        </select>
      </label>
    </div>
    <footer><button class="primary">"Invite"</button></footer>
  </form>
}

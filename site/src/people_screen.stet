// The manager's list of accounts.
import icons { Icon }
import extra/data_table
import widgets/dialog
import widgets/menus
import widgets/toasts
import ../../src/people { Person }
import ../../src/roles { Role }
import ./layout { Field, Heading }
import ./shell { Shell }

table role_label(role: Role) -> Str {
  :cashier => "Cashier"
  :manager => "Manager"
}

view PeopleScreen() at "/people" in Shell {
  live everyone = await Server.people.list()
  live columns = [
    data_table.column("name", "Name"),
    data_table.column("email", "Email"),
    data_table.column("role", "Role"),
    data_table.column("status", "Status"),
    data_table.actions_column("Change"),
  ]
  live table = data_table.table(
    @everyone,
    person => person.id,
    @columns,
    default_sort: "name",
    is_paged: false,
  )
  var is_inviting = false

  <Heading title="People" about="Only the people you invite can sign in.">
    <button class="primary" on.click={@is_inviting = true}>
      <Icon name={icons.user_plus}/>
      "Invite someone"
    </button>
  </Heading>
  <data_table.Table table={@table} label="People">
    view cell(person, field) {
      match field {
        "name" => <a href="/people/{person.id}">{person.name}</a>
        "email" => "{person.email}"
        "role" => "{role_label(person.role)}"
        "status" => <StatusBadge person={person}/>
        else => if not person.is_me { <PersonMenu person={person}/> }
      }
    }
  </data_table.Table>
  if @is_inviting { <InviteDialog on.close={@is_inviting = false}/> }
}

view StatusBadge(person: Person) {
  match person.status {
    :active => <span class="badge success">"Active"</span>
    :invited => <span class="badge warning">"Invited"</span>
    :disabled => <span class="badge">"Disabled"</span>
  }
}

view PersonMenu(person: Person) {
  <menus.Menu class="ghost icon small" aria-label="Change {person.name}">
    view label() { <Icon name={icons.ellipsis}/> }
    for role in Role.all if role != person.role {
      <menus.MenuItem on.click={await Server.people.set_role(person.id, role)}>
        "Make {role.name}"
      </menus.MenuItem>
    }
    match person.status {
      :active => <menus.MenuItem on.click={await Server.people.set_disabled(person.id, true)}>
        "Disable account"
      </menus.MenuItem>
      :disabled => <menus.MenuItem on.click={await Server.people.set_disabled(person.id, false)}>
        "Enable account"
      </menus.MenuItem>
      :invited => <menus.MenuItem on.click={await Server.people.withdraw(person.id)}>
        "Withdraw invitation"
      </menus.MenuItem>
    }
  </menus.Menu>
}

view InviteDialog(on.close) {
  <dialog.Dialog aria-label="Invitation" on.close={on.close()}>
    <form
      on.submit={
        await Server.people.invite(form)
        toasts.show("They'll get an email with a link to choose a password.", kind: :success)
        await on.close()
      }
    >
      <h2>"Who is joining?"</h2>
      <Field label="Their name" name="name" required autocomplete="off"/>
      <Field label="Their email" name="email" type="email" required autocomplete="off"/>
      <label>
        "Their role"
        <select name="role">
          for role in Role.all { <option value={role}>{role_label(role)}</option> }
        </select>
      </label>
      <small class="muted">"A manager sees every record, and can demote or disable you."</small>
      <footer>
        <button type="button" on.click={on.close()}>"Cancel"</button>
        <button class="primary">"Send invitation"</button>
      </footer>
    </form>
  </dialog.Dialog>
}

// The manager's list of accounts.
import icons { Icon }
import extra/data_table
import widgets/menus
import ../../src/people { Person }
import ../../src/roles { Role }
import ./layout { Heading }
import ./people_dialogs { InviteDialog, RenameDialog, role_label }
import ./shell { Shell }

view PeopleScreen() at "/people" in Shell {
  live everyone = await Server.people.list()
  live columns = [
    data_table.column("name", "Name"),
    data_table.column("email", "Email"),
    data_table.column("role", "Role"),
    data_table.column("status", "Status"),
    data_table.actions_column("Change"),
  ]
  live table = data_table.table(
    @everyone,
    person => person.id,
    @columns,
    default_sort: "name",
    is_paged: false,
  )
  var is_inviting = false

  <Heading title="People" about="Only the people you invite can sign in.">
    <button class="primary" on.click={@is_inviting = true}>
      <Icon name={icons.user_plus}/>
      "Invite someone"
    </button>
  </Heading>
  <data_table.Table table={@table} label="People">
    view cell(person, field) {
      match field {
        "name" => <a href="/people/{person.id}">{person.name}</a>
        "email" => "{person.email}"
        "role" => "{role_label(person.role)}"
        "status" => <StatusBadge person={person}/>
        else => <PersonMenu person={person}/>
      }
    }
  </data_table.Table>
  if @is_inviting { <InviteDialog on.close={@is_inviting = false}/> }
}

view StatusBadge(person: Person) {
  match person.status {
    :active => <span class="badge success">"Active"</span>
    :invited => <span class="badge warning">"Invited"</span>
    :disabled => <span class="badge">"Disabled"</span>
  }
}

view PersonMenu(person: Person) {
  var is_renaming = false

  <menus.Menu class="ghost icon small" aria-label="Change {person.name}">
    view label() { <Icon name={icons.ellipsis}/> }
    <menus.MenuItem on.click={@is_renaming = true}>"Rename"</menus.MenuItem>
    if not person.is_me { <AccountItems person={person}/> }
  </menus.Menu>
  if @is_renaming {
    <RenameDialog person={person} on.close={@is_renaming = false}/>
  }
}

view AccountItems(person: Person) {
  for role in Role.all if role != person.role {
    <menus.MenuItem on.click={await Server.people.set_role(person.id, role)}>
      "Make {role.name}"
    </menus.MenuItem>
  }
  match person.status {
    :active => <menus.MenuItem on.click={await Server.people.set_disabled(person.id, true)}>
      "Disable account"
    </menus.MenuItem>
    :disabled => <menus.MenuItem on.click={await Server.people.set_disabled(person.id, false)}>
      "Enable account"
    </menus.MenuItem>
    :invited => <menus.MenuItem on.click={await Server.people.withdraw(person.id)}>
      "Withdraw invitation"
    </menus.MenuItem>
  }
}

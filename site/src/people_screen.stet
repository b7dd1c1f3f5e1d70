// The list of accounts, for leads and admins. Anyone else gets the error page.
import fields
import icons { Icon }
import extra/data_table { DataTable }
import widgets/dialog
import widgets/menus
import ../../share/roles { Role }
import ../../src/account
import ../../src/people { Person }
import ./layout { Field, FormButtons, Shell }

data Row { id: Text, name: Text, email: Text, role: Text, status: Text }

Row is fields.Fields

fn Row.new(person: Person) -> Row {
  status = if person.is_disabled {
    "Disabled"
  } else if person.is_invited {
    "Invited"
  } else {
    "Active"
  }

  Row { id: person.id, name: person.name, email: person.email, role: person.role.title(), status }
}

view PeopleScreen() at "/people" in Shell {
  live everyone = await Server.people.list()
  live is_admin = await Server.account.is_admin()
  live columns = [
    data_table.column("name", "Name"),
    data_table.column("email", "Email"),
    data_table.column("role", "Role", filter: true),
    data_table.column("status", "Account"),
    data_table.actions_column("Manage"),
  ]
  live table = data_table.table(
    @everyone.map(person => Row(person)),
    row => row.id,
    @columns,
    default_sort: "name",
  )
  var is_inviting = false

  <title>"People · Time Out of Cold"</title>
  <header>
    <hgroup>
      <h1>"People"</h1>
      <p>"Someone who is disabled can't sign in, but their entries stay."</p>
    </hgroup>
    <button class="primary" on.click={@is_inviting = true}>
      <Icon name={icons.plus}/>"Invite someone"
    </button>
  </header>
  <DataTable table={@table} label="Accounts">
    view cell(row, field) {
      if field != "actions" {
        "{@table.cell_text(row, field)}"
      } else if @everyone.first_where(it => it.id == row.id and it.may_change) is some(person) {
        <PersonMenu person={person} is_admin={@is_admin}/>
      }
    }
  </DataTable>
  if @is_inviting {
    <InviteDialog is_admin={@is_admin} on.close={@is_inviting = false}/>
  }
}

view PersonMenu(person: Person, is_admin: Bool) {
  <menus.Menu class="ghost icon small" aria-label="Manage {person.email}">
    view label() { <Icon name={icons.ellipsis}/> }
    for role in Role.all.filter(it => is_admin and it != person.role) key role {
      <menus.MenuItem on.click={await Server.people.set_role(person.id, role)}>
        "Make {role.title().lower_ascii()}"
      </menus.MenuItem>
    }
    <menus.MenuItem on.click={await Server.people.set_disabled(person.id, not person.is_disabled)}>
      if person.is_disabled { "Enable" } else { "Disable" }
    </menus.MenuItem>
    if person.is_invited {
      <menus.MenuItem on.click={await Server.people.withdraw(person.id)}>
        "Withdraw the invitation"
      </menus.MenuItem>
    }
  </menus.Menu>
}

view InviteDialog(is_admin: Bool, on.close) {
  <dialog.AlertDialog aria-label="An invitation" on.close={on.close()}>
    <form
      on.submit={
        await Server.people.invite(form)
        on.close()
      }
    >
      <h2>"An invitation"</h2>
      <p class="muted">"They'll be mailed a link to choose a password."</p>
      <Field label="Their name" name="name" required autocomplete="off"/>
      <Field label="Their email" name="email" type="email" required autocomplete="off"/>
      <label>
        "Their role"
        <select name="role">
          for role in Role.all.filter(it => is_admin or it is :driver) key role {
            <option value={role}>{role.title()}</option>
          }
        </select>
      </label>
      if is_admin {
        <p class="muted">"An admin can demote or disable any other admin, including you."</p>
      }
      <FormButtons label="Invite" on.cancel={on.close()}/>
    </form>
  </dialog.AlertDialog>
}

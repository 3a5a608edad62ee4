// The staff's list of accounts. For anyone else the query is refused, and they get the error page.
import fields
import icons { Icon }
import extra/data_table
import widgets/dialog
import widgets/menus
import widgets/toasts
import ../../src/account
import ../../src/people { Person }
import ../../src/roles { Role }
import ./layout { Field, FormButtons, Shell }

data Row { id: Text, name: Text, email: Text, role: Text, account: Text }

Row is fields.Fields

table title_of(role: Role) -> Str {
  :owner   => "Owner"
  :clerk   => "Roster clerk"
  :manager => "Manager"
}

fn row_of(person: Person) -> Row {
  Person { id, name, email, role, is_disabled, is_invited, .. } = person
  state = if is_disabled { "Disabled" } else if is_invited { "Invited" } else { "Active" }
  Row { id, name, email, role: title_of(role), account: state }
}

view PeopleScreen() at "/people" in Shell {
  live everyone = await Server.people.list()
  live me = await Server.account.me()
  live columns = [
    data_table.column("name", "Name"),
    data_table.column("email", "Email"),
    data_table.column("role", "Role", filter: true),
    data_table.column("account", "Account"),
    data_table.actions_column("Changes"),
  ]
  live rows = @everyone.map(person => row_of(person))
  live table = data_table.table(@rows, row => row.id, @columns, default_sort: "name")
  var is_inviting = false

  <title>"People"</title>
  <header>
    <h1>"People"</h1>
    <button class="primary" on.click={@is_inviting = true}>"Invite someone"</button>
  </header>
  <data_table.DataTable table={@table} label="People">
    view cell(row, field) {
      if field != "actions" {
        "{@table.cell_text(row, field)}"
      } else if @everyone.first_where(it => it.id == row.id and it.may_change) is some(person) {
        <PersonMenu person={person} is_manager={@me.is_manager}/>
      }
    }
  </data_table.DataTable>
  if @is_inviting {
    <InviteDialog is_manager={@me.is_manager} on.close={@is_inviting = false}/>
  }
}

view PersonMenu(person: Person, is_manager: Bool) {
  <menus.Menu class="ghost icon" aria-label="Change {person.email}">
    view label() { <Icon name={icons.ellipsis}/> }
    for role in Role.all.filter(it => is_manager and it != person.role) key role {
      <menus.MenuItem on.click={await Server.people.set_role(person.id, role)}>
        "Make {title_of(role).lower_ascii()}"
      </menus.MenuItem>
    }
    <menus.MenuItem on.click={await Server.people.set_disabled(person.id, not person.is_disabled)}>
      if person.is_disabled { "Enable" } else { "Disable" }
    </menus.MenuItem>
    if person.is_invited and not person.is_disabled {
      <menus.MenuItem
        on.click={
          await Server.people.invite(person.name, person.email, person.role)
          toasts.show("Their invitation is on its way.", kind: :success)
        }
      >
        "Invite again"
      </menus.MenuItem>
    }
    if person.is_invited {
      <menus.MenuItem on.click={await Server.people.withdraw(person.id)}>
        "Withdraw the invitation"
      </menus.MenuItem>
    }
  </menus.Menu>
}

view InviteDialog(is_manager: Bool, on.close) {
  <dialog.Dialog aria-label="Invitation" on.close={on.close()}>
    <form
      on.submit={
        await Server.people.invite(form)
        toasts.show("Their invitation is on its way.", kind: :success)
        on.close()
      }
    >
      <h2>"Invite someone"</h2>
      <Field label="Their name" name="name" required autocomplete="off"/>
      <Field label="Their email" name="email" type="email" required autocomplete="off"/>
      <label>
        "Their role"
        <select name="role">
          for role in Role.all.filter(it => is_manager or it is :owner) key role {
            <option value={role}>{title_of(role)}</option>
          }
        </select>
      </label>
      if is_manager {
        <p class="muted">
          "Clerks and managers see every owner's terms. A manager can also demote or disable you."
        </p>
      }
      <FormButtons submit="Invite" on.cancel={on.close()}/>
    </form>
  </dialog.Dialog>
}

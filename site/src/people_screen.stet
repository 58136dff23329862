// The list of accounts, for technicians and admins. For anyone else the query is refused.
import icons { Icon }
import extra/data_table
import widgets/dialog
import widgets/menus
import widgets/toasts
import ../../src/account { Me }
import ../../src/people { Person }
import ./layout { Field, Shell }
import ./dialogs { FormDialog }

view PeopleScreen() at "/people" in Shell {
  live everyone = await Server.people.list()
  live me = await Server.account.me()
  var is_inviting = false
  live columns = [
    data_table.column("name", "Name"),
    data_table.column("email", "Email"),
    data_table.column("role", "Role", filter: true),
    data_table.column("account", "Account", has_data: false),
    data_table.actions_column("Actions"),
  ]

  live table = data_table.table(@everyone, person => person.id, @columns, default_sort: "name")

  <title>"People"</title>
  <header>
    <h1>"People"</h1>
    <button class="primary" on.click={@is_inviting = true}>
      <Icon name={icons.plus}/>"Invite someone"
    </button>
  </header>
  <data_table.DataTable table={@table} label="People">
    view cell(person, field) {
      match field {
        "role" => <span class="role">{person.role.name}</span>
        "account" => <AccountStatus person={person}/>
        "actions" => if person.may_change { <PersonMenu person={person} me={@me}/> }
        else => "{@table.cell_text(person, field)}"
      }
    }
  </data_table.DataTable>
  if @is_inviting { <InviteDialog me={@me} on.close={@is_inviting = false}/> }
}

view AccountStatus(person: Person) {
  if person.is_disabled {
    <span class="status">"Disabled"</span>
  } else if person.is_invited {
    <span class="status warning">"Invited"</span>
  } else {
    <span class="status success">"Active"</span>
  }
}

view PersonMenu(person: Person, me: Me) {
  fn withdraw() {
    id = copy person.id
    question = "Withdraw the invitation to {person.email}?"
    if await dialog.confirm(question, accept: "Withdraw it", is_destructive: true) {
      await Server.people.withdraw(id)
    }
  }

  <menus.Menu class="ghost icon small" aria-label="Change {person.email}">
    view label() { <Icon name={icons.ellipsis}/> }
    for role in me.managed_roles if role != person.role key role {
      <menus.MenuItem on.click={await Server.people.set_role(person.id, role)}>
        "Make {role.name}"
      </menus.MenuItem>
    }
    <menus.MenuItem on.click={await Server.people.set_disabled(person.id, not person.is_disabled)}>
      if person.is_disabled { "Enable" } else { "Disable" }
    </menus.MenuItem>
    if person.is_invited {
      <menus.MenuItem on.click={await withdraw()}>"Withdraw invitation"</menus.MenuItem>
    }
  </menus.Menu>
}

view InviteDialog(me: Me, on.close) {
  <FormDialog title="Invite someone" on.close={on.close()}>
    <form
      on.submit={
        await Server.people.invite(form)
        toasts.show("They've been mailed a link to choose a password.", kind: :success)
        on.close()
      }
    >
      <Field label="Their name" name="name" required autocomplete="off"/>
      <Field label="Their email" name="email" type="email" required autocomplete="off"/>
      <label>
        "Their role"
        <select name="role">
          for role in me.managed_roles key role { <option value={role}>{role.name}</option> }
        </select>
      </label>
      if me.is_admin {
        <small class="muted">
          "An admin can demote or disable any other admin, including you."
        </small>
      }
      <footer>
        <button type="button" on.click={on.close()}>"Cancel"</button>
        <button class="primary">"Invite"</button>
      </footer>
    </form>
  </FormDialog>
}

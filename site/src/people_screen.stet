// The admin's list of accounts. For anyone else the query is refused, and they get the error page.
import fields
import icons { Icon }
import extra/data_table { column }
import widgets/menus { Menu, MenuItem }
import widgets/toasts
import ../../share/vocabulary { Role }
import ../../src/people { Person }
import ./layout { Field, Shell }

view PeopleScreen() at "/people" in Shell {
  live everyone = await Server.people.list()

  <title>"People"</title>
  <main class="flow">
    <header>
      <hgroup>
        <h1>"People"</h1>
        <p>
          "Operators report faults and log nights. Engineers record repairs. Viewers only read."
        </p>
      </hgroup>
    </header>
    <PeopleTable everyone={@everyone}/>
    <InviteForm/>
  </main>
}

data Row { person: Person }

Row is fields.Fields

view PeopleTable(everyone: [Person]) {
  live columns = [
    column("person.name", "Name"),
    column("person.email", "Email"),
    column("person.role", "Role"),
    data_table.actions_column("Changes"),
  ]
  live table = data_table.table(
    everyone.map(person => Row { person }),
    row => row.person.id,
    @columns,
    default_sort: "person.name",
  )

  <data_table.DataTable table={@table} label="People">
    view cell(row, field) {
      person = row.person
      match field {
        "person.role" => {
          "{person.role.label} "
          if person.is_invited { <span class="badge">"Invited"</span> }
          if person.is_disabled { <span class="badge danger">"Disabled"</span> }
        }
        "actions" => if person.may_change { <PersonMenu person={person}/> }
        else => "{@table.cell_text(row, field)}"
      }
    }
  </data_table.DataTable>
}

view PersonMenu(person: Person) {
  <Menu aria-label="Change {person.email}" class="ghost icon">
    view label() { <Icon name={icons.ellipsis}/> }
    for role in Role.all if role != person.role {
      <MenuItem on.click={Server.people.set_role(person.id, role)}>"Make {role.name}"</MenuItem>
    }
    <MenuItem on.click={Server.people.set_disabled(person.id, not person.is_disabled)}>
      if person.is_disabled { "Enable" } else { "Disable" }
    </MenuItem>
    if person.is_invited {
      <MenuItem on.click={Server.people.withdraw(person.id)}>"Cancel the invitation"</MenuItem>
    }
  </Menu>
}

view InviteForm() {
  <form
    class="card"
    on.submit={
      await Server.people.invite(form)
      form.reset()
      toasts.show("The invitation is on its way.", kind: :success)
    }
  >
    <h2>"Invite someone"</h2>
    <Field label="Their name" name="name" required autocomplete="off"/>
    <Field label="Their email" name="email" type="email" required autocomplete="off"/>
    <label>
      "Their role"
      <select name="role">
        for role in Role.all { <option value={role}>{role.label}</option> }
      </select>
    </label>
    <p class="muted">"An admin can demote or disable any other admin, including you."</p>
    <footer><button class="primary">"Invite"</button></footer>
  </form>
}

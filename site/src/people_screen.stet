// The principal's list of accounts. For anyone else the query is refused.
import avatar { Avatar }
import icons { Icon }
import extra/data_table { DataTable }
import widgets/dialog
import widgets/menus
import widgets/toasts
import ../../src/people { Person }
import ./layout { Field, Shell }

view PeopleScreen() at "/people" in Shell {
  live everyone = await Server.people.list()
  live columns = [
    data_table.column("name", "Name", cell_class: "wrap"),
    data_table.column("email", "Email", cell_class: "wrap"),
    data_table.column("role", "Role"),
    data_table.actions_column("Change"),
  ]
  live table = data_table.table(@everyone, person => person.id, @columns, default_sort: "name")
  var is_inviting = false

  <title>"People"</title>
  <main class="flow">
    <header>
      <hgroup>
        <h1>"People"</h1>
        <p>"You can give a teacher their subjects as soon as you've invited them."</p>
      </hgroup>
      <button class="primary" on.click={@is_inviting = true}>"Invite someone"</button>
    </header>
    <DataTable table={@table} label="People">
      view cell(person, field) {
        match field {
          "name" => <PersonName person={person}/>
          "role" => if person.role is :principal { "Principal" } else { "Teacher" }
          "actions" => if person.may_change { <PersonMenu person={person}/> }
          else => "{@table.cell_text(person, field)}"
        }
      }
    </DataTable>
    if @is_inviting { <InviteDialog on.close={@is_inviting = false}/> }
  </main>
}

view PersonName(person: Person) {
  <span class="row">
    <Avatar name={person.name}/>
    {person.name}
    if person.is_invited { <span class="badge">"Invited"</span> }
    if person.is_disabled { <span class="badge danger">"Disabled"</span> }
  </span>
}

view PersonMenu(person: Person) {
  <menus.Menu class="ghost icon" aria-label="Change {person.email}">
    view label() { <Icon name={icons.ellipsis}/> }
    if person.role is :teacher {
      <menus.MenuItem on.click={promote(person)}>"Make a principal"</menus.MenuItem>
    } else {
      <menus.MenuItem on.click={Server.people.set_role(person.id, :teacher)}>
        "Make a teacher"
      </menus.MenuItem>
    }
    <menus.MenuItem on.click={Server.people.set_disabled(person.id, not person.is_disabled)}>
      if person.is_disabled { "Enable" } else { "Disable" }
    </menus.MenuItem>
    if person.is_invited {
      <menus.MenuItem on.click={Server.people.withdraw(person.id)}>
        "Withdraw invitation"
      </menus.MenuItem>
    }
  </menus.Menu>
}

const principal_warning = "A principal can demote or disable any other, including you."

action promote(person: Person) {
  skip if running

  question = "Make {person.name} a principal?"
  if await dialog.confirm(question, detail: principal_warning, accept: "Make a principal") {
    await Server.people.set_role(person.id, :principal)
  }
}

view InviteDialog(on.close) {
  <dialog.Dialog aria-label="Invite someone" on.close={on.close()}>
    <h2>"Invite someone"</h2>
    <form
      on.submit={
        await Server.people.invite(form)
        toasts.show("They've been mailed a link to choose a password.", kind: :success)
        await on.close()
      }
    >
      <Field label="Their name" name="name" required autocomplete="off"/>
      <Field label="Their email" name="email" type="email" required autocomplete="off"/>
      <label>
        "Their role"
        <select name="role" aria-label="Their role">
          <option value="teacher">"Teacher"</option>
          <option value="principal">"Principal"</option>
        </select>
        <small>{principal_warning}</small>
      </label>
      <footer>
        <button type="button" on.click={on.close()}>"Cancel"</button>
        <button class="primary">"Send invitation"</button>
      </footer>
    </form>
  </dialog.Dialog>
}

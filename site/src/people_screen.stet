// The coordinator's list of accounts, and the forms that invite and name staff.
import editing { Draft }
import icons { Icon }
import extra/data_table { DataTable }
import widgets/dialog
import widgets/menus
import ../../src/people { Person }
import ../../src/roles { Role }
import ../../src/roll
import ./forms { DialogButtons, Field }
import ./layout { SetupScreen }

view PeopleScreen() at "/setup/accounts" in SetupScreen {
  live everyone = await Server.people.list()
  live columns = [
    data_table.column("name", "Name"),
    data_table.column("email", "Email"),
    data_table.column("role", "Role", filter: true),
    data_table.actions_column("Actions"),
  ]
  live table = data_table.table(@everyone, person => person.id, @columns, default_sort: "name")

  // The account that's being named. With a role, it has no name yet and is being given that role.
  var naming: (Text, Role?)? = none

  <title>"Accounts"</title>
  <div class="with-aside">
    <div>
      <DataTable table={@table} label="Accounts">
        view cell(person, field) {
          match field {
            "name" => <PersonName person={person}/>
            "actions" => <PersonMenu person={person} on.name={@naming = (person.id, value)}/>
            else => "{@table.cell_text(person, field)}"
          }
        }
      </DataTable>
    </div>
    <InviteForm/>
  </div>
  if @naming is some((id, new_role)) and @everyone.first_where(it => it.id == id) is some(person) {
    if new_role is some(role) {
      <NewStaffDialog key={id} person={person} role={role} on.close={@naming = none}/>
    } else {
      <RenameDialog key={id} person={person} on.close={@naming = none}/>
    }
  }
}

view PersonName(person: Person) {
  "{person.name} "
  if person.is_invited { <span class="badge">"Invited"</span> }
  if person.is_disabled { <span class="badge danger">"Disabled"</span> }
}

view PersonMenu(person: Person, on.name: Role?) {
  fn give_role(role: Role) {
    if person.given_name is none and role is not :learner {
      on.name(role)
    } else {
      await Server.people.set_role(person.id, role)
    }
  }

  <menus.Menu class="ghost icon" aria-label="Change {person.email}">
    view label() { <Icon name={icons.ellipsis}/> }
    if person.role is not :learner {
      <menus.MenuItem on.click={on.name(none)}>"Rename"</menus.MenuItem>
    }
    if person.may_change {
      for role in Role.all.filter(it => it != person.role) key role {
        <menus.MenuItem on.click={await give_role(role)}>"Make {role.name}"</menus.MenuItem>
      }
      <menus.MenuItem
        on.click={await Server.people.set_disabled(person.id, not person.is_disabled)}
      >
        if person.is_disabled { "Enable" } else { "Disable" }
      </menus.MenuItem>
    }
    if person.is_invited {
      <menus.MenuItem on.click={await Server.people.withdraw(person.id)}>
        "Withdraw the invitation"
      </menus.MenuItem>
    }
  </menus.Menu>
}

view NewStaffDialog(person: Person, role: Role, on.close) {
  fn save(name: roll.PersonName) {
    await Server.people.set_role(person.id, role, name)
    on.close()
  }

  <dialog.Dialog aria-label="Name the account" on.close={on.close()}>
    <form on.submit={await save(form)}>
      <h2>"Who is {person.email}?"</h2>
      <Field label="Name" name="name" required autocomplete="off"/>
      <small class="muted">"This account has no name, and staff need one for the log."</small>
      <DialogButtons submit="Make them a {role.name}" on.cancel={on.close()}/>
    </form>
  </dialog.Dialog>
}

view RenameDialog(person: Person, on.close) {
  var draft = Draft.of(person.given_name)

  <dialog.Dialog aria-label="Rename the account" on.close={on.close()}>
    <form
      edits={edit @draft}
      key={person.id}
      on.submit={
        await Server.people.rename(person.id, form)
        on.close()
      }
    >
      <h2>"Rename {person.email}"</h2>
      <Field label="Name" value={edit @draft} required autocomplete="off"/>
      <small class="muted">"Their earlier entries will show this name too."</small>
      <DialogButtons on.cancel={on.close()}/>
    </form>
  </dialog.Dialog>
}

view InviteForm() {
  <form
    class="card"
    on.submit={
      await Server.people.invite(form)
      form.reset()
    }
  >
    <h2>"Invite staff"</h2>
    <Field label="Their name" name="name" required autocomplete="off"/>
    <Field label="Their email" name="email" type="email" required autocomplete="off"/>
    <label>
      "Their role"
      <select name="role">
        for role in Role.all.filter(it => it is not :learner) key role {
          <option value={role}>{role.name}</option>
        }
      </select>
    </label>
    <small class="muted">"A coordinator can demote or disable any other, including you."</small>
    <button class="primary">"Invite"</button>
  </form>
}

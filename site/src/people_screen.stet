// The wardens' list of accounts. For anyone else the query is refused, and they get the error page.
import icons { Icon }
import extra/data_table { DataTable }
import widgets/dialog
import widgets/menus
import ../../src/account
import ../../src/people { Person }
import ../../src/roles { Role }
import ./layout { Field, Shell }

fn columns() -> List<data_table.Column> {
  [
    data_table.column("name", "Name"),
    data_table.column("email", "Email"),
    data_table.column("role", "Role", filter: true),
    data_table.actions_column("Changes"),
  ]
}

view PeopleScreen() at "/people" in Shell {
  live everyone = await Server.people.list()
  live me = await Server.account.me()
  live table = data_table.table(@everyone, person => person.id, columns(), default_sort: "name")

  <title>"People"</title>
  <hgroup><h1>"People"</h1><p>"Everyone who has an account."</p></hgroup>
  <DataTable table={@table} label="People">
    view cell(person, field) {
      match field {
        "role" => <RoleCell person={person}/>
        "actions" => if person.may_change {
          <PersonMenu person={person} is_coordinator={@me.is_coordinator}/>
        }
        else => "{@table.cell_text(person, field)}"
      }
    }
  </DataTable>
  <h2>"Invite someone"</h2>
  <InviteForm is_coordinator={@me.is_coordinator}/>
}

view RoleCell(person: Person) {
  <span class="badge" class.primary={person.role is not :resident}>{person.role.name}</span>
  if person.is_invited { <span class="badge warning">"invited"</span> }
  if person.is_disabled { <span class="badge danger">"disabled"</span> }
}

fn invitations_warning(count: Int) -> Text {
  "So that they can't get back in, {count.with_noun("invitation", "invitations")} will be withdrawn. That's every unused one for a warden or a coordinator, whoever sent it."
}

view PersonMenu(person: Person, is_coordinator: Bool) {
  fn set_role(role: Role) {
    invitations = if role is :coordinator {
      0
    } else {
      await Server.people.count_ways_back_in(person.id)
    }

    if invitations == 0
        or await dialog.confirm(
          "Make {person.name} a {role.name}?",
          detail: invitations_warning(invitations),
          accept: "Yes, demote",
          is_destructive: true,
        ) {
      await Server.people.set_role(person.id, role)
    }
  }

  fn disable() {
    invitations = if is_coordinator { await Server.people.count_ways_back_in(person.id) } else { 0 }
    var detail: Text =
      "They can't sign in, and their household is taken off the list, which ends its arrangements."
    if invitations > 0 { detail += " {invitations_warning(invitations)}" }
    if await dialog.confirm(
      "Disable {person.name}?",
      detail: detail,
      accept: "Yes, disable",
      is_destructive: true,
    ) {
      await Server.people.set_disabled(person.id, true)
    }
  }

  <menus.Menu class="icon ghost small" aria-label="Change {person.email}">
    view label() { <Icon name={icons.ellipsis}/> }
    for role in Role.all.filter(it => is_coordinator and it != person.role) key role {
      <menus.MenuItem on.click={await set_role(role)}>"Make a {role.name}"</menus.MenuItem>
    }
    if person.is_disabled {
      <menus.MenuItem on.click={await Server.people.set_disabled(person.id, false)}>
        "Enable"
      </menus.MenuItem>
    } else {
      <menus.MenuItem on.click={await disable()}>"Disable"</menus.MenuItem>
    }
    if person.is_invited {
      <menus.MenuItem on.click={await Server.people.withdraw(person.id)}>
        "Withdraw the invitation"
      </menus.MenuItem>
    }
  </menus.Menu>
}

view InviteForm(is_coordinator: Bool) {
  <form
    class="card slim"
    on.submit={
      await Server.people.invite(form)
      form.reset()
    }
  >
    <Field label="Their name" name="name" required autocomplete="off"/>
    <Field label="Their email" name="email" type="email" required autocomplete="off"/>
    <label>
      "Their role"
      <select name="role">
        for role in Role.all.filter(it => is_coordinator or it is :resident) key role {
          <option value={role}>{role.name}</option>
        }
      </select>
    </label>
    if is_coordinator {
      <p class="muted">
        "A warden sees every household. A coordinator can also demote or disable any other coordinator, including you."
      </p>
    }
    <button class="primary">"Invite"</button>
  </form>
}

// The wardens' list of accounts. For anyone else the query is refused, and they get the error page.
import widgets/dialog
import ../../src/account
import ../../src/people { Person }
import ../../src/roles { Role }
import ./layout { Field, Shell }

view PeopleScreen() at "/people" in Shell {
  live everyone = await Server.people.list()
  live me = await Server.account.me()

  <title>"People"</title>
  <hgroup><h1>"People"</h1><p>"Everyone who can sign in."</p></hgroup>
  <ul class="list">
    for person in @everyone {
      <PersonRow person={person} is_coordinator={@me.is_coordinator}/>
    }
  </ul>
  <h2>"Invite someone"</h2>
  <form
    class="card slim"
    on.submit={
      await Server.people.invite(form)
      form.reset()
    }
  >
    <Field label="Their name" name="name" required autocomplete="off"/>
    <Field label="Their email" name="email" type="email" required autocomplete="off"/>
    <label>
      "Their role"
      <select name="role">
        for role in Role.all.filter(it => @me.is_coordinator or it is :resident) key role {
          <option value={role}>{role.name}</option>
        }
      </select>
    </label>
    if @me.is_coordinator {
      <p class="muted">
        "A coordinator can demote or disable any other coordinator, including you."
      </p>
    }
    <button class="primary">"Invite"</button>
  </form>
}

view PersonRow(person: Person, is_coordinator: Bool) {
  fn disable() {
    detail =
      "They can't sign in, and their household is taken off the list, which ends its arrangements."
    if await dialog.confirm(
      "Disable {person.name}?",
      detail: detail,
      accept: "Yes, disable",
      is_destructive: true,
    ) {
      await Server.people.set_disabled(person.id, true)
    }
  }

  <li tabindex="-1">
    <div>
      "{person.name} ({person.email})"
      <small>
        {person.role.name}
        if person.is_invited { ", invited" }
        if person.is_disabled { ", disabled" }
      </small>
    </div>
    if person.may_change {
      for role in Role.all.filter(it => is_coordinator and it != person.role) key role {
        <button
          aria-label="Make {person.email} {role.name}"
          on.click={await Server.people.set_role(person.id, role)}
        >
          "Make {role.name}"
        </button>
      }
      if person.is_disabled {
        <button
          aria-label="Enable {person.email}"
          on.click={await Server.people.set_disabled(person.id, false)}
        >
          "Enable"
        </button>
      } else {
        <button aria-label="Disable {person.email}" on.click={await disable()}>"Disable"</button>
      }
      if person.is_invited {
        <button
          aria-label="Delete {person.email}"
          on.click={await Server.people.withdraw(person.id)}
        >
          "Delete"
        </button>
      }
    }
  </li>
}

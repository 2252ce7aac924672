// What wardens and coordinators do to other people's accounts. Each can change those of a lower
// rank, and coordinators can also demote or disable each other. Nobody can change their own, so a
// coordinator is always left.
//
// Nothing here sets a password or an address, since whoever can do that can sign in as anyone, and
// read what's private to them. People choose their own passwords, by a link that's mailed to them.
import fields
import server/backend { After, Staff, Tx, User }
import server/members
import server/password_reset
import ./account
import ./account { UserName }
import ./account_mail
import ./households
import ./roles
import ./roles { Role }
import ./state { database, State }

// If the role went to whoever joined first, a stranger could take over a new server. If no
// coordinator can sign in, a new ADMIN_EMAIL adds another, who can then disable the old ones.
pub fn add_first_coordinator() {
  members.add_admin_from_env_with(
    "ADMIN_EMAIL",
    "ADMIN_PASSWORD",
    database,
    Role.coordinator.rank(),
    (draft, coordinator) => { draft.state.names.insert(coordinator.id, "Coordinator") },
  )
}

pub data Person {
  key id: Text,
  name: Text,
  email: Text,
  role: Role,
  is_invited: Bool,
  is_disabled: Bool,
  may_change: Bool,
}

pub Person is fields.Fields

export query list(staff: Staff) -> List<Person> {
  database.members().list().items.map(member => Person {
    id: member.id,
    name: account.name_of(database.state(), member.id),
    email: member.name,
    role: roles.with_rank(member.role),
    is_invited: member.invited,
    is_disabled: member.disabled,
    may_change: member.role < staff.role
      or (member.role == staff.role
        and staff.role >= Role.coordinator.rank()
        and member.id != staff.id),
  })
}

// Adds a member, and mails them a link. Until they've used it, inviting them again sends a new one.
// Checking the mail settings needs a port, which a transaction can't use. So this returns `After`,
// and Invitation's `save` is the transaction.
export mutation invite(_: Staff, name: UserName, email: Text, role: Role) -> After<Invitation, ()> {
  account_mail.check_can_send()
  After(Invitation { name, email, role })
}

data Invitation { name: UserName, email: Text, role: Role }

Invitation is backend.Change {
  fn save(self, staff: Staff, edit db: State, edit tx: Tx) {
    if @role is not :resident { roles.check_at_least(staff.role, :coordinator) }
    account.check_name(@name)
    member = password_reset.invite(edit tx, @email, members.as_staff(staff), database)
    members.set_role(edit tx, member.id, @role.rank(), members.as_staff(staff), database)
    db.names.put(member.id, @name)
  }
}

// Removes someone who hasn't accepted, which ends their link and frees their address.
export mutation withdraw(staff: Staff, edit db: State, edit tx: Tx, id: Text) {
  members.withdraw_invitation(edit tx, id, members.as_staff(staff), database)
  db.names.remove(id)
}

// How many invitations would be withdrawn if this member were disabled or demoted.
export query count_ways_back_in(staff: Staff, id: Text) -> Int {
  roles.check_at_least(staff.role, :coordinator)
  ways_back_in(database.members(), id).size
}

// The unused invitations that could give a coordinator a role again. It doesn't matter who sent
// one, since a coordinator can raise the role of any, or ask a colleague to send it.
fn ways_back_in(everyone: members.Members, id: Str) -> List<Text> {
  member = everyone.get(id) else return []
  if member.invited or member.role < Role.coordinator.rank() { return [] }
  everyone.list().items.filter(it => it.invited and roles.is_warden(it.role)).map(it => it.id)
}

// Call this before the member is demoted. It takes no count from the page, or they could hold off
// their own removal by inviting someone each time.
fn close_ways_back_in(staff: Staff, edit db: State, edit tx: Tx, id: Str) {
  for invitee_id in ways_back_in(tx.members, id) { withdraw(staff, edit db, edit tx, invitee_id) }
}

export mutation set_role(staff: Staff, edit db: State, edit tx: Tx, id: Text, role: Role) {
  roles.check_at_least(staff.role, :coordinator)
  if role is not :coordinator { close_ways_back_in(staff, edit db, edit tx, id) }
  members.set_role(edit tx, id, role.rank(), members.as_staff(staff), database)
}

// For someone who has left. They're signed out and can't sign in. Their household goes too, or it
// would still be suggested, and relied on, with nobody to answer for it.
export mutation set_disabled(
  staff: Staff,
  edit db: State,
  edit tx: Tx,
  id: Text,
  is_disabled: Bool,
) {
  if is_disabled {
    members.disable(edit tx, id, members.as_staff(staff), database)
    close_ways_back_in(staff, edit db, edit tx, id)
    warden = state.viewer(User.of_staff(staff))
    if db.household_ids(warden).has(id) { households.take_off_list(edit db, edit tx, warden, id) }
  } else {
    members.enable(edit tx, id, members.as_staff(staff), database)
  }
}

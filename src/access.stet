// Who may see and do what. The tables about households are private to this module, so queries and
// mutations get their rows from these functions, and don't test the caller themselves.
part of state

// Who is asking. Only this module can make one, so a query can't ask as someone else.
pub check Viewer { pub readonly id: Text, pub readonly is_warden: Bool }

pub fn viewer(user: User) -> Viewer {
  claim result.id == user.id and result.is_warden == (user.role >= 1)

  Viewer { id: user.id, is_warden: roles.is_warden(user.role) }
}

// Whether this person may change a household's details, and ask and answer in its name.
pub fn Viewer.speaks_for(self, id: Str, household: Household) -> Bool {
  claim if household.has_account { result == (id == @id) } else { result == @is_warden }

  if household.has_account { id == @id } else { @is_warden }
}

// ## Households

pub fn State.has_household(self, viewer: Viewer) -> Bool { @households.has(viewer.id) }

// A stranger gets the same answer whether or not the household exists.
pub fn State.household(self, viewer: Viewer, id: Str) -> Household {
  claim if succeeds { viewer.is_warden or id == viewer.id }

  if (viewer.is_warden or id == viewer.id) and @households.get(id) is some(household) {
    return household
  }

  fail calls.not_found("That household isn't on the list.")
}

pub fn State.household_to_speak_for(self, viewer: Viewer, id: Str) -> Household {
  household = @household(viewer, id)
  if not viewer.speaks_for(id, household) {
    fail calls.forbidden("{household.name} has an account, and speaks for itself.")
  }

  household
}

pub fn State.is_lived_in(self, block: BlockId) -> Bool {
  @households.count_by(it => it.block, block) > 0
}

// ## Contact details

// This is the only way to look inside a saved Contact.
pub fn State.contact(self, viewer: Viewer, id: Str) -> Contact? {
  claim if result is not none { viewer.is_warden or id == viewer.id }

  if not (viewer.is_warden or id == viewer.id) { return none }
  stored = try @contacts.get(id)
  copy try stored.read(private_rows.read_as(id))
}

// The changes that can be made to the list of households.
part of state

// A household that registers itself goes by its account's id, and waits for a warden to confirm it.
pub fn State.register_own(edit self, viewer: Viewer, details: Details) {
  if @households.has(viewer.id) {
    fail calls.invalid("You've already registered your household.")
  }

  @save_details(viewer.id, details, has_account: true, is_confirmed: viewer.is_warden)
}

pub fn State.register_at_door(edit self, viewer: Viewer, id: Str, details: Details) {
  if not viewer.is_warden {
    fail calls.forbidden("Only a warden can register another household.")
  }

  if @households.has(id) { panic("the id is new") }
  @save_details(id, details, has_account: false, is_confirmed: true)
}

pub fn State.change_details(edit self, viewer: Viewer, id: Str, details: Details) {
  Household { has_account, is_confirmed, .. } = @household_to_speak_for(viewer, id)
  @save_details(id, details, has_account: has_account, is_confirmed: is_confirmed)
}

fn State.save_details(edit self, id: Str, details: Details, has_account: Bool, is_confirmed: Bool) {
  Details { name, block, people, beds, door, phone, needs } = details
  if not @blocks.has(block) { fail calls.invalid("That block is no longer on the map.") }
  promised = @beds_promised(id)
  if beds < promised {
    fail calls.invalid(
      "{promised.with_noun("bed is", "beds are")} promised already. To offer fewer, withdraw a promise first."
    )
  }

  @households.put(id, Household { name, block, people, beds, has_account, is_confirmed })
  @contacts.put(id, Private(id, Contact { door, phone, needs }))
}

pub fn State.confirm_household(edit self, viewer: Viewer, id: Str) {
  if not viewer.is_warden {
    fail calls.forbidden("Only a warden can confirm a household.")
  }

  @households.put(id, Household { ..@household(viewer, id), is_confirmed: true })
}

// A household may leave, and a warden may remove any.
pub fn State.remove_household(edit self, viewer: Viewer, now: Moment, id: Str) {
  _ = @household(viewer, id)
  @households.remove(id)
  @contacts.remove(id)
  @close_all_of(id, now)
}

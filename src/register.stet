// How a household joins the list, changes its details and is confirmed.
part of state

// A household that registers itself goes by its account's id, and waits for a warden to confirm it.
pub fn State.register_own(edit self, viewer: Viewer, details: Details) {
  if @households.has(viewer.id) {
    fail calls.invalid("You've already registered your household.")
  }

  household = Household(details, has_account: true, is_confirmed: viewer.is_taken_at_their_word())
  @save_household(viewer.id, household, details)
}

pub fn State.register_at_door(edit self, viewer: Viewer, id: Str, details: Details) {
  viewer.check_is_warden(refusal: "Only a warden can register another household.")
  if @households.has(id) { panic("the id is new") }
  @save_household(id, Household(details, has_account: false, is_confirmed: true), details)
}

fn Household.new(details: Details, has_account: Bool, is_confirmed: Bool) -> Household {
  Details { name, block, people, beds, .. } = details
  Household { name, block, people, beds, has_account, is_confirmed, last_confirmed: none }
}

// A resident's new name or block has to be confirmed, or they could pose as a trusted neighbour.
// Returns the households whose requests lapse because of the change.
pub fn State.change_details(
  edit self,
  viewer: Viewer,
  now: Moment,
  id: Str,
  details: Details,
) -> List<Text> {
  claim if succeeds {
    if (old @households).row(id)?.beds == details.beds {
      identical(@arrangements, old @arrangements)
    } else {
      every key: Text { @lapses_if_full(old self, key, id, now) }
    }
  }

  // The harm: nothing that a resident says makes a bed safe that wasn't where wardens last saw
  // them.
  claim if succeeds and not viewer.is_warden {
    every key: Text {
      if @arrangements.row(key) is some(it) and (old self).was_confirmed_together(it) {
        not @is_safe(it)
      }
    }
  }

  was = @household_to_speak_for(viewer, id)
  Details { name, block, people, beds, .. } = details
  var household = Household { ..was, name, block, people, beds }
  has_new_identity = name != was.name or block != was.block
  if was.is_confirmed and has_new_identity and not viewer.is_taken_at_their_word() {
    household.is_confirmed = false
    household.last_confirmed = Identity { name: was.name, block: was.block }
  }

  @save_household(id, household, details)
  if beds == was.beds { [] } else { @lapse_if_full(id, now) }
}

fn State.save_household(edit self, id: Str, household: Household, details: Details) {
  (Household { name, block, beds, .. }, Details { door, phone, needs, .. }) = (household, details)

  // A saved name may stay as it is, since a new one would have to be confirmed.
  if @households.get(id)?.name != name {
    visible.check(name, "name", "Enter a name of up to 60 characters.")
  }

  visible.check(door, "door", "Say how to find it, in up to 200 characters.")
  place = @blocks.get(block) else fail calls.invalid("That block is no longer on the map.")
  if not place.is_surveyed {
    fail calls.invalid("Nobody can live in {place.name} until a warden has surveyed it.")
  }

  promised = @beds_promised(id)
  if beds < promised {
    fail calls.invalid(
      "{promised.with_noun("bed is", "beds are")} promised already. To offer fewer, withdraw a promise first."
    )
  }

  @households.put(id, household)
  @contacts.put(id, Private(id, Contact { door, phone, needs }))
}

pub fn State.confirm_household(edit self, viewer: Viewer, id: Str) {
  viewer.check_is_warden(refusal: "Only a warden can confirm a household.")
  @households.put(id, Household {
    ..@household(viewer, id),
    is_confirmed: true,
    last_confirmed: none,
  })
}

// Registering a household, and keeping its details up to date.
import calls { Edit, Seen }
import server/backend { Now, Tx, User }
import ./state { Contact, Details, Household, State, Viewer, viewer }

// A household, as it and the wardens see it.
pub data Profile { key id: Text, details: Details, has_account: Bool, is_confirmed: Bool }

pub fn profile(db: State, asker: Viewer, id: Str) -> Profile {
  Household { name, block, people, beds, has_account, is_confirmed } = db.household(asker, id)
  Contact { door, phone, needs } = db.contact(asker, id) else panic("they're saved together")
  details = Details { name, block, people, beds, door, phone, needs }
  Profile { id, details, has_account, is_confirmed }
}

export query to_edit(user: User, db: State, id: Text) -> Profile {
  _ = db.household_to_speak_for(viewer(user), id)
  profile(db, viewer(user), id)
}

export mutation register(user: User, edit db: State, details: Details) {
  db.register_own(viewer(user), details)
}

// For a household that has no account. Returns its id.
export mutation register_at_door(
  user: User,
  edit db: State,
  edit tx: Tx,
  details: Details,
) -> Text {
  id = tx.new_id()
  db.register_at_door(viewer(user), id, details)
  id
}

export mutation update(user: User, edit db: State, id: Text, change: Edit<Details>) -> Details {
  details = change.over(profile(db, viewer(user), id).details)
  db.change_details(viewer(user), id, details)
  details
}

// The warden vouches for the details that they were shown.
export mutation confirm(user: User, edit db: State, seen: Seen<Profile>) {
  id = seen.value.id
  seen.check_unchanged(profile(db, viewer(user), id))
  db.confirm_household(viewer(user), id)
}

export mutation remove(user: User, edit db: State, now: Now, seen: Seen<Profile>) {
  id = seen.value.id
  seen.check_unchanged(profile(db, viewer(user), id))
  db.remove_household(viewer(user), now, id)
}

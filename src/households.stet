// Registering a household, and keeping its details up to date.
import calls { Edit, Seen }
import server/backend { Tx, User }
import ./notices
import ./review
import ./state { Contact, Details, Household, Identity, State, Viewer, viewer }

// A household, as it and the wardens see it.
pub data Profile {
  key id: Text,
  details: Details,
  has_account: Bool,
  is_confirmed: Bool,
  last_confirmed: Identity?,
}

pub fn profile(db: State, asker: Viewer, id: Str) -> Profile {
  Household { name, block, people, beds, has_account, is_confirmed, last_confirmed } =
    db.household(asker, id)
  Contact { door, phone, needs } = db.contact(asker, id) else panic("they're saved together")
  details = Details { name, block, people, beds, door, phone, needs }
  Profile { id, details, has_account, is_confirmed, last_confirmed }
}

export query to_edit(user: User, db: State, id: Text) -> Profile {
  _ = db.household_to_speak_for(viewer(user), id)
  profile(db, viewer(user), id)
}

export mutation register(user: User, edit db: State, details: Details) {
  db.register_own(viewer(user), details)
}

// For a household that has no account. Returns its id.
export mutation register_at_door(
  user: User,
  edit db: State,
  edit tx: Tx,
  details: Details,
) -> Text {
  id = tx.new_id()
  db.register_at_door(viewer(user), id, details)
  id
}

export mutation update(
  user: User,
  edit db: State,
  edit tx: Tx,
  id: Text,
  change: Edit<Details>,
) -> Details {
  was = profile(db, viewer(user), id).details
  details = change.over(was)
  turned_away = db.change_details(viewer(user), tx.now, id, details)
  notices.tell_each(edit db, edit tx, turned_away, :changed)
  tell_of_change(edit db, edit tx, viewer(user), id, was, details)
  details
}

// A move matters to this household's hosts and guests, a change of size only to its hosts, and a
// new name, door or phone only to the guests that it has accepted.
fn tell_of_change(
  edit db: State,
  edit tx: Tx,
  author: Viewer,
  id: Str,
  was: Details,
  became: Details,
) {
  (has_moved, has_resized) = (became.block != was.block, became.people != was.people)
  has_new_contact = became.name != was.name or became.door != was.door or became.phone != was.phone
  clusters = db.clusters()
  for pairing in db.pairings_of(author, id).filter(it => it.status.is_open()) {
    invariant db.keeps_turns_of(old db)

    is_guest = pairing.guest_id == id
    other_id = if is_guest { pairing.host_id } else { pairing.guest_id }
    matters = if is_guest { has_resized } else { has_new_contact and pairing.status is :accepted }
    if has_moved and not review.is_across_firebreak(pairing, clusters) {
      notices.tell(edit db, edit tx, other_id, :same_cluster)
    } else if has_moved or matters {
      notices.tell(edit db, edit tx, other_id, :changed)
    }
  }
}

// The warden vouches for the details that they were shown. The household then no longer counts as
// living in its last confirmed block, which may make some of its arrangements safe.
export mutation confirm(user: User, edit db: State, edit tx: Tx, seen: Seen<Profile>) {
  id = seen.value.id
  seen.check_unchanged(profile(db, viewer(user), id))
  clusters = db.clusters()
  were_unsafe = review.unsafe_among(db.pairings_of(viewer(user), id), clusters)
  db.confirm_household(viewer(user), id)
  notices.mail_to(edit tx, id, :confirmed)

  still_unsafe = review.unsafe_among(db.pairings_of(viewer(user), id), clusters)
  notices.tell_both(edit db, edit tx, review.only_in(were_unsafe, still_unsafe), :changed)
}

export mutation remove(user: User, edit db: State, edit tx: Tx, seen: Seen<Profile>) {
  id = seen.value.id
  seen.check_unchanged(profile(db, viewer(user), id))
  take_off_list(edit db, edit tx, viewer(user), id)
}

pub fn take_off_list(edit db: State, edit tx: Tx, author: Viewer, id: Str) {
  ending = db.pairings_of(author, id).filter(it => it.status.is_open())
  db.remove_household(author, tx.now, id)
  notices.tell_both(edit db, edit tx, ending, :changed)
}

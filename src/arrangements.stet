// Asking a host for beds, and what each side can do afterward.
import calls { Seen }
import server/backend { Now, User }
import ./state { BlockId, Household, Pairing, People, State, Status, Viewer, viewer }

// What someone was shown when they answered. If any of it has changed since, they're asked again.
pub data Terms {
  key id: Text,
  status: Status,
  beds: Int,
  guest: Party?,  // none once that household has left
  host: Party?,
  guest_people: Int?,
}

pub data Party { id: Text, name: Text, block: BlockId }

pub fn Terms.new(pairing: Pairing) -> Terms {
  Terms {
    id: pairing.id,
    status: pairing.status,
    beds: pairing.beds,
    guest: party(pairing.guest_id, pairing.guest),
    host: party(pairing.host_id, pairing.host),
    guest_people: pairing.guest.map(guest => Int(guest.people)),
  }
}

fn party(id: Str, household: Household?) -> Party? {
  household.map(it => Party { id, name: it.name, block: it.block })
}

export mutation ask(
  user: User,
  edit db: State,
  now: Now,
  guest_id: Text,
  host_id: Text,
  beds: People,
) {
  db.ask(viewer(user), now, guest_id, host_id, beds)
}

export mutation accept(user: User, edit db: State, now: Now, seen: Seen<Terms>, beds: People) {
  db.accept(viewer(user), now, unchanged_id(db, viewer(user), seen), beds)
}

export mutation decline(user: User, edit db: State, now: Now, seen: Seen<Terms>) {
  db.decline(viewer(user), now, unchanged_id(db, viewer(user), seen))
}

export mutation end(user: User, edit db: State, now: Now, seen: Seen<Terms>) {
  db.end(viewer(user), now, unchanged_id(db, viewer(user), seen))
}

export mutation cancel(user: User, edit db: State, now: Now, seen: Seen<Terms>) {
  db.cancel(viewer(user), now, unchanged_id(db, viewer(user), seen))
}

fn unchanged_id(db: State, asker: Viewer, seen: Seen<Terms>) -> Text {
  seen.check_unchanged(Terms(db.pairing(asker, seen.value.id)))
  seen.value.id
}

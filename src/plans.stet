// A household's own page: where it would go, and whom it would take in.
import server/backend { User }
import ./arrangements { Terms }
import ./households { Profile, profile }
import ./state { Pairing, State, Viewer, viewer }

// A warden can read any household's plan, and `may_speak` says whether they can act for it too.
pub data Plan { profile: Profile, may_speak: Bool, hosts: List<Entry>, guests: List<Entry> }

// An arrangement, as one of its households sees it. `contact` is the other's, if it's been shared.
pub data Entry { terms: Terms, changed_at: Moment, contact: ContactDetails? }

pub data ContactDetails { door: Text, phone: Text, needs: Text }

export query mine(user: User, db: State) -> Plan? {
  if db.has_household(viewer(user)) { plan(db, viewer(user), user.id) } else { none }
}

export query of(user: User, db: State, id: Text) -> Plan { plan(db, viewer(user), id) }

fn plan(db: State, asker: Viewer, id: Str) -> Plan {
  household = db.household(asker, id)
  pairings = db.pairings_of(asker, id).sorted_by(it => it.changed_at)
  Plan {
    profile: profile(db, asker, id),
    may_speak: asker.speaks_for(id, household),
    hosts: pairings.filter(it => it.guest_id == id).map(it => entry(db, asker, it, it.host_id)),
    guests: pairings.filter(it => it.host_id == id).map(it => entry(db, asker, it, it.guest_id)),
  }
}

fn entry(db: State, asker: Viewer, pairing: Pairing, other_id: Str) -> Entry {
  Entry {
    terms: Terms(pairing),
    changed_at: pairing.changed_at,
    contact: contact_details(db, asker, other_id),
  }
}

pub fn contact_details(db: State, asker: Viewer, id: Str) -> ContactDetails? {
  db.contact(asker, id)
    .map(it => ContactDetails { door: it.door, phone: it.phone, needs: it.needs })
}

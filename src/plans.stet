// A household's own page: where it would go, and whom it would take in.
import server/backend { Now, User }
import ./arrangements { Terms }
import ./clusters { Clusters }
import ./households { Profile, profile }
import ./review { Concern, Cover }
import ./state { Pairing, State, Viewer, viewer }

// A warden can read any household's plan, and `may_speak` says whether they can act for it too.
pub data Plan {
  profile: Profile,
  may_speak: Bool,
  cover: Cover,
  hosts: List<Entry>,
  guests: List<Entry>,
}

// An arrangement, as one of its households sees it. `contact` is the other's, if it's been shared.
pub data Entry {
  terms: Terms,
  changed_at: Moment,
  concerns: List<Concern>,
  contact: ContactDetails?,
}

pub data ContactDetails { door: Text, phone: Text, needs: Text }

export query mine(user: User, db: State, now: Now) -> Plan? {
  if db.has_household(viewer(user)) { plan(db, viewer(user), now, user.id) } else { none }
}

export query of(user: User, db: State, now: Now, id: Text) -> Plan {
  plan(db, viewer(user), now, id)
}

fn plan(db: State, asker: Viewer, now: Moment, id: Str) -> Plan {
  claim if succeeds {
    every entry in result.hosts { is_rightly_flagged(db, entry) }
  }

  claim if succeeds {
    every entry in result.guests { is_rightly_flagged(db, entry) }
  }

  (household, clusters) = (db.household(asker, id), db.clusters())
  pairings = db.pairings_of(asker, id)
    .filter(it => review.is_current(it, now))
    .sorted_by(it => it.changed_at)
  (stays, visits) =
    (pairings.filter(it => it.guest_id == id), pairings.filter(it => it.host_id == id))
  Plan {
    profile: profile(db, asker, id),
    may_speak: asker.speaks_for(id, household),
    cover: Cover(household.people, stays, clusters),
    hosts: stays.map(it => Entry(it, clusters, now, host_details(db, asker, it.host_id))),
    guests: visits.map(it => Entry(it, clusters, now, contact_details(db, asker, it.guest_id))),
  }
}

pub fn Entry.new(
  pairing: Pairing,
  clusters: Clusters,
  now: Moment,
  contact: ContactDetails?,
) -> Entry {
  concerns = review.concerns(pairing, clusters, now)
  Entry { terms: Terms(pairing), changed_at: pairing.changed_at, concerns, contact }
}

// An open arrangement is flagged just when a chain of saved links joins its households' blocks.
pub spec fn is_rightly_flagged(db: State, entry: Entry) -> Bool {
  entry.concerns.has(:same_cluster)
    == (entry.terms.status is :asked | :accepted
      and entry.terms.guest is some(guest)
      and entry.terms.host is some(host)
      and db.is_connected(guest.block, host.block))
}

pub fn contact_details(db: State, asker: Viewer, id: Str) -> ContactDetails? {
  db.contact(asker, id)
    .map(it => ContactDetails { door: it.door, phone: it.phone, needs: it.needs })
}

// A host's needs don't belong on its guests' plan or roll call, even for a reader who may see them.
pub fn host_details(db: State, asker: Viewer, id: Str) -> ContactDetails? {
  contact_details(db, asker, id).map(it => ContactDetails { ..it, needs: "" })
}

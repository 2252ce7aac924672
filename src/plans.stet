// A household's own page: where it would go, and whom it would take in.
import server/backend { Now, User }
import ./arrangements { Party, Terms }
import ./clusters { Clusters }
import ./households { Profile, profile }
import ./review { Concern, Cover }
import ./state { Contact, Pairing, State, Status, Viewer, viewer }

// A warden can read any household's plan, and `may_speak` says whether they can act for it too.
pub data Plan {
  profile: Profile,
  may_speak: Bool,
  cover: Cover,
  hosts: List<Entry>,
  guests: List<Entry>,
  news_at: Moment?,  // the time of its latest news, while it's waiting for a visit
}

export query mine(user: User, db: State, now: Now) -> Plan? {
  claim succeeds and (result is none) == (db.saved_household(user.id) is none)
  claim if succeeds and result is some(own) { is_true_plan(db, now, user.id, own) }
  claim if succeeds and result is some(own) { db.has_cover(user.id, own.cover) }
  claim if succeeds and result is some(own) { is_fit_to_print(db, user.id, own) }

  if db.has_household(viewer(user)) { plan(db, viewer(user), now, user.id) } else { none }
}

export query of(user: User, db: State, now: Now, id: Text) -> Plan {
  claim succeeds == (db.saved_household(id) is not none and (user.role >= 1 or user.id == id))
  claim if succeeds { is_true_plan(db, now, id, result) }
  claim if succeeds { db.has_cover(id, result.cover) }
  claim if succeeds { is_fit_to_print(db, id, result) }
  claim if succeeds and user.role >= 1 { result.news_at == db.time_of_news(id) }

  plan(db, viewer(user), now, id)
}

// The page has each of the household's open arrangements, and shows every one as it's saved.
spec fn is_true_plan(db: State, now: Moment, id: Str, shown: Plan) -> Bool {
  (every entry in shown.hosts { is_true_entry(db, now, entry) })
    and (every entry in shown.guests { is_true_entry(db, now, entry) })
    and every key: Text {
      if db.saved_arrangement(key) is some(saved) and saved.status is :asked | :accepted {
        (saved.guest_id != id or shown.hosts.any(it => it.terms.id == key))
          and (saved.host_id != id or shown.guests.any(it => it.terms.id == key))
      }
    }
}

// Whoever is reading, each `contact` has the door and phone just if the household itself may see
// them, and no needs that it may not.
spec fn is_fit_to_print(db: State, id: Str, shown: Plan) -> Bool {
  (every entry in shown.hosts {
    db.saved_arrangement(entry.terms.id) is some(saved)
      and shows(entry.contact, db.contact_for_household(id, saved.host_id))
  })
    and every entry in shown.guests {
      db.saved_arrangement(entry.terms.id) is some(saved)
        and shows(entry.contact, db.contact_for_household(id, saved.guest_id))
    }
}

fn plan(db: State, asker: Viewer, now: Moment, id: Str) -> Plan {
  claim if succeeds { is_true_plan(db, now, id, result) }
  claim if succeeds { db.has_cover(id, result.cover) }
  claim if succeeds { is_fit_to_print(db, id, result) }
  claim if succeeds and asker.is_warden { result.news_at == db.time_of_news(id) }

  (household, clusters) = (db.household(asker, id), db.clusters())
  pairings = current(db.pairings_of(asker, id), now)
  prove every key: Text {
    if db.saved_arrangement(key) is some(saved)
        and saved.status.is_open()
        and (saved.guest_id == id or saved.host_id == id) {
      pairings.any(
        it => it.id == key and it.guest_id == saved.guest_id and it.host_id == saved.host_id
      )
    }
  }

  (as_guest, as_host) =
    (pairings.filter(it => it.guest_id == id), pairings.filter(it => it.host_id == id))
  hosts = as_guest.map(it => Entry(db, asker, clusters, now, it, :hosts_on_plan))
  guests = as_host.map(it => Entry(db, asker, clusters, now, it, :guests_on_plan))
  prove hosts.map(it => it.terms.id) == as_guest.map(it => it.id)
  prove guests.map(it => it.terms.id) == as_host.map(it => it.id)
  prove every entry in hosts {
    db.saved_arrangement(entry.terms.id) is some(saved)
      and shows(entry.contact, db.contact_for_household(id, saved.host_id))
  }

  prove every entry in guests {
    db.saved_arrangement(entry.terms.id) is some(saved)
      and shows(entry.contact, db.contact_for_household(id, saved.guest_id))
  }

  Plan {
    profile: profile(db, asker, id),
    may_speak: asker.speaks_for(id, household),
    cover: db.cover(asker, id, clusters),
    hosts,
    guests,
    news_at: db.news_at(asker, id),
  }
}

// Those that are open or have closed lately, in the order that they last changed.
fn current(pairings: [Pairing], now: Moment) -> List<Pairing> {
  claim every it in result { pairings.has(it) }
  claim every it in pairings { not it.status.is_open() or result.has(it) }

  pairings.filter(it => review.is_current(it, now)).sorted_by(it => it.changed_at)
}

// ## Entries

// An arrangement, as it's listed. `Entry.new` is the only code that puts contact details in one.
pub data Entry {
  terms: Terms,
  changed_at: Moment,
  concerns: List<Concern>,
  contact: ContactDetails?,  // the other household's. It may be printed, whoever is reading.
  awaits_warden: Bool,  // It's open, and one of its households has to be confirmed again.
  unshared: ContactDetails? = none,  // a host's, for a warden to ring them. It's never printed.
}

// Where an entry is listed, which settles whose details it has.
pub type Listing = hosts_on_plan | guests_on_plan | roll_call | wardens_table

pub fn Entry.new(
  db: State,
  asker: Viewer,
  clusters: Clusters,
  now: Moment,
  pairing: Pairing,
  listing: Listing,
) -> Entry {
  claim result.terms.id == pairing.id
  claim if db.has_pairing(pairing) and db.has_clusters(clusters) { is_true_entry(db, now, result) }
  claim if listing is :hosts_on_plan and (asker.is_warden or asker.id == pairing.guest_id) {
    shows(result.contact, db.contact_for_household(pairing.guest_id, pairing.host_id))
  }

  claim if listing is :guests_on_plan and (asker.is_warden or asker.id == pairing.host_id) {
    shows(result.contact, db.contact_for_household(pairing.host_id, pairing.guest_id))
  }

  // A plan is printed for its household, and a roll call for wardens.
  Pairing { guest_id, host_id, .. } = pairing
  contact = match listing {
    :hosts_on_plan => db.contact_shared_with(asker, guest_id, host_id).map(ContactDetails.of_host)
    :guests_on_plan => db.contact_shared_with(asker, host_id, guest_id).map(ContactDetails.of)
    :roll_call => db.contact(asker, host_id).map(ContactDetails.of_host)
    :wardens_table => none
  }

  unshared = if listing is :hosts_on_plan and contact is none {
    db.contact(asker, host_id).map(ContactDetails.of_host)
  } else {
    none
  }

  Entry {
    terms: Terms(pairing),
    changed_at: pairing.changed_at,
    concerns: review.concerns(pairing, clusters, now),
    contact,
    awaits_warden: pairing.status.is_open()
      and (pairing.guest?.is_confirmed == false or pairing.host?.is_confirmed == false),
    unshared,
  }
}

pub data ContactDetails { door: Text, phone: Text, needs: Text }

pub fn ContactDetails.of(contact: Contact) -> ContactDetails {
  ContactDetails { door: contact.door, phone: contact.phone, needs: contact.needs }
}

// A host's needs don't belong on its guests' plan or roll call, even for a reader who may see them.
fn ContactDetails.of_host(contact: Contact) -> ContactDetails {
  ContactDetails { door: contact.door, phone: contact.phone, needs: "" }
}

spec fn shows(shown: ContactDetails?, allowed: Contact?) -> Bool {
  contact = allowed else return shown is none
  shown is some(it)
    and (it.door, it.phone) == (contact.door, contact.phone)
    and (it.needs == "" or it.needs == contact.needs)
}

// An entry has the saved status and beds. It's flagged just when it needs another look, and marked
// :same_cluster, ahead of any other flag, just when it's unsafe.
pub spec fn is_true_entry(db: State, now: Moment, entry: Entry) -> Bool {
  db.saved_arrangement(entry.terms.id) is some(saved)
    and entry.terms.status == saved.status
    and entry.terms.beds == saved.beds
    and is_true_party(db, entry.terms.guest, saved.guest_id, saved.status)
    and is_true_party(db, entry.terms.host, saved.host_id, saved.status)
    and entry.concerns.is_empty() != db.needs_another_look(saved, now)
    and entry.concerns.has(:same_cluster) == db.is_unsafe(entry.terms.id)
    and (entry.concerns.first() is some(:same_cluster)) == db.is_unsafe(entry.terms.id)
}

// While an arrangement is open, it says where each household lives now.
spec fn is_true_party(db: State, shown: Party?, id: Str, status: Status) -> Bool {
  household = db.saved_household(id) else return shown is none
  shown is some(party)
    and party.id == id
    and party.name == household.name
    and (party.block == household.block or status is not (:asked | :accepted))
}

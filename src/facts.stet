// What the saved rows say, for claims to compare a reply with. None of this runs, and it calls none
// of the code that it judges.
part of state

pub spec fn State.saved_household(self, id: Str) -> Household? { @households.row(id) }
pub spec fn State.saved_arrangement(self, key: Str) -> Arrangement? { @arrangements.row(key) }

// Whether a chain of the saved links leads from one block to the other.
pub spec fn State.is_connected(self, a: Int, b: Int) -> Bool {
  clusters.are_connected(@links.entries().map(row => row.0), a, b)
}

pub spec fn State.has_clusters(self, clusters: Clusters) -> Bool {
  every a: Int {
    every b: Int { clusters.are_together(a, b) == @is_connected(a, b) }
  }
}

// Whether this arrangement is open, and one fire could reach both of its households.
pub spec fn State.is_unsafe(self, key: Str) -> Bool {
  @arrangements.row(key) is some(it)
    and it.status is :asked | :accepted
    and @households.row(it.guest_id) is some(guest)
    and @households.row(it.host_id) is some(host)
    and @is_connected(guest.block, host.block)
}

// Whether it's unsafe, or open with one of the milder flags in NOTES.md.
pub spec fn State.needs_another_look(self, it: Arrangement, now: Moment) -> Bool {
  it.status is :asked | :accepted
    and @households.row(it.guest_id) is some(guest)
    and @households.row(it.host_id) is some(host)
    and (@is_connected(guest.block, host.block)
      or guest.block != it.agreed.guest_block
      or host.block != it.agreed.host_block
      or guest.people != it.agreed.people
      or (it.status is :asked and now - it.changed_at >= 24h * 7)
      or (it.status is :accepted and now - it.changed_at >= 24h * 180))
}

pub spec fn State.count_needing_another_look(self, now: Moment) -> Int {
  @arrangements.entries().count(((_, it)) => @needs_another_look(it, now))
}

// Whether its guests can count on its beds: they're promised, and in another cluster.
pub spec fn State.is_safe(self, it: Arrangement) -> Bool {
  it.status is :accepted
    and @households.row(it.guest_id) is some(guest)
    and @households.row(it.host_id) is some(host)
    and not @is_connected(guest.block, host.block)
}

// All the safe beds that have been promised to this household.
pub spec fn State.safe_beds_of(self, id: Str) -> Int {
  @arrangements.entries()
    .sum(((_, it)) => if it.guest_id == id and @is_safe(it) { Int(it.beds) } else { 0 })
}

// A person counts as safe just when there's a safe bed for them.
pub spec fn State.has_cover(self, id: Str, cover: Cover) -> Bool {
  @households.row(id) is some(saved)
    and cover.safe == min(saved.people, @safe_beds_of(id))
    and cover.safe + cover.asked + cover.without == saved.people
    and cover.asked >= 0
    and cover.without >= 0
}

// How many confirmed households have someone without a safe bed.
pub spec fn State.count_short_of_beds(self) -> Int {
  @households.entries().count(((id, it)) => it.is_confirmed and @safe_beds_of(id) < it.people)
}

// The same, of a list that was read from the rows.
pub spec fn State.safe_beds_in(self, pairings: [Pairing], id: Str) -> Int {
  pairings.sum(it => {
    if it.guest_id == id
        and it.status is :accepted
        and it.guest is some(guest)
        and it.host is some(host)
        and not @is_connected(guest.block, host.block) {
      Int(it.beds)
    } else {
      0
    }
  })
}

// Whether this is a saved arrangement, with its households as they are now.
pub spec fn State.has_pairing(self, pairing: Pairing) -> Bool {
  @arrangements.row(pairing.id) is some(saved)
    and pairing.guest_id == saved.guest_id
    and pairing.host_id == saved.host_id
    and pairing.guest == @households.row(saved.guest_id)
    and pairing.host == @households.row(saved.host_id)
    and pairing.beds == saved.beds
    and pairing.status == saved.status
    and pairing.changed_at == saved.changed_at
    and pairing.agreed == saved.agreed
}

// ## Secrets

// Rule 10 in NOTES.md.
pub spec fn State.may_see_needs(self, viewer: Viewer, id: Str) -> Bool {
  viewer.is_warden or viewer.id == id or any key: Text {
    @arrangements.row(key) is some(it)
      and it.guest_id == id
      and it.host_id == viewer.id
      and it.status is :asked | :accepted
  }
}

// The phone number goes with the door.
pub spec fn State.may_see_door(self, viewer: Viewer, id: Str) -> Bool {
  @may_see_needs(viewer, id) or any key: Text {
    @arrangements.row(key) is some(it)
      and it.host_id == id
      and it.guest_id == viewer.id
      and it.status is :accepted
  }
}

// All that this viewer may know of a household's contact details.
pub spec fn State.contact_for(self, viewer: Viewer, id: Str) -> Contact? {
  if @contacts.row(id) is some(stored)
      and stored.read(private_rows.read_as(id)) is some(saved)
      and @may_see_door(viewer, id) {
    if @may_see_needs(viewer, id) {
      saved
    } else {
      Contact { door: saved.door, phone: saved.phone, needs: "" }
    }
  } else {
    none
  }
}

// Whether two States differ only in what rules 5 and 10 hide from this viewer, and in the totals.
pub spec fn State.differs_only_in_secrets(self, other: State, viewer: Viewer) -> Bool {
  identical(other, State {
    ..self,
    contacts: other.contacts,
    arrangements: other.arrangements,
    promised: other.promised,
  })
    and (every key: Text {
      identical(@arrangement_for(viewer, key), other.arrangement_for(viewer, key))
    })
    and every id: Text {
      identical(@contact_for(viewer, id), other.contact_for(viewer, id))
    }
}

// Rule 5 in NOTES.md.
pub spec fn State.arrangement_for(self, viewer: Viewer, key: Str) -> Arrangement? {
  if @arrangements.row(key) is some(it)
      and (viewer.is_warden or viewer.id == it.guest_id or viewer.id == it.host_id) {
    some(it)
  } else {
    none
  }
}

pub spec fn State.has_same_totals(self, other: State) -> Bool {
  identical(@promised, other.promised)
}

// The arrangements in which this household is the guest or the host.
pub spec fn State.rows_of(self, id: Str) -> [(Text, Arrangement)] {
  @arrangements.entries().filter(((_, it)) => it.guest_id == id or it.host_id == id)
}

pub proof fn State.shows_same_rows(self, other: State, viewer: Viewer, id: Str) {
  require @differs_only_in_secrets(other, viewer), viewer.is_warden or viewer.id == id
  claim identical(@rows_of(id), other.rows_of(id))

  prove every row in @rows_of(id) { identical(other.arrangement_for(viewer, row.0), some(row.1)) }
  prove every row in other.rows_of(id) { identical(@arrangement_for(viewer, row.0), some(row.1)) }
  prove every row in @rows_of(id) {
    any same in other.arrangements.entries() { identical(same, row) }
  }

  prove every row in other.rows_of(id) {
    any same in @arrangements.entries() { identical(same, row) }
  }

  same_members_sorted(@rows_of(id), other.rows_of(id), (a, b) => a.0 < b.0)
}

pub proof fn State.shows_same_pairings(self, other: State, viewer: Viewer, id: Str) {
  require @differs_only_in_secrets(other, viewer)
  claim if viewer.is_warden or viewer.id == id {
    identical(@pairings_of(viewer, id), other.pairings_of(viewer, id))
  }

  claim if viewer.is_warden or viewer.id == id {
    identical(@stays_of(viewer, id), other.stays_of(viewer, id))
  }

  if viewer.is_warden or viewer.id == id { @shows_same_rows(other, viewer, id) }
}

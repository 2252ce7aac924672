// What the saved rows say, for claims to compare a reply with. None of this runs, and it calls none
// of the code that it judges.
part of state

pub spec fn State.saved_household(self, id: Str) -> Household? { @households.row(id) }
pub spec fn State.saved_arrangement(self, key: Str) -> Arrangement? { @arrangements.row(key) }

// Whether a chain of the saved links leads from one block to the other.
pub spec fn State.is_connected(self, a: Int, b: Int) -> Bool {
  clusters.are_connected(@links.entries().map(row => row.0), a, b)
}

pub spec fn State.has_clusters(self, clusters: Clusters) -> Bool {
  every a: Int {
    every b: Int { clusters.are_together(a, b) == @is_connected(a, b) }
  }
}

// Whether this arrangement is open, and one fire could reach both of its households.
pub spec fn State.is_unsafe(self, key: Str) -> Bool {
  @arrangements.row(key) is some(it)
    and it.status is :asked | :accepted
    and @households.row(it.guest_id) is some(guest)
    and @households.row(it.host_id) is some(host)
    and @is_connected(guest.block, host.block)
}

// Whether it's unsafe, or open with one of the milder flags in NOTES.md.
pub spec fn State.needs_another_look(self, it: Arrangement, now: Moment) -> Bool {
  it.status is :asked | :accepted
    and @households.row(it.guest_id) is some(guest)
    and @households.row(it.host_id) is some(host)
    and (@is_connected(guest.block, host.block)
      or guest.block != it.agreed.guest_block
      or host.block != it.agreed.host_block
      or guest.people != it.agreed.people
      or (it.status is :asked and now - it.changed_at >= 24h * 7)
      or (it.status is :accepted and now - it.changed_at >= 24h * 180))
}

pub spec fn State.count_needing_another_look(self, now: Moment) -> Int {
  @arrangements.entries().count(((_, it)) => @needs_another_look(it, now))
}

// Whether its guests can count on its beds: they're promised, and in another cluster.
pub spec fn State.is_safe(self, it: Arrangement) -> Bool {
  it.status is :accepted
    and @households.row(it.guest_id) is some(guest)
    and @households.row(it.host_id) is some(host)
    and not @is_connected(guest.block, host.block)
}

// All the safe beds that have been promised to this household.
pub spec fn State.safe_beds_of(self, id: Str) -> Int {
  @arrangements.entries()
    .sum(((_, it)) => if it.guest_id == id and @is_safe(it) { Int(it.beds) } else { 0 })
}

// A person counts as safe just when there's a safe bed for them.
pub spec fn State.has_cover(self, id: Str, cover: Cover) -> Bool {
  @households.row(id) is some(saved)
    and cover.safe == min(saved.people, @safe_beds_of(id))
    and cover.safe + cover.asked + cover.without == saved.people
    and cover.asked >= 0
    and cover.without >= 0
}

// How many confirmed households have someone without a safe bed.
pub spec fn State.count_short_of_beds(self) -> Int {
  @households.entries().count(((id, it)) => it.is_confirmed and @safe_beds_of(id) < it.people)
}

// The same, of a list that was read from the rows.
pub spec fn State.safe_beds_in(self, pairings: [Pairing], id: Str) -> Int {
  pairings.sum(it => {
    if it.guest_id == id
        and it.status is :accepted
        and it.guest is some(guest)
        and it.host is some(host)
        and not @is_connected(guest.block, host.block) {
      Int(it.beds)
    } else {
      0
    }
  })
}

// Whether this is a saved arrangement, with its households as they are now.
pub spec fn State.has_pairing(self, pairing: Pairing) -> Bool {
  @arrangements.row(pairing.id) is some(saved)
    and pairing.guest_id == saved.guest_id
    and pairing.host_id == saved.host_id
    and pairing.guest == @households.row(saved.guest_id)
    and pairing.host == @households.row(saved.host_id)
    and pairing.beds == saved.beds
    and pairing.status == saved.status
    and pairing.changed_at == saved.changed_at
    and pairing.agreed == saved.agreed
}

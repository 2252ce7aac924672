// What the saved rows say, for claims to compare a reply with. None of this runs, and it calls none
// of the code that it judges.
part of state

pub spec fn State.saved_household(self, id: Str) -> Household? { @households.row(id) }
pub spec fn State.saved_arrangement(self, key: Str) -> Arrangement? { @arrangements.row(key) }

// Whether a chain of the saved links leads from one block to the other.
pub spec fn State.is_connected(self, a: Int, b: Int) -> Bool {
  clusters.are_connected(@links.all().keys(), a, b)
}

// Whether this arrangement is open, and one fire could reach both of its households.
pub spec fn State.is_unsafe(self, key: Str) -> Bool {
  @arrangements.row(key) is some(it)
    and it.status is :asked | :accepted
    and @households.row(it.guest_id) is some(guest)
    and @households.row(it.host_id) is some(host)
    and @is_connected(guest.block, host.block)
}

// Whether it's unsafe, or open with one of the milder flags in NOTES.md.
pub spec fn State.needs_another_look(self, it: Arrangement, now: Moment) -> Bool {
  it.status is :asked | :accepted
    and @households.row(it.guest_id) is some(guest)
    and @households.row(it.host_id) is some(host)
    and (@is_connected(guest.block, host.block)
      or guest.block != it.agreed.guest_block
      or host.block != it.agreed.host_block
      or guest.people != it.agreed.people
      or (it.status is :asked and now - it.changed_at >= 24h * 7)
      or (it.status is :accepted and now - it.changed_at >= 24h * 180))
}

pub spec fn State.count_needing_another_look(self, now: Moment) -> Int {
  @arrangements.all()
    .keys()
    .count(key => @arrangements.row(key) is some(it) and @needs_another_look(it, now))
}

// Whether this is a saved arrangement, with its households as they are now.
pub spec fn State.has_pairing(self, pairing: Pairing) -> Bool {
  @arrangements.row(pairing.id) is some(saved)
    and pairing.guest_id == saved.guest_id
    and pairing.host_id == saved.host_id
    and pairing.guest == @households.row(saved.guest_id)
    and pairing.host == @households.row(saved.host_id)
    and pairing.beds == saved.beds
    and pairing.status == saved.status
    and pairing.changed_at == saved.changed_at
    and pairing.agreed == saved.agreed
}

// What the saved rows say, for claims to compare a reply with. None of this runs. Keep it apart
// from the code that it judges, however alike they look, or one slip would change both.
part of state

pub spec fn State.saved_household(self, id: Str) -> Household? { @households.row(id) }
pub spec fn State.saved_arrangement(self, key: Str) -> Arrangement? { @arrangements.row(key) }
pub spec fn State.saved_visit(self, id: Str) -> Visit? { @visits.row(id) }

// ## Clusters, and where a household counts as living

// Whether a chain of the saved links leads from one block to the other.
pub spec fn State.is_connected(self, a: Int, b: Int) -> Bool {
  clusters.are_connected(@links.entries().map(row => row.0), a, b)
}

pub spec fn State.has_clusters(self, clusters: Clusters) -> Bool {
  every a: Int {
    every b: Int { clusters.are_together(a, b) == @is_connected(a, b) }
  }
}

// The other block that a household counts as living in, while it waits to be confirmed again.
pub spec fn State.former_block(self, household: Household?) -> BlockId? {
  if household is some(it)
      and not it.is_confirmed
      and it.last_confirmed is some(earlier)
      and @blocks.row(earlier.block) is not none {
    some(earlier.block)
  } else {
    none
  }
}

pub spec fn State.counts_as_living_in(self, id: Str, block: BlockId) -> Bool {
  @households.row(id)?.block == block or @former_block(@households.row(id)) == block
}

// Whether one fire could reach both, going by every block that each counts as living in.
pub spec fn State.share_a_fire(self, guest: Household, host: Household) -> Bool {
  @could_reach(guest.block, host)
    or (@former_block(guest) is some(block) and @could_reach(block, host))
}

pub spec fn State.could_reach(self, fire: BlockId, household: Household) -> Bool {
  @is_connected(fire, household.block)
    or (@former_block(household) is some(block) and @is_connected(fire, block))
}

// Whether the blocks that wardens last confirmed for its two households are on the map, in one
// cluster.
pub spec fn State.was_confirmed_together(self, it: Arrangement) -> Bool {
  @confirmed_block(it.guest_id) is some(one)
    and @confirmed_block(it.host_id) is some(other)
    and @blocks.row(one) is not none
    and @blocks.row(other) is not none
    and @is_connected(one, other)
}

spec fn State.confirmed_block(self, id: Str) -> BlockId? {
  household = @households.row(id) else return none
  if household.is_confirmed { some(household.block) } else { household.last_confirmed?.block }
}

// ## Flags and safe beds

// Whether this arrangement is open, and one fire could reach both of its households.
pub spec fn State.is_unsafe(self, key: Str) -> Bool {
  @arrangements.row(key) is some(it)
    and it.status is :asked | :accepted
    and @households.row(it.guest_id) is some(guest)
    and @households.row(it.host_id) is some(host)
    and @share_a_fire(guest, host)
}

// Whether it's unsafe, or open with one of the milder flags in NOTES.md.
pub spec fn State.needs_another_look(self, it: Arrangement, now: Moment) -> Bool {
  it.status is :asked | :accepted
    and @households.row(it.guest_id) is some(guest)
    and @households.row(it.host_id) is some(host)
    and (@share_a_fire(guest, host)
      or guest.block != it.agreed.guest_block
      or host.block != it.agreed.host_block
      or guest.people != it.agreed.people
      or (it.status is :asked and now - it.changed_at >= 24h * 7)
      or (it.status is :accepted and now - it.changed_at >= 24h * 180))
}

pub spec fn State.count_needing_another_look(self, now: Moment) -> Int {
  @arrangements.entries().count(((_, it)) => @needs_another_look(it, now))
}

// Whether its guests can count on its beds: they're promised, and in another cluster.
pub spec fn State.is_safe(self, it: Arrangement) -> Bool {
  it.status is :accepted
    and @households.row(it.guest_id) is some(guest)
    and @households.row(it.host_id) is some(host)
    and not @share_a_fire(guest, host)
}

// All the beds that this household is waiting to hear about, from hosts in another cluster.
pub spec fn State.requested_beds_of(self, id: Str) -> Int {
  @arrangements.entries().sum(((_, it)) => {
    if it.guest_id == id
        and it.status is :asked
        and @households.row(it.guest_id) is some(guest)
        and @households.row(it.host_id) is some(host)
        and not @share_a_fire(guest, host) {
      Int(it.beds)
    } else {
      0
    }
  })
}

// All the safe beds that have been promised to this household.
pub spec fn State.safe_beds_of(self, id: Str) -> Int {
  @arrangements.entries()
    .sum(((_, it)) => if it.guest_id == id and @is_safe(it) { Int(it.beds) } else { 0 })
}

// A person counts as safe just when there's a safe bed for them, and every other safe bed is
// surplus.
pub spec fn State.has_cover(self, id: Str, cover: Cover) -> Bool {
  @households.row(id) is some(saved)
    and cover.safe == min(saved.people, @safe_beds_of(id))
    and cover.safe + cover.surplus == @safe_beds_of(id)
    and cover.safe + cover.asked + cover.without == saved.people
    and cover.without == max(0, saved.people - @safe_beds_of(id) - @requested_beds_of(id))
}

// How many confirmed households have someone without a safe bed.
pub spec fn State.count_short_of_beds(self) -> Int {
  @households.entries().count(((id, it)) => it.is_confirmed and @safe_beds_of(id) < it.people)
}

// Whether this is a saved arrangement, with its households as they are now.
pub spec fn State.has_pairing(self, pairing: Pairing) -> Bool {
  @arrangements.row(pairing.id) is some(saved)
    and pairing.guest_id == saved.guest_id
    and pairing.host_id == saved.host_id
    and pairing.guest == @households.row(saved.guest_id)
    and pairing.host == @households.row(saved.host_id)
    and pairing.guest_was_in == @former_block(pairing.guest)
    and pairing.host_was_in == @former_block(pairing.host)
    and pairing.beds == saved.beds
    and pairing.status == saved.status
    and pairing.changed_at == saved.changed_at
    and pairing.agreed == saved.agreed
}

// ## Hosts, and what they may be asked for

// The beds in all of this host's waiting requests, whether or not they're flagged.
pub spec fn State.beds_asked_of(self, host_id: Str) -> Int {
  @arrangements.entries()
    .sum(((_, it)) => if it.host_id == host_id and it.status is :asked { Int(it.beds) } else { 0 })
}

// The beds in all of this host's promises to these guests.
pub spec fn State.beds_held_for(self, guest_id: Str, host_id: Str) -> Int {
  @arrangements.entries().sum(((_, it)) => {
    if it.guest_id == guest_id and it.host_id == host_id and it.status is :accepted {
      Int(it.beds)
    } else {
      0
    }
  })
}

pub spec fn State.unasked_beds_of(self, host_id: Str) -> Int {
  free = (@households.row(host_id)?.beds else 0) - (@promised.row(host_id) else 0)
  max(0, free - @beds_asked_of(host_id))
}

// What has to be true of every suggestion, in terms of the saved rows.
pub spec fn State.may_be_suggested(self, guest_id: Str, host_id: Str, beds: Int) -> Bool {
  @households.row(guest_id) is some(guest)
    and @households.row(host_id) is some(host)
    and guest.is_confirmed
    and host.is_confirmed
    and not @is_connected(guest.block, host.block)
    and 1 <= beds <= host.beds - (@promised.row(host_id) else 0)
}

// How many beds the guest may ask this host for, which is 0 if they may not ask.
pub spec fn State.room_for(self, guest_id: Str, host_id: Str, now: Moment) -> Int {
  if @households.row(guest_id) is some(guest)
      and @households.row(host_id) is some(host)
      and guest.is_confirmed
      and host.is_confirmed
      and not @is_connected(guest.block, host.block)
      and not @is_left_alone(guest_id, host_id, now) {
    free = host.beds - (@promised.row(host_id) else 0)
    needed = guest.people - @safe_beds_of(guest_id) - @requested_beds_of(guest_id)
    max(0, min(free, needed))
  } else {
    0
  }
}

// How many of those beds nobody else is waiting for.
pub spec fn State.unasked_room_for(self, guest_id: Str, host_id: Str, now: Moment) -> Int {
  min(@room_for(guest_id, host_id, now), @unasked_beds_of(host_id))
}

// Whether the host has yet to answer this guest, or has lately said no or been asked three times.
pub spec fn State.is_left_alone(self, guest_id: Str, host_id: Str, now: Moment) -> Bool {
  theirs =
    @arrangements.entries().filter(((_, it)) => it.guest_id == guest_id and it.host_id == host_id)
  recent = theirs.filter(((_, it)) => now - it.changed_at < 24h * 30)
  theirs.count(((_, it)) => it.status is :asked) > 0
    or recent.count(((_, it)) => it.status is :declined | :withdrawn) > 0
    or recent.size >= 3
}

// ## A round

// How many people a round may ask for in this household's name.
pub spec fn State.need_in_round(self, id: Str) -> Int {
  if @households.row(id) is some(it) and it.is_confirmed and not it.has_account {
    max(0, it.people - @safe_beds_of(id) - @requested_beds_of(id))
  } else {
    0
  }
}

pub spec fn State.differs_only_in_arrangements(self, earlier: State) -> Bool {
  identical(self, State { ..earlier, arrangements: @arrangements })
}

// ## Who may act for a household, and how

// Rule 7 in NOTES.md.
pub spec fn State.may_speak_for(self, viewer: Viewer, id: Str) -> Bool {
  @households.row(id) is some(it)
    and if it.has_account { viewer.id == id } else { viewer.is_warden }
}

// How many of its guests have no bed in its host's other promises to them.
pub spec fn State.people_left_for(self, it: Arrangement) -> Int {
  own = if it.status is :accepted { Int(it.beds) } else { 0 }
  (@households.row(it.guest_id)?.people else 0) - (@beds_held_for(it.guest_id, it.host_id) - own)
}

// Whether this person may promise that many beds.
pub spec fn State.may_accept(self, viewer: Viewer, key: Str, offered: Int) -> Bool {
  @arrangements.row(key) is some(it)
    and it.status is :asked | :accepted
    and @may_speak_for(viewer, it.host_id)
    and @households.row(it.guest_id) is some(guest)
    and @households.row(it.host_id) is some(host)
    and guest.is_confirmed
    and host.is_confirmed
    and not @is_connected(guest.block, host.block)
    and offered <= it.beds
    and offered <= @people_left_for(it)
    and (@promised.row(it.host_id) else 0) + offered
      <= host.beds + if it.status is :accepted { Int(it.beds) } else { 0 }
}

pub spec fn State.may_close_unneeded(self, viewer: Viewer, key: Str) -> Bool {
  @arrangements.row(key) is some(it)
    and it.status is :asked | :accepted
    and @may_speak_for(viewer, it.host_id)
    and @households.row(it.guest_id) is not none
    and @people_left_for(it) <= 0
}

// Whether this person may give back that many beds of a promise.
pub spec fn State.may_give_back(self, viewer: Viewer, key: Str, beds: Int) -> Bool {
  @arrangements.row(key) is some(it)
    and @is_safe(it)
    and @may_speak_for(viewer, it.guest_id)
    and @households.row(it.guest_id) is some(guest)
    and beds <= it.beds
    and beds <= @safe_beds_of(it.guest_id) - guest.people
}

// ## Lapses

// Whether this arrangement has lapsed if it was waiting on that host and no bed is now free, and is
// otherwise just as it was.
pub spec fn State.lapses_if_full(
  self,
  earlier: State,
  key: Str,
  host_id: Str,
  now: Moment,
) -> Bool {
  if earlier.arrangements.row(key) is some(was)
      and was.status is :asked
      and was.host_id == host_id
      and @households.row(host_id) is some(host)
      and host.beds <= (@promised.row(host_id) else 0) {
    @arrangements.row(key) == some(Arrangement { ..was, status: :lapsed, changed_at: now })
  } else {
    @arrangements.row(key) == earlier.arrangements.row(key)
  }
}

// ## Putting a promise back

pub spec fn State.times_asked(self, guest_id: Str, host_id: Str) -> Int {
  @arrangements.entries().count(((_, it)) => it.guest_id == guest_id and it.host_id == host_id)
}

pub spec fn State.times_refused(self, guest_id: Str, host_id: Str) -> Int {
  @arrangements.entries().count(((_, it)) => {
    it.guest_id == guest_id and it.host_id == host_id and it.status is :declined | :withdrawn
  })
}

// Whether the host has declined or withdrawn anything for these guests since this ending. If an
// earlier release didn't count the noes, a no with the same date is taken to be later.
pub spec fn State.has_had_a_no(self, ended: Arrangement, ending: Ending) -> Bool {
  if ending.noes_given is some(earlier) {
    @times_refused(ended.guest_id, ended.host_id) > earlier
  } else {
    @arrangements.entries().count(((_, it)) => {
      it.guest_id == ended.guest_id
        and it.host_id == ended.host_id
        and it.status is :declined | :withdrawn
        and it.changed_at >= ended.changed_at
    }) > 0
  }
}

// Whether a warden ended this promise less than 7 days ago, and since then the guests haven't asked
// that host again, the host hasn't said no to them, and neither household has left.
pub spec fn State.has_put_back_button(self, key: Str, now: Moment) -> Bool {
  @arrangements.row(key) is some(it)
    and it.status is :ended
    and it.ending is some(ending)
    and now - it.changed_at < 24h * 7
    and @times_asked(it.guest_id, it.host_id) <= ending.requests_made
    and not @has_had_a_no(it, ending)
    and not ending.is_final
}

pub spec fn State.may_put_back(self, viewer: Viewer, key: Str, now: Moment) -> Bool {
  viewer.is_warden
    and @has_put_back_button(key, now)
    and @arrangements.row(key) is some(it)
    and @may_be_suggested(it.guest_id, it.host_id, it.beds)
}

// ## Visits

// When a household that's waiting for a visit had its latest news. If an earlier release didn't
// save that, it's when the household joined the list.
pub spec fn State.time_of_news(self, id: Str) -> Moment? {
  visit = @visits.row(id) else return none
  if visit.latest is none { some(visit.since) } else { visit.latest }
}

// Whether each household that was waiting for a visit still is, and is no further back in the list.
pub spec fn State.keeps_turns_of(self, earlier: State) -> Bool {
  every id: Text {
    if earlier.visits.row(id) is some(was) {
      @visits.row(id) is some(it)
        and it.since == was.since
        and (it.has_warning or not was.has_warning)
    }
  }
}

// ## Secrets

// Rule 10 in NOTES.md.
pub spec fn State.may_see_needs(self, viewer: Viewer, id: Str) -> Bool {
  viewer.is_warden or viewer.id == id or any key: Text {
    @arrangements.row(key) is some(it)
      and it.guest_id == id
      and it.host_id == viewer.id
      and it.status is :asked | :accepted
  }
}

// The phone number goes with the door.
pub spec fn State.may_see_door(self, viewer: Viewer, id: Str) -> Bool {
  @may_see_needs(viewer, id) or any key: Text {
    @arrangements.row(key) is some(it)
      and it.host_id == id
      and it.guest_id == viewer.id
      and it.status is :accepted
  }
}

// All that this viewer may know of a household's contact details.
pub spec fn State.contact_for(self, viewer: Viewer, id: Str) -> Contact? {
  if @contacts.row(id) is some(stored)
      and stored.read(private_rows.read_as(id)) is some(saved)
      and @may_see_door(viewer, id) {
    if @may_see_needs(viewer, id) {
      saved
    } else {
      Contact { door: saved.door, phone: saved.phone, needs: "" }
    }
  } else {
    none
  }
}

// What a household itself may know of them, even if a warden lives in it or speaks for it.
pub spec fn State.contact_for_household(self, household_id: Str, id: Str) -> Contact? {
  @contact_for(Viewer { id: household_id, is_warden: false }, id)
}

// Rule 12 in NOTES.md. A confirmed household could be shown any host who has a bed free, if it
// moved.
pub spec fn State.may_know_of(self, viewer: Viewer, id: Str) -> Bool {
  is_on_offer = @households.row(id) is some(host)
    and host.is_confirmed
    and host.beds > (@promised.row(id) else 0)
  viewer.is_warden
    or viewer.id == id
    or (is_on_offer and @households.row(viewer.id)?.is_confirmed == true)
    or any key: Text {
      @arrangement_for(viewer, key) is some(it) and (it.guest_id == id or it.host_id == id)
    }
}

// Whether two States differ only in what rules 5, 10, 12 and 13 hide from this viewer, and in the
// totals.
pub spec fn State.differs_only_in_secrets(self, other: State, viewer: Viewer) -> Bool {
  identical(other, State {
    ..self,
    households: other.households,
    contacts: other.contacts,
    arrangements: other.arrangements,
    promised: other.promised,
    visits: other.visits,
    last_news_number: other.last_news_number,
  })
    and (every id: Text {
      identical(@households.row(id), other.households.row(id))
        or not (@may_know_of(viewer, id) or other.may_know_of(viewer, id))
    })
    and (every key: Text {
      identical(@arrangement_for(viewer, key), other.arrangement_for(viewer, key))
    })
    and every id: Text {
      identical(@contact_for(viewer, id), other.contact_for(viewer, id))
    }
}

// Rule 5 in NOTES.md.
pub spec fn State.arrangement_for(self, viewer: Viewer, key: Str) -> Arrangement? {
  if @arrangements.row(key) is some(it)
      and (viewer.is_warden or viewer.id == it.guest_id or viewer.id == it.host_id) {
    some(it)
  } else {
    none
  }
}

pub spec fn State.has_same_totals(self, other: State) -> Bool {
  identical(@promised, other.promised)
}

pub spec fn State.has_same_totals_asked(self, other: State) -> Bool {
  every id: Text { @beds_asked_of(id) == other.beds_asked_of(id) }
}

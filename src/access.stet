// Who may see and do what. The tables of households and arrangements are private to this module, so
// queries and mutations get their rows from these functions, and don't test the caller themselves.
part of state

// Who is asking. Only this module can make one, so a query can't ask as someone else.
pub check Viewer { pub readonly id: Text, pub readonly is_warden: Bool }

pub fn viewer(user: User) -> Viewer {
  claim result.id == user.id and result.is_warden == (user.role >= 1)

  Viewer { id: user.id, is_warden: roles.is_warden(user.role) }
}

// Whether this person may change a household's details, and ask and answer in its name.
pub fn Viewer.speaks_for(self, id: Str, household: Household) -> Bool {
  claim if household.has_account { result == (id == @id) } else { result == @is_warden }

  if household.has_account { id == @id } else { @is_warden }
}

// What a warden says of a household's name and block needs nobody else to confirm it.
fn Viewer.is_taken_at_their_word(self) -> Bool { @is_warden }

fn Viewer.check_is_warden(self, refusal: Literal = "Only a warden can do that.") {
  if not @is_warden { fail calls.forbidden(refusal) }
}

// ## Households

pub fn State.has_household(self, viewer: Viewer) -> Bool { @households.has(viewer.id) }

// A stranger gets the same answer whether or not the household exists.
pub fn State.household(self, viewer: Viewer, id: Str) -> Household {
  claim if succeeds { viewer.is_warden or id == viewer.id }

  if (viewer.is_warden or id == viewer.id) and @households.get(id) is some(household) {
    return household
  }

  fail calls.not_found("That household isn't on the list.")
}

pub fn State.household_ids(self, viewer: Viewer) -> List<Text> {
  claim if viewer.is_warden { result == @households.entries().map(row => row.0) }

  @households.all().keys().filter(id => viewer.is_warden or id == viewer.id)
}

pub fn State.household_to_speak_for(self, viewer: Viewer, id: Str) -> Household {
  household = @household(viewer, id)
  if not viewer.speaks_for(id, household) {
    fail calls.forbidden("{household.name} has an account, and speaks for itself.")
  }

  household
}

pub fn State.beds_promised_by(self, viewer: Viewer, id: Str) -> Int {
  _ = @household(viewer, id)
  @beds_promised(id)
}

pub fn State.unasked_beds(self, viewer: Viewer, id: Str) -> Int {
  claim succeeds == (@households.row(id) is not none and (viewer.is_warden or id == viewer.id))
  claim if succeeds { result == @unasked_beds_of(id) }

  @beds_unasked(id, @household(viewer, id))
}

pub fn State.is_lived_in(self, block: BlockId) -> Bool {
  @households.count_by(it => it.block, block) > 0
}

// The households that still count as living in this block, until they're confirmed again.
pub fn State.last_confirmed_in(self, block: BlockId) -> List<Text> {
  @households.all_with_key(it => it.last_confirmed_block, block).keys()
}

// What a household may learn of a possible host.
pub data Candidate { id: Text, name: Text, block: BlockId, free: Int, unasked: Int }

// The confirmed households that have a bed free, in any cluster. A household that hasn't been
// confirmed itself is told of none.
pub fn State.hosts_for(self, viewer: Viewer, guest_id: Str) -> List<Candidate> {
  claim if succeeds { result.all_distinct(it => it.id) }
  claim if succeeds and @households.row(guest_id)?.is_confirmed == true {
    every id: Text {
      if @households.row(id) is some(host)
          and host.is_confirmed
          and host.beds > (@promised.row(id) else 0) {
        result.any(it => it.id == id and it.block == host.block)
      }
    }
  }

  if not @household(viewer, guest_id).is_confirmed { return [] }
  @ids_on_offer().map(id => @candidate(id))
}

fn State.ids_on_offer(self) -> List<Text> {
  @households.all().keys().filter(id => @offers_a_bed(id))
}

fn State.offers_a_bed(self, id: Str) -> Bool {
  @households.get(id) is some(host) and host.is_confirmed and @beds_free(id, host) > 0
}

fn State.candidate(self, id: Str) -> Candidate {
  host = @households.get(id) else panic("it offers a bed")
  (free, unasked) = (@beds_free(id, host), @beds_unasked(id, host))
  Candidate { id, name: host.name, block: host.block, free, unasked }
}

// ## Arrangements

// An arrangement, with its two households as they are now. One that has left is none. One that
// waits to be confirmed again also has its last confirmed block, if that's still on the map.
pub data Pairing {
  id: Text,
  guest_id: Text,
  host_id: Text,
  guest: Household?,
  host: Household?,
  guest_was_in: BlockId?,
  host_was_in: BlockId?,
  beds: People,
  status: Status,
  changed_at: Moment,
  agreed: Circumstances,
}

// Every arrangement that leaves this module goes through here.
fn State.find_pairing(self, viewer: Viewer, id: Str) -> Pairing? {
  claim (result is not none)
    == (@arrangements.row(id) is some(saved)
      and (viewer.is_warden or viewer.id == saved.guest_id or viewer.id == saved.host_id))
  claim if result is some(pairing) { pairing.id == id and @has_pairing(pairing) }

  arrangement = try @arrangements.get(id)
  if not (viewer.is_warden or arrangement.involves(viewer.id)) { return none }
  @pair_up(id, arrangement)
}

fn State.pair_up(self, id: Str, arrangement: Arrangement) -> Pairing {
  Arrangement { guest_id, host_id, beds, status, changed_at, agreed, .. } = arrangement
  (guest, host) = (@households.get(guest_id), @households.get(host_id))
  (guest_was_in, host_was_in) = (@last_confirmed_block(guest), @last_confirmed_block(host))
  Pairing {
    id,
    guest_id,
    host_id,
    guest,
    host,
    guest_was_in,
    host_was_in,
    beds,
    status,
    changed_at,
    agreed,
  }
}

fn State.last_confirmed_block(self, household: Household?) -> BlockId? {
  block = try household?.last_confirmed?.block
  if household?.is_confirmed == false and @blocks.has(block) { block } else { none }
}

// A stranger gets the same answer whether or not the arrangement exists.
pub fn State.pairing(self, viewer: Viewer, id: Str) -> Pairing {
  claim if succeeds {
    viewer.is_warden or viewer.id == result.guest_id or viewer.id == result.host_id
  }

  @find_pairing(viewer, id) else fail calls.not_found("There's no such arrangement.")
}

// Those of a household's arrangements that the viewer may see, whether it's the guest or the host.
pub fn State.pairings_of(self, viewer: Viewer, household_id: Str) -> List<Pairing> {
  // The exact claim below doesn't cover these two. It says nothing of what a stranger gets, and it
  // takes `pair_up` on trust.
  claim every it in result {
    viewer.is_warden or viewer.id == it.guest_id or viewer.id == it.host_id
  }

  claim every it in result { @has_pairing(it) }

  claim if viewer.is_warden or viewer.id == household_id {
    identical(result, @rows_of(household_id).map(row => @pair_up(row.0, row.1)))
  }

  @arrangement_ids(household_id).filter_map(id => @find_pairing(viewer, id))
}

// The index finds just the rows that a walk of the whole table would, and in the same order.
fn State.arrangement_ids(self, household_id: Str) -> List<Text> {
  spec in_table =
    @arrangements.entries().filter(row => row.1.involves(household_id)).map(row => row.0)
  claim identical(result, in_table)

  ids = @arrangements.all_with_key(it => it.household, household_id).keys()
  prove every key in ids {
    @arrangements.row(key) is some(it) and it.involves(household_id)
  }

  prove every key in ids {
    any row in @arrangements.entries() { row.0 == key and row.1.involves(household_id) }
  }

  prove every row in @arrangements.entries() {
    if row.1.involves(household_id) { in_table.has(row.0) }
  }

  prove every key in ids { in_table.has(key) }
  prove every key in in_table { ids.has(key) }
  proof same_members_sorted(ids, in_table, (a, b) => a < b)
  ids
}

// The ones in which that household is the guest.
pub fn State.stays_of(self, viewer: Viewer, guest_id: Str) -> List<Pairing> {
  claim every it in result {
    viewer.is_warden or viewer.id == it.guest_id or viewer.id == it.host_id
  }

  claim every it in result { @has_pairing(it) and it.guest_id == guest_id }
  claim every key: Text {
    if (viewer.is_warden or viewer.id == guest_id)
        and @arrangements.row(key) is some(saved)
        and saved.guest_id == guest_id {
      result.any(it => it.id == key)
    }
  }

  claim if viewer.is_warden or viewer.id == guest_id { @are_stays_of(guest_id, result) }

  @pairings_of(viewer, guest_id).filter(it => it.guest_id == guest_id)
}

// How well a household is provided for. The caller passes the clusters, which are slow to work out.
pub fn State.cover(self, viewer: Viewer, id: Str, clusters: Clusters) -> Cover {
  proved require @has_clusters(clusters)
  claim succeeds == (@households.row(id) is not none and (viewer.is_warden or id == viewer.id))
  claim if succeeds { @has_cover(id, result) }

  (people, stays) = (@household(viewer, id).people, @stays_of(viewer, id))
  proof @stays_add_up(id, stays, clusters)
  Cover(people, stays, clusters)
}

pub fn State.all_pairings(self, viewer: Viewer) -> List<Pairing> {
  claim every it in result {
    viewer.is_warden or viewer.id == it.guest_id or viewer.id == it.host_id
  }

  claim every it in result { @has_pairing(it) }
  claim every key: Text {
    if viewer.is_warden and @arrangements.row(key) is not none { result.any(it => it.id == key) }
  }

  claim if viewer.is_warden {
    result.map(it => it.id) == @arrangements.entries().map(row => row.0)
  }

  @arrangements.all().keys().filter_map(id => @find_pairing(viewer, id))
}

fn State.open_arrangement(self, viewer: Viewer, id: Str) -> Arrangement {
  _ = @pairing(viewer, id)
  if @arrangements.get(id) is some(arrangement) and arrangement.status.is_open() {
    return arrangement
  }

  fail calls.invalid("That arrangement is already over.")
}

fn State.is_spoken_for(self, viewer: Viewer, household_id: Str) -> Bool {
  @households.get(household_id) is some(household) and viewer.speaks_for(household_id, household)
}

fn State.check_speaks_for(self, viewer: Viewer, household_id: Str, refusal: Literal) {
  if not @is_spoken_for(viewer, household_id) { fail calls.forbidden(refusal) }
}

// ## Visits

// Each is with its household's id.
pub fn State.all_visits(self, viewer: Viewer) -> List<(Text, Visit)> {
  claim if viewer.is_warden { result == @visits.entries() } else { result.is_empty() }

  if viewer.is_warden { @visits.all().to_list() } else { [] }
}

pub fn State.visit(self, viewer: Viewer, id: Str) -> Visit {
  claim if succeeds { viewer.is_warden }

  if viewer.is_warden and @visits.get(id) is some(visit) { return visit }
  fail calls.not_found("That household is no longer waiting for a visit.")
}

// When a household that's waiting for a visit had its latest news.
pub fn State.news_at(self, viewer: Viewer, id: Str) -> Moment? {
  claim result == if viewer.is_warden { @time_of_news(id) } else { none }

  if viewer.is_warden { @visits.get(id).map(it => it.news_at()) } else { none }
}

// ## Contact details

// This is the only way to look inside a saved Contact. A guest shares all their details by asking,
// and a host shares all but their needs by accepting.
pub fn State.contact(self, viewer: Viewer, id: Str) -> Contact? {
  claim identical(result, @contact_for(viewer, id))

  // The harm. These follow from that claim only while `contact_for` is right, and privacy.stet
  // rests on it too. So they stay, to catch a slip that's made both there and here.
  claim if result is not none { @may_see_door(viewer, id) }
  claim if result is some(contact) and contact.needs != "" { @may_see_needs(viewer, id) }

  sees_all = viewer.is_warden
    or id == viewer.id
    or @own_open_arrangements(viewer).any(it => it.guest_id == id and it.host_id == viewer.id)
  sees_door = sees_all
    or @own_open_arrangements(viewer)
      .any(it => it.host_id == id and it.guest_id == viewer.id and it.status is :accepted)
  if not sees_door { return none }

  stored = try @contacts.get(id)
  contact = try stored.read(private_rows.read_as(id))
  if sees_all { copy contact } else { Contact { ..contact, needs: "" } }
}

// What that household may see of another's details, which is less than a warden who reads its plan.
pub fn State.contact_shared_with(self, viewer: Viewer, household_id: Str, id: Str) -> Contact? {
  claim if viewer.is_warden or viewer.id == household_id {
    identical(result, @contact_for_household(household_id, id))
  } else {
    result is none
  }

  if not (viewer.is_warden or viewer.id == household_id) { return none }
  @contact(Viewer { id: household_id, is_warden: false }, id)
}

fn State.own_open_arrangements(self, viewer: Viewer) -> List<Arrangement> {
  @arrangements.all_with_key(it => it.open, viewer.id).values()
}

// What the changes to arrangements have in common: counting a host's beds, checking a match, and
// saving it. The changes are in asking, answering, giving_back, endings and removal.
part of state

// ## Counting

fn State.beds_promised(self, host_id: Str) -> Int { @promised.get(host_id) else 0 }

fn State.beds_promised_to(self, guest_id: Str, host_id: Str) -> Int {
  claim result == @beds_held_for(guest_id, host_id)

  @total_between(guest_id, host_id, it => it.beds_held())
}

// Adds up an amount over all the arrangements, open or closed, of these guests with this host.
fn State.total_between(self, guest_id: Str, host_id: Str, amount: fn(Arrangement) -> Int) -> Int {
  @arrangement_ids(guest_id).sum(id => {
    it = @arrangements.get(id) else panic("the index has it")
    if it.guest_id == guest_id and it.host_id == host_id { amount(it) } else { 0 }
  })
}

fn State.count_between(self, guest_id: Str, host_id: Str, counts: fn(Arrangement) -> Bool) -> Int {
  @total_between(guest_id, host_id, it => if counts(it) { 1 } else { 0 })
}

fn State.is_full(self, host_id: Str) -> Bool {
  @households.get(host_id) is some(host) and @beds_free(host_id, host) <= 0
}

fn State.beds_free(self, host_id: Str, host: Household) -> Int {
  host.beds - @beds_promised(host_id)
}

// The free beds that no waiting request has asked for.
fn State.beds_unasked(self, host_id: Str, host: Household) -> Int {
  max(0, @beds_free(host_id, host) - @beds_waited_for(host_id))
}

fn State.beds_waited_for(self, host_id: Str) -> Int {
  claim result == @beds_asked_of(host_id)

  @waiting_ids(host_id).sum(id => Int(@arrangements.get(id)?.beds else panic("the index has it")))
}

// The index finds just the rows that a walk of the whole table would, and in the same order.
fn State.waiting_ids(self, host_id: Str) -> List<Text> {
  spec in_table = @arrangements.entries().filter(row => row.1.waits_on(host_id)).map(row => row.0)
  claim identical(result, in_table)

  ids = @arrangements.all_with_key(it => it.waiting, host_id).keys()
  prove every key in ids { @arrangements.row(key) is some(it) and it.waits_on(host_id) }
  prove every key in ids {
    any row in @arrangements.entries() { row.0 == key and row.1.waits_on(host_id) }
  }

  prove every row in @arrangements.entries() {
    if row.1.waits_on(host_id) { in_table.has(row.0) }
  }

  prove every key in ids { in_table.has(key) }
  prove every key in in_table { ids.has(key) }
  proof same_members_sorted(ids, in_table, (a, b) => a < b)
  ids
}

// ## Checking

fn State.confirmed(self, id: Str) -> Household {
  household = @households.get(id) else fail calls.not_found("That household isn't on the list.")
  if not household.is_confirmed {
    fail calls.invalid("A warden has to confirm {household.name} first.")
  }

  household
}

fn check_apart(guest: Household, host: Household, clusters: Clusters) {
  if clusters.are_together(guest.block, host.block) {
    fail calls.invalid(
      "{guest.name} and {host.name} are in the same cluster, so one fire could reach both."
    )
  }
}

fn State.check_has_room(self, arrangement: Arrangement, host: Household, beds: Int) {
  free = @beds_free(arrangement.host_id, host) + arrangement.beds_held()
  if beds > free {
    fail calls.invalid(
      "{host.name} has {free.with_noun("bed", "beds")} left, and can't promise {beds}."
    )
  }
}

// ## Saving

// Saves a change to an arrangement, and keeps its host's total in step.
fn State.replace(edit self, id: Str, was: Arrangement, became: Arrangement) {
  @arrangements.put(id, became)
  @promised.put(was.host_id, @beds_promised(was.host_id) - was.beds_held() + became.beds_held())
}

fn State.close(edit self, id: Str, arrangement: Arrangement, status: Status, now: Moment) {
  @replace(id, arrangement, Arrangement { ..arrangement, status, changed_at: now })
}

// Closes the waiting requests of a host who has no bed free, and returns their households.
fn State.lapse_if_full(edit self, host_id: Str, now: Moment) -> List<Text> {
  claim every key: Text { @lapses_if_full(old self, key, host_id, now) }
  claim every guest_id: Text {
    @beds_held_for(guest_id, host_id) == (old self).beds_held_for(guest_id, host_id)
  }

  var guest_ids = List<Text>()
  if not @is_full(host_id) { return guest_ids }

  ids = @arrangements.all_with_key(it => it.waiting, host_id).keys()
  for done, id in ids {
    invariant every key: Text {
      if ids[..done].has(key) {
        @lapses_if_full(old self, key, host_id, now)
      } else {
        @arrangements.row(key) == (old @arrangements).row(key)
      }
    }

    invariant every guest_id: Text {
      @beds_held_for(guest_id, host_id) == (old self).beds_held_for(guest_id, host_id)
    }

    request = @arrangements.get(id) else panic("the index has it")
    if request.status is not :asked { panic("the index has only waiting requests") }
    @arrangements.put(id, Arrangement { ..request, status: :lapsed, changed_at: now })
    guest_ids.push(request.guest_id)
  }

  guest_ids
}

// The changes that can be made to arrangements.
part of state

// Asks a host for beds.
pub fn State.ask(
  edit self,
  viewer: Viewer,
  now: Moment,
  guest_id: Str,
  host_id: Str,
  beds: People,
) {
  // The rules would all hold if every request were refused, so this says just which are taken.
  claim succeeds
    == ((old self).may_speak_for(viewer, guest_id)
      and beds <= (old self).room_for(guest_id, host_id, now))
  claim if succeeds {
    any key: Text {
      (old @arrangements).row(key) is none
        and @arrangements.row(key) is some(it)
        and it.guest_id == guest_id
        and it.host_id == host_id
        and it.beds == beds
        and it.status is :asked
    }
  }

  (id, request) = @new_request(viewer, now, guest_id, host_id, beds, @clusters())
  @arrangements.insert(id, request)
}

// A round asks only for a household without an account, and only for unasked beds. The caller
// passes the clusters, which are slow to work out.
pub fn State.ask_in_round(
  edit self,
  viewer: Viewer,
  now: Moment,
  guest_id: Str,
  host_id: Str,
  beds: People,
  clusters: Clusters,
) {
  proved require @has_clusters(clusters)
  claim succeeds
    == (viewer.is_warden
      and (old @households).row(guest_id)?.has_account == false
      and beds <= (old self).unasked_room_for(guest_id, host_id, now))
  claim if fails { identical(self, old self) }
  claim if succeeds {
    any key: Text {
      (old @arrangements).row(key) is none
        and @arrangements.differs_only_at(old @arrangements, key)
        and @arrangements.row(key) is some(it)
        and (it.guest_id, it.host_id, it.beds, it.status) == (guest_id, host_id, beds, :asked)
    }
  }

  guest = @household(viewer, guest_id)
  if guest.has_account {
    fail calls.forbidden("{guest.name} has an account, and speaks for itself.")
  }

  (id, request) = @new_request(viewer, now, guest_id, host_id, beds, clusters)
  host = @confirmed(host_id)
  if beds > @beds_unasked(host_id, host) {
    fail calls.invalid("{host.name} no longer has that many unasked beds.")
  }

  @arrangements.insert(id, request)
}

// Returns a request that may be saved, with its id. That counts only this pair's arrangements, so
// it tells neither household how many others there are.
fn State.new_request(
  self,
  viewer: Viewer,
  now: Moment,
  guest_id: Str,
  host_id: Str,
  beds: People,
  clusters: Clusters,
) -> (Text, Arrangement) {
  proved require @has_clusters(clusters)

  guest = @household_to_speak_for(viewer, guest_id)
  if not guest.is_confirmed {
    fail calls.forbidden("A warden has to confirm this household first.")
  }

  // These refusals come first, since the later ones tell of the host's name and cluster.
  stays = @stays_of(viewer, guest_id)
  proof @stays_tell_whom_to_leave(guest_id, stays, host_id, now)
  if review.reason_not_to_ask(stays, host_id, now) is some(reason) { fail calls.invalid(reason) }
  if not @offers_a_bed(host_id) { fail calls.not_found("That household has no beds to offer.") }

  host = @confirmed(host_id)
  check_apart(guest, host, clusters)
  proof @stays_add_up(guest_id, stays, clusters)
  cover = Cover(guest.people, stays, clusters)
  check_needed(guest, cover, beds)
  if beds > host.beds - @beds_promised(host_id) {
    fail calls.invalid("{host.name} doesn't have room for that many.")
  }

  agreed = Circumstances(guest, host)
  request = Arrangement { guest_id, host_id, beds, status: :asked, changed_at: now, agreed }
  number = stays.count(it => it.host_id == host_id) + 1
  ("{guest_id}-{host_id}-{number}", request)
}

// This keeps one household from holding beds that others need.
fn check_needed(guest: Household, cover: Cover, beds: Int) {
  if cover.without == 0 {
    fail calls.invalid("Everyone in {guest.name} already has a bed or a request.")
  }

  if beds > cover.without {
    fail calls.invalid(
      "{guest.name} needs only {cover.without.with_noun("more bed", "more beds")}."
    )
  }
}

fn State.confirmed(self, id: Str) -> Household {
  household = @households.get(id) else fail calls.not_found("That household isn't on the list.")
  if not household.is_confirmed {
    fail calls.invalid("A warden has to confirm {household.name} first.")
  }

  household
}

fn check_apart(guest: Household, host: Household, clusters: Clusters) {
  if clusters.are_together(guest.block, host.block) {
    fail calls.invalid(
      "{guest.name} and {host.name} are in the same cluster, so one fire could reach both."
    )
  }
}

// The host promises some or all of the beds that were asked for, or confirms an earlier promise.
// Returns the households whose requests lapse because of it.
pub fn State.accept(edit self, viewer: Viewer, now: Moment, id: Str, beds: People) -> List<Text> {
  claim succeeds == (old self).may_accept(viewer, id, beds)
  claim if succeeds {
    @arrangements.row(id) is some(it)
      and @is_safe(it)
      and not @needs_another_look(it, now)
      and @households.row(it.guest_id) is some(guest)
      and it.beds == beds
      and @beds_held_for(it.guest_id, it.host_id) <= guest.people
  }

  claim if succeeds and @arrangements.row(id) is some(promise) {
    every key: Text {
      key == id or @lapses_if_full(old self, key, promise.host_id, now)
    }
  }

  arrangement = @open_arrangement(viewer, id)
  @check_speaks_for(viewer, arrangement.host_id, "Only the host can answer.")
  (guest, host) = (@confirmed(arrangement.guest_id), @confirmed(arrangement.host_id))
  check_apart(guest, host, @clusters())
  if beds > arrangement.beds { fail calls.invalid("That's more beds than were asked for.") }

  needed = guest.people - @beds_promised_besides(arrangement)
  if needed <= 0 {
    fail calls.invalid("{host.name} has already promised a bed to everyone in {guest.name}.")
  }

  if beds > needed {
    fail calls.invalid("{guest.name} needs only {needed.with_noun("bed", "beds")} in this promise.")
  }

  @check_has_room(arrangement, host, beds)
  agreed = Circumstances(guest, host)
  @replace(id, arrangement, Arrangement {
    ..arrangement,
    beds,
    status: :accepted,
    changed_at: now,
    agreed,
  })

  prove @beds_held_for(arrangement.guest_id, arrangement.host_id) <= guest.people
  @lapse_if_full(arrangement.host_id, now)
}

// The beds in the host's other promises to the same guests.
fn State.beds_promised_besides(self, arrangement: Arrangement) -> Int {
  @beds_promised_to(arrangement.guest_id, arrangement.host_id) - arrangement.beds_held()
}

fn State.check_has_room(self, arrangement: Arrangement, host: Household, beds: Int) {
  free = host.beds - @beds_promised(arrangement.host_id) + arrangement.beds_held()
  if beds > free {
    fail calls.invalid(
      "{host.name} has {free.with_noun("bed", "beds")} left, and can't promise {beds}."
    )
  }
}

// Closes the waiting requests of a host who has no bed free, and returns their households.
fn State.lapse_if_full(edit self, host_id: Str, now: Moment) -> List<Text> {
  claim every key: Text { @lapses_if_full(old self, key, host_id, now) }
  claim every guest_id: Text {
    @beds_held_for(guest_id, host_id) == (old self).beds_held_for(guest_id, host_id)
  }

  var guest_ids = List<Text>()
  if not @is_full(host_id) { return guest_ids }

  ids = @arrangements.all_with_key(it => it.waiting, host_id).keys()
  for done, id in ids {
    invariant every key: Text {
      if ids[..done].has(key) {
        @lapses_if_full(old self, key, host_id, now)
      } else {
        @arrangements.row(key) == (old @arrangements).row(key)
      }
    }

    invariant every guest_id: Text {
      @beds_held_for(guest_id, host_id) == (old self).beds_held_for(guest_id, host_id)
    }

    request = @arrangements.get(id) else panic("the index has it")
    if request.status is not :asked { panic("the index has only waiting requests") }
    @arrangements.put(id, Arrangement { ..request, status: :lapsed, changed_at: now })
    guest_ids.push(request.guest_id)
  }

  guest_ids
}

fn State.is_full(self, host_id: Str) -> Bool {
  @households.get(host_id) is some(host) and host.beds <= @beds_promised(host_id)
}

// The host turns a request down, or takes a promise back.
pub fn State.decline(edit self, viewer: Viewer, now: Moment, id: Str) {
  claim if succeeds and (old @arrangements).row(id) is some(was) {
    @times_refused(was.guest_id, was.host_id)
      == (old self).times_refused(was.guest_id, was.host_id) + 1
  }

  arrangement = @open_arrangement(viewer, id)
  @check_speaks_for(viewer, arrangement.host_id, "Only the host can answer.")
  @close(id, arrangement, if arrangement.status is :asked { :declined } else { :withdrawn }, now)
}

// The host closes a request or a promise that its other promises have left no bed for. This isn't a
// no.
pub fn State.close_unneeded(edit self, viewer: Viewer, now: Moment, id: Str) {
  claim succeeds == (old self).may_close_unneeded(viewer, id)
  claim if succeeds { @arrangements.row(id)?.status is some(:unneeded) }

  // The harm: the guests aren't left short, since that host still has a bed for each of them.
  claim if succeeds {
    @arrangements.row(id) is some(it)
      and @households.row(it.guest_id) is some(guest)
      and @beds_held_for(it.guest_id, it.host_id) >= guest.people
  }

  arrangement = @open_arrangement(viewer, id)
  @check_speaks_for(viewer, arrangement.host_id, "Only the host can answer.")
  guest = @households.get(arrangement.guest_id)
    else fail calls.not_found("That household isn't on the list.")
  if @beds_promised_besides(arrangement) < guest.people {
    fail calls.invalid("{guest.name} still needs some of these beds.")
  }

  @close(id, arrangement, :unneeded, now)
}

// The guest no longer wants the beds.
pub fn State.cancel(edit self, viewer: Viewer, now: Moment, id: Str) {
  arrangement = @open_arrangement(viewer, id)
  @check_speaks_for(viewer, arrangement.guest_id, "Only the household that asked can cancel.")
  @close(id, arrangement, :cancelled, now)
}

// The guest frees beds that they have no one for. What's left of the promise keeps its age and
// flags.
pub fn State.give_back(edit self, viewer: Viewer, now: Moment, id: Str, beds: People) {
  claim succeeds == (old self).may_give_back(viewer, id, beds)
  claim if succeeds {
    (old @arrangements).row(id) is some(was)
      and @arrangements.row(id) is some(it)
      and @beds_promised(was.host_id) == (old self).beds_promised(was.host_id) - beds
      and if beds == was.beds {
        it.status is :cancelled
      } else {
        it.status is :accepted
          and it.beds == was.beds - beds
          and it.changed_at == was.changed_at
          and it.agreed == was.agreed
      }
  }

  // The harm: nobody, in this household or any other, loses a safe bed by it.
  claim every household_id: Text {
    if @households.row(household_id) is some(it) {
      min(it.people, @safe_beds_of(household_id))
        == min(it.people, (old self).safe_beds_of(household_id))
    }
  }

  // This refusal comes first, since the later ones tell of the guest's other hosts.
  arrangement = @open_arrangement(viewer, id)
  @check_speaks_for(
    viewer,
    arrangement.guest_id,
    "Only the household that asked can give beds back.",
  )

  clusters = @clusters()
  safe = review.safe_beds(@pairing(viewer, id), clusters)
  if safe == 0 { fail calls.invalid("Only safe beds can be given back.") }
  if beds > safe {
    fail calls.invalid("That's more beds than this host has promised.")
  }

  if beds > @cover(viewer, arrangement.guest_id, clusters).surplus {
    fail calls.invalid("That would leave someone without a safe bed.")
  }

  if beds == arrangement.beds {
    @close(id, arrangement, :cancelled, now)
  } else {
    @replace(id, arrangement, Arrangement { ..arrangement, beds: arrangement.beds - beds })
  }
}

pub fn State.end(edit self, viewer: Viewer, now: Moment, id: Str) {
  claim if succeeds and (old @arrangements).row(id) is some(was) and was.status is :accepted {
    @has_put_back_button(id, now)
      and @arrangements.row(id)?.changed_at == now
      and @arrangements.row(id)?.ending?.requests_made == @times_asked(was.guest_id, was.host_id)
      and @arrangements.row(id)?.ending?.noes_given == @times_refused(was.guest_id, was.host_id)
  }

  arrangement = @open_arrangement(viewer, id)
  if not viewer.is_warden { fail calls.forbidden("Only a warden can do that.") }
  ending = if arrangement.status is :accepted {
    some(Ending {
      promised_at: arrangement.changed_at,
      requests_made: @requests_made(arrangement),
      noes_given: @noes_given(arrangement),
    })
  } else {
    none
  }

  @replace(id, arrangement, Arrangement { ..arrangement, status: :ended, changed_at: now, ending })
}

// Makes an ended promise just what it was. Returns the households whose requests lapse because of
// it.
pub fn State.put_back(edit self, viewer: Viewer, now: Moment, id: Str) -> List<Text> {
  claim succeeds == (old self).may_put_back(viewer, id, now)
  claim if fails { identical(self, old self) }
  claim if succeeds and @arrangements.row(id) is some(promise) {
    every key: Text {
      key == id or @lapses_if_full(old self, key, promise.host_id, now)
    }
  }

  // The harm: nobody is told that their beds are back where one fire could reach both homes.
  claim if succeeds { @arrangements.row(id) is some(it) and @is_safe(it) }

  if not viewer.is_warden { fail calls.forbidden("Only a warden can do that.") }
  if @reason_to_stay_closed(id, now) is some(reason) { fail calls.invalid(reason) }
  ended = @arrangements.get(id) else panic("it can be put back")
  ending = ended.ending else panic("it can be put back")

  (guest, host) = (@confirmed(ended.guest_id), @confirmed(ended.host_id))
  check_apart(guest, host, @clusters())
  @check_has_room(ended, host, ended.beds)
  @replace(id, ended, Arrangement {
    ..ended,
    status: :accepted,
    changed_at: ending.promised_at,
    ending: none,
  })

  @lapse_if_full(ended.host_id, now)
}

// Why this arrangement can't be put back, whatever a warden or its households do.
fn State.reason_to_stay_closed(self, id: Str, now: Moment) -> Literal? {
  claim (result is none) == @has_put_back_button(id, now)

  arrangement = @arrangements.get(id) else return "There's no such arrangement."
  if arrangement.status.is_open() { return "That arrangement is already open." }
  if arrangement.status is not :ended {
    return "Only a promise that a warden ended can be put back."
  }

  ending = arrangement.ending
    else return "That was only a request, or it was ended before promises could be put back."
  if ending.is_final { return "One of the households has left since it was ended." }
  if now - arrangement.changed_at >= review.time_to_put_back {
    return "That promise was ended 7 days ago or more."
  }

  if @requests_made(arrangement) > ending.requests_made {
    return "The guests have asked that host again since it was ended."
  }

  if @has_said_no_since(arrangement, ending) {
    return "The host has said no to those guests since it was ended."
  }

  none
}

// A count tells which came first even if the clock stood still or was set back. An ending that has
// none goes by the dates.
fn State.has_said_no_since(self, ended: Arrangement, ending: Ending) -> Bool {
  claim result == @has_had_a_no(ended, ending)

  if ending.noes_given is some(earlier) { return @noes_given(ended) > earlier }
  @arrangement_ids(ended.guest_id).count(id => {
    @arrangements.get(id) is some(it)
      and it.is_a_no_for(ended)
      and it.changed_at >= ended.changed_at
  }) > 0
}

// How often its host has ever declined or withdrawn anything for its guests.
fn State.noes_given(self, arrangement: Arrangement) -> Int {
  claim result == @times_refused(arrangement.guest_id, arrangement.host_id)

  @arrangement_ids(arrangement.guest_id).count(id => {
    @arrangements.get(id) is some(it) and it.is_a_no_for(arrangement)
  })
}

fn Arrangement.is_a_no_for(self, other: Arrangement) -> Bool {
  @guest_id == other.guest_id and @host_id == other.host_id and @status is :declined | :withdrawn
}

// How often its guests have ever asked its host. Dates can't tell who has asked since, because an
// answer changes a request's date.
fn State.requests_made(self, arrangement: Arrangement) -> Int {
  claim result == @times_asked(arrangement.guest_id, arrangement.host_id)

  @arrangement_ids(arrangement.guest_id).count(id => {
    @arrangements.get(id) is some(it)
      and it.guest_id == arrangement.guest_id
      and it.host_id == arrangement.host_id
  })
}

fn State.close(edit self, id: Str, arrangement: Arrangement, status: Status, now: Moment) {
  @replace(id, arrangement, Arrangement { ..arrangement, status, changed_at: now })
}

// Saves a change to an arrangement, and keeps its host's total in step.
fn State.replace(edit self, id: Str, was: Arrangement, became: Arrangement) {
  @arrangements.put(id, became)
  @promised.put(was.host_id, @beds_promised(was.host_id) - was.beds_held() + became.beds_held())
}

// Closes the open arrangements of a household that's being removed. The tests that repeat what the
// index says are there for the rules' proofs.
fn State.close_all_of(edit self, household_id: Str, now: Moment) {
  for id in @arrangements.all_with_key(it => it.open, household_id).keys() {
    invariant every host_id: Text { @beds_promised(host_id) <= (old self).beds_promised(host_id) }
    invariant every key: Text {
      @arrangements.row(key) == (old @arrangements).row(key)
        or ((old @arrangements).row(key) is some(was)
          and was.status.is_open()
          and was.involves(household_id)
          and @arrangements.row(key) == some(Arrangement { ..was, status: :left, changed_at: now }))
    }

    arrangement = @arrangements.get(id) else continue
    if arrangement.status.is_open() and arrangement.involves(household_id) {
      @close(id, arrangement, :left, now)
    }
  }

  if @has_open_arrangements(household_id) or @beds_promised(household_id) > 0 {
    panic("they've all been closed")
  }
}

// A household that's removed may come back under the same id, but its earlier word doesn't.
fn State.make_endings_final(edit self, household_id: Str) {
  ids = @arrangements.all_with_key(it => it.household, household_id).keys()
  for done, id in ids {
    invariant every key: Text {
      if ids[..done].has(key)
          and (old @arrangements).row(key) is some(was)
          and was.status is :ended
          and was.ending is some(ending) {
        @arrangements.row(key)
          == some(Arrangement { ..was, ending: Ending { ..ending, is_final: true } })
      } else {
        @arrangements.row(key) == (old @arrangements).row(key)
      }
    }

    arrangement = @arrangements.get(id) else panic("the index has it")
    if arrangement.status is :ended and arrangement.ending is some(ending) {
      @arrangements.put(id, Arrangement {
        ..arrangement,
        ending: Ending { ..ending, is_final: true },
      })
    }
  }
}

fn State.has_open_arrangements(self, household_id: Str) -> Bool {
  @arrangements.count_by(it => it.open, household_id) > 0
}

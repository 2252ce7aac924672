// How a host answers a request, or goes back to a promise.
part of state

// The host promises some or all of the beds that were asked for, or confirms an earlier promise.
// Returns the households whose requests lapse because of it.
pub fn State.accept(edit self, viewer: Viewer, now: Moment, id: Str, beds: People) -> List<Text> {
  claim succeeds == (old self).may_accept(viewer, id, beds)
  claim if succeeds {
    @arrangements.row(id) is some(it)
      and @is_safe(it)
      and not @needs_another_look(it, now)
      and @households.row(it.guest_id) is some(guest)
      and it.beds == beds
      and @beds_held_for(it.guest_id, it.host_id) <= guest.people
  }

  claim if succeeds and @arrangements.row(id) is some(promise) {
    every key: Text {
      key == id or @lapses_if_full(old self, key, promise.host_id, now)
    }
  }

  arrangement = @open_arrangement(viewer, id)
  @check_speaks_for(viewer, arrangement.host_id, "Only the host can answer.")
  (guest, host) = (@confirmed(arrangement.guest_id), @confirmed(arrangement.host_id))
  check_apart(guest, host, @clusters())
  if beds > arrangement.beds { fail calls.invalid("That's more beds than were asked for.") }

  needed = guest.people - @beds_in_other_promises(arrangement)
  if needed <= 0 {
    fail calls.invalid("{host.name} has already promised a bed to everyone in {guest.name}.")
  }

  if beds > needed {
    fail calls.invalid("{guest.name} needs only {needed.with_noun("bed", "beds")} in this promise.")
  }

  @check_has_room(arrangement, host, beds)
  agreed = Circumstances(guest, host)
  @replace(id, arrangement, Arrangement {
    ..arrangement,
    beds,
    status: :accepted,
    changed_at: now,
    agreed,
  })

  prove @beds_held_for(arrangement.guest_id, arrangement.host_id) <= guest.people
  @lapse_if_full(arrangement.host_id, now)
}

// The host turns a request down, or takes a promise back.
pub fn State.decline(edit self, viewer: Viewer, now: Moment, id: Str) {
  claim if succeeds and (old @arrangements).row(id) is some(was) {
    @times_refused(was.guest_id, was.host_id)
      == (old self).times_refused(was.guest_id, was.host_id) + 1
  }

  arrangement = @open_arrangement(viewer, id)
  @check_speaks_for(viewer, arrangement.host_id, "Only the host can answer.")
  @close(id, arrangement, if arrangement.status is :asked { :declined } else { :withdrawn }, now)
}

// The host closes a request or a promise that its other promises have left no bed for. This isn't a
// no.
pub fn State.close_unneeded(edit self, viewer: Viewer, now: Moment, id: Str) {
  claim succeeds == (old self).may_close_unneeded(viewer, id)
  claim if succeeds { @arrangements.row(id)?.status is some(:unneeded) }

  // The harm: the guests aren't left short, since that host still has a bed for each of them.
  claim if succeeds {
    @arrangements.row(id) is some(it)
      and @households.row(it.guest_id) is some(guest)
      and @beds_held_for(it.guest_id, it.host_id) >= guest.people
  }

  arrangement = @open_arrangement(viewer, id)
  @check_speaks_for(viewer, arrangement.host_id, "Only the host can answer.")
  guest = @households.get(arrangement.guest_id)
    else fail calls.not_found("That household isn't on the list.")
  if @beds_in_other_promises(arrangement) < guest.people {
    fail calls.invalid("{guest.name} still needs some of these beds.")
  }

  @close(id, arrangement, :unneeded, now)
}

// Refuses a yes that was worked out from more beds in the host's other promises than there are now,
// since this promise would then be cut too short.
pub fn State.check_other_promises(self, viewer: Viewer, id: Str, counted_on: Int) {
  if @beds_in_other_promises(@open_arrangement(viewer, id)) < counted_on {
    fail calls.invalid(
      "Another promise to these guests has changed, so they may need more beds. Please look again."
    )
  }
}

// The beds in the host's other promises to the same guests.
fn State.beds_in_other_promises(self, arrangement: Arrangement) -> Int {
  @beds_promised_to(arrangement.guest_id, arrangement.host_id) - arrangement.beds_held()
}

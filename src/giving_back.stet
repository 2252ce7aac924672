// How a guest lets go of beds that it has asked for or been promised.
part of state

// The guest no longer wants the beds.
pub fn State.cancel(edit self, viewer: Viewer, now: Moment, id: Str) {
  arrangement = @open_arrangement(viewer, id)
  @check_speaks_for(viewer, arrangement.guest_id, "Only the household that asked can cancel.")
  @close(id, arrangement, :cancelled, now)
}

// The guest frees beds that they have no one for. What's left of the promise keeps its age and
// flags.
pub fn State.give_back(edit self, viewer: Viewer, now: Moment, id: Str, beds: People) {
  claim succeeds == (old self).may_give_back(viewer, id, beds)
  claim if succeeds {
    (old @arrangements).row(id) is some(was)
      and @arrangements.row(id) is some(it)
      and @beds_promised(was.host_id) == (old self).beds_promised(was.host_id) - beds
      and if beds == was.beds {
        it.status is :cancelled
      } else {
        it.status is :accepted
          and it.beds == was.beds - beds
          and it.changed_at == was.changed_at
          and it.agreed == was.agreed
      }
  }

  // The harm: nobody, in this household or any other, loses a safe bed by it.
  claim every household_id: Text {
    if @households.row(household_id) is some(it) {
      min(it.people, @safe_beds_of(household_id))
        == min(it.people, (old self).safe_beds_of(household_id))
    }
  }

  // This refusal comes first, since the later ones tell of the guest's other hosts.
  arrangement = @open_arrangement(viewer, id)
  @check_speaks_for(
    viewer,
    arrangement.guest_id,
    "Only the household that asked can give beds back.",
  )

  clusters = @clusters()
  safe = review.safe_beds(@pairing(viewer, id), clusters)
  if safe == 0 { fail calls.invalid("Only safe beds can be given back.") }
  if beds > safe {
    fail calls.invalid("That's more beds than this host has promised.")
  }

  if beds > @cover(viewer, arrangement.guest_id, clusters).surplus {
    fail calls.invalid("That would leave someone without a safe bed.")
  }

  if beds == arrangement.beds {
    @close(id, arrangement, :cancelled, now)
  } else {
    @replace(id, arrangement, Arrangement { ..arrangement, beds: arrangement.beds - beds })
  }
}

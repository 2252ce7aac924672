// The changes that can be made to arrangements.
part of state

// Asks a host for beds. The id counts only this pair's arrangements, so it tells neither household
// how many others there are.
pub fn State.ask(
  edit self,
  viewer: Viewer,
  now: Moment,
  guest_id: Str,
  host_id: Str,
  beds: People,
) {
  guest = @household_to_speak_for(viewer, guest_id)
  if not guest.is_confirmed {
    fail calls.forbidden("A warden has to confirm this household first.")
  }

  host = @confirmed_host(host_id)
  @check_apart(guest, host)

  earlier =
    @pairings_of(viewer, guest_id).filter(it => it.guest_id == guest_id and it.host_id == host_id)
  if earlier.any(it => it.status is :asked) {
    fail calls.invalid("{host.name} has already been asked.")
  }

  if beds > host.beds {
    fail calls.invalid("{host.name} doesn't have room for that many.")
  }

  agreed = Circumstances(guest, host)
  request = Arrangement { guest_id, host_id, beds, status: :asked, changed_at: now, agreed }
  @arrangements.insert("{guest_id}-{host_id}-{earlier.size + 1}", request)
}

fn State.confirmed_host(self, id: Str) -> Household {
  if @households.get(id) is some(host) and host.is_confirmed { return host }
  fail calls.not_found("That household isn't on the list.")
}

fn State.check_apart(self, guest: Household, host: Household) {
  if @clusters().are_together(guest.block, host.block) {
    fail calls.invalid(
      "{guest.name} and {host.name} are in the same cluster, so one fire could reach both."
    )
  }
}

// The guest no longer wants the beds.
pub fn State.cancel(edit self, viewer: Viewer, now: Moment, id: Str) {
  arrangement = @open_arrangement(viewer, id)
  @check_speaks_for(viewer, arrangement.guest_id, "Only the household that asked can cancel.")
  @set_status(id, arrangement, :cancelled, now)
}

fn State.set_status(edit self, id: Str, arrangement: Arrangement, status: Status, now: Moment) {
  @arrangements.put(id, Arrangement { ..arrangement, status, changed_at: now })
}

// Closes the open arrangements of a household that's being removed.
fn State.close_all_of(edit self, household_id: Str, now: Moment) {
  for id in @arrangements.all_with_key(it => it.open, household_id).keys() {
    arrangement = @arrangements.get(id) else continue
    if arrangement.status.is_open() and arrangement.involves(household_id) {
      @set_status(id, arrangement, :left, now)
    }
  }

  if @has_open_arrangements(household_id) { panic("they've all been closed") }
}

fn State.has_open_arrangements(self, household_id: Str) -> Bool {
  @arrangements.count_by(it => it.open, household_id) > 0
}

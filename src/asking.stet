// How a guest asks a host for beds, by hand or in a round.
part of state

// Asks a host for beds.
pub fn State.ask(
  edit self,
  viewer: Viewer,
  now: Moment,
  guest_id: Str,
  host_id: Str,
  beds: People,
) {
  // The rules would all hold if every request were refused, so this says just which are taken.
  claim succeeds
    == ((old self).may_speak_for(viewer, guest_id)
      and beds <= (old self).room_for(guest_id, host_id, now))
  claim if succeeds {
    any key: Text {
      (old @arrangements).row(key) is none
        and @arrangements.row(key) is some(it)
        and it.guest_id == guest_id
        and it.host_id == host_id
        and it.beds == beds
        and it.status is :asked
    }
  }

  (id, request) = @new_request(viewer, now, guest_id, host_id, beds, @clusters())
  @arrangements.insert(id, request)
}

// A round asks only for a household without an account, and only for unasked beds. The caller
// passes the clusters, which are slow to work out.
pub fn State.ask_in_round(
  edit self,
  viewer: Viewer,
  now: Moment,
  guest_id: Str,
  host_id: Str,
  beds: People,
  clusters: Clusters,
) {
  proved require @has_clusters(clusters)
  claim succeeds
    == (viewer.is_warden
      and (old @households).row(guest_id)?.has_account == false
      and beds <= (old self).unasked_room_for(guest_id, host_id, now))
  claim if fails { identical(self, old self) }
  claim if succeeds {
    any key: Text {
      (old @arrangements).row(key) is none
        and @arrangements.differs_only_at(old @arrangements, key)
        and @arrangements.row(key) is some(it)
        and (it.guest_id, it.host_id, it.beds, it.status) == (guest_id, host_id, beds, :asked)
    }
  }

  guest = @household(viewer, guest_id)
  if guest.has_account {
    fail calls.forbidden("{guest.name} has an account, and speaks for itself.")
  }

  (id, request) = @new_request(viewer, now, guest_id, host_id, beds, clusters)
  host = @confirmed(host_id)
  if beds > @beds_unasked(host_id, host) {
    fail calls.invalid("{host.name} no longer has that many unasked beds.")
  }

  @arrangements.insert(id, request)
}

// Returns a request that may be saved, with its id. That counts only this pair's arrangements, so
// it tells neither household how many others there are.
fn State.new_request(
  self,
  viewer: Viewer,
  now: Moment,
  guest_id: Str,
  host_id: Str,
  beds: People,
  clusters: Clusters,
) -> (Text, Arrangement) {
  proved require @has_clusters(clusters)

  guest = @household_to_speak_for(viewer, guest_id)
  if not guest.is_confirmed {
    fail calls.forbidden("A warden has to confirm this household first.")
  }

  // These refusals come first, since the later ones tell of the host's name and cluster.
  stays = @stays_of(viewer, guest_id)
  proof @stays_tell_whom_to_leave(guest_id, stays, host_id, now)
  if review.reason_not_to_ask(stays, host_id, now) is some(reason) { fail calls.invalid(reason) }
  if not @offers_a_bed(host_id) { fail calls.not_found("That household has no beds to offer.") }

  host = @confirmed(host_id)
  check_apart(guest, host, clusters)
  proof @stays_add_up(guest_id, stays, clusters)
  cover = Cover(guest.people, stays, clusters)
  check_needed(guest, cover, beds)
  if beds > @beds_free(host_id, host) {
    fail calls.invalid("{host.name} doesn't have room for that many.")
  }

  agreed = Circumstances(guest, host)
  request = Arrangement { guest_id, host_id, beds, status: :asked, changed_at: now, agreed }
  number = stays.count(it => it.host_id == host_id) + 1
  ("{guest_id}-{host_id}-{number}", request)
}

// This keeps one household from holding beds that others need.
fn check_needed(guest: Household, cover: Cover, beds: Int) {
  if cover.without == 0 {
    fail calls.invalid("Everyone in {guest.name} already has a bed or a request.")
  }

  if beds > cover.without {
    fail calls.invalid(
      "{guest.name} needs only {cover.without.with_noun("more bed", "more beds")}."
    )
  }
}

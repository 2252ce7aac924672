// Steps of proofs, which lead from the lists that access.stet reads to the words in facts.stet.
part of state

// The arrangements in which this household is the guest or the host.
pub spec fn State.rows_of(self, id: Str) -> [(Text, Arrangement)] {
  @arrangements.entries().filter(((_, it)) => it.guest_id == id or it.host_id == id)
}

proof fn State.shows_same_rows(self, other: State, viewer: Viewer, id: Str) {
  require @differs_only_in_secrets(other, viewer), viewer.is_warden or viewer.id == id
  claim identical(@rows_of(id), other.rows_of(id))

  prove every row in @rows_of(id) { identical(other.arrangement_for(viewer, row.0), some(row.1)) }
  prove every row in other.rows_of(id) { identical(@arrangement_for(viewer, row.0), some(row.1)) }
  prove every row in @rows_of(id) {
    any same in other.arrangements.entries() { identical(same, row) }
  }

  prove every row in other.rows_of(id) {
    any same in @arrangements.entries() { identical(same, row) }
  }

  same_members_sorted(@rows_of(id), other.rows_of(id), (a, b) => a.0 < b.0)
}

// Other people's arrangements make no difference to a household's own lists.
pub proof fn State.shows_same_pairings(self, other: State, viewer: Viewer, id: Str) {
  require @differs_only_in_secrets(other, viewer)
  claim if viewer.is_warden or viewer.id == id {
    identical(@pairings_of(viewer, id), other.pairings_of(viewer, id))
  }

  claim if viewer.is_warden or viewer.id == id {
    identical(@stays_of(viewer, id), other.stays_of(viewer, id))
  }

  if viewer.is_warden or viewer.id == id { @shows_same_rows(other, viewer, id) }
}

// An arrangement that someone may see is the same in both, and so are its households.
pub proof fn State.shows_same_arrangement(self, other: State, viewer: Viewer, key: Str) {
  require @differs_only_in_secrets(other, viewer)
  claim identical(@arrangement_for(viewer, key), other.arrangement_for(viewer, key))
  claim if @arrangement_for(viewer, key) is some(it) {
    identical(@households.row(it.guest_id), other.households.row(it.guest_id))
      and identical(@households.row(it.host_id), other.households.row(it.host_id))
  }
}

// Either household of an arrangement can see all the promises between the two.
pub proof fn State.shows_same_beds_held(self, other: State, viewer: Viewer, key: Str) {
  require @differs_only_in_secrets(other, viewer), not viewer.is_warden
  claim if @arrangement_for(viewer, key) is some(it) {
    @beds_held_for(it.guest_id, it.host_id) == other.beds_held_for(it.guest_id, it.host_id)
  }

  it = @arrangement_for(viewer, key) else return
  @shows_same_rows(other, viewer, viewer.id)
  @own_rows_hold_beds(viewer.id, it.guest_id, it.host_id)
  other.own_rows_hold_beds(viewer.id, it.guest_id, it.host_id)
}

proof fn State.own_rows_hold_beds(self, id: Str, guest_id: Str, host_id: Str) {
  require id == guest_id or id == host_id
  claim @beds_held_for(guest_id, host_id) == @rows_of(id).sum(((_, it)) => {
    if it.guest_id == guest_id and it.host_id == host_id and it.status is :accepted {
      Int(it.beds)
    } else {
      0
    }
  })
}

// Households that are hidden from a resident make no difference to the hosts that they're told of.
pub proof fn State.shows_same_hosts(self, other: State, viewer: Viewer, id: Str) {
  require @differs_only_in_secrets(other, viewer), not viewer.is_warden
  require @has_same_totals(other), @has_same_totals_asked(other)
  claim if @hosts_for(viewer, id) returns hosts {
    other.hosts_for(viewer, id) returns same and identical(hosts, same)
  }

  prove identical(@households.row(viewer.id), other.households.row(viewer.id))

  if @households.row(viewer.id)?.is_confirmed != true { return }
  prove every key: Text { @offers_a_bed(key) == other.offers_a_bed(key) }
  prove every key in @ids_on_offer() { other.ids_on_offer().has(key) }
  prove every key in other.ids_on_offer() { @ids_on_offer().has(key) }
  same_members_sorted(@ids_on_offer(), other.ids_on_offer(), (a, b) => a < b)
  prove every key in @ids_on_offer() { identical(@households.row(key), other.households.row(key)) }
}

// Whether these are just the arrangements in which that household is the guest.
pub spec fn State.are_stays_of(self, id: Str, stays: [Pairing]) -> Bool {
  identical(stays, @rows_of(id).map(row => @pair_up(row.0, row.1)).filter(it => it.guest_id == id))
}

pub proof fn State.stays_add_up(self, id: Str, stays: [Pairing], clusters: Clusters) {
  require @are_stays_of(id, stays), @has_clusters(clusters)
  claim stays.sum(it => review.safe_beds(it, clusters)) == @safe_beds_of(id)
  claim stays.sum(it => review.requested_beds(it, clusters)) == @requested_beds_of(id)

  prove every row in @arrangements.entries() {
    if @households.row(row.1.guest_id) is some(guest)
        and @households.row(row.1.host_id) is some(host) {
      review.shares_cluster(@pair_up(row.0, row.1), clusters) == @share_a_fire(guest, host)
    }
  }

  spec rows = @arrangements.entries()
  prove stays.sum(it => review.safe_beds(it, clusters)) == rows.sum(row => if row.1.guest_id == id {
    review.safe_beds(@pair_up(row.0, row.1), clusters)
  } else {
    0
  })

  prove stays.sum(it => review.requested_beds(it, clusters))
    == rows.sum(row => if row.1.guest_id == id {
      review.requested_beds(@pair_up(row.0, row.1), clusters)
    } else {
      0
    })
}

pub proof fn State.stays_tell_whom_to_leave(
  self,
  id: Str,
  stays: [Pairing],
  host_id: Str,
  now: Moment,
) {
  require @are_stays_of(id, stays)
  claim (review.reason_not_to_ask(stays, host_id, now) is not none)
    == @is_left_alone(id, host_id, now)

  spec rows =
    @arrangements.entries().filter(((_, it)) => it.guest_id == id and it.host_id == host_id)
  spec recent_rows = rows.filter(((_, it)) => now - it.changed_at < 24h * 30)
  spec recent = stays.filter(it => it.host_id == host_id and now - it.changed_at < 24h * 30)
  prove stays.count(it => it.host_id == host_id and it.status is :asked)
    == rows.count(((_, it)) => it.status is :asked)
  prove recent.count(it => it.status is :declined | :withdrawn)
    == recent_rows.count(((_, it)) => it.status is :declined | :withdrawn)
  prove recent.size == recent_rows.size
}

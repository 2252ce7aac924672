// Proposes hosts for all the households without an account at once. rounds.stet sends the requests.
import server/backend { Now, Staff, User }
import ../share/grid { Square }
import ./arrangements { Party }
import ./clusters { Clusters }
import ./placing { Guest, Host, Request }
import ./review
import ./state { BlockId, People, State, Viewer }

pub data Line { guest: Party, host: Party, beds: People }

// A household, and how many of its people the proposal has no bed for.
pub data Shortfall { household: Party, cluster: BlockId, people: Int }

pub data ClusterShortfall { key cluster: BlockId, people: Int }

pub data Proposal {
  lines: List<Line>,
  placed: Int,
  short: List<Shortfall>,
  short_by_cluster: List<ClusterShortfall>,  // The largest is first.
}

export query draw_up(warden: Staff, db: State, now: Now) -> Proposal {
  claim if warden.role >= 1 { succeeds }
  claim if succeeds and warden.role >= 1 {
    is_allowed(db, now, requests_in(result)) and placing.has_no_pair_twice(requests_in(result))
  }

  claim if succeeds { result.placed == placing.people_in(requests_in(result)) }
  claim if succeeds and warden.role >= 1 {
    every other: List<Request> {
      not is_allowed(db, now, other) or placing.people_in(other) <= result.placed
    }
  }

  claim if succeeds and warden.role >= 1 {
    lists_every_shortfall(db, requests_in(result), result.short)
  }

  (asker, clusters) = (state.viewer(User.of_staff(warden)), db.clusters())
  (guests, hosts) = (all_guests(db, asker, clusters, now), all_hosts(db, asker, clusters))
  requests = placing.place(guests, hosts)
  prove every it: List<Request> {
    if asker.is_warden {
      placing.is_within_limits(guests, hosts, it) == is_allowed(db, now, it)
    }
  } by {
    if asker.is_warden { limits_are_the_rules(db, clusters, now, guests, hosts, it) }
  }

  short = guests.filter_map(guest => shortfall(db, asker, guest, requests))
  proposal = Proposal {
    lines: requests.map(it => Line {
      guest: party(db, asker, it.guest_id),
      host: party(db, asker, it.host_id),
      beds: it.beds,
    }),
    placed: requests.sum(it => Int(it.beds)),
    short_by_cluster: by_cluster(short),
    short,
  }

  prove identical(requests_in(proposal), requests)
  proposal
}

spec fn requests_in(proposal: Proposal) -> [Request] {
  proposal.lines.map(it => Request { guest_id: it.guest.id, host_id: it.host.id, beds: it.beds })
}

// Each is a request that a warden could make by hand, and together they stay within each
// household's need and each host's unasked beds.
spec fn is_allowed(db: State, now: Moment, requests: [Request]) -> Bool {
  every it in requests {
    it.beds <= db.room_for(it.guest_id, it.host_id, now)
      and placing.asked_for(requests, it.guest_id) <= db.need_in_round(it.guest_id)
      and placing.asked_of(requests, it.host_id) <= db.unasked_beds_of(it.host_id)
  }
}

spec fn lists_every_shortfall(db: State, requests: [Request], short: [Shortfall]) -> Bool {
  (every it in short {
    it.people > 0
      and it.people
        == db.need_in_round(it.household.id) - placing.asked_for(requests, it.household.id)
  })
    and every id: Text {
      db.need_in_round(id) <= placing.asked_for(requests, id)
        or short.any(it => it.household.id == id)
    }
}

fn all_guests(db: State, asker: Viewer, clusters: Clusters, now: Moment) -> List<Guest> {
  proved require db.has_clusters(clusters)
  claim if asker.is_warden { succeeds and are_all_guests(db, clusters, now, result) }

  db.household_ids(asker).filter_map(id => as_guest(db, asker, clusters, now, id))
}

fn all_hosts(db: State, asker: Viewer, clusters: Clusters) -> List<Host> {
  claim if asker.is_warden { succeeds and are_all_hosts(db, clusters, result) }

  db.household_ids(asker).filter_map(id => as_host(db, asker, clusters, id))
}

fn as_guest(db: State, asker: Viewer, clusters: Clusters, now: Moment, id: Str) -> Guest? {
  proved require db.has_clusters(clusters)
  claim if asker.is_warden and db.saved_household(id) is not none {
    succeeds
      and if result is some(guest) {
        guest.id == id and is_true_guest(db, clusters, now, guest)
      } else {
        db.need_in_round(id) == 0
      }
  }

  household = db.household(asker, id)
  if household.has_account or not household.is_confirmed { return none }
  need = db.cover(asker, id, clusters).without
  if need == 0 { return none }

  stays = db.stays_of(asker, id)
  prove every host_id: Text {
    (review.reason_not_to_ask(stays, host_id, now) is not none)
      == db.is_left_alone(id, host_id, now)
  } by {
    db.stays_tell_whom_to_leave(id, stays, host_id, now)
  }

  barred = stays
    .map(it => it.host_id)
    .filter(host_id => review.reason_not_to_ask(stays, host_id, now) is not none)
  (cluster, square) = (clusters.id_of(household.block), square_of(db, household.block))
  Guest { id, need, cluster, square, barred: Set.of(barred) }
}

fn as_host(db: State, asker: Viewer, clusters: Clusters, id: Str) -> Host? {
  claim if asker.is_warden and db.saved_household(id) is some(saved) {
    succeeds and (result is not none) == (saved.is_confirmed and db.unasked_beds_of(id) > 0)
  }

  claim if succeeds and result is some(host) { host.id == id and is_true_host(db, clusters, host) }

  (household, beds) = (db.household(asker, id), db.unasked_beds(asker, id))
  if beds == 0 or not household.is_confirmed { return none }
  Host {
    id,
    beds,
    cluster: clusters.id_of(household.block),
    square: square_of(db, household.block),
  }
}

fn square_of(db: State, block: BlockId) -> Square {
  db.blocks.get(block)?.square else panic("households live on the map")
}

fn party(db: State, asker: Viewer, id: Str) -> Party {
  household = db.household(asker, id) catch _ { panic("it's on the list") }
  Party { id, name: household.name, block: household.block }
}

fn shortfall(db: State, asker: Viewer, guest: Guest, requests: [Request]) -> Shortfall? {
  people = guest.need - placing.beds_for(requests, guest.id)
  if people == 0 { return none }
  Shortfall { household: party(db, asker, guest.id), cluster: guest.cluster, people }
}

fn by_cluster(short: [Shortfall]) -> List<ClusterShortfall> {
  var totals = Map<BlockId, Int>()
  for it in short { totals.get_or_insert(it.cluster, 0) += it.people }
  totals
    .map((cluster, people) => ClusterShortfall { cluster, people })
    .sorted_by(it => (-it.people, it.cluster))
}

// ## From the saved rows to the guests and hosts that are placed

spec fn is_true_guest(db: State, clusters: Clusters, now: Moment, guest: Guest) -> Bool {
  db.saved_household(guest.id) is some(saved)
    and guest.need > 0
    and guest.need == db.need_in_round(guest.id)
    and guest.cluster == clusters.id_of(saved.block)
    and every id: Text { guest.barred.has(id) == db.is_left_alone(guest.id, id, now) }
}

spec fn are_all_guests(db: State, clusters: Clusters, now: Moment, guests: [Guest]) -> Bool {
  (every guest in guests { is_true_guest(db, clusters, now, guest) })
    and every id: Text { db.need_in_round(id) == 0 or guests.any(it => it.id == id) }
}

spec fn is_true_host(db: State, clusters: Clusters, host: Host) -> Bool {
  db.saved_household(host.id) is some(saved)
    and saved.is_confirmed
    and host.beds == db.unasked_beds_of(host.id)
    and host.cluster == clusters.id_of(saved.block)
}

spec fn are_all_hosts(db: State, clusters: Clusters, hosts: [Host]) -> Bool {
  (every host in hosts { is_true_host(db, clusters, host) }) and every id: Text {
    if db.saved_household(id)?.is_confirmed == true and db.unasked_beds_of(id) > 0 {
      hosts.any(it => it.id == id)
    }
  }
}

proof fn limits_are_the_rules(
  db: State,
  clusters: Clusters,
  now: Moment,
  guests: [Guest],
  hosts: [Host],
  requests: [Request],
) {
  require db.has_clusters(clusters),
    are_all_guests(db, clusters, now, guests),
    are_all_hosts(db, clusters, hosts)
  claim if placing.is_within_limits(guests, hosts, requests) { is_allowed(db, now, requests) }
  claim if is_allowed(db, now, requests) { placing.is_within_limits(guests, hosts, requests) }

  prove every it in requests {
    it.beds <= placing.asked_for(requests, it.guest_id)
      and it.beds <= placing.asked_of(requests, it.host_id)
  }

  prove every id: Text {
    placing.asked_for(requests, id) == 0 or requests.any(it => it.guest_id == id)
  }

  prove every id: Text {
    placing.asked_of(requests, id) == 0 or requests.any(it => it.host_id == id)
  }

  prove every id: Text { db.beds_asked_of(id) >= 0 }
}

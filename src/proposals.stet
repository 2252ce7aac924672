// Proposes hosts for all the households without an account at once. rounds.stet sends the requests.
import server/backend { Now, Staff, User }
import ../share/grid { Square }
import ./arrangements { Party }
import ./clusters { Clusters }
import ./placing { Guest, Host, Request }
import ./review
import ./state { BlockId, People, State, Viewer }

pub data Line { guest: Party, host: Party, beds: People }

// A household, and how many of its people the proposal has no bed for.
pub data Shortfall { household: Party, cluster: BlockId, people: Int }

pub data ClusterShortfall { key cluster: BlockId, people: Int }

pub data Proposal {
  lines: List<Line>,
  placed: Int,
  short: List<Shortfall>,
  short_by_cluster: List<ClusterShortfall>,  // The largest is first.
}

export query draw_up(warden: Staff, db: State, now: Now) -> Proposal {
  (asker, clusters) = (state.viewer(User.of_staff(warden)), db.clusters())
  ids = db.household_ids(asker)
  guests = ids.filter_map(id => as_guest(db, asker, clusters, now, id))
  hosts = ids.filter_map(id => as_host(db, asker, clusters, id))
  requests = placing.place(guests, hosts)

  short = guests.filter_map(guest => shortfall(db, asker, guest, requests))
  Proposal {
    lines: requests.map(it => Line {
      guest: party(db, asker, it.guest_id),
      host: party(db, asker, it.host_id),
      beds: it.beds,
    }),
    placed: requests.sum(it => Int(it.beds)),
    short_by_cluster: by_cluster(short),
    short,
  }
}

fn as_guest(db: State, asker: Viewer, clusters: Clusters, now: Moment, id: Str) -> Guest? {
  proved require db.has_clusters(clusters)

  household = db.household(asker, id)
  if household.has_account or not household.is_confirmed { return none }
  need = db.cover(asker, id, clusters).without
  if need == 0 { return none }

  stays = db.stays_of(asker, id)
  barred = stays
    .map(it => it.host_id)
    .filter(host_id => review.reason_not_to_ask(stays, host_id, now) is not none)
  (cluster, square) = (clusters.id_of(household.block), square_of(db, household.block))
  Guest { id, need, cluster, square, barred: Set.of(barred) }
}

fn as_host(db: State, asker: Viewer, clusters: Clusters, id: Str) -> Host? {
  (household, beds) = (db.household(asker, id), db.unasked_beds(asker, id))
  if beds == 0 or not household.is_confirmed { return none }
  Host {
    id,
    beds,
    cluster: clusters.id_of(household.block),
    square: square_of(db, household.block),
  }
}

fn square_of(db: State, block: BlockId) -> Square {
  db.blocks.get(block)?.square else panic("households live on the map")
}

fn party(db: State, asker: Viewer, id: Str) -> Party {
  household = db.household(asker, id) catch _ { panic("it's on the list") }
  Party { id, name: household.name, block: household.block }
}

fn shortfall(db: State, asker: Viewer, guest: Guest, requests: [Request]) -> Shortfall? {
  people = guest.need - placing.beds_for(requests, guest.id)
  if people == 0 { return none }
  Shortfall { household: party(db, asker, guest.id), cluster: guest.cluster, people }
}

fn by_cluster(short: [Shortfall]) -> List<ClusterShortfall> {
  var totals = Map<BlockId, Int>()
  for it in short { totals.get_or_insert(it.cluster, 0) += it.people }
  totals
    .map((cluster, people) => ClusterShortfall { cluster, people })
    .sorted_by(it => (-it.people, it.cluster))
}

// Searches for a way to place the most people, with households together and then near. It's a
// maximum flow whose edges are never listed, since nearly every guest may ask nearly every host.
// Guests and hosts go by their positions in the two lists, which also settle any tie.
import ../share/grid
import ./placing { Guest, Host, Request }

// Returns the requests, and the ids of the hosts that those who are left short are confined to.
pub fn pack(guests: [Guest], hosts: [Host]) -> (List<Request>, Set<Text>) {
  var packing = Packing(guests, hosts)
  largest_first =
    List.filled_by(guests.size, guest => guest).sorted_by(guest => -guests[guest].need)

  // Every household that can stay together is placed before any is split.
  var dead_ends_by_size = Map<Int, Set<Int>>()
  for guest in largest_first {
    edit dead_ends = dead_ends_by_size.get_or_insert(guests[guest].need, Set())
    _ = packing.make_room(guest, :whole, edit dead_ends)
  }

  var bottleneck = Set<Int>()
  for guest in largest_first {
    while packing.make_room(guest, :in_part, edit bottleneck) {}
  }

  // Each move leaves fewer requests or less distance, so this ends.
  loop {
    var has_moved = false
    for guest in largest_first {
      if packing.gather(guest) { has_moved = true }
    }

    if not has_moved { break }
  }

  var ids = Set<Text>()
  for host in bottleneck { ids.add(hosts[host].id) }
  (packing.requests(), ids)
}

type Packing {
  guests: [Guest],
  hosts: [Host],
  short: List<Int>,              // each guest's people who have no place yet
  left: List<Int>,               // each host's beds that aren't taken yet
  stays: List<Map<Int, Int>>,    // each guest's beds, by host
  lodgers: List<Map<Int, Int>>,  // each host's beds, by guest
}

fn Packing.new(guests: [Guest], hosts: [Host]) -> Packing {
  Packing {
    guests,
    hosts,
    short: guests.map(guest => guest.need),
    left: hosts.map(host => host.beds),
    stays: guests.map(_ => Map<Int, Int>()),
    lodgers: hosts.map(_ => Map<Int, Int>()),
  }
}

// Gives a guest more beds at this host, or fewer if `beds` is negative.
fn Packing.lodge(edit self, guest: Int, host: Int, beds: Int) {
  @short[guest] -= beds
  @left[host] -= beds
  total = (@stays[guest].get(host) else 0) + beds
  if total == 0 {
    _ = (@stays[guest].swap_remove(host), @lodgers[host].swap_remove(guest))
  } else {
    @stays[guest][host] = total
    @lodgers[host][guest] = total
  }
}

fn Packing.distance(self, guest: Int, host: Int) -> Int {
  grid.distance_squared(@guests[guest].square, @hosts[host].square)
}

fn Packing.requests(self) -> List<Request> {
  var requests = List<Request>()
  for guest, stays in @stays {
    for host in stays.keys().sorted_by(host => (-stays[host], host)) {
      requests.push(Request {
        guest_id: @guests[guest].id,
        host_id: @hosts[host].id,
        beds: stays[host],
      })
    }
  }

  requests
}

// ## Placing more people

// Whether a household has to be placed whole, by moving only others of its size.
type Manner = whole | in_part

// A guest who could move up to `beds` people. If that's to make room, `leaves` has the host that
// they'd leave, and the position of the Mover who would take their place.
data Mover { guest: Int, beds: Int, leaves: (Int, Int)? }

// Places more of this guest's people by the shortest chain of moves that ends at a host with room.
// If there's none, no later chain can lead through the hosts that were tried, so they're added to
// `dead_ends`. Returns whether anyone was placed.
fn Packing.make_room(edit self, guest: Int, manner: Manner, edit dead_ends: Set<Int>) -> Bool {
  wanted = @short[guest]
  if wanted == 0 { return false }

  var untried = @hosts_by_cluster(dead_ends), tried = List<Int>()
  var movers: List<Mover> = [Mover { guest, beds: wanted, leaves: none }], at = 0
  while at < movers.size {
    Mover { guest: moving, beds, .. } = copy movers[at]
    reached = @take_hosts_for(moving, edit untried)
    with_room = reached.filter(host => @left[host] >= if manner is :whole { wanted } else { 1 })

    // The tightest fit keeps larger spaces for larger households.
    if with_room.min_by(
      host => (-min(beds, @left[host]), @left[host], @distance(moving, host), host)
    ) is some(host) {
      @move_along(movers, at, host, min(beds, @left[host]))
      return true
    }

    for host in reached {
      for lodger, held in @lodgers[host] {
        if manner is :in_part or held == wanted {
          movers.push(Mover { guest: lodger, beds: min(beds, held), leaves: (host, at) })
        }
      }
    }

    tried.extend(reached)
    at += 1
  }

  for host in tried { dead_ends.add(host) }
  false
}

fn Packing.hosts_by_cluster(self, except: Set<Int>) -> Map<Int, List<Int>> {
  var groups = Map<Int, List<Int>>()
  for at, host in @hosts {
    if not except.has(at) { groups.get_or_insert(host.cluster, []).push(at) }
  }

  groups
}

// Takes out the hosts that this guest may ask. Its own cluster is passed over in one step, so a
// search looks at each host about once, however many guests it goes through.
fn Packing.take_hosts_for(self, guest: Int, edit untried: Map<Int, List<Int>>) -> List<Int> {
  var taken = List<Int>()
  asker = @guests[guest]
  for cluster, edit group in untried {
    if cluster == asker.cluster { continue }
    taken.extend(group.filter(host => asker.may_ask(@hosts[host])))
    group.retain(host => not asker.may_ask(@hosts[host]))
  }

  untried.retain((_, group) => not group.is_empty())
  taken
}

// The mover at this position goes to the host, and each one before it takes the beds that are
// freed.
fn Packing.move_along(edit self, movers: [Mover], at: Int, host: Int, beds: Int) {
  var next: (Int, Int)? = (host, at)
  while next is some((to, position)) {
    mover = movers[position]
    @lodge(mover.guest, to, beds)
    if mover.leaves is some((vacated, _)) { @lodge(mover.guest, vacated, -beds) }
    next = mover.leaves
  }
}

// ## Keeping households together and near

// Moves all of a guest's placed people to the nearest host that has room for them, if they're split
// or that host is nearer. Returns whether they moved.
fn Packing.gather(edit self, guest: Int) -> Bool {
  stays = copy @stays[guest]
  if stays.is_empty() { return false }
  for host, beds in stays { @lodge(guest, host, -beds) }

  placed = stays.values().sum()
  var best: Int? = none
  var nearest = if stays.size == 1 { @distance(guest, stays.keys()[0]) } else { Int.max_value() }
  for host, left in @left {
    if left >= placed
        and @distance(guest, host) < nearest
        and @guests[guest].may_ask(@hosts[host]) {
      (best, nearest) = (host, @distance(guest, host))
    }
  }

  if best is some(host) {
    @lodge(guest, host, placed)
  } else {
    for host, beds in stays { @lodge(guest, host, beds) }
  }

  best is not none
}

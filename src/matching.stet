// Suggests hosts to a household that still needs beds.
import text_search
import server/backend { Now, User }
import server/store
import ../share/grid
import ./review { Cover }
import ./state { Block, BlockId, Candidate, State, viewer }

// `beds` is how many of the people who still need one the host has room for. It's never more, so
// that it says as little as it can about the host's other guests.
pub data Suggestion { key id: Text, name: Text, block: BlockId, beds: Int }

// `best` is the start of the `total` that were found.
pub data Suggestions { best: List<Suggestion>, total: Int }

pub type Limit = Int where 1 <= it <= 30

// Finds the hosts whose names contain `name`. Those who can take the most of the household come
// first, so that it's split as little as it can be, and then the nearest.
export query search(
  user: User,
  db: State,
  now: Now,
  guest_id: Text,
  name: Text,
  limit: Limit,
) -> Suggestions {
  claim if succeeds {
    every host in result.best { db.may_be_suggested(guest_id, host.id, host.beds) }
  }

  asker = viewer(user)
  (guest, clusters) = (db.household(asker, guest_id), db.clusters())
  stays = db.stays_of(asker, guest_id)
  needed = Cover(guest.people, stays, clusters).without
  if needed == 0 { return Suggestions { best: [], total: 0 } }

  hosts = db.hosts_for(asker, guest_id).filter(host => {
    not clusters.are_together(guest.block, host.block)
      and review.reason_not_to_ask(stays, host.id, now) is none
      and text_search.contains(host.name, name)
  })

  ranked = rank(hosts.map(host => suggestion(host, needed)), db.blocks, guest.block)
  Suggestions { best: copy ranked[..min(limit, ranked.size)], total: ranked.size }
}

fn suggestion(host: Candidate, needed: Int) -> Suggestion {
  Suggestion { id: host.id, name: host.name, block: host.block, beds: min(host.free, needed) }
}

fn rank(
  hosts: [Suggestion],
  blocks: store.Table<BlockId, Block>,
  home: BlockId,
) -> List<Suggestion> {
  hosts.sorted_by(host => (-host.beds, distance(blocks, home, host.block)))
}

fn distance(blocks: store.Table<BlockId, Block>, from: BlockId, to: BlockId) -> Int {
  (some(start), some(end)) =
    (blocks.get(from), blocks.get(to)) else panic("households live on the map")
  grid.distance_squared(start.square, end.square)
}

// Suggests hosts to a household that still needs beds.
import text_search
import server/backend { Now, User }
import server/store
import ../share/grid
import ./review { Cover }
import ./state { Block, BlockId, Candidate, State, Viewer, viewer }

// `beds` is how many of the people who still need one the host has room for, and `unasked` how many
// it has unasked beds for. They're never more, so that they say as little as they can about the
// host's other guests.
pub data Suggestion { key id: Text, name: Text, block: BlockId, beds: Int, unasked: Int }

// `best` is the start of the `total` that were found.
pub data Suggestions { best: List<Suggestion>, total: Int }

pub type Limit = Int where 1 <= it <= 30

// It's compared with every host's name, so it can't be longer than one of those.
pub type PartOfName = Text where it.char_count() <= 60, "Enter up to 60 characters."

// Finds the hosts whose names contain `name`. Those with unasked beds for the most of the household
// come first, so that requests are spread. Next come those with room for the most, so that it's
// split as little as it can be, and then the nearest.
export query search(
  user: User,
  db: State,
  now: Now,
  guest_id: Text,
  name: PartOfName,
  limit: Limit,
) -> Suggestions {
  claim succeeds
    == (db.saved_household(guest_id) is not none and (user.role >= 1 or user.id == guest_id))
  claim if succeeds {
    every host in result.best { db.may_be_suggested(guest_id, host.id, host.beds) }
  }

  // Each is for as many beds as could be asked for, and says how many of those are unasked.
  claim if succeeds {
    every host in result.best {
      host.beds == db.room_for(guest_id, host.id, now)
        and host.unasked == db.unasked_room_for(guest_id, host.id, now)
        and text_search.contains(host.name, name)
    }
  }

  // A host is left out only if the list is full of others who are at least as well placed.
  claim if succeeds {
    every id: Text {
      if db.room_for(guest_id, id, now) > 0
          and db.saved_household(id) is some(host)
          and text_search.contains(host.name, name) {
        result.best.any(it => it.id == id)
          or (result.best.size == limit
            and result.best.all(
              it => ranks_with(
                it,
                db.unasked_room_for(guest_id, id, now),
                db.room_for(guest_id, id, now),
              )
            ))
      }
    }
  }

  claim if succeeds { is_ranked(result.best) }

  claim if succeeds {
    result.best.all_distinct(it => it.id) and result.best.size == min(limit, result.total)
  }

  asker = viewer(user)
  home = db.household(asker, guest_id).block
  hosts =
    suitable_hosts(db, asker, now, guest_id).filter(host => text_search.contains(host.name, name))
  Suggestions { best: best_of(hosts, limit, db.blocks, home), total: hosts.size }
}

// Whether this host has more unasked beds than another, or as many and at least as much room.
spec fn ranks_with(host: Suggestion, unasked: Int, room: Int) -> Bool {
  host.unasked > unasked or (host.unasked == unasked and host.beds >= room)
}

spec fn is_ranked(hosts: [Suggestion]) -> Bool {
  every i in 1..hosts.size { ranks_with(hosts[i - 1], hosts[i].unasked, hosts[i].beds) }
}

// Every host that the guest may ask, once.
fn suitable_hosts(db: State, asker: Viewer, now: Moment, guest_id: Str) -> List<Suggestion> {
  claim succeeds
    == (db.saved_household(guest_id) is not none and (asker.is_warden or asker.id == guest_id))
  claim if succeeds { result.all_distinct(it => it.id) }
  claim if succeeds {
    every host in result {
      db.saved_household(host.id)?.name == host.name
        and host.beds > 0
        and host.beds == db.room_for(guest_id, host.id, now)
        and host.unasked == db.unasked_room_for(guest_id, host.id, now)
    }
  }

  claim if succeeds {
    every id: Text {
      db.room_for(guest_id, id, now) == 0 or result.any(it => it.id == id)
    }
  }

  (guest, clusters) = (db.household(asker, guest_id), db.clusters())
  stays = db.stays_of(asker, guest_id)
  needed = Cover(guest.people, stays, clusters).without
  proof db.stays_add_up(guest_id, stays, clusters)
  prove needed == max(0, guest.people - db.safe_beds_of(guest_id) - db.requested_beds_of(guest_id))
  if needed == 0 { return [] }

  prove every id: Text {
    (review.reason_not_to_ask(stays, id, now) is not none) == db.is_left_alone(guest_id, id, now)
  } by {
    db.stays_tell_whom_to_leave(guest_id, stays, id, now)
  }

  hosts = db.hosts_for(asker, guest_id).filter(host => {
    not clusters.are_together(guest.block, host.block)
      and review.reason_not_to_ask(stays, host.id, now) is none
  })

  prove every id: Text {
    db.room_for(guest_id, id, now) == 0 or hosts.any(it => it.id == id)
  }

  hosts.map(host => suggestion(host, needed))
}

fn suggestion(host: Candidate, needed: Int) -> Suggestion {
  (beds, unasked) = (min(host.free, needed), min(host.unasked, needed))
  Suggestion { id: host.id, name: host.name, block: host.block, beds, unasked }
}

fn best_of(
  hosts: [Suggestion],
  limit: Limit,
  blocks: store.Table<BlockId, Block>,
  home: BlockId,
) -> List<Suggestion> {
  claim result.size == min(limit, hosts.size)
  claim every it in result { hosts.has(it) }
  claim if hosts.all_distinct(it => it.id) { result.all_distinct(it => it.id) }
  claim every host in hosts {
    result.has(host)
      or (result.size == limit and result.all(it => ranks_with(it, host.unasked, host.beds)))
  }

  claim is_ranked(result)

  ranked = hosts.sorted_by(host => (-host.unasked, -host.beds, distance(blocks, home, host.block)))
  copy ranked[..min(limit, ranked.size)]
}

fn distance(blocks: store.Table<BlockId, Block>, from: BlockId, to: BlockId) -> Int {
  (some(start), some(end)) =
    (blocks.get(from), blocks.get(to)) else panic("households live on the map")
  grid.distance_squared(start.square, end.square)
}

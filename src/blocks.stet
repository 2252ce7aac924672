// The settlement's map. Everyone who is signed in may read it, and wardens draw it.
import calls { Edit, Seen }
import unicode
import server/backend { Staff, Tx, User }
import ../share/grid { Square }
import ./account
import ./clusters { link_joins }
import ./notices
import ./review
import ./state { Block, BlockId, BlockName, Link, Pairing, State }
import ./visible

// `cluster` is the id of the oldest block in this one's cluster.
pub data MapBlock {
  key id: BlockId,
  name: BlockName,
  square: Square,
  cluster: BlockId,
  is_surveyed: Bool,
}

pub data MapLink { first: BlockId, second: BlockId, warden: Text, recorded_at: Moment }
pub data SettlementMap { blocks: List<MapBlock>, links: List<MapLink> }

export query map(_: User, db: State) -> SettlementMap {
  claim succeeds and every a in result.blocks {
    every b in result.blocks { (a.cluster == b.cluster) == db.is_connected(a.id, b.id) }
  }

  claim succeeds and every id: BlockId { db.blocks.has(id) == result.blocks.any(it => it.id == id) }

  clusters = db.clusters()
  blocks = db.blocks.all().map(row => {
    Block { name, square, is_surveyed } = row.value()
    MapBlock { id: row.key(), name, square, cluster: clusters.id_of(row.key()), is_surveyed }
  })

  links = db.links.all().map(row => {
    ((first, second), Link { warden_id, recorded_at }) = (row.key(), row.value())
    MapLink { first, second, warden: account.name_of(db, warden_id), recorded_at }
  })

  SettlementMap { blocks, links }
}

export mutation add(_: Staff, edit db: State, square: Square, name: BlockName) -> BlockId {
  claim identical(db.links, old db.links)

  id = db.last_block_id + 1
  check_name(db, id, name)
  check_square_is_free(db, id, square)
  db.last_block_id = id
  db.blocks.insert(id, Block { name, square, is_surveyed: false })
  id
}

export mutation rename(_: Staff, edit db: State, id: BlockId, name: Edit<BlockName>) -> BlockName {
  claim identical(db.links, old db.links)

  block = find(db, id)
  new_name = name.over(block.name)
  check_name(db, id, new_name)
  db.blocks.put(id, Block { ..block, name: new_name })
  new_name
}

// This only redraws the block. Its links stay as they are.
export mutation move(_: Staff, edit db: State, id: BlockId, square: Square) {
  claim identical(db.links, old db.links)

  block = find(db, id)
  check_square_is_free(db, id, square)
  db.blocks.put(id, Block { ..block, square })
}

// The warden vouches that the links that they were shown are all that the block has.
export mutation mark_surveyed(
  _: Staff,
  edit db: State,
  id: BlockId,
  neighbours: Seen<List<BlockId>>,
) {
  claim identical(db.links, old db.links)

  block = find(db, id)
  _ = links_as_seen(db, id, neighbours)
  db.blocks.put(id, Block { ..block, is_surveyed: true })
}

// The block's links go with it, which may split a cluster. So the warden has to have seen them all.
export mutation remove(
  warden: Staff,
  edit db: State,
  edit tx: Tx,
  id: BlockId,
  neighbours: Seen<List<BlockId>>,
) {
  claim if succeeds {
    every pair: (BlockId, BlockId) {
      db.links.has(pair) == (old db.links.has(pair) and pair.0 != id and pair.1 != id)
    }
  }

  claim if succeeds {
    every household_id: Text { not (old db).counts_as_living_in(household_id, id) }
  }

  block = find(db, id)
  if db.is_lived_in(id) {
    fail calls.invalid("Households live in {block.name}. They have to move or be removed first.")
  }

  if db.last_confirmed_in(id).first() is some(mover_id) {
    mover = db.household(state.viewer(User.of_staff(warden)), mover_id)
    fail calls.invalid(
      "{mover.name} was last confirmed in {block.name}, and has to be confirmed or removed first."
    )
  }

  pairs = links_as_seen(db, id, neighbours)
  were_unsafe = all_unsafe(db, warden)
  for pair in pairs { db.links.remove(pair) }
  db.blocks.remove(id)
  tell_of_split(edit db, edit tx, warden, were_unsafe)
}

// Returns how many open arrangements the link has put within one cluster.
export mutation link(
  warden: Staff,
  edit db: State,
  edit tx: Tx,
  one: BlockId,
  other: BlockId,
) -> Int {
  claim succeeds == (one != other and old db.blocks.has(one) and old db.blocks.has(other))
  claim every pair: (BlockId, BlockId) {
    pair == (one, other) or pair == (other, one) or db.links.has(pair) == old db.links.has(pair)
  }

  // A fire that could reach one of the two blocks can now reach all that the other can.
  claim if succeeds {
    every a: Int {
      every b: Int {
        if (old db).is_connected(a, one) and (old db).is_connected(other, b) {
          db.is_connected(a, b)
        }
      }
    }
  }

  _ = (find(db, one), find(db, other))
  if one == other { fail calls.invalid("Choose two different blocks.") }

  // If another warden has just recorded it, their name stays on it.
  key = link_key(one, other)
  (earlier, were_unsafe) = (db.links.all().keys(), all_unsafe(db, warden))
  if not db.links.has(key) {
    db.links.insert(key, Link { warden_id: warden.id, recorded_at: tx.now })
  }

  later = db.links.all().keys()
  proof link_joins(earlier, later, one, other)

  affected = review.only_in(all_unsafe(db, warden), were_unsafe)
  notices.tell_both(edit db, edit tx, affected, :same_cluster)
  affected.size
}

export mutation unlink(warden: Staff, edit db: State, edit tx: Tx, one: BlockId, other: BlockId) {
  claim succeeds and not db.links.has((min(one, other), max(one, other)))
  claim every pair: (BlockId, BlockId) {
    pair == (one, other) or pair == (other, one) or db.links.has(pair) == old db.links.has(pair)
  }

  were_unsafe = all_unsafe(db, warden)
  db.links.remove(link_key(one, other))
  tell_of_split(edit db, edit tx, warden, were_unsafe)
}

// Tells both households of each open arrangement that was within one cluster, and no longer is.
fn tell_of_split(edit db: State, edit tx: Tx, warden: Staff, were_unsafe: [Pairing]) {
  parted = review.only_in(were_unsafe, all_unsafe(db, warden))
  notices.tell_both(edit db, edit tx, parted, :changed)
}

fn all_unsafe(db: State, warden: Staff) -> List<Pairing> {
  review.unsafe_among(db.all_pairings(state.viewer(User.of_staff(warden))), db.clusters())
}

// The keys of a block's links. It fails unless they lead to just the neighbours that were seen.
fn links_as_seen(
  db: State,
  id: BlockId,
  neighbours: Seen<List<BlockId>>,
) -> List<(BlockId, BlockId)> {
  pairs = db.links.all().keys().filter(((first, second)) => first == id or second == id)
  neighbours.check_unchanged(pairs.map(((first, second)) => if first == id {
    second
  } else {
    first
  }))

  pairs
}

fn link_key(one: BlockId, other: BlockId) -> (BlockId, BlockId) {
  (min(one, other), max(one, other))
}

fn find(db: State, id: BlockId) -> Block {
  db.blocks.get(id) else fail calls.not_found("That block is no longer on the map.")
}

fn check_name(db: State, id: BlockId, name: Str) {
  visible.check(name, "name", "Enter a name of up to 24 characters.")
  for row in db.blocks.all() {
    taken = row.value().name
    if row.key() != id and unicode.name_key(taken) == unicode.name_key(name) {
      fail calls.invalid("There's already a block called {taken}.", field: "name")
    }
  }
}

fn check_square_is_free(db: State, id: BlockId, square: Square) {
  for row in db.blocks.all() {
    if row.key() != id and row.value().square == square {
      fail calls.invalid("{row.value().name} is already on that square.")
    }
  }
}

// Groups blocks into clusters: the blocks that one fire could reach by spreading along links.

// Two blocks that adjoin, by their ids.
pub type Pair = (Int, Int)

// A cluster goes by the id of one of its blocks. A block that isn't listed is in a cluster of its
// own.
pub type Clusters { cluster_ids: Map<Int, Int> = Map() }

pub fn Clusters.new(links: [Pair]) -> Clusters {
  claim every a: Int {
    every b: Int { result.are_together(a, b) == are_connected(links, a, b) }
  }

  var clusters = Clusters {}
  for done, (first, second) in links {
    invariant every a: Int {
      every b: Int {
        clusters.are_together(a, b) == are_connected(links[..done], a, b)
      }
    }

    (one, other) = (clusters.id_of(first), clusters.id_of(second))
    clusters.merge(max(one, other), into: min(one, other))
  }

  clusters
}

// The id of this block's cluster, which is that of its oldest block.
pub fn Clusters.id_of(self, block: Int) -> Int { @cluster_ids.get(block) else block }

pub fn Clusters.are_together(self, a: Int, b: Int) -> Bool { @id_of(a) == @id_of(b) }

fn Clusters.merge(edit self, gone: Int, into: Int) {
  claim every block: Int {
    @id_of(block) == if (old self).id_of(block) == gone { into } else { (old self).id_of(block) }
  }

  if not @cluster_ids.has(gone) { @cluster_ids[gone] = gone }
  for _, edit id in @cluster_ids {
    if id == gone { id = into }
  }
}

// Whether a chain of links leads from `a` to `b`. Such a chain either does without the last link,
// or crosses it in one direction or the other.
pub spec fn are_connected(links: [Pair], a: Int, b: Int) -> Bool {
  (first, second) = links.last() else return a == b
  rest = links[..links.size - 1]
  are_connected(rest, a, b)
    or (are_connected(rest, a, first) and are_connected(rest, second, b))
    or (are_connected(rest, a, second) and are_connected(rest, first, b))
}

// The harm: a fire that spreads from block to linked block never gets out of its cluster.
pub proof fn fire_stays_in_its_cluster(links: [Pair], path: [Int]) {
  require path.size > 0
  require every i in 1..path.size {
    links.has((path[i - 1], path[i])) or links.has((path[i], path[i - 1]))
  }

  claim Clusters(links).are_together(path[0], path[path.size - 1])

  if path.size > 1 {
    fire_stays_in_its_cluster(links, path[..path.size - 1])
    link_connects(links, path[path.size - 2], path[path.size - 1])
  }
}

// A link joins all of one block's cluster to all of the other's.
pub proof fn link_joins(before: [Pair], after: [Pair], one: Int, other: Int) {
  require every link in before { after.has(link) }
  require after.has((one, other)) or after.has((other, one))
  claim every a: Int {
    every b: Int {
      if are_connected(before, a, one) and are_connected(before, other, b) {
        are_connected(after, a, b)
      }
    }
  }

  link_connects(after, one, other)
  more_links_only_join(before, after)
  chains_join(after)
}

// Adding links, in any order, never parts two blocks.
proof fn more_links_only_join(fewer: [Pair], more: [Pair]) {
  require every link in fewer { more.has(link) }
  claim every a: Int {
    every b: Int { not are_connected(fewer, a, b) or are_connected(more, a, b) }
  }

  chains_join(more)
  if fewer.last() is some((first, second)) {
    link_connects(more, first, second)
    link_connects(more, second, first)
    more_links_only_join(fewer[..fewer.size - 1], more)
  } else {
    prove every a: Int { are_connected(more, a, a) } by { link_connects(more, a, a) }
  }
}

proof fn chains_join(links: [Pair]) {
  claim every a: Int {
    every b: Int {
      every c: Int {
        not (are_connected(links, a, b) and are_connected(links, b, c))
          or are_connected(links, a, c)
      }
    }
  }

  if links.size > 0 { chains_join(links[..links.size - 1]) }
}

proof fn link_connects(links: [Pair], a: Int, b: Int) {
  claim if a == b or links.has((a, b)) or links.has((b, a)) { are_connected(links, a, b) }

  if links.size > 0 {
    rest = links[..links.size - 1]
    link_connects(rest, a, b)
    link_connects(rest, a, a)
    link_connects(rest, b, b)
  }
}

// Groups blocks into clusters: the blocks that one fire could reach by spreading along links.

// Two blocks that adjoin, by their ids.
pub type Pair = (Int, Int)

// A cluster goes by the id of one of its blocks. A block that isn't listed is in a cluster of its
// own.
pub type Clusters { cluster_ids: Map<Int, Int> = Map() }

pub fn Clusters.new(links: [Pair]) -> Clusters {
  claim every a: Int {
    every b: Int { result.are_together(a, b) == are_connected(links, a, b) }
  }

  var clusters = Clusters {}
  for done, (first, second) in links {
    invariant every a: Int {
      every b: Int {
        clusters.are_together(a, b) == are_connected(links[..done], a, b)
      }
    }

    (one, other) = (clusters.id_of(first), clusters.id_of(second))
    clusters.merge(max(one, other), into: min(one, other))
  }

  clusters
}

// The id of this block's cluster, which is that of its oldest block.
pub fn Clusters.id_of(self, block: Int) -> Int { @cluster_ids.get(block) else block }

pub fn Clusters.are_together(self, a: Int, b: Int) -> Bool { @id_of(a) == @id_of(b) }

fn Clusters.merge(edit self, gone: Int, into: Int) {
  claim every block: Int {
    @id_of(block) == if (old self).id_of(block) == gone { into } else { (old self).id_of(block) }
  }

  if not @cluster_ids.has(gone) { @cluster_ids[gone] = gone }
  for _, edit id in @cluster_ids {
    if id == gone { id = into }
  }
}

// Whether a chain of links leads from `a` to `b`. Such a chain either does without the last link,
// or crosses it in one direction or the other.
pub spec fn are_connected(links: [Pair], a: Int, b: Int) -> Bool {
  (first, second) = links.last() else return a == b
  rest = links[..links.size - 1]
  are_connected(rest, a, b)
    or (are_connected(rest, a, first) and are_connected(rest, second, b))
    or (are_connected(rest, a, second) and are_connected(rest, first, b))
}

// The harm: a fire that spreads from block to linked block never gets out of its cluster.
pub proof fn fire_stays_in_its_cluster(links: [Pair], path: [Int]) {
  require path.size > 0
  require every i in 1..path.size {
    links.has((path[i - 1], path[i])) or links.has((path[i], path[i - 1]))
  }

  claim Clusters(links).are_together(path[0], path[path.size - 1])

  if path.size > 1 {
    fire_stays_in_its_cluster(links, path[..path.size - 1])
    link_connects(links, path[path.size - 2], path[path.size - 1])
  }
}

proof fn link_connects(links: [Pair], a: Int, b: Int) {
  claim if a == b or links.has((a, b)) or links.has((b, a)) { are_connected(links, a, b) }

  if links.size > 0 {
    rest = links[..links.size - 1]
    link_connects(rest, a, b)
    link_connects(rest, a, a)
    link_connects(rest, b, b)
  }
}

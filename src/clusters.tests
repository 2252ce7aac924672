test "blocks are together through a chain of links, in whatever order those come" {
  clusters = Clusters([(5, 6), (1, 2), (3, 4), (4, 2)])
  expect [1, 2, 3, 4, 5, 6, 7].map(block => clusters.id_of(block)) == [1, 1, 1, 1, 5, 5, 7]
}

test "with no links, each block is a cluster" {
  expect not Clusters([]).are_together(1, 2) and Clusters([]).are_together(2, 2)
}

type SmallId = Int where 1 <= it <= 14

test "a cluster is what a fire reaches, and goes by its oldest block" (
  drawn: List<(SmallId, SmallId)>,
) {
  links: List<Pair> = drawn.map(((a, b)) => (Int(a), Int(b)))
  clusters = Clusters(links)
  for start in 1..=14 {
    burnt = burn(links, start)
    expect clusters.id_of(start) == burnt.min()
    for block in 1..=14 {
      expect clusters.are_together(start, block) == burnt.has(block)
    }
  }
}

// A slow model, which spreads a fire one link at a time until it can go no further.
fn burn(links: [Pair], start: Int) -> List<Int> {
  var burnt: List<Int> = [start]
  loop {
    (a, b) = links.first_where(((a, b)) => burnt.has(a) != burnt.has(b)) else return burnt
    burnt.push(if burnt.has(a) { b } else { a })
  }
}

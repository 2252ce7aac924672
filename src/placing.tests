import graph
import random

// Each block is a cluster of its own, and they're in a row.
fn guest(id: Str, block: Int, need: Int, barred: [Text] = []) -> Guest {
  Guest {
    id,
    need,
    cluster: block,
    square: Square { column: block, row: 0 },
    barred: Set.of(barred),
  }
}

fn host(id: Str, block: Int, beds: Int) -> Host {
  Host { id, beds, cluster: block, square: Square { column: block, row: 0 } }
}

fn lines(guests: [Guest], hosts: [Host]) -> List<Text> {
  place(guests, hosts).map(it => "{it.guest_id} {it.host_id} {it.beds}")
}

expect lines([], [host("x", 1, 2)]).is_empty() and lines([guest("a", 1, 2)], []).is_empty()
expect lines([guest("a", 1, 2)], [host("x", 1, 2)]).is_empty()

test "a household moves over, if that keeps another from being split" {
  hosts = [host("x", 2, 2), host("y", 3, 2), host("small", 4, 1), host("tiny", 4, 1)]
  expect lines([guest("a", 1, 2), guest("b", 3, 2)], hosts) == ["a y 2", "b x 2"]
}

test "a household is split, if that places more people" {
  hosts = [host("x", 2, 3), host("y", 3, 2)]
  expect lines([guest("a", 1, 3), guest("b", 3, 2)], hosts) == ["a y 2", "a x 1", "b x 2"]
}

test "a long chain of households each move over by one" {
  ids = List.filled_by(40, n => "{n}")
  hosts = List.filled_by(40, n => host(ids[n], 2, 1))
  guests = List.filled_by(40, n => {
    allowed: List<Text> = if n == 39 { [copy ids[0]] } else { [copy ids[n], copy ids[n + 1]] }
    guest(ids[n], 1, 1, barred: ids.filter(id => not allowed.has(id)))
  })

  expect lines(guests, hosts) == List.filled_by(40, n => "{n} {(n + 1) % 40} 1")
}

test "the check refuses an answer that breaks a rule, or could place more" {
  guests = [guest("a", 1, 2, barred: ["z"]), guest("b", 3, 2)]
  hosts = [host("x", 2, 2), host("y", 3, 3), host("z", 4, 1)]
  pairs: List<(Text, Text, Int)> = each(
    [("a", "z", 1)],
    [("b", "y", 1)],
    [("a", "y", 3)],
    [("a", "x", 2), ("b", "x", 1)],
    [("a", "y", 1), ("a", "y", 1)],
    [("c", "x", 1)],
    [("a", "w", 1)],
  )
  requests = pairs.map(((guest_id, host_id, beds)) => Request { guest_id, host_id, beds })
  expect not are_allowed(guests, hosts, requests)

  greedy = [
    Request { guest_id: "a", host_id: "x", beds: 2 },
    Request { guest_id: "b", host_id: "z", beds: 1 },
  ]
  chosen = each(0..8)
  bottleneck = Set.of([0, 1, 2].filter(at => (chosen >> at) % 2 == 1).map(at => copy hosts[at].id))
  expect are_allowed(guests, hosts, greedy) and not are_most(guests, hosts, greedy, bottleneck)
}

// The most that can be placed, by the library's maximum flow over every pair.
fn most_placed(guests: [Guest], hosts: [Host]) -> Int {
  (source, sink) = (guests.size + hosts.size, guests.size + hosts.size + 1)
  var edges = List<(Int, Int, Int)>()
  for at, it in hosts { edges.push((guests.size + at, sink, it.beds)) }
  for from, asker in guests {
    edges.push((source, from, asker.need))
    for to, it in hosts {
      if is_open_to(asker, it) { edges.push((from, guests.size + to, 30)) }
    }
  }

  network = graph.Network.from_edges(sink + 1, edges.map(it => (it.0, it.1))) else panic("in range")
  network.max_flow(source, sink, edges.map(it => u32(it.2))).total
}

fn is_open_to(asker: Guest, it: Host) -> Bool {
  asker.cluster != it.cluster and not asker.barred.has(it.id)
}

// Checks an answer against each rule that NOTES.md has for a proposal.
fn check(guests: [Guest], hosts: [Host]) -> List<Request> {
  requests = place(guests, hosts)
  expect requests.sum(it => Int(it.beds)) == most_placed(guests, hosts)
  left = hosts.map(
    it => it.beds - requests.filter(line => line.host_id == it.id).sum(line => Int(line.beds))
  )
  expect left.all(beds => beds >= 0)

  for asker in guests {
    own = Map.of(requests.filter(it => it.guest_id == asker.id), it => (it.host_id, Int(it.beds)))
    placed = own.values().sum()
    current = hosts.filter(it => own.has(it.id))
    expect placed <= asker.need and current.all(it => is_open_to(asker, it))
    for at, it in hosts {
      if placed > 0 and is_open_to(asker, it) and left[at] + (own.get(it.id) else 0) >= placed {
        expect current.size == 1
        expect (it.square.column - asker.square.column).abs()
          >= (current[0].square.column - asker.square.column).abs()
      }
    }
  }

  requests
}

// Few clusters and many refusals make for long chains, and for beds that nobody can reach.
test "any settlement gets the most places, with households together and near" (seed: u32) {
  var rng = random.new(seed)
  for _ in 0..20 {
    (size, blocks, largest, refusals) =
      (1 + rng.below(25), 2 + rng.below(5), [2, 6, 30][rng.below(3)], rng.below(10))
    var (guests, hosts) = (List<Guest>(), List<Host>())
    for n in 0..1 + rng.below(size + 5) {
      hosts.push(host("h{n}", rng.below(blocks), 1 + rng.below(largest)))
    }

    for n in 0..size {
      var barred = List<Text>()
      for it in hosts {
        if rng.below(10) < refusals { barred.push(it.id) }
      }

      guests.push(guest("g{n}", rng.below(blocks), 1 + rng.below(largest), barred: barred))
    }

    expect check(guests, hosts) == place(guests, hosts)
  }
}

test "1,200 households that nearly fill each other's beds are seldom split" {
  set_time_limit(2m)
  guests = List.filled_by(1200, n => guest("{n}", n % 4, 1 + n % 5))
  hosts = List.filled_by(1200, n => host("{n}", n % 4, n % 7)).filter(it => it.beds > 0)
  requests = place(guests, hosts)
  expect requests.sum(it => Int(it.beds)) == 3594
  split = guests.count(asker => requests.count(it => it.guest_id == asker.id) > 1)
  expect split <= 120
}

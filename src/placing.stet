// Shares out hosts' beds among guests, on plain values. packing.stet searches for the answer, and
// this file checks it, so the search needs no proof.
import ../share/grid { Square }
import ./packing
import ./state { People }

// `barred` has the ids of the hosts that it has to leave alone for now.
pub data Guest { id: Text, need: Int, cluster: Int, square: Square, barred: Set<Text> }
pub data Host { id: Text, beds: Int, cluster: Int, square: Square }
pub data Request { guest_id: Text, host_id: Text, beds: People }

pub fn Guest.may_ask(self, host: Host) -> Bool {
  @cluster != host.cluster and not @barred.has(host.id)
}

// No two guests or hosts may share an id.
pub fn place(guests: [Guest], hosts: [Host]) -> List<Request> {
  claim is_within_limits(guests, hosts, result) and has_no_pair_twice(result)
  claim every other: List<Request> {
    not is_within_limits(guests, hosts, other) or people_in(other) <= people_in(result)
  }

  (requests, bottleneck) = packing.pack(guests, hosts)
  if not (are_allowed(guests, hosts, requests) and are_most(guests, hosts, requests, bottleneck)) {
    panic("the search keeps to the rules, and stops only when nobody else can be placed")
  }

  prove every other: List<Request> {
    not is_within_limits(guests, hosts, other) or people_in(other) <= people_in(requests)
  } by {
    if is_within_limits(guests, hosts, other) {
      none_places_more(guests, hosts, requests, bottleneck, other)
    }
  }

  requests
}

pub fn beds_for(requests: [Request], guest_id: Str) -> Int {
  requests.sum(it => if it.guest_id == guest_id { Int(it.beds) } else { 0 })
}

fn beds_at(requests: [Request], host_id: Str) -> Int {
  requests.sum(it => if it.host_id == host_id { Int(it.beds) } else { 0 })
}

fn are_allowed(guests: [Guest], hosts: [Host], requests: [Request]) -> Bool {
  requests.all(request => {
    guests.any(
      guest => guest.id == request.guest_id
        and hosts.any(host => host.id == request.host_id and guest.may_ask(host))
    )
      and requests.count(it => it.guest_id == request.guest_id and it.host_id == request.host_id)
        == 1
  })
    and guests.all(guest => beds_for(requests, guest.id) <= guest.need)
    and hosts.all(host => beds_at(requests, host.id) <= host.beds)
}

// Nobody else can be placed if some hosts, the bottleneck, are all full, and each guest who could
// go anywhere else has all its people there already.
fn are_most(guests: [Guest], hosts: [Host], requests: [Request], bottleneck: Set<Text>) -> Bool {
  claim if result {
    every guest in guests {
      every host in hosts {
        if guest.may_ask(host) and not bottleneck.has(host.id) {
          asked_for(requests.filter(it => not bottleneck.has(it.host_id)), guest.id) == guest.need
        }
      }
    }
  }

  others = hosts.filter(host => not bottleneck.has(host.id))
  elsewhere = requests.filter(it => not bottleneck.has(it.host_id))
  hosts.all(host => not bottleneck.has(host.id) or beds_at(requests, host.id) == host.beds)
    and guests.all(
      guest => beds_for(elsewhere, guest.id) == guest.need
        or not others.any(host => guest.may_ask(host))
    )
}

// ## Why the check is enough

pub spec fn people_in(requests: [Request]) -> Int { requests.sum(it => Int(it.beds)) }

pub spec fn asked_for(requests: [Request], id: Str) -> Int {
  requests.sum(it => if it.guest_id == id { Int(it.beds) } else { 0 })
}

pub spec fn asked_of(requests: [Request], id: Str) -> Int {
  requests.sum(it => if it.host_id == id { Int(it.beds) } else { 0 })
}

pub spec fn has_no_pair_twice(requests: [Request]) -> Bool {
  every one in requests {
    requests.count(it => it.guest_id == one.guest_id and it.host_id == one.host_id) == 1
  }
}

pub spec fn is_within_limits(guests: [Guest], hosts: [Host], requests: [Request]) -> Bool {
  (every it in requests {
    any guest in guests {
      guest.id == it.guest_id
        and any host in hosts { host.id == it.host_id and guest.may_ask(host) }
    }
  })
    and (every guest in guests { asked_for(requests, guest.id) <= guest.need })
    and every host in hosts { asked_of(requests, host.id) <= host.beds }
}

// Other requests can't put more in the bottleneck, host by host, or more outside it, guest by
// guest.
proof fn none_places_more(
  guests: [Guest],
  hosts: [Host],
  requests: [Request],
  bottleneck: Set<Text>,
  other: [Request],
) {
  require are_most(guests, hosts, requests, bottleneck), is_within_limits(guests, hosts, other)
  claim people_in(other) <= people_in(requests)

  (inside, outside) = (
    requests.filter(it => bottleneck.has(it.host_id)),
    requests.filter(it => not bottleneck.has(it.host_id)),
  )
  (other_inside, other_outside) = (
    other.filter(it => bottleneck.has(it.host_id)),
    other.filter(it => not bottleneck.has(it.host_id)),
  )
  prove every id: Text {
    if bottleneck.has(id) {
      asked_of(inside, id) == asked_of(requests, id)
        and asked_of(other_inside, id) == asked_of(other, id)
    }
  }

  prove every it in other_inside {
    asked_of(other_inside, it.host_id) <= asked_of(inside, it.host_id)
  }

  is_smaller_by_key(other_inside, inside, it => it.host_id)

  prove every id: Text { asked_for(other_outside, id) <= asked_for(other, id) }
  prove every guest in guests {
    if any host in hosts { guest.may_ask(host) and not bottleneck.has(host.id) } {
      asked_for(outside, guest.id) == guest.need
    }
  }

  prove every it in other_outside {
    asked_for(other_outside, it.guest_id) <= asked_for(outside, it.guest_id)
  }

  is_smaller_by_key(other_outside, outside, it => it.guest_id)

  filter_sum(requests, it => bottleneck.has(it.host_id), it => Int(it.beds))
  filter_sum(other, it => bottleneck.has(it.host_id), it => Int(it.beds))
}

spec fn beds_with_key(requests: [Request], key: fn(Request) -> Text, id: Text) -> Int {
  requests.sum(it => if key(it) == id { Int(it.beds) } else { 0 })
}

proof fn is_smaller_by_key(fewer: [Request], more: [Request], key: fn(Request) -> Text) {
  require every it in fewer {
    beds_with_key(fewer, key, key(it)) <= beds_with_key(more, key, key(it))
  }

  claim people_in(fewer) <= people_in(more)

  if fewer.size > 0 {
    id = key(fewer[0])
    take_out_key(fewer, key, id)
    take_out_key(more, key, id)
    is_smaller_by_key(fewer.filter(it => key(it) != id), more.filter(it => key(it) != id), key)
  }
}

proof fn take_out_key(requests: [Request], key: fn(Request) -> Text, id: Text) {
  claim people_in(requests)
    == people_in(requests.filter(it => key(it) != id)) + beds_with_key(requests, key, id)
  claim every other: Text {
    other == id
      or beds_with_key(requests.filter(it => key(it) != id), key, other)
        == beds_with_key(requests, key, other)
  }

  filter_sum(requests, it => key(it) == id, it => Int(it.beds))
}

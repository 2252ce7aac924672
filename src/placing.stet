// Shares out hosts' beds among guests, on plain values. packing.stet searches for the answer, and
// this file checks it, so the search needs no proof.
import ../share/grid { Square }
import ./packing
import ./state { People }

// `barred` has the ids of the hosts that it has to leave alone for now.
pub data Guest { id: Text, need: Int, cluster: Int, square: Square, barred: Set<Text> }
pub data Host { id: Text, beds: Int, cluster: Int, square: Square }
pub data Request { guest_id: Text, host_id: Text, beds: People }

pub fn Guest.may_ask(self, host: Host) -> Bool {
  @cluster != host.cluster and not @barred.has(host.id)
}

// Returns requests that place as many people as any could. No two guests or hosts may share an id.
pub fn place(guests: [Guest], hosts: [Host]) -> List<Request> {
  (requests, bottleneck) = packing.pack(guests, hosts)
  if not (are_allowed(guests, hosts, requests) and are_most(guests, hosts, requests, bottleneck)) {
    panic("the search keeps to the rules, and stops only when nobody else can be placed")
  }

  requests
}

pub fn beds_for(requests: [Request], guest_id: Str) -> Int {
  requests.sum(it => if it.guest_id == guest_id { Int(it.beds) } else { 0 })
}

fn beds_at(requests: [Request], host_id: Str) -> Int {
  requests.sum(it => if it.host_id == host_id { Int(it.beds) } else { 0 })
}

fn are_allowed(guests: [Guest], hosts: [Host], requests: [Request]) -> Bool {
  requests.all(request => {
    guests.any(
      guest => guest.id == request.guest_id
        and hosts.any(host => host.id == request.host_id and guest.may_ask(host))
    )
      and requests.count(it => it.guest_id == request.guest_id and it.host_id == request.host_id)
        == 1
  })
    and guests.all(guest => beds_for(requests, guest.id) <= guest.need)
    and hosts.all(host => beds_at(requests, host.id) <= host.beds)
}

// Nobody else can be placed if some hosts, the bottleneck, are all full, and each guest who could
// go anywhere else has all its people there already.
fn are_most(guests: [Guest], hosts: [Host], requests: [Request], bottleneck: Set<Text>) -> Bool {
  others = hosts.filter(host => not bottleneck.has(host.id))
  elsewhere = requests.filter(it => not bottleneck.has(it.host_id))
  hosts.all(host => not bottleneck.has(host.id) or beds_at(requests, host.id) == host.beds)
    and guests.all(
      guest => beds_for(elsewhere, guest.id) == guest.need
        or not others.any(host => guest.may_ask(host))
    )
}

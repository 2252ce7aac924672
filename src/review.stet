// Which arrangements need another look, and how well a household is covered. None of this is saved.
// It's worked out from the links at each read, so no change to the map can leave it behind.
import ./clusters { Clusters }
import ./state { Pairing }

// The most serious is first.
pub type Concern = same_cluster | moved | size_changed | unanswered | overdue

const time_to_answer = 24h * 7
const time_to_confirm_again = 24h * 180
const time_remembered = 24h * 30

pub fn concerns(pairing: Pairing, clusters: Clusters, now: Moment) -> List<Concern> {
  claim result.has(:same_cluster)
    == (pairing.status is :asked | :accepted and shares_cluster(pairing, clusters))
  claim if result.has(:same_cluster) { result[0] is :same_cluster }

  var found = List<Concern>()
  (some(guest), some(host)) = (pairing.guest, pairing.host) else return found
  if not pairing.status.is_open() { return found }

  (agreed, age) = (pairing.agreed, now - pairing.changed_at)
  if shares_cluster(pairing, clusters) { found.push(:same_cluster) }
  if guest.block != agreed.guest_block or host.block != agreed.host_block { found.push(:moved) }
  if guest.people != agreed.people { found.push(:size_changed) }
  if pairing.status is :asked and age >= time_to_answer { found.push(:unanswered) }
  if pairing.status is :accepted and age >= time_to_confirm_again { found.push(:overdue) }
  found
}

// A closed arrangement is remembered for a while, so that both households see what became of it.
pub fn is_current(pairing: Pairing, now: Moment) -> Bool {
  pairing.status.is_open() or now - pairing.changed_at < time_remembered
}

// Keeps a host from being pestered. `stays` are the arrangements of the household that would ask.
pub fn reason_not_to_ask(stays: [Pairing], host_id: Str, now: Moment) -> Literal? {
  if stays.count(it => it.host_id == host_id and it.status is :asked) > 0 {
    return "They've already been asked."
  }

  recent = stays.filter(it => it.host_id == host_id and now - it.changed_at < time_remembered)
  if recent.count(it => it.status.is_a_no()) > 0 { return "They've said no in the last 30 days." }

  if recent.size >= 3 { return "They've been asked three times in the last 30 days." }
  none
}

// Until a warden has confirmed a move, the household may be living at either end of it.
pub fn shares_cluster(pairing: Pairing, clusters: Clusters) -> Bool {
  (some(guest), some(host)) = (pairing.guest, pairing.host) else return false
  guest_was_in = pairing.guest_was_in else guest.block
  host_was_in = pairing.host_was_in else host.block
  clusters.are_together(guest.block, host.block)
    or clusters.are_together(guest.block, host_was_in)
    or clusters.are_together(guest_was_in, host.block)
    or clusters.are_together(guest_was_in, host_was_in)
}

pub fn is_across_firebreak(pairing: Pairing, clusters: Clusters) -> Bool {
  pairing.guest is not none and pairing.host is not none and not shares_cluster(pairing, clusters)
}

// The open arrangements whose two households one fire could reach.
pub fn unsafe_among(pairings: [Pairing], clusters: Clusters) -> List<Pairing> {
  pairings.filter(it => it.status.is_open() and shares_cluster(it, clusters))
}

// The arrangements in the first list that aren't in the second.
pub fn only_in(first: [Pairing], second: [Pairing]) -> List<Pairing> {
  ids = Set.of(second.map(it => it.id))
  first.filter(it => not ids.has(it.id))
}

// The beds that the guests can count on.
pub fn safe_beds(pairing: Pairing, clusters: Clusters) -> Int {
  claim if pairing.guest is not none and pairing.host is not none {
    is_safe = pairing.status is :accepted and not shares_cluster(pairing, clusters)
    result == if is_safe { Int(pairing.beds) } else { 0 }
  } else {
    result == 0
  }

  if pairing.status is :accepted and is_across_firebreak(pairing, clusters) {
    pairing.beds
  } else {
    0
  }
}

// The beds that would be safe if the host said yes.
pub fn requested_beds(pairing: Pairing, clusters: Clusters) -> Int {
  if pairing.status is :asked and is_across_firebreak(pairing, clusters) { pairing.beds } else { 0 }
}

// A household's people, divided into those with a safe bed, those in a request, and the rest.
// `surplus` is how many more safe beds it's been promised than it has people.
pub data Cover { safe: Int, asked: Int, without: Int, surplus: Int }

// `stays` are the arrangements in which the household is the guest.
pub fn Cover.new(people: state.People, stays: [Pairing], clusters: Clusters) -> Cover {
  claim result.safe + result.asked + result.without == people and result.without >= 0
  claim result.safe == min(people, stays.sum(it => safe_beds(it, clusters)))
  claim result.safe + result.surplus == stays.sum(it => safe_beds(it, clusters))
  claim result.without == max(
    0,
    people
      - stays.sum(it => safe_beds(it, clusters))
      - stays.sum(it => requested_beds(it, clusters)),
  )

  promised = stays.sum(it => safe_beds(it, clusters))
  safe = min(people, promised)
  asked = min(people - safe, stays.sum(it => requested_beds(it, clusters)))
  Cover { safe, asked, without: people - safe - asked, surplus: promised - safe }
}

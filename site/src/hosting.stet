// What a host can answer, and how many requests a step would make lapse. The server decides for
// itself, so this only settles what the page offers and warns of.
import ../../src/arrangements { Terms }
import ../../src/plans { Entry }

// A host's spare beds, and the claims on them. `promised_to` is by the guests' id.
pub data Room { beds: Int, promised: Int, promised_to: Map<Text?, Int>, waiting: Int }

pub fn Room.new(beds: Int, guests: [Entry]) -> Room {
  var room = Room { beds, promised: 0, promised_to: Map(), waiting: 0 }
  for Entry { terms, .. } in guests {
    room.promised += beds_held(terms)
    room.promised_to.get_or_insert(terms.guest?.id, 0) += beds_held(terms)
    if terms.status is :asked { room.waiting += 1 }
  }

  room
}

fn beds_held(terms: Terms) -> Int {
  if terms.status is :accepted { terms.beds } else { 0 }
}

// What a host is offered beside the button for saying no, which is always there.
pub type Answer = nothing | awaits_warden | no_longer_needed | no_beds_left | yes(Yes)

// `lapsing` is how many requests would lapse.
pub data Yes { beds: Int, beds_in_other_promises: Int, lapsing: Int }

pub fn Room.answer_to(self, entry: Entry) -> Answer {
  (terms, is_request) = (entry.terms, entry.terms.status is :asked)
  if entry.concerns.has(:same_cluster) { return :nothing }
  if not is_request and entry.concerns.is_empty() { return :nothing }
  if entry.awaits_warden { return :awaits_warden }

  beds_in_other_promises = (@promised_to.get(terms.guest?.id) else 0) - beds_held(terms)
  needed = terms.guest_people - beds_in_other_promises
  if needed <= 0 { return :no_longer_needed }

  available = @beds - @promised + beds_held(terms)
  if available == 0 { return :no_beds_left }

  beds = min(terms.beds, min(needed, available))
  others_waiting = if is_request { @waiting - 1 } else { @waiting }
  :yes(Yes { beds, beds_in_other_promises, lapsing: lapsing(available - beds, others_waiting) })
}

// How many requests would lapse if the host offered this many beds instead.
pub fn Room.lapsing_if_offering(self, beds: Int) -> Int {
  if beds == @beds { 0 } else { lapsing(beds - @promised, @waiting) }
}

fn lapsing(beds_left_free: Int, waiting: Int) -> Int {
  if beds_left_free == 0 { waiting } else { 0 }
}

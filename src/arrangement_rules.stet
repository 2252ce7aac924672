// The rules about a change to an arrangement, which rules.stet runs with the others.
part of state

fn check_arrangements(before: State, after: State, author: Viewer, edit tx: saved_state.Tx) {
  check_households_steps(before, after, author, edit tx)
  check_wardens_steps(before, after, author, edit tx)
  check_knock_on_steps(before, after, author, edit tx)

  // A later link or move may put an open arrangement within one cluster, and it's then flagged.
  only_apart = after.arrangements.all_changes(
    before.arrangements,
    (_, was, became) => not is_match(was, became),
  ) or all_matches_allowed(before, after)

  kept_apart =
    tx.keeps_rule("only confirmed households in different clusters are matched", only_apart)
  proved require kept_apart

  // Guests may become fewer later, and a promise is put back whole, so this is only about a yes.
  none_held_twice = all_edits(before, after, (earlier, promise) => {
    not is_a_yes(earlier, promise) or after.has_people_for_beds(promise.guest_id, promise.host_id)
  })

  kept_needed = tx.keeps_rule(
    "a host's yes leaves it holding no more beds for the guests than they have people",
    none_held_twice,
  )
  proved require kept_needed
}

// Whether a request is accepted, or a promise is confirmed again.
fn is_a_yes(earlier: Arrangement, later: Arrangement) -> Bool {
  earlier.status.is_open() and later.status is :accepted and not is_given_back(earlier, later)
}

fn State.has_people_for_beds(self, guest_id: Str, host_id: Str) -> Bool {
  @households.get(guest_id) is some(guest) and @beds_promised_to(guest_id, host_id) <= guest.people
}

// Whether a change makes a request, or makes, renews or puts back a promise.
fn is_match(was: Arrangement?, became: Arrangement?) -> Bool {
  arrangement = became else return false
  arrangement.status.is_open()
    and not (was is some(earlier) and is_given_back(earlier, arrangement))
}

// The clusters are slow to work out, so that's done once however many requests a round makes.
fn all_matches_allowed(before: State, after: State) -> Bool {
  clusters = after.clusters()
  after.arrangements.all_changes(before.arrangements, (_, was, became) => {
    arrangement = became else return true
    not is_match(was, became) or after.could_be_matched(arrangement, clusters)
  })
}

fn State.could_be_matched(self, arrangement: Arrangement, clusters: Clusters) -> Bool {
  guest = @households.get(arrangement.guest_id) else return false
  host = @households.get(arrangement.host_id) else return false
  guest.is_confirmed and host.is_confirmed and not clusters.are_together(guest.block, host.block)
}

// ## What the two households do

fn check_households_steps(before: State, after: State, author: Viewer, edit tx: saved_state.Tx) {
  State { arrangements, .. } = after

  all_in_shape = arrangements.all_changes(before.arrangements, (_, was, became) => {
    keeps_its_shape(was, became)
  })

  kept_shape = tx.keeps_rule(
    "an arrangement begins as a request, keeps its households, never grows and is never erased",
    all_in_shape,
  )
  proved require kept_shape

  only_own_word = arrangements.all_changes(before.arrangements, (_, was, became) => {
    is_own_word(before, author, was, became)
  })

  kept_word =
    tx.keeps_rule("nobody asks, answers or cancels in another household's name", only_own_word)
  proved require kept_word

  only_own_beds = all_edits(before, after, (earlier, later) => {
    not is_given_back(earlier, later)
      or before.is_spoken_for(author, later.guest_id)
      or before.is_spoken_for(author, later.host_id)
  })

  kept_beds = tx.keeps_rule("only its two households take beds off a promise", only_own_beds)
  proved require kept_beds

  none_needed = all_closed_as(:unneeded, before, after, (_, closed) => {
    after.has_a_bed_for_all(closed.guest_id, closed.host_id)
  })

  kept_unneeded = tx.keeps_rule(
    "an arrangement is closed as unneeded only if its host has a bed for each guest",
    none_needed,
  )
  proved require kept_unneeded
}

fn keeps_its_shape(was: Arrangement?, became: Arrangement?) -> Bool {
  later = became else return false
  earlier = was else return later.status is :asked
  later.status is not :asked
    and later.guest_id == earlier.guest_id
    and later.host_id == earlier.host_id
    and later.beds <= earlier.beds
}

// A put-back and beds that are given back aren't answers, and have rules of their own.
fn is_own_word(before: State, author: Viewer, was: Arrangement?, became: Arrangement?) -> Bool {
  later = became else return true
  if was is some(earlier) and (not earlier.status.is_open() or is_given_back(earlier, later)) {
    return true
  }

  match later.status {
    :asked | :cancelled => before.is_spoken_for(author, later.guest_id)
    :accepted | :declined | :withdrawn | :unneeded => before.is_spoken_for(author, later.host_id)
    :ended | :lapsed | :left => true
  }
}

// Whether a promise has fewer beds, and is otherwise just as it was. That neither makes nor
// confirms one.
fn is_given_back(earlier: Arrangement, later: Arrangement) -> Bool {
  earlier.status is :accepted
    and later.beds < earlier.beds
    and later == Arrangement { ..earlier, beds: later.beds }
}

fn State.has_a_bed_for_all(self, guest_id: Str, host_id: Str) -> Bool {
  @households.get(guest_id) is some(guest) and @beds_promised_to(guest_id, host_id) >= guest.people
}

// ## What wardens do

fn check_wardens_steps(before: State, after: State, author: Viewer, edit tx: saved_state.Tx) {
  all_ended_whole = all_closed_as(:ended, before, after, (earlier, ended) => {
    author.is_warden and is_ended_as_it_was(earlier, ended)
  })

  kept_endings =
    tx.keeps_rule("only a warden ends an arrangement, and leaves its terms alone", all_ended_whole)
  proved require kept_endings

  none_reopened = all_edits(before, after, (earlier, later) => {
    earlier.status.is_open()
      or is_made_final(earlier, later)
      or (author.is_warden and is_put_back(earlier, later))
  })

  kept_closed = tx.keeps_rule(
    "a closed arrangement stays so, unless a warden puts a promise back just as it was",
    none_reopened,
  )
  proved require kept_closed
}

// Whether an ending keeps all of a promise, and leaves nothing of a request to put back.
fn is_ended_as_it_was(earlier: Arrangement, ended: Arrangement) -> Bool {
  ended.beds == earlier.beds
    and ended.agreed == earlier.agreed
    and ended.ending?.promised_at
      == if earlier.status is :accepted { some(earlier.changed_at) } else { none }
}

// Whether a promise that a warden ended is again just what it was.
fn is_put_back(ended: Arrangement, later: Arrangement) -> Bool {
  ending = ended.ending else return false
  ended.status is :ended
    and not ending.is_final
    and later
      == Arrangement { ..ended, status: :accepted, changed_at: ending.promised_at, ending: none }
}

// ## What follows from a host's filling up, or a household's removal

fn check_knock_on_steps(before: State, after: State, author: Viewer, edit tx: saved_state.Tx) {
  only_when_full = all_closed_as(:lapsed, before, after, (earlier, lapsed) => {
    earlier.status is :asked and has_filled_up(before, after, author, lapsed.host_id)
  })

  kept_lapses =
    tx.keeps_rule("only a request lapses, and only as its host fills up", only_when_full)
  proved require kept_lapses

  only_when_gone = all_edits(before, after, (earlier, later) => {
    says_one_has_left = if earlier.status.is_open() {
      later.status is :left
    } else {
      is_made_final(earlier, later)
    }

    not says_one_has_left or not after.has_both_households(later)
  })

  kept_leaving =
    tx.keeps_rule("an arrangement says that a household has left only once it has", only_when_gone)
  proved require kept_leaving
}

// Whether the host has no bed free, after a step that this author could take. A warden adds to the
// promises of a host with an account only by putting one back.
fn has_filled_up(before: State, after: State, author: Viewer, host_id: Str) -> Bool {
  has_put_back = author.is_warden and after.beds_promised(host_id) > before.beds_promised(host_id)
  after.is_full(host_id) and (before.is_spoken_for(author, host_id) or has_put_back)
}

fn is_made_final(ended: Arrangement, later: Arrangement) -> Bool {
  ending = ended.ending else return false
  later == Arrangement { ..ended, ending: Ending { ..ending, is_final: true } }
}

// ## Walking the changes

// Tests each arrangement that was there before and has changed.
fn all_edits(
  before: State,
  after: State,
  is_allowed: fn(Arrangement, Arrangement) -> Bool,
) -> Bool {
  after.arrangements.all_changes(before.arrangements, (_, was, became) => {
    (some(earlier), some(later)) = (was, became) else return true
    is_allowed(earlier, later)
  })
}

// Tests each arrangement that was open, and now has this status.
fn all_closed_as(
  status: Status,
  before: State,
  after: State,
  is_allowed: fn(Arrangement, Arrangement) -> Bool,
) -> Bool {
  all_edits(before, after, (earlier, later) => {
    not earlier.status.is_open() or later.status != status or is_allowed(earlier, later)
  })
}

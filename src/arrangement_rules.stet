// The rules about a change to an arrangement, which rules.stet runs with the others.
part of state

fn check_arrangements(before: State, after: State, author: Viewer, edit tx: saved_state.Tx) {
  State { arrangements, .. } = after

  only_own_word = arrangements.all_changes(before.arrangements, (_, was, became) => {
    may_change_arrangement(before, after, author, was, became)
  })

  kept_word = tx.keeps_rule("nobody asks or answers in another household's name", only_own_word)
  proved require kept_word

  // A later link or move may put an open arrangement within one cluster, and it's then flagged.
  only_apart = arrangements.all_changes(
    before.arrangements,
    (_, was, became) => not is_match(was, became),
  ) or all_matches_allowed(before, after)

  kept_apart =
    tx.keeps_rule("only confirmed households in different clusters are matched", only_apart)
  proved require kept_apart

  // Guests may become fewer later, and a promise is put back whole, so this is only about a yes.
  none_held_twice = arrangements.all_changes(before.arrangements, (_, was, became) => {
    (some(earlier), some(promise)) = (was, became) else return true
    not is_a_yes(earlier, promise) or after.has_people_for_beds(promise.guest_id, promise.host_id)
  })

  kept_needed = tx.keeps_rule(
    "a host's yes leaves it holding no more beds for the guests than they have people",
    none_held_twice,
  )
  proved require kept_needed
}

// An arrangement begins as the guest's request. Its households never change, its beds never grow,
// and once it's closed it stays so, unless a warden puts it back.
fn may_change_arrangement(
  before: State,
  after: State,
  author: Viewer,
  was: Arrangement?,
  became: Arrangement?,
) -> Bool {
  arrangement = became else return false
  is_guest = before.is_spoken_for(author, arrangement.guest_id)
  is_host = before.is_spoken_for(author, arrangement.host_id)
  earlier = was else return is_guest and arrangement.status is :asked
  if not earlier.status.is_open() {
    return (author.is_warden and is_put_back(earlier, arrangement))
      or (is_made_final(earlier, arrangement) and not after.has_both_households(arrangement))
  }

  // A warden adds to the promises of a host with an account only by putting one back.
  has_put_back = author.is_warden
    and after.beds_promised(arrangement.host_id) > before.beds_promised(arrangement.host_id)
  is_same_request = arrangement.guest_id == earlier.guest_id
    and arrangement.host_id == earlier.host_id
    and arrangement.beds <= earlier.beds
  is_own_word = match arrangement.status {
    :asked => false
    :accepted => is_host or (is_guest and is_given_back(earlier, arrangement))
    :declined | :withdrawn => is_host
    :unneeded => is_host and after.has_a_bed_for_all(arrangement.guest_id, arrangement.host_id)
    :cancelled => is_guest
    :ended => author.is_warden and is_ended_as_it_was(earlier, arrangement)
    :lapsed =>
      (is_host or has_put_back) and earlier.status is :asked and after.is_full(arrangement.host_id)
    :left => not after.has_both_households(arrangement)
  }

  is_same_request and is_own_word
}

// Whether an ending keeps all of a promise, and leaves nothing of a request to put back.
fn is_ended_as_it_was(earlier: Arrangement, ended: Arrangement) -> Bool {
  ended.beds == earlier.beds
    and ended.agreed == earlier.agreed
    and ended.ending?.promised_at
      == if earlier.status is :accepted { some(earlier.changed_at) } else { none }
}

// Whether a promise that a warden ended is again just what it was.
fn is_put_back(ended: Arrangement, later: Arrangement) -> Bool {
  ending = ended.ending else return false
  ended.status is :ended
    and not ending.is_final
    and later
      == Arrangement { ..ended, status: :accepted, changed_at: ending.promised_at, ending: none }
}

fn is_made_final(ended: Arrangement, later: Arrangement) -> Bool {
  ending = ended.ending else return false
  later == Arrangement { ..ended, ending: Ending { ..ending, is_final: true } }
}

// Whether a promise has fewer beds, and is otherwise just as it was. That neither makes nor
// confirms one.
fn is_given_back(earlier: Arrangement, later: Arrangement) -> Bool {
  earlier.status is :accepted
    and later.beds < earlier.beds
    and later == Arrangement { ..earlier, beds: later.beds }
}

// Whether a request is accepted, or a promise is confirmed again.
fn is_a_yes(earlier: Arrangement, later: Arrangement) -> Bool {
  earlier.status.is_open() and later.status is :accepted and not is_given_back(earlier, later)
}

fn State.has_people_for_beds(self, guest_id: Str, host_id: Str) -> Bool {
  @households.get(guest_id) is some(guest) and @beds_promised_to(guest_id, host_id) <= guest.people
}

fn State.has_a_bed_for_all(self, guest_id: Str, host_id: Str) -> Bool {
  @households.get(guest_id) is some(guest) and @beds_promised_to(guest_id, host_id) >= guest.people
}

// Whether a change makes a request, or makes, renews or puts back a promise.
fn is_match(was: Arrangement?, became: Arrangement?) -> Bool {
  arrangement = became else return false
  arrangement.status.is_open()
    and not (was is some(earlier) and is_given_back(earlier, arrangement))
}

// The clusters are slow to work out, so that's done once however many requests a round makes.
fn all_matches_allowed(before: State, after: State) -> Bool {
  clusters = after.clusters()
  after.arrangements.all_changes(before.arrangements, (_, was, became) => {
    arrangement = became else return true
    not is_match(was, became) or after.could_be_matched(arrangement, clusters)
  })
}

fn State.could_be_matched(self, arrangement: Arrangement, clusters: Clusters) -> Bool {
  guest = @households.get(arrangement.guest_id) else return false
  host = @households.get(arrangement.host_id) else return false
  guest.is_confirmed and host.is_confirmed and not clusters.are_together(guest.block, host.block)
}

// Proves rules 5, 10, 12 and 13 of what a resident is sent. Each function calls an export on two
// States that differ only in what's hidden from the caller, and claims that it's answered or
// refused alike. Nothing calls this code. Add a function here for each new export that takes a
// `User`.
//
// Those that require `has_same_totals` read how many beds a host has promised in all, which
// NOTES.md lets a neighbour tell. A search also reads how many it has been asked for in all.
import calls { Edit, Seen }
import server/backend { Now, Tx, User }
import ./account
import ./arrangements { Terms }
import ./blocks
import ./households { Profile }
import ./matching { Limit, PartOfName }
import ./plans
import ./state { Details, People, State, viewer }

// Wardens may see everything, so this is only about residents.
spec fn look_alike(user: User, a: State, b: State) -> Bool {
  user.role < 1 and a.differs_only_in_secrets(b, viewer(user))
}

type Outcome<T, E> = replied(T) | refused(E)

fn outcome<T, E>(call: fn() -> T fails E) -> Outcome<T, E> {
  :replied(call() catch refusal { return :refused(refusal) })
}

fn agree<T, E>(first: fn() -> T fails E, second: fn() -> T fails E) -> ProofOnly<Bool> {
  (one, other) = (outcome(first), outcome(second))
  proof_only(identical(one, other))
}

// ## Queries

pub fn me(user: User, a: State, b: State) -> ProofOnly<Bool> fails nothing {
  proved require look_alike(user, a, b)
  claim result

  agree(() => account.me(user, a), () => account.me(user, b))
}

pub fn map(user: User, a: State, b: State) -> ProofOnly<Bool> fails nothing {
  proved require look_alike(user, a, b)
  claim result

  agree(() => blocks.map(user, a), () => blocks.map(user, b))
}

pub fn to_edit(user: User, a: State, b: State, id: Text) -> ProofOnly<Bool> fails nothing {
  proved require look_alike(user, a, b)
  claim result

  agree(() => households.to_edit(user, a, id), () => households.to_edit(user, b, id))
}

pub fn my_plan(user: User, a: State, b: State, now: Now) -> ProofOnly<Bool> fails nothing {
  proved require look_alike(user, a, b)
  claim result

  proof a.shows_same_pairings(b, viewer(user), user.id)
  agree(() => plans.mine(user, a, now), () => plans.mine(user, b, now))
}

pub fn plan_of(user: User, a: State, b: State, now: Now, id: Text) -> ProofOnly<Bool>
    fails nothing {
  proved require look_alike(user, a, b)
  claim result

  proof a.shows_same_pairings(b, viewer(user), id)
  agree(() => plans.of(user, a, now, id), () => plans.of(user, b, now, id))
}

pub fn search(
  user: User,
  a: State,
  b: State,
  now: Now,
  guest_id: Text,
  name: PartOfName,
  limit: Limit,
) -> ProofOnly<Bool> fails nothing {
  proved require look_alike(user, a, b) and a.has_same_totals(b) and a.has_same_totals_asked(b)
  claim result

  proof a.shows_same_pairings(b, viewer(user), guest_id)
  proof a.shows_same_hosts(b, viewer(user), guest_id)
  prove identical(a.clusters(), b.clusters())
  agree(
    () => matching.search(user, a, now, guest_id, name, limit),
    () => matching.search(user, b, now, guest_id, name, limit),
  )
}

// ## Mutations

pub fn ask(
  user: User,
  edit a: State,
  edit b: State,
  edit tx_a: Tx,
  edit tx_b: Tx,
  guest_id: Text,
  host_id: Text,
  beds: People,
) -> ProofOnly<Bool> fails nothing {
  proved require look_alike(user, a, b) and a.has_same_totals(b) and identical(tx_a, tx_b)
  claim result

  proof a.shows_same_pairings(b, viewer(user), guest_id)
  prove identical(a.clusters(), b.clusters())
  prove identical(a.saved_household(user.id), b.saved_household(user.id))
  prove identical(a.saved_household(host_id), b.saved_household(host_id))
    or not (a.may_know_of(viewer(user), host_id) or b.may_know_of(viewer(user), host_id))
  agree(
    () => arrangements.ask(user, edit a, edit tx_a, guest_id, host_id, beds),
    () => arrangements.ask(user, edit b, edit tx_b, guest_id, host_id, beds),
  )
}

pub fn accept(
  user: User,
  edit a: State,
  edit b: State,
  edit tx_a: Tx,
  edit tx_b: Tx,
  seen: Seen<Terms>,
  beds: People,
  counted_on: Int,
) -> ProofOnly<Bool> fails nothing {
  proved require look_alike(user, a, b) and a.has_same_totals(b) and identical(tx_a, tx_b)
  claim result

  prove identical(a.clusters(), b.clusters())
  proof a.shows_same_arrangement(b, viewer(user), seen.value.id)
  proof a.shows_same_beds_held(b, viewer(user), seen.value.id)
  agree(
    () => arrangements.accept(user, edit a, edit tx_a, seen, beds, counted_on),
    () => arrangements.accept(user, edit b, edit tx_b, seen, beds, counted_on),
  )
}

pub fn close_unneeded(
  user: User,
  edit a: State,
  edit b: State,
  edit tx_a: Tx,
  edit tx_b: Tx,
  seen: Seen<Terms>,
) -> ProofOnly<Bool> fails nothing {
  proved require look_alike(user, a, b) and identical(tx_a, tx_b)
  claim result

  proof a.shows_same_arrangement(b, viewer(user), seen.value.id)
  proof a.shows_same_beds_held(b, viewer(user), seen.value.id)
  agree(
    () => arrangements.close_unneeded(user, edit a, edit tx_a, seen),
    () => arrangements.close_unneeded(user, edit b, edit tx_b, seen),
  )
}

pub fn decline(
  user: User,
  edit a: State,
  edit b: State,
  edit tx_a: Tx,
  edit tx_b: Tx,
  seen: Seen<Terms>,
) -> ProofOnly<Bool> fails nothing {
  proved require look_alike(user, a, b) and identical(tx_a, tx_b)
  claim result

  agree(
    () => arrangements.decline(user, edit a, edit tx_a, seen),
    () => arrangements.decline(user, edit b, edit tx_b, seen),
  )
}

pub fn cancel(
  user: User,
  edit a: State,
  edit b: State,
  edit tx_a: Tx,
  edit tx_b: Tx,
  seen: Seen<Terms>,
) -> ProofOnly<Bool> fails nothing {
  proved require look_alike(user, a, b) and identical(tx_a, tx_b)
  claim result

  agree(
    () => arrangements.cancel(user, edit a, edit tx_a, seen),
    () => arrangements.cancel(user, edit b, edit tx_b, seen),
  )
}

pub fn give_back(
  user: User,
  edit a: State,
  edit b: State,
  edit tx_a: Tx,
  edit tx_b: Tx,
  seen: Seen<Terms>,
  beds: People,
) -> ProofOnly<Bool> fails nothing {
  proved require look_alike(user, a, b) and identical(tx_a, tx_b)
  claim result

  proof a.shows_same_pairings(b, viewer(user), user.id)
  prove identical(a.clusters(), b.clusters())
  proof a.shows_same_arrangement(b, viewer(user), seen.value.id)
  agree(
    () => arrangements.give_back(user, edit a, edit tx_a, seen, beds),
    () => arrangements.give_back(user, edit b, edit tx_b, seen, beds),
  )
}

pub fn end(
  user: User,
  edit a: State,
  edit b: State,
  edit tx_a: Tx,
  edit tx_b: Tx,
  seen: Seen<Terms>,
) -> ProofOnly<Bool> fails nothing {
  proved require look_alike(user, a, b) and identical(tx_a, tx_b)
  claim result

  agree(
    () => arrangements.end(user, edit a, edit tx_a, seen),
    () => arrangements.end(user, edit b, edit tx_b, seen),
  )
}

pub fn register(user: User, edit a: State, edit b: State, details: Details) -> ProofOnly<Bool>
    fails nothing {
  proved require look_alike(user, a, b) and a.has_same_totals(b)
  claim result

  agree(
    () => households.register(user, edit a, details),
    () => households.register(user, edit b, details),
  )
}

pub fn update(
  user: User,
  edit a: State,
  edit b: State,
  edit tx_a: Tx,
  edit tx_b: Tx,
  id: Text,
  change: Edit<Details>,
) -> ProofOnly<Bool> fails nothing {
  proved require look_alike(user, a, b) and a.has_same_totals(b) and identical(tx_a, tx_b)
  claim result

  agree(
    () => households.update(user, edit a, edit tx_a, id, change),
    () => households.update(user, edit b, edit tx_b, id, change),
  )
}

pub fn confirm(
  user: User,
  edit a: State,
  edit b: State,
  edit tx_a: Tx,
  edit tx_b: Tx,
  seen: Seen<Profile>,
) -> ProofOnly<Bool> fails nothing {
  proved require look_alike(user, a, b) and identical(tx_a, tx_b)
  claim result

  agree(
    () => households.confirm(user, edit a, edit tx_a, seen),
    () => households.confirm(user, edit b, edit tx_b, seen),
  )
}

pub fn remove(
  user: User,
  edit a: State,
  edit b: State,
  edit tx_a: Tx,
  edit tx_b: Tx,
  seen: Seen<Profile>,
) -> ProofOnly<Bool> fails nothing {
  proved require look_alike(user, a, b) and identical(tx_a, tx_b)
  claim result

  agree(
    () => households.remove(user, edit a, edit tx_a, seen),
    () => households.remove(user, edit b, edit tx_b, seen),
  )
}

pub fn register_at_door(
  user: User,
  edit a: State,
  edit b: State,
  edit tx_a: Tx,
  edit tx_b: Tx,
  details: Details,
) -> ProofOnly<Bool> fails nothing {
  proved require look_alike(user, a, b) and identical(tx_a, tx_b)
  claim result

  agree(
    () => households.register_at_door(user, edit a, edit tx_a, details),
    () => households.register_at_door(user, edit b, edit tx_b, details),
  )
}

// Sends the lines of a proposal that a warden has looked over.
import server/backend { Staff, Tx, User }
import ./notices
import ./placing { Request }
import ./state { State }

// `position` is the request's among those that were sent.
pub data Skipped { position: Int, reason: Text }

// Makes each request that's still allowed and still fits its host's unasked beds.
export mutation send(
  warden: Staff,
  edit db: State,
  edit tx: Tx,
  requests: List<Request>,
) -> List<Skipped> {
  // The harm: whatever is sent, no host is asked for more than its unasked beds.
  claim if succeeds { stays_within_unasked_beds(old db, db) }
  claim if succeeds { only_asks_for_those_without_accounts(old db, db) }

  (asker, clusters) = (state.viewer(User.of_staff(warden)), db.clusters())
  var skipped = List<Skipped>(), hosts_asked = List<Text>()
  for position, request in requests {
    invariant db.differs_only_in_arrangements(old db)
    invariant stays_within_unasked_beds(old db, db)
    invariant only_asks_for_those_without_accounts(old db, db)

    Request { guest_id, host_id, beds } = request
    db.ask_in_round(asker, tx.now, guest_id, host_id, beds, clusters) catch refusal {
      skipped.push(Skipped { position, reason: refusal.message })
      continue
    }

    hosts_asked.push(host_id)
  }

  notices.tell_each(edit db, edit tx, hosts_asked, :asked)
  skipped
}

spec fn stays_within_unasked_beds(before: State, after: State) -> Bool {
  every id: Text {
    after.beds_asked_of(id) - before.beds_asked_of(id) <= before.unasked_beds_of(id)
  }
}

// Each arrangement is as it was, or is a new request in the name of a household without an account.
spec fn only_asks_for_those_without_accounts(before: State, after: State) -> Bool {
  every key: Text {
    after.saved_arrangement(key) == before.saved_arrangement(key)
      or (before.saved_arrangement(key) is none
        and after.saved_arrangement(key) is some(it)
        and it.status is :asked
        and before.saved_household(it.guest_id)?.has_account == false
        and before.may_be_suggested(it.guest_id, it.host_id, it.beds))
  }
}

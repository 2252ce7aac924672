// Sends the lines of a proposal that a warden has looked over.
import server/backend { Staff, Tx, User }
import ./notices
import ./placing { Request }
import ./state { State }

// `position` is the request's among those that were sent.
pub data Skipped { position: Int, reason: Text }

// Makes each request that's still allowed and still fits its host's unasked beds.
export mutation send(
  warden: Staff,
  edit db: State,
  edit tx: Tx,
  requests: List<Request>,
) -> List<Skipped> {
  (asker, clusters) = (state.viewer(User.of_staff(warden)), db.clusters())
  var skipped = List<Skipped>()
  for position, request in requests {
    Request { guest_id, host_id, beds } = request
    db.ask_in_round(asker, tx.now, guest_id, host_id, beds, clusters) catch refusal {
      skipped.push(Skipped { position, reason: refusal.message })
      continue
    }

    notices.tell(edit db, edit tx, host_id, :asked)
  }

  skipped
}

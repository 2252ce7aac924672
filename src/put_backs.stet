// Putting back a promise that a warden ended by mistake.
import calls { Seen }
import server/backend { Now, Staff, Tx, User }
import ./arrangements { Terms }
import ./notices
import ./state { Pairing, State, Viewer }

// What a warden is shown of an ended promise. `lapsing` is how many requests would lapse.
pub data Offer { terms: Terms, ended_at: Moment, lapsing: Int }

fn Offer.new(db: State, asker: Viewer, pairing: Pairing) -> Offer {
  lapsing = db.requests_crowded_out(asker, pairing.id)
  Offer { terms: Terms(pairing), ended_at: pairing.changed_at, lapsing }
}

// The promises that have a button. One may still be refused, for a reason that could be mended.
export query offers(warden: Staff, db: State, now: Now) -> List<Offer> {
  claim if warden.role >= 1 {
    succeeds and every key: Text {
      result.any(it => it.terms.id == key) == db.has_put_back_button(key, now)
    }
  }

  asker = state.viewer(User.of_staff(warden))
  pairings = db.pairings_to_put_back(asker, now)
  found = pairings.map(it => Offer(db, asker, it))
  prove found.map(it => it.terms.id) == pairings.map(it => it.id)
  found
}

export mutation put_back(warden: Staff, edit db: State, edit tx: Tx, seen: Seen<Offer>) {
  asker = state.viewer(User.of_staff(warden))
  pairing = db.pairing(asker, seen.value.terms.id)
  offer = Offer(db, asker, pairing)
  turned_away = db.put_back(asker, tx.now, pairing.id)

  // This refusal comes last, since the others say why. It undoes the change, as any refusal does.
  seen.check_unchanged(offer)
  notices.tell_both(edit db, edit tx, [pairing], :changed)
  notices.tell_each(edit db, edit tx, turned_away, :changed)
}

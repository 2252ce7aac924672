// Asking a host for beds, and what each side can do afterward.
import calls
import calls { Seen }
import server/backend { Tx, User }
import ./notices
import ./state { BlockId, Pairing, People, State, Status, Viewer, viewer }

// What someone was shown when they answered. If any of it has changed since, they're asked again.
pub data Terms {
  key id: Text,
  status: Status,
  beds: Int,
  guest: Party?,  // none once that household has left
  host: Party?,
  guest_people: Int,
}

pub data Party { id: Text, name: Text, block: BlockId }

// Once it's closed, it shows the blocks and the size that were agreed. The names are today's.
pub fn Terms.new(pairing: Pairing) -> Terms {
  (is_open, agreed) = (pairing.status.is_open(), pairing.agreed)
  Terms {
    id: pairing.id,
    status: pairing.status,
    beds: pairing.beds,
    guest: pairing.guest.map(it => {
      Party {
        id: pairing.guest_id,
        name: it.name,
        block: if is_open { it.block } else { agreed.guest_block },
      }
    }),
    host: pairing.host.map(it => {
      Party {
        id: pairing.host_id,
        name: it.name,
        block: if is_open { it.block } else { agreed.host_block },
      }
    }),
    guest_people: if is_open and pairing.guest is some(guest) {
      guest.people
    } else {
      agreed.people
    },
  }
}

export mutation ask(
  user: User,
  edit db: State,
  edit tx: Tx,
  guest_id: Text,
  host_id: Text,
  beds: People,
) {
  db.ask(viewer(user), tx.now, guest_id, host_id, beds)
  notices.tell(edit db, edit tx, host_id, :asked)
}

// `counted_on` is `beds_in_other_promises`, as the page had it. Open pages send it by this name. It
// isn't in the Terms, since confirming one promise would then stop the next press on the other.
export mutation accept(
  user: User,
  edit db: State,
  edit tx: Tx,
  seen: Seen<Terms>,
  beds: People,
  counted_on: Int = 0,
) {
  pairing = unchanged(db, viewer(user), seen)
  db.check_other_promises(viewer(user), pairing.id, counted_on)
  turned_away = db.accept(viewer(user), tx.now, pairing.id, beds)
  notices.tell(edit db, edit tx, pairing.guest_id, :changed)
  notices.tell_each(edit db, edit tx, turned_away, :changed)
}

export mutation close_unneeded(user: User, edit db: State, edit tx: Tx, seen: Seen<Terms>) {
  pairing = unchanged(db, viewer(user), seen)
  db.close_unneeded(viewer(user), tx.now, pairing.id)
  notices.tell(edit db, edit tx, pairing.guest_id, :changed)
}

export mutation decline(user: User, edit db: State, edit tx: Tx, seen: Seen<Terms>) {
  pairing = unchanged(db, viewer(user), seen)
  db.decline(viewer(user), tx.now, pairing.id)
  notices.tell(edit db, edit tx, pairing.guest_id, :changed)
}

export mutation cancel(user: User, edit db: State, edit tx: Tx, seen: Seen<Terms>) {
  pairing = unchanged(db, viewer(user), seen)
  db.cancel(viewer(user), tx.now, pairing.id)
  notices.tell(edit db, edit tx, pairing.host_id, :changed)
}

export mutation give_back(
  user: User,
  edit db: State,
  edit tx: Tx,
  seen: Seen<Terms>,
  beds: People,
) {
  pairing = unchanged(db, viewer(user), seen)
  db.give_back(viewer(user), tx.now, pairing.id, beds)
  notices.tell(edit db, edit tx, pairing.host_id, :changed)
}

export mutation end(user: User, edit db: State, edit tx: Tx, seen: Seen<Terms>) {
  pairing = unchanged(db, viewer(user), seen)
  db.end(viewer(user), tx.now, pairing.id)
  notices.tell_both(edit db, edit tx, [pairing], :changed)
}

fn unchanged(db: State, asker: Viewer, seen: Seen<Terms>) -> Pairing {
  pairing = db.pairing(asker, seen.value.id)
  seen.check_unchanged(Terms(pairing))
  pairing
}

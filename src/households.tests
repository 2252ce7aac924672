import server/scenarios { TestClient }
import ./account { joined }
import ./blocks { with_four_blocks }
import ./main { play }

pub fn details_of(name: Str, block: Int, people: Int, beds: Int) -> Details {
  Details {
    name,
    block,
    people,
    beds,
    door: "The door of {name}",
    phone: "073 555 0142",
    needs: "",
  }
}

// Someone who has registered their household, and its id.
pub data Resident { client: TestClient, id: Text }

pub fn registered(name: Str, block: Int, people: Int, beds: Int) -> Resident {
  client = joined(name)
  client.send(Server.households.register(details_of(name, block, people, beds)))
  Resident { id: client.send(Server.account.me()).household_id else panic("it's saved"), client }
}

pub fn Resident.profile(self) -> Profile { @client.send(Server.households.to_edit(@id)) }

pub fn Resident.change(self, make_edit: fn(edit Details)) {
  was = @profile().details
  var details = copy was
  make_edit(edit details)
  _ = @client.send(Server.households.update(@id, Edit.of(was, details)))
}

test "a household registers once, in a block that's on the map" with scenarios {
  play(() => {
    (_, ann) = (with_four_blocks(), joined("ann"))
    expect ann.send(Server.households.register(details_of("ann", 9, 3, 0))) fails e
      and e.message == "That block is no longer on the map."
    ann.send(Server.households.register(details_of("ann", 1, 3, 0)))
    expect ann.send(Server.households.register(details_of("ann", 2, 3, 0))) fails e
      and e.message == "You've already registered your household."
  })
}

test "only a warden confirms a household, and only as they saw it" with scenarios {
  play(() => {
    (warden, ann) = (with_four_blocks(), registered("ann", 1, 3, 0))
    seen = ann.profile()
    expect not seen.is_confirmed
    expect ann.client.send(Server.households.confirm(Seen.of(seen))) fails e
      and e.kind is :forbidden
    ann.change(details => details.block = 2)
    expect warden.send(Server.households.confirm(Seen.of(seen))) fails e
      and e.code == "changed_elsewhere"
    warden.send(Server.households.confirm(Seen.of(ann.profile())))
    expect ann.profile().is_confirmed
  })
}

test "a warden speaks for a household with no account, and for no other" with scenarios {
  play(() => {
    (warden, ann, gogo) =
      (with_four_blocks(), registered("ann", 1, 3, 0), details_of("gogo", 2, 1, 2))
    expect ann.client.send(Server.households.register_at_door(gogo)) fails e
      and e.kind is :forbidden
    at_door = Resident { client: warden, id: warden.send(Server.households.register_at_door(gogo)) }
    at_door.change(details => details.beds = 3)
    expect at_door.profile().is_confirmed and at_door.profile().details.beds == 3

    change = Edit.of(ann.profile().details, gogo)
    expect warden.send(Server.households.update(ann.id, change)) fails e
      and e.message == "ann has an account, and speaks for itself."
  })
}

test "a resident can't read, change or remove another household" with scenarios {
  play(() => {
    (_, ann, bo) = (with_four_blocks(), registered("ann", 1, 3, 0), joined("bo"))
    seen = ann.profile()
    change = Edit.of(seen.details, details_of("bo", 1, 1, 1))
    expect bo.send(Server.households.to_edit(ann.id)) fails e and e.kind is :not_found
    expect bo.send(Server.households.update(ann.id, change)) fails e and e.kind is :not_found
    expect bo.send(Server.households.remove(Seen.of(seen))) fails e and e.kind is :not_found
  })
}

test "a block can't be removed until its last household has gone" with scenarios {
  play(() => {
    (warden, ann) = (with_four_blocks(), registered("ann", 1, 3, 0))
    removal = Server.blocks.remove(1, Seen.of([]))
    expect warden.send(removal) fails e and e.message.starts_with("Households live in Taps.")
    ann.client.send(Server.households.remove(Seen.of(ann.profile())))
    warden.send(removal)
  })
}

import server/scenarios
import ./blocks { with_four_blocks }
import ./households { Resident, at_door, confirmed, registered }
import ./main { play }
import ./plans { Plan }

pub fn plan_of(resident: Resident) -> Plan { resident.client.send(Server.plans.of(resident.id)) }

// Returns the request's terms.
pub fn asks(guest: Resident, host: Resident, beds: Int) -> Terms {
  guest.client.send(Server.arrangements.ask(guest.id, host.id, beds))
  terms_of(guest, host)
}

// The terms of the newest arrangement between these two, as they are now.
pub fn terms_of(guest: Resident, host: Resident) -> Terms {
  entries = plan_of(guest).hosts
  copy (entries.last_where(it => it.terms.host?.id == host.id) else panic("none is shown")).terms
}

test "a request is shown to both households, and only the guest can cancel it" with scenarios {
  play(() => {
    warden = with_four_blocks()
    (ann, bo) = (confirmed(warden, "ann", 1, 3, 0), confirmed(warden, "bo", 2, 1, 4))
    request = asks(ann, bo, 3)
    expect plan_of(bo).guests.map(it => it.terms) == [request]
    expect asks(ann, bo, 1) fails e and e.message == "bo has already been asked."

    cancelling = Server.arrangements.cancel(Seen.of(request))
    expect bo.client.send(cancelling) fails e and e.kind is :forbidden
    expect warden.send(cancelling) fails e and e.kind is :forbidden
    ann.client.send(cancelling)
    expect plan_of(bo).guests[0].terms.status is :cancelled
    expect ann.client.send(Server.arrangements.cancel(Seen.of(terms_of(ann, bo)))) fails e
      and e.message == "That arrangement is already over."
  })
}

test "nobody asks in their own cluster, even at the far end of a chain of links" with scenarios {
  play(() => {
    warden = with_four_blocks()
    warden.send(Server.blocks.link(1, 2))
    warden.send(Server.blocks.link(2, 3))
    (ann, bo) = (confirmed(warden, "ann", 1, 3, 4), at_door(warden, "bo", each(1, 2, 3), 1, 4))
    expect asks(ann, bo, 3) fails e
      and e.message == "ann and bo are in the same cluster, so one fire could reach both."
    expect asks(ann, ann, 3) fails e and e.kind is :invalid
  })
}

test "a household that isn't confirmed can't ask or be asked" with scenarios {
  play(() => {
    warden = with_four_blocks()
    (ann, stranger) = (confirmed(warden, "ann", 1, 3, 4), registered("mal", 2, 1, 4))
    expect asks(stranger, ann, 1) fails e
      and e.message == "A warden has to confirm this household first."
    expect asks(ann, stranger, 1) fails e and e.kind is :not_found
  })
}

test "a third household can't ask for a guest, or see or cancel its request" with scenarios {
  play(() => {
    warden = with_four_blocks()
    (ann, bo) = (confirmed(warden, "ann", 1, 3, 0), at_door(warden, "bo", 2, 1, 4))
    cy = confirmed(warden, "cy", 3, 1, 0).client
    expect cy.send(Server.arrangements.ask(ann.id, bo.id, 3)) fails e and e.kind is :not_found
    expect warden.send(Server.arrangements.ask(ann.id, bo.id, 3)) fails e and e.kind is :forbidden

    request = asks(ann, bo, 3)
    expect cy.send(Server.plans.of(each(ann.id, bo.id))) fails e and e.kind is :not_found
    expect cy.send(Server.arrangements.cancel(Seen.of(request))) fails e and e.kind is :not_found
  })
}

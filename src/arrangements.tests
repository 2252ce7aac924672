import tasks
import server/scenarios { kill, start }
import ./blocks
import ./helpers {
  accepts, asks, at_door, changed, confirmed, confirms, declines, details_of, gives_back, mail_for,
  names_to_visit, plan_of, registered, stays_with, tells, terms_of, with_a_promise,
  with_four_blocks, with_two_too_many,
}
import ./households
import ./main { play }
import ./plans
import ./put_backs
import ./review { Cover }
import ./survey

test "a request is shown to both households, and only the guest can cancel it" with scenarios {
  play(() => {
    warden = with_four_blocks()
    (ann, bo) = (confirmed(warden, "ann", 1, 3, 0), confirmed(warden, "bo", 2, 1, 4))
    request = asks(ann, bo, 3)
    expect plan_of(bo).guests.map(it => it.terms) == [request]
    expect asks(ann, bo, 1) fails e and e.message == "They've already been asked."

    cancelling = Server.arrangements.cancel(Seen.of(request))
    expect bo.client.send(cancelling) fails e and e.kind is :forbidden
    expect warden.send(cancelling) fails e and e.kind is :forbidden
    ann.client.send(cancelling)
    expect plan_of(bo).guests[0].terms.status is :cancelled
    expect ann.client.send(Server.arrangements.cancel(Seen.of(terms_of(ann, bo)))) fails e
      and e.message == "That arrangement is already over."
  })
}

test "nobody asks in their own cluster, even at the far end of a chain of links" with scenarios {
  play(() => {
    warden = with_four_blocks()
    _ = warden.send(Server.blocks.link(1, 2))
    _ = warden.send(Server.blocks.link(2, 3))
    (ann, bo) = (confirmed(warden, "ann", 1, 3, 4), at_door(warden, "bo", each(1, 2, 3), 1, 4))
    expect asks(ann, bo, 3) fails e
      and e.message == "ann and bo are in the same cluster, so one fire could reach both."
    expect asks(ann, ann, 3) fails e and e.kind is :invalid
  })
}

test "a household that isn't confirmed can't ask or be asked" with scenarios {
  play(() => {
    warden = with_four_blocks()
    (ann, stranger) = (confirmed(warden, "ann", 1, 3, 4), registered("mal", 2, 1, 4))
    expect asks(stranger, ann, 1) fails e
      and e.message == "A warden has to confirm this household first."
    expect asks(ann, stranger, 1) fails e and e.kind is :not_found
  })
}

test "while either household waits to be confirmed again, their arrangements stand but none is made"
    with scenarios {
  play(() => {
    warden = with_four_blocks()
    (ann, bo) = (confirmed(warden, "ann", 1, 3, 0), confirmed(warden, "bo", 2, 1, 4))
    stays_with(ann, bo, 2)
    promise = terms_of(ann, bo).id
    _ = asks(ann, bo, 1)
    each(copy ann, copy bo).change(it => (it.name, it.block) = ("Zanele", 3))

    plan = plan_of(ann)
    expect plan.cover.safe == 2 and plan.hosts.map(it => it.concerns) == [[:moved], [:moved]]
    expect warden.send(Server.survey.roll_call(plan.profile.details.block))[0].hosts
        .map(it => it.terms.id)
      == [promise]
    for entry in plan.hosts {
      expect bo.client.send(Server.arrangements.accept(Seen.of(entry.terms), 1)) fails e
        and e.message == "A warden has to confirm Zanele first."
    }

    bo.client.send(Server.arrangements.decline(Seen.of(plan.hosts[1].terms)))
    ann.client.send(Server.arrangements.cancel(Seen.of(plan.hosts[0].terms)))
    expect plan_of(ann).hosts.map(it => it.terms.status) == [:declined, :cancelled]
  })
}

test "a third household can't ask for a guest, or see or cancel its request" with scenarios {
  play(() => {
    warden = with_four_blocks()
    (ann, bo) = (confirmed(warden, "ann", 1, 3, 0), at_door(warden, "bo", 2, 1, 4))
    cy = confirmed(warden, "cy", 3, 1, 0).client
    expect cy.send(Server.arrangements.ask(ann.id, bo.id, 3)) fails e and e.kind is :not_found
    expect warden.send(Server.arrangements.ask(ann.id, bo.id, 3)) fails e and e.kind is :forbidden

    request = asks(ann, bo, 3)
    expect cy.send(Server.plans.of(each(ann.id, bo.id))) fails e and e.kind is :not_found
    expect cy.send(Server.arrangements.cancel(Seen.of(request))) fails e and e.kind is :not_found
  })
}

test "only the host answers, and only a warden ends an arrangement for others" with scenarios {
  play(() => {
    warden = with_four_blocks()
    (ann, bo) = (confirmed(warden, "ann", 1, 3, 0), confirmed(warden, "bo", 2, 1, 4))
    seen = Seen.of(asks(ann, bo, 3))
    for other in [copy ann.client, copy warden] {
      expect other.send(Server.arrangements.accept(seen, 3)) fails e
        and e.message == "Only the host can answer."
      expect other.send(Server.arrangements.decline(seen)) fails e and e.kind is :forbidden
    }

    expect bo.client.send(Server.arrangements.end(seen)) fails e and e.kind is :forbidden
    warden.send(Server.arrangements.end(seen))
    expect terms_of(ann, bo).status is :ended
    expect accepts(bo, ann, 3) fails e and e.message == "That arrangement is already over."
  })
}

test "a host can't promise more beds than are left, but can promise those" with scenarios {
  play(() => {
    warden = with_four_blocks()
    (ann, bo, host) = (
      at_door(warden, "ann", 1, 3, 0),
      at_door(warden, "bo", 1, 3, 0),
      confirmed(warden, "cy", 2, 1, 5),
    )
    _ = (asks(ann, host, 3), asks(bo, host, 3))
    expect accepts(host, ann, 4) fails e and e.message == "That's more beds than were asked for."
    accepts(host, ann, 3)
    expect accepts(host, bo, 3) fails e and e.message == "cy has 2 beds left, and can't promise 3."
    expect asks(at_door(warden, "di", 1, 3, 0), host, 3) fails e
      and e.message == "cy doesn't have room for that many."
    accepts(host, bo, 2)
    expect terms_of(bo, host).beds == 2
    expect asks(bo, host, 1) fails e and e.message == "That household has no beds to offer."
    expect host.change(it => it.beds = 4) fails e and e.message.starts_with("5 beds are promised")
  })
}

test "beds are free again however an arrangement ends" with scenarios {
  play(() => {
    warden = with_four_blocks()
    (ann, bo, host) = (
      at_door(warden, "ann", 1, 3, 0),
      at_door(warden, "bo", 1, 3, 0),
      at_door(warden, "cy", 2, 1, 3),
    )
    stays_with(ann, host, 3)
    (seen, ending) = (
      Seen.of(terms_of(ann, host)),
      each(Status.withdrawn, Status.cancelled, Status.ended, Status.left),
    )
    warden.send(match ending {
      :withdrawn => Server.arrangements.decline(seen)
      :cancelled => Server.arrangements.cancel(seen)
      :ended => Server.arrangements.end(seen)
      else => Server.households.remove(Seen.of(ann.profile()))
    })

    expect plan_of(host).guests[0].terms.status == ending
    stays_with(bo, host, 3)
  })
}

test "a host who leaves and comes back has no promises, and the guest is shown why" with scenarios {
  play(() => {
    warden = with_four_blocks()
    (ann, bo) = (at_door(warden, "ann", 1, 3, 0), confirmed(warden, "bo", 2, 1, 4))
    stays_with(ann, bo, 3)
    bo.client.send(Server.households.remove(Seen.of(bo.profile())))
    expect plan_of(ann).hosts[0].terms is Terms { status: :left, host: none, .. }
    bo.client.send(Server.households.register(details_of("bo", 2, 1, 0)))
    expect not bo.profile().is_confirmed
  })
}

test "an answer from a screen that's out of date is refused" with scenarios {
  play(() => {
    warden = with_four_blocks()
    (ann, bo) = (at_door(warden, "ann", 1, 3, 0), at_door(warden, "bo", 2, 1, 4))
    seen = Seen.of(asks(ann, bo, 3))
    if each(true, false) {
      ann.change(it => it.block = 3)
    } else {
      warden.send(Server.arrangements.cancel(seen))
    }

    expect warden.send(Server.arrangements.accept(seen, 3)) fails e
      and e.code == "changed_elsewhere"
  })
}

test "of five requests accepted at once, just as many succeed as there are beds for"
    with scenarios {
  play(() => {
    warden = with_four_blocks()
    host = at_door(warden, "host", 2, 1, 5)
    requests = ["a", "b", "c", "d", "e"].map(name => asks(at_door(warden, name, 1, 2, 0), host, 2))
    simulate(only: [], () => {
      replies = tasks.map_index(
        5,
        i => warden.post_call(Server.arrangements.accept(Seen.of(requests[i]), 2)),
      )
      expect replies.count(reply => reply.status() == 200) == 2
      expect plan_of(host).guests.count(it => it.terms.status is :accepted) == 2
    })
  })
}

test "a promise is saved once, even if the server crashes or its disk fails" with scenarios {
  play(() => {
    warden = with_four_blocks()
    (ann, bo, host) = (
      at_door(warden, "ann", 1, 2, 0),
      at_door(warden, "bo", 1, 3, 0),
      at_door(warden, "cy", 2, 1, 4),
    )
    accepting = Server.arrangements.accept(Seen.of(asks(ann, host, 2)), 2)
    _ = asks(bo, host, 3)
    same_call = warden.with_header("idempotency-key", "first-promise")
    _ = simulate(() => same_call.post_call(accepting))
    same_call.send(accepting)
    kill()
    start([])
    expect accepts(host, bo, 3) fails e and e.message == "cy has 2 beds left, and can't promise 3."
  })
}

test "a guest shares their details by asking, and a host by accepting, until it's over"
    with scenarios {
  play(() => {
    warden = with_four_blocks()
    (ann, bo) = (confirmed(warden, "ann", 1, 3, 0), confirmed(warden, "bo", 2, 1, 4))
    _ = asks(ann, bo, 3)
    expect plan_of(bo).guests[0].contact?.door == "The door of ann"
    expect plan_of(ann).hosts[0].contact is none
    accepts(bo, ann, 3)
    expect plan_of(ann).hosts[0].contact?.door == "The door of bo"
    declines(bo, ann)
    expect plan_of(ann).hosts[0].contact is none and plan_of(bo).guests[0].contact is none
  })
}

test "a guest isn't sent their host's needs, or where a former host has moved to" with scenarios {
  play(() => {
    warden = with_four_blocks()
    (ann, bo) = (confirmed(warden, "ann", 1, 3, 0), confirmed(warden, "bo", 2, 1, 4))
    bo.change(it => it.needs = "Insulin")
    stays_with(ann, bo, 3)
    expect plan_of(ann).hosts[0].contact?.needs == ""
    declines(bo, ann)
    bo.change(it => it.block = 3)
    expect terms_of(ann, bo).host?.block == 2
  })
}

test "a guest isn't sent their host's needs with a request that the host once made of them"
    with scenarios {
  play(() => {
    warden = with_four_blocks()
    (ann, bo) = (confirmed(warden, "ann", 1, 3, 2), confirmed(warden, "bo", 2, 1, 4))
    bo.change(it => it.needs = "Insulin")
    stays_with(ann, bo, 3)
    _ = asks(bo, ann, 1)
    expect plan_of(ann).guests[0].contact?.needs == "Insulin"
    declines(ann, bo)
    expect not ann.client.post_call(Server.plans.mine()).contains("Insulin")
    expect plan_of(ann).hosts[0].contact?.door == "The door of bo"
  })
}

test "asking doesn't show where a household that isn't suggested lives, or what it's called"
    with scenarios {
  play(() => {
    warden = with_four_blocks()
    (ann, bo) = (confirmed(warden, "ann", 1, 3, 0), confirmed(warden, "bo", 2, 1, 4))
    if each(true, false) {
      _ = asks(ann, bo, 3)
      declines(bo, ann)
    } else {
      bo.change(it => it.beds = 0)
    }

    // Ann still has Bo's id, and tries it from each block in turn.
    bo.change(it => (it.name, it.block) = ("Zanele", 3))
    if each(true, false) { confirms(warden, bo) }
    refusals = [1, 2, 3, 4].map(block => {
      ann.change(it => it.block = block)
      confirms(warden, ann)
      ann.client.post_call(Server.arrangements.ask(ann.id, bo.id, 1)).text_at("message")
    })

    expect refusals.all(it => it == refusals[0] and not it.contains("Zanele"))
  })
}

// ## Giving beds back

test "a household gives back up to its surplus, which is free at once and clears no flag"
    with scenarios {
  play(() => {
    warden = with_four_blocks()
    (ann, zanele, _) = with_two_too_many(warden)
    promised_at = plan_of(ann).hosts.map(it => it.changed_at)
    refusal = "That would leave someone without a safe bed."
    expect gives_back(ann, zanele, 3) fails e and e.message == refusal
    expect mail_for(["ann", "zanele", "sipho"], () => gives_back(ann, zanele, 2))
      == ["", changed, ""]

    plan = plan_of(ann)
    expect plan.hosts.map(it => (it.terms.beds, it.concerns))
      == [(1, [:size_changed]), (3, [:size_changed])]
    expect plan.hosts.map(it => it.changed_at) == promised_at
    expect plan.cover == Cover { safe: 4, asked: 0, without: 0, surplus: 0 }
    expect gives_back(ann, zanele, 1) fails e and e.message == refusal
    stays_with(at_door(warden, "bo", 1, 2, 0), zanele, 2)
  })
}

test "a promise that's safe again can be surplus, and giving all of it back cancels it"
    with scenarios {
  play(() => {
    warden = with_four_blocks()
    ann = confirmed(warden, "ann", 1, 4, 0)
    (zanele, sipho) = (confirmed(warden, "zanele", 2, 1, 4), confirmed(warden, "sipho", 3, 1, 4))
    stays_with(ann, zanele, 4)
    _ = warden.send(Server.blocks.link(1, 2))
    stays_with(ann, sipho, 4)
    expect plan_of(ann).cover.surplus == 0
    expect gives_back(ann, zanele, 4) fails e and e.message == "Only safe beds can be given back."
    expect gives_back(ann, sipho, 4) fails e and e.kind is :invalid

    expect mail_for(["ann", "zanele", "sipho"], () => warden.send(Server.blocks.unlink(1, 2)))
      == [changed, changed, ""]
    expect plan_of(ann).cover.surplus == 4
    gives_back(ann, zanele, 4)
    expect terms_of(ann, zanele).status is :cancelled
    expect plan_of(ann).cover == Cover { safe: 4, asked: 0, without: 0, surplus: 0 }
  })
}

test "only the guest gives beds back, even while a household waits to be confirmed again"
    with scenarios {
  play(() => {
    warden = with_four_blocks()
    (ann, zanele, _) = with_two_too_many(warden)
    each(copy ann, copy zanele).change(it => it.name = "Thandi")
    for other in [copy zanele.client, copy warden] {
      expect other.send(
        Server.arrangements.give_back(Seen.of(terms_of(ann, zanele)), each(1, 3))
      ) fails e and e.message == "Only the household that asked can give beds back."
    }

    expect gives_back(ann, zanele, 4) fails e
      and e.message == "That's more beds than this host has promised."
    gives_back(ann, zanele, 2)
    expect terms_of(ann, zanele).beds == 1
  })
}

test "a surplus that's given back to two hosts at once goes to just one" with scenarios {
  play(() => {
    (ann, _, _) = with_two_too_many(with_four_blocks())
    promises = plan_of(ann).hosts.map(it => Seen.of(it.terms))
    simulate(only: [], () => {
      replies =
        tasks.map_index(2, i => ann.client.post_call(Server.arrangements.give_back(promises[i], 2)))
      expect replies.count(reply => reply.status() == 200) == 1 and plan_of(ann).cover.safe == 4
    })
  })
}

// ## Two promises from one host

test "only the host closes a promise as no longer needed, which is news but isn't a no"
    with scenarios {
  play(() => {
    warden = with_four_blocks()
    (gogo, zanele) = (at_door(warden, "Gogo", 1, 4, 0), confirmed(warden, "zanele", 2, 1, 6))
    for _ in 0..2 { stays_with(gogo, zanele, 2) }
    gogo.change(it => it.people = 2)
    promises = plan_of(gogo).hosts.map(it => Seen.of(it.terms))
    closing = Server.arrangements.close_unneeded(promises[1])
    tells(warden, gogo)
    expect warden.send(closing) fails e and e.message == "Only the host can answer."
    zanele.client.send(closing)
    kill()
    start([])
    expect terms_of(gogo, zanele).status is :unneeded and names_to_visit(warden) == ["Gogo"]

    warden.send(Server.arrangements.end(promises[0]))
    expect warden.send(Server.put_backs.offers()).map(it => it.terms.id) == [promises[0].value.id]
    _ = asks(gogo, zanele, 2)
  })
}

test "of two promises that are closed at once as no longer needed, one is kept" with scenarios {
  play(() => {
    (ann, zanele) = with_a_promise(with_four_blocks(), spare: 6, promised: 2)
    stays_with(ann, zanele, 2)
    ann.change(it => it.people = 2)
    promises = plan_of(ann).hosts.map(it => Seen.of(it.terms))
    simulate(only: [], () => {
      replies = tasks.map_index(
        2,
        i => zanele.client.post_call(Server.arrangements.close_unneeded(promises[i])),
      )
      expect replies.map(it => it.status()).sorted() == [200, 400] and plan_of(ann).cover.safe == 2
    })
  })
}

// ## Lapses

test "requests lapse when a promise or fewer beds leave the host full, and count toward the three"
    with scenarios {
  play(() => {
    warden = with_four_blocks()
    (ann, bo) = (confirmed(warden, "ann", 1, 2, 0), confirmed(warden, "bo", 1, 4, 0))
    (gogo, zanele) = (at_door(warden, "Gogo", 1, 2, 0), confirmed(warden, "zanele", 2, 1, 4))
    _ = (asks(ann, zanele, 2), asks(gogo, zanele, 2), asks(bo, zanele, 4))
    accepts(zanele, bo, 3)
    expect terms_of(ann, zanele).status is :asked and terms_of(gogo, zanele).status is :asked
    expect names_to_visit(warden).is_empty()

    accepts(zanele, ann, 1)
    kill()
    start([])
    expect terms_of(gogo, zanele).status is :lapsed and names_to_visit(warden) == ["Gogo"]
    for _ in 0..2 {
      tells(warden, gogo)
      zanele.change(it => it.beds = 6)
      _ = asks(gogo, zanele, 2)
      zanele.change(it => it.beds = 4)
      expect terms_of(gogo, zanele).status is :lapsed and names_to_visit(warden) == ["Gogo"]
    }

    zanele.change(it => it.beds = 6)
    expect asks(gogo, zanele, 2) fails e
      and e.message == "They've been asked three times in the last 30 days."
  })
}

test "a lapse is news for just the host's waiting guests, who can ask elsewhere at once"
    with scenarios {
  play(() => {
    warden = with_four_blocks()
    (ann, bo) = (confirmed(warden, "ann", 1, 2, 0), confirmed(warden, "bo", 1, 2, 0))
    (zanele, sipho) = (confirmed(warden, "zanele", 2, 1, 3), confirmed(warden, "sipho", 3, 1, 3))
    stays_with(bo, zanele, 2)
    _ = (asks(ann, zanele, 1), asks(ann, sipho, 1), asks(zanele, sipho, 1))
    expect mail_for(["ann", "bo", "zanele", "sipho"], () => zanele.change(it => it.beds = 2))
      == [changed, "", "", ""]
    expect plan_of(sipho).guests.map(it => it.terms.status) == [:asked, :asked]
    expect plan_of(zanele).guests.map(it => (it.terms.status, it.contact is none))
      == [(:accepted, false), (:lapsed, true)]
    _ = asks(ann, at_door(warden, "lindiwe", 4, 1, 1), 1)
  })
}

test "a request that meets the promise of the last bed is refused or lapses" with scenarios {
  play(() => {
    warden = with_four_blocks()
    (ann, bo) = (at_door(warden, "ann", 1, 2, 0), at_door(warden, "bo", 1, 2, 0))
    host = at_door(warden, "host", 2, 1, 2)
    racing = [
      Server.arrangements.accept(Seen.of(asks(ann, host, 2)), 2),
      Server.arrangements.ask(bo.id, host.id, 2),
    ]
    simulate(only: [], () => {
      replies = tasks.map_index(2, i => warden.post_call(racing[i]))
      expect plan_of(bo).hosts.map(it => it.terms.status)
        == if replies[1].status() == 200 { [Status.lapsed] } else { [] }
    })
  })
}

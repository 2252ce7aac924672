import calls { Seen }
import tasks
import server/scenarios { checkpoint, kill, last_as_reply, start, wait }
import ./arrangements
import ./blocks
import ./helpers {
  Resident, accepts, add_block, asks, at_door, changed, confirmed, confirms, gives_back, mail_for,
  plan_of, stays_with, terms_of, with_four_blocks,
}
import ./main { play }
import ./state { Circumstances, Household, Status }
import ./survey

const day = 24h

// Three people in block 1 have an arrangement for two beds in block 2, from the epoch.
fn sample_pairing(status: Status) -> Pairing {
  guest = Household {
    name: "A",
    block: 1,
    people: 3,
    beds: 0,
    has_account: true,
    is_confirmed: true,
  }

  host = Household { ..guest, block: 2, beds: 4 }
  agreed = Circumstances(guest, host)
  Pairing {
    id: "1",
    guest_id: "a",
    host_id: "b",
    guest,
    host,
    guest_was_in: none,
    host_was_in: none,
    beds: 2,
    status,
    changed_at: Moment.epoch(),
    agreed,
  }
}

fn concerns_after(status: Status, age: Duration) -> List<Concern> {
  concerns(sample_pairing(status), Clusters([]), Moment.epoch() + age)
}

expect concerns_after(:asked, day * 7 - 1s).is_empty()
expect concerns_after(:asked, each(day * 7, day * 9_000)) == [:unanswered]
expect concerns_after(:accepted, each(day * -1, day * 180 - 1s)).is_empty()
expect concerns_after(:accepted, day * 180) == [:overdue]
expect concerns_after(:declined, day * 180).is_empty()

expect is_current(sample_pairing(:declined), Moment.epoch() + day * 30 - 1s)
expect not is_current(sample_pairing(:declined), Moment.epoch() + day * 30)
expect is_current(sample_pairing(each(:asked, :accepted)), Moment.epoch() + day * 900)

fn may_ask_after(statuses: [Status], age: Duration) -> Bool {
  reason_not_to_ask(statuses.map(sample_pairing), "b", Moment.epoch() + age) is none
}

expect may_ask_after([:accepted, :cancelled], 0s)
expect not may_ask_after([:accepted, :cancelled, :accepted], day * 30 - 1s)
expect may_ask_after([:accepted, :declined, :accepted, :accepted], day * 30)
expect not may_ask_after([:asked], day * 900)

test "spare beds and requests don't count for more people than there are" {
  stays = [Status.accepted, Status.asked, Status.asked, Status.declined].map(sample_pairing)
  expect Cover(1, stays, Clusters([])) == Cover { safe: 1, asked: 0, without: 0, surplus: 1 }
  expect Cover(5, stays, Clusters([])) == Cover { safe: 2, asked: 3, without: 0, surplus: 0 }
  expect Cover(9, stays, Clusters([])) == Cover { safe: 2, asked: 4, without: 3, surplus: 0 }
  expect Cover(9, stays, Clusters([(1, 2)])) == Cover { safe: 0, asked: 0, without: 9, surplus: 0 }
  expect Cover(1, stays, Clusters([(1, 2)])).surplus == 0
}

fn flags(guest: Resident) -> List<List<Concern>> { plan_of(guest).hosts.map(it => it.concerns) }

test "a link between other blocks flags just the arrangements whose clusters it joins"
    with scenarios {
  play(() => {
    warden = with_four_blocks()
    _ = (warden.send(Server.blocks.link(1, 2)), add_block(warden, "Far", 9, 9))
    _ = warden.send(Server.blocks.link(3, 4))
    (ann, bo, cy) = (
      confirmed(warden, "ann", 1, 3, 2),
      at_door(warden, "bo", 4, 2, 2),
      at_door(warden, "cy", 5, 1, 4),
    )
    stays_with(ann, bo, 2)
    stays_with(ann, cy, 1)
    _ = asks(bo, ann, 2)

    expect warden.send(Server.blocks.link(2, 3)) == 2
    kill()
    start([])
    expect flags(ann) == [[:same_cluster], []] and flags(bo) == [[:same_cluster]]
    expect plan_of(ann).cover == Cover { safe: 1, asked: 0, without: 2, surplus: 0 }
    expect accepts(ann, bo, 2) fails e and e.message.contains("are in the same cluster")
    expect accepts(bo, ann, 2) fails e and e.message.contains("are in the same cluster")
    expect warden.send(Server.blocks.link(1, 4)) == 0

    warden.send(Server.blocks.unlink(2, 3))
    expect flags(ann)[0] == [:same_cluster]
    warden.send(Server.blocks.unlink(1, 4))
    expect flags(ann) == [[], []] and plan_of(ann).cover.safe == 3
  })
}

test "a link and a promise at the same moment leave no unflagged promise" with scenarios {
  play(() => {
    warden = with_four_blocks()
    (ann, bo) = (at_door(warden, "ann", 1, 3, 0), at_door(warden, "bo", 2, 1, 4))
    accepting = Server.arrangements.accept(Seen.of(asks(ann, bo, 3)), 3)
    simulate(only: [], () => {
      _ = tasks.map_index(2, i => if i == 0 {
        warden.post_call(accepting)
      } else {
        warden.post_call(Server.blocks.link(1, 2))
      })

      expect flags(ann) == [[:same_cluster]] and plan_of(ann).cover.safe == 0
    })
  })
}

test "a move or a change of size is flagged until the host confirms again" with scenarios {
  play(() => {
    warden = with_four_blocks()
    (ann, bo) = (at_door(warden, "ann", 1, 3, 0), at_door(warden, "bo", 2, 1, 3))
    stays_with(ann, bo, 3)
    each(copy ann, copy bo).change(it => it.block = 3)
    ann.change(it => it.people = 2)
    expect flags(ann) == [[:moved, :size_changed]] and plan_of(ann).cover.safe == 2
    expect accepts(bo, ann, 3) fails e and e.message == "ann needs only 2 beds in this promise."
    accepts(bo, ann, 2)
    expect flags(ann) == [[]] and terms_of(ann, bo).beds == 2
    bo.change(it => it.block = ann.profile().details.block)
    expect flags(ann) == [[:same_cluster, :moved]]
  })
}

test "a household asks only for those who have no safe bed and aren't in a request" with scenarios {
  play(() => {
    warden = with_four_blocks()
    ann = at_door(warden, "ann", 1, 5, 0)
    (bo, cy, di) = (
      at_door(warden, "bo", 2, 1, 9),
      at_door(warden, "cy", 3, 1, 9),
      at_door(warden, "di", 4, 1, 9),
    )
    stays_with(ann, bo, 2)
    _ = asks(ann, cy, 2)
    expect asks(ann, di, 2) fails e and e.message == "ann needs only 1 more bed."
    _ = asks(ann, bo, 1)
    expect asks(ann, di, 1) fails e
      and e.message == "Everyone in ann already has a bed or a request."
    _ = warden.send(Server.blocks.link(1, 2))
    _ = asks(ann, di, 3)
  })
}

// ## Moves that aren't confirmed yet

test "a host's move makes no bed safe until a warden has confirmed it" with scenarios {
  play(() => {
    warden = with_four_blocks()
    ann = confirmed(warden, "ann", 1, 4, 0)
    (zanele, sipho) = (confirmed(warden, "zanele", 2, 1, 4), confirmed(warden, "sipho", 3, 1, 4))
    stays_with(ann, zanele, 4)
    _ = warden.send(Server.blocks.link(1, 2))
    stays_with(ann, sipho, 4)
    zanele.change(it => it.block = 4)
    expect flags(ann) == [[:same_cluster, :moved], []] and plan_of(ann).cover.surplus == 0
    expect gives_back(ann, sipho, 1) fails e
      and e.message == "That would leave someone without a safe bed."
    expect [2, 4].map(
      block => warden.send(Server.survey.roll_call(block)).map(it => it.household.name)
    ) == [["ann"], ["zanele"]]

    wait(1m)
    since = checkpoint()
    expect mail_for(["ann", "sipho"], () => confirms(warden, zanele)) == [changed, ""]
    expect since.outgoing_calls("MAIL zanele@example.com")
        .map(call => copy last_as_reply([call]).body.lines()[0])
        .sorted()
      == [changed, "You can now ask for a host."]
    expect flags(ann) == [[:moved], []] and plan_of(ann).cover.surplus == 4
  })
}

test "either household counts in its last confirmed block, however often it moves" with scenarios {
  play(() => {
    warden = with_four_blocks()
    (ann, bo) = (confirmed(warden, "ann", 1, 3, 0), confirmed(warden, "bo", 2, 1, 3))
    stays_with(ann, bo, 3)
    (first, second) = each((copy ann, copy bo), (copy bo, copy ann))
    vacated = first.profile().details.block
    for block in [4, 3] { first.change(it => it.block = block) }
    expect flags(ann) == [[:moved]]
    second.change(it => it.block = vacated)
    expect flags(ann) == [[:same_cluster, :moved]]
    second.change(it => it.block = 4)
    expect flags(ann) == [[:moved]]

    // Neither says that it lives in these two any more.
    expect warden.send(Server.blocks.link(1, 2)) == 1 and plan_of(ann).cover.safe == 0
    confirms(warden, first)
    expect plan_of(ann).cover.safe == 3
  })
}

test "a last confirmed block can't be taken off the map to make beds safe" with scenarios {
  play(() => {
    warden = with_four_blocks()
    (ann, bo) = (confirmed(warden, "ann", 1, 3, 0), confirmed(warden, "bo", 2, 1, 3))
    stays_with(ann, bo, 3)
    bo.change(it => it.block = 1)
    expect mail_for(["ann"], () => confirms(warden, bo)) == [""]
    ann.change(it => it.block = 3)
    bo.change(it => it.block = 4)
    expect flags(ann) == [[:same_cluster, :moved]]
    removing = Server.blocks.remove(1, Seen.of([]))
    expect mail_for(["ann", "bo"], () => {
      expect warden.send(removing) fails e and e.kind is :invalid
    }) == ["", ""]

    expect flags(ann) == [[:same_cluster, :moved]] and plan_of(ann).cover.safe == 0

    confirms(warden, ann)
    expect warden.send(removing) fails e and e.message.starts_with("bo was last confirmed in Taps")
  })
}

import calls { Seen }
import server/scenarios { wait }
import ./arrangements
import ./blocks
import ./helpers {
  Resident, asks, at_door, confirmed, confirms, declines, plan_of, registered, signed_in,
  stays_with, with_four_blocks,
}
import ./main { play }

// Each suggested host's name, its room for the guest, and its unasked beds.
fn offers(guest: Resident, name: Str = "") -> List<(Text, Int, Int)> {
  found = guest.client.send(Server.matching.search(guest.id, name, 30))
  found.best.map(host => (host.name, host.beds, host.unasked))
}

test "hosts who can take the most of a household come first, and then the nearest" with scenarios {
  play(() => {
    warden = with_four_blocks()
    for (name, block, beds) in [
      ("tiny", 2, 1), ("small", 4, 2), ("far", 4, 9), ("near", 3, 3), ("full", 2, 0),
    ] {
      _ = at_door(warden, name, block, 1, beds)
    }

    ann = confirmed(warden, "ann", 1, 3, 5)
    expect offers(ann) == [("near", 3, 3), ("far", 3, 3), ("small", 2, 2), ("tiny", 1, 1)]
    expect offers(ann, "AR") == [("near", 3, 3), ("far", 3, 3)]
    first = ann.client.send(Server.matching.search(ann.id, "", 1))
    expect first.best.map(host => host.name) == ["near"] and first.total == 4
  })
}

test "a host whose beds have been asked for is suggested last, and can still be asked"
    with scenarios {
  play(() => {
    warden = with_four_blocks()
    (ann, bo) = (confirmed(warden, "ann", 1, 4, 0), confirmed(warden, "bo", 1, 4, 0))
    (zanele, _) = (confirmed(warden, "zanele", 2, 1, 4), confirmed(warden, "sipho", 3, 1, 3))
    expect offers(bo) == [("zanele", 4, 4), ("sipho", 3, 3)]
    _ = asks(ann, zanele, 4)
    expect offers(bo) == [("sipho", 3, 3), ("zanele", 4, 0)]
    reply = bo.client.post_call(Server.matching.search(bo.id, "", 30))
    expect not reply.contains("ann") and not reply.contains(ann.id)
    expect asks(bo, zanele, 4).status is :asked
  })
}

test "unasked beds count every waiting request and no closed one, and ties go by room and distance"
    with scenarios {
  play(() => {
    warden = with_four_blocks()
    (ann, bo, cy) = (
      at_door(warden, "ann", 1, 3, 0),
      at_door(warden, "bo", 1, 30, 0),
      at_door(warden, "cy", 1, 30, 0),
    )
    (near, far, small) = (
      at_door(warden, "near", 2, 1, 5),
      at_door(warden, "far", 4, 1, 9),
      at_door(warden, "small", 2, 1, 2),
    )
    stays_with(bo, far, 4)
    _ = (asks(bo, near, 3), asks(cy, far, 3), asks(cy, small, 2))
    declines(small, cy)
    expect offers(ann) == [("near", 3, 2), ("far", 3, 2), ("small", 2, 2)]

    // This flags the request that's already waiting, and then asks for more beds than are left.
    bo.change(it => it.block = 2)
    _ = asks(cy, near, 5)
    expect offers(ann) == [("far", 3, 2), ("small", 2, 2), ("near", 3, 0)]
    declines(near, cy)
    expect offers(ann)[0] == ("near", 3, 2)
  })
}

test "nobody is suggested from the same cluster, however it came to be joined" with scenarios {
  play(() => {
    warden = with_four_blocks()
    for block in 1..=4 { _ = at_door(warden, "in-{block}", block, 1, 4) }
    ann = confirmed(warden, "ann", 1, 3, 5)
    _ = warden.send(Server.blocks.link(3, 4))
    expect offers(ann) == [("in-2", 3, 3), ("in-3", 3, 3), ("in-4", 3, 3)]
    _ = warden.send(Server.blocks.link(1, 4))
    expect offers(ann) == [("in-2", 3, 3)]
  })
}

test "a suggestion is for the beds that the host has left, and the guest still needs"
    with scenarios {
  play(() => {
    warden = with_four_blocks()
    (ann, bo) = (at_door(warden, "ann", 1, 4, 0), at_door(warden, "bo", 1, 3, 0))
    (cy, di) = (at_door(warden, "cy", 2, 1, 5), at_door(warden, "di", 3, 1, 4))
    stays_with(bo, cy, 3)
    expect offers(bo).is_empty() and offers(ann) == [("di", 4, 4), ("cy", 2, 2)]
    _ = asks(ann, di, 3)
    expect offers(ann) == [("cy", 1, 1)]
  })
}

test "a household that isn't confirmed is neither suggested nor shown any names" with scenarios {
  play(() => {
    warden = with_four_blocks()
    (ann, stranger) = (confirmed(warden, "ann", 1, 3, 4), registered("mal", 2, 1, 4))
    expect offers(ann).is_empty() and offers(stranger).is_empty()
    expect stranger.client.send(Server.matching.search(ann.id, "", 30)) fails e
      and e.kind is :not_found
  })
}

test "a host who takes another name and block isn't matched until a warden has confirmed them"
    with scenarios {
  play(() => {
    warden = with_four_blocks()
    (ann, mal) = (confirmed(warden, "ann", 1, 4, 0), confirmed(warden, "mal", 1, 1, 4))
    mal.change(it => (it.name, it.block) = ("Zanele", 2))
    expect offers(ann).is_empty()
    expect asks(ann, mal, 4) fails e and e.message == "That household has no beds to offer."

    confirms(warden, mal)
    expect offers(ann) == [("Zanele", 4, 4)]
    mal.change(it => it.phone = "082 555 0001")
    expect mal.profile().is_confirmed and offers(ann) == [("Zanele", 4, 4)]
  })
}

test "a host who said no, or was asked three times, is left alone for 30 days" with scenarios {
  set_time_limit(2m)
  play(() => {
    warden = with_four_blocks()
    (ann, bo, cy) = (
      at_door(warden, "ann", 1, 3, 0),
      at_door(warden, "bo", 2, 1, 4),
      at_door(warden, "cy", 3, 1, 4),
    )
    _ = asks(ann, bo, 3)
    declines(bo, ann)
    for _ in 0..3 {
      expect offers(ann) == [("cy", 3, 3)]
      warden.send(Server.arrangements.cancel(Seen.of(asks(ann, cy, 3))))
    }

    expect offers(ann).is_empty()
    expect asks(ann, bo, 3) fails e and e.message == "They've said no in the last 30 days."
    expect asks(ann, cy, 3) fails e
      and e.message == "They've been asked three times in the last 30 days."

    wait(24h * 30)
    later = Resident { client: signed_in("admin"), id: ann.id }
    expect offers(later) == [("bo", 3, 3), ("cy", 3, 3)] and plan_of(later).hosts.is_empty()
    _ = asks(later, bo, 3)
  })
}

test "requests that the host accepted count toward the three" with scenarios {
  play(() => {
    warden = with_four_blocks()
    (ann, bo) = (at_door(warden, "ann", 1, 5, 0), at_door(warden, "bo", 2, 1, 9))
    cancelled = each(0..=2)
    for _ in 0..cancelled {
      warden.send(Server.arrangements.cancel(Seen.of(asks(ann, bo, 1))))
    }

    for _ in cancelled..3 { stays_with(ann, bo, 1) }
    expect offers(ann).is_empty()
    expect asks(ann, bo, 1) fails e
      and e.message == "They've been asked three times in the last 30 days."
  })
}

test "a search for more than the longest name is refused before any host is looked at"
    with scenarios {
  play(() => {
    warden = with_four_blocks()
    (ann, longest) = (at_door(warden, "ann", 1, 3, 0), "é".repeat(60))
    _ = at_door(warden, longest, 2, 1, 4)
    expect offers(ann, longest) == [(longest, 3, 3)]

    body = `{"guest_id": "` + ann.id + `", "limit": 3, "name": "` + longest + `é"}`
    expect warden.post("/_calls/matching/search", body).status() == 400
  })
}

import server/scenarios { StoredRow, TestClient, kill, start, stored_rows, wait }
import ./blocks
import ./helpers {
  RoundHomes, asks, at_door, confirmed, declines, mail_for, registered, stays_with,
  with_four_blocks, with_two_to_match,
}
import ./main { play }

with scenarios

fn lines(warden: TestClient) -> List<Text> {
  warden.send(Server.proposals.draw_up()).lines
    .map(it => "{it.guest.name} {it.host.name} {it.beds}")
}

test "a proposal passes over a nearer host to place everyone, and only a warden sees it" {
  play(() => {
    warden = with_four_blocks()
    RoundHomes { ann, gogo, themba, zanele, sipho } = with_two_to_match(warden)
    expect warden.send(Server.proposals.draw_up()) == Proposal {
      lines: [
        Line {
          guest: Party { id: gogo.id, name: "Gogo", block: 1 },
          host: Party { id: sipho.id, name: "sipho", block: 3 },
          beds: 2,
        },
        Line {
          guest: Party { id: themba.id, name: "Themba", block: 3 },
          host: Party { id: zanele.id, name: "zanele", block: 2 },
          beds: 2,
        },
      ],
      placed: 4,
      short: [],
      short_by_cluster: [],
    }

    expect ann.client.send(Server.proposals.draw_up()) fails e and e.kind is :forbidden
  })
}

// Any call notes when its session was last used.
fn rows_but_sessions() -> List<StoredRow> {
  stored_rows().filter(row => row.table != "kit_member_sessions.by_key")
}

test "looking saves nothing and tells nobody, and a restart doesn't change what's proposed" {
  play(() => {
    warden = with_four_blocks()
    _ = (
      with_two_to_match(warden),
      at_door(warden, "Oupa", 1, 2, 2),
      at_door(warden, "Nomsa", 1, 2, 2),
    )
    wait(1m)
    (saved, first) = (rows_but_sessions(), lines(warden))
    expect mail_for(["zanele", "sipho"], () => _ = lines(warden)) == ["", ""]
    expect rows_but_sessions() == saved
    kill()
    start([])
    expect lines(warden) == first
  })
}

test "a proposal goes round a host's no, and lists who is left short" {
  play(() => {
    warden = with_four_blocks()
    (_, themba) = (at_door(warden, "Gogo", 1, 2, 0), at_door(warden, "Themba", 1, 2, 0))
    (zanele, sipho) = (confirmed(warden, "zanele", 2, 1, 2), confirmed(warden, "sipho", 3, 1, 2))
    _ = asks(themba, sipho, 2)
    declines(sipho, themba)
    expect lines(warden) == ["Gogo sipho 2", "Themba zanele 2"]

    _ = asks(themba, zanele, 2)
    declines(zanele, themba)
    proposal = warden.send(Server.proposals.draw_up())
    expect lines(warden) == ["Gogo zanele 2"] and proposal.placed == 2
    expect proposal.short.map(it => (it.household.name, it.people)) == [("Themba", 2)]
    expect proposal.short_by_cluster == [ClusterShortfall { cluster: 1, people: 2 }]
  })
}

test "a household goes further to stay together, and is split only when no host has room" {
  play(() => {
    warden = with_four_blocks()
    (_, ann) = (at_door(warden, "Gogo", 1, 4, 0), confirmed(warden, "ann", 1, 2, 0))
    _ = confirmed(warden, "zanele", 2, 1, 3)
    (sipho, lindiwe) = (confirmed(warden, "sipho", 3, 1, 4), confirmed(warden, "lindiwe", 4, 1, 4))
    expect lines(warden) == ["Gogo sipho 4"]
    _ = asks(ann, sipho, 1)
    expect lines(warden) == ["Gogo lindiwe 4"]
    _ = asks(ann, lindiwe, 1)
    expect lines(warden) == ["Gogo zanele 3", "Gogo sipho 1"]
  })
}

test "a proposal is for those with no safe bed or request, and adds up the short by cluster" {
  play(() => {
    warden = with_four_blocks()
    (gogo, host) = (at_door(warden, "Gogo", 1, 9, 0), at_door(warden, "host", 4, 1, 6))
    _ = (at_door(warden, "Oupa", 2, 2, 0), registered("stranger", 3, 1, 9))
    stays_with(gogo, host, 2)
    _ = (asks(gogo, host, 1), warden.send(Server.blocks.link(1, 2)))

    // The host has three unasked beds, but has yet to answer Gogo.
    proposal = warden.send(Server.proposals.draw_up())
    expect lines(warden) == ["Oupa host 2"]
    expect proposal.short.map(it => (it.household.name, it.people)) == [("Gogo", 6), ("host", 1)]
    _ = warden.send(Server.blocks.link(2, 3))
    _ = at_door(warden, "Nomsa", 3, 4, 0)
    expect warden.send(Server.proposals.draw_up()).short_by_cluster
        .map(it => (it.cluster, it.people))
      == [(1, 9), (4, 1)]
  })
}

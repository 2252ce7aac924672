import tasks
import test_tabs { css }
import server/scenarios { TestClient, anonymous, becomes_true }
import ./helpers {
  add_block, at_door, confirmed, confirms, details_of, joined, signed_in, with_four_blocks,
}
import ./households
import ./main { play }

test "two blocks can't share a name or a square" with scenarios {
  play(() => {
    warden = signed_in("admin")
    _ = add_block(warden, "Taps", 1, 1)
    expect add_block(warden, " taps", 2, 1) fails e
      and e.message == "There's already a block called Taps."
    expect add_block(warden, "Church", 1, 1) fails e
      and e.message == "Taps is already on that square."
  })
}

fn clusters_seen_by(client: TestClient) -> List<BlockId> {
  client.send(Server.blocks.map()).blocks.map(block => block.cluster)
}

test "links join clusters, which split again only when no chain is left" with scenarios {
  play(() => {
    warden = with_four_blocks()
    for (one, other) in [(3, 2), (3, 4), (2, 4), (2, 3)] {
      _ = warden.send(Server.blocks.link(one, other))
    }

    expect warden.send(Server.blocks.map()).links.size == 3
    expect clusters_seen_by(warden) == [1, 2, 2, 2]
    warden.send(Server.blocks.unlink(3, 2))
    expect clusters_seen_by(warden) == [1, 2, 2, 2]
    warden.send(Server.blocks.unlink(2, 4))
    expect clusters_seen_by(warden) == [1, 2, 3, 3]
  })
}

test "a link needs two different blocks that are on the map" with scenarios {
  play(() => {
    warden = with_four_blocks()
    expect warden.send(Server.blocks.link(1, 1)) fails e
      and e.message == "Choose two different blocks."
    expect warden.send(Server.blocks.link(1, 9)) fails e
      and e.message == "That block is no longer on the map."
  })
}

test "a block is removed with its links, but not with one that the warden hasn't seen"
    with scenarios {
  play(() => {
    warden = with_four_blocks()
    _ = warden.send(Server.blocks.link(1, 2))
    _ = warden.send(Server.blocks.link(2, 3))
    expect warden.send(Server.blocks.remove(2, Seen.of([1]))) fails e
      and e.code == "changed_elsewhere"
    warden.send(Server.blocks.remove(2, Seen.of([1, 3])))
    expect clusters_seen_by(warden) == [1, 3, 4]
    expect warden.send(Server.blocks.map()).links.is_empty()
  })
}

test "a block that a mover has left is removed only once she's confirmed or removed"
    with scenarios {
  play(() => {
    warden = with_four_blocks()
    zanele = confirmed(warden, "zanele", 2, 1, 4)
    for block in [4, 3] { zanele.change(it => it.block = block) }
    removing = Server.blocks.remove(2, Seen.of([]))
    expect warden.send(removing) fails e
      and e.message
        == "zanele was last confirmed in Church, and has to be confirmed or removed first."

    // She only passed through this one.
    warden.send(Server.blocks.remove(4, Seen.of([])))
    if each(true, false) {
      confirms(warden, zanele)
    } else {
      warden.send(Server.households.remove(Seen.of(zanele.profile())))
    }

    warden.send(removing)
    expect clusters_seen_by(warden) == [1, 3]
  })
}

test "a block stays if it's removed just as its last household moves out" with scenarios {
  play(() => {
    warden = with_four_blocks()
    zanele = confirmed(warden, "zanele", 2, 1, 4)
    simulate(only: [], () => {
      _ = tasks.map_index(2, i => if i == 0 {
        zanele.change(it => it.block = 3)
      } else {
        expect warden.send(Server.blocks.remove(2, Seen.of([]))) fails e and e.kind is :invalid
      })

      expect clusters_seen_by(warden) == [1, 2, 3, 4]
    })
  })
}

test "a block is renamed or moved, but not onto another" with scenarios {
  play(() => {
    warden = with_four_blocks()
    expect warden.send(Server.blocks.rename(1, Edit.of("Taps", "Church"))) fails e
      and e.kind is :invalid
    expect warden.send(Server.blocks.move(1, Square { column: 1, row: 0 })) fails e
      and e.kind is :invalid
    _ = warden.send(Server.blocks.rename(1, Edit.of("Taps", "TAPS")))
    warden.send(Server.blocks.move(1, Square { column: 1, row: 5 }))
    expect warden.send(Server.blocks.map()).blocks[0] == MapBlock {
      id: 1,
      name: "TAPS",
      square: Square { column: 1, row: 5 },
      cluster: 1,
      is_surveyed: true,
    }
  })
}

test "nobody registers in a new block or moves to it before it's surveyed" with scenarios {
  play(() => {
    warden = with_four_blocks()
    (ann, gogo, bo) =
      (confirmed(warden, "ann", 1, 4, 0), at_door(warden, "gogo", 1, 1, 4), joined("bo"))
    block = warden.send(Server.blocks.add(Square { column: 0, row: 1 }, "Next door"))
    refusal = "Nobody can live in Next door until a warden has surveyed it."
    expect bo.send(Server.households.register(details_of("bo", block, 1, 4))) fails e
      and e.message == refusal
    expect at_door(warden, "cy", block, 1, 4) fails e and e.message == refusal
    for home in [copy ann, copy gogo] {
      expect home.change(it => it.block = block) fails e and e.message == refusal
    }

    marking = Server.blocks.mark_surveyed(block, Seen.of([]))
    expect ann.client.send(marking) fails e and e.kind is :forbidden
    warden.send(marking)
    bo.send(Server.households.register(details_of("bo", block, 1, 4)))
    _ = at_door(warden, "cy", block, 1, 4)
    for home in [copy ann, copy gogo] { home.change(it => it.block = block) }
  })
}

test "a block is surveyed with the links that the warden saw, and stays so as they change"
    with scenarios {
  play(() => {
    warden = with_four_blocks()
    block = warden.send(Server.blocks.add(Square { column: 0, row: 1 }, "Next door"))
    _ = warden.send(Server.blocks.link(1, block))
    expect warden.send(Server.blocks.mark_surveyed(block, Seen.of([1, 2]))) fails e
      and e.code == "changed_elsewhere"
    warden.send(Server.blocks.mark_surveyed(block, Seen.of([1])))

    warden.send(Server.blocks.unlink(1, block))
    _ = warden.send(Server.blocks.link(2, block))
    expect clusters_seen_by(warden) == [1, 2, 3, 4, 2]
    expect warden.send(Server.blocks.map()).blocks.all(it => it.is_surveyed)
  })
}

test "a resident can't change the map" with scenarios {
  play(() => {
    (_, ann) = (with_four_blocks(), joined("ann"))
    square = Square { column: 9, row: 9 }
    expect ann.send(Server.blocks.add(square, "Mine")) fails e and e.kind is :forbidden
    expect ann.send(Server.blocks.rename(1, Edit.of("Taps", "Mine"))) fails e
      and e.kind is :forbidden
    expect ann.send(Server.blocks.move(1, square)) fails e and e.kind is :forbidden
    expect ann.send(Server.blocks.remove(1, Seen.of([]))) fails e and e.kind is :forbidden
    expect ann.send(Server.blocks.mark_surveyed(1, Seen.of([]))) fails e and e.kind is :forbidden
    expect ann.send(Server.blocks.link(1, 2)) fails e and e.kind is :forbidden
    expect ann.send(Server.blocks.unlink(1, 2)) fails e and e.kind is :forbidden
  })
}

// ## Through the page

test "every resident sees the blocks and links, tinted and listed by cluster"
    with scenarios, test_tabs {
  play(() => {
    warden = with_four_blocks()
    _ = warden.send(Server.blocks.link(2, 1))
    _ = warden.send(Server.blocks.link(2, 4))
    tab = joined("ann").open_tab("/map")
    expect tab.is_visible("4 blocks in 2 clusters")
    expect tab.texts(css(".clusters .cluster-name")) == ["Taps cluster", "Clinic cluster"]
    expect tab.texts(css(".clusters small")) == ["Taps, Church, Field", "Clinic"]
    expect tab.texts(css(".block.tint-0")) == ["Taps", "Church", "Field"]
    expect tab.texts(css(".block.tint-1")) == ["Clinic"]

    // The bar from Church to Field bows around Clinic.
    expect tab.count(css(".bar")) == 2
    expect tab.count(css(`.bar[d="M60 46Q120 46 180 46"]`)) == 1
    expect tab.count(css(`.bar[d="M180 46Q300 -44 420 46"]`)) == 1
    expect anonymous().send(Server.blocks.map()) fails e and e.kind is :signed_out
  })
}

test "a warden draws a map from nothing, and links two blocks" with scenarios, test_tabs {
  play(() => {
    tab = signed_in("admin").open_tab("/map")
    for (name, column) in [("Taps", 13), ("Church", 14)] {
      tab.click("Add a block")
      tab.click("Empty square, column {column}, row 13")
      tab.type("Name", name)
      tab.click("Add it")
    }

    tab.type("Which other block does it touch?", "Taps")
    tab.click("Record the link")
    expect tab.texts(css(".neighbours span")) == ["Taps"]
    expect tab.texts(css(".neighbours small")) == ["Recorded by Coordinator, Mar 1, 2027"]
    tab.click("Close")
    expect tab.is_visible("2 blocks in 1 cluster")
  })
}

test "a warden unlinks, renames, moves and removes a block" with scenarios, test_tabs {
  play(() => {
    warden = with_four_blocks()
    _ = warden.send(Server.blocks.link(1, 2))
    _ = warden.send(Server.blocks.link(2, 3))
    tab = warden.open_tab("/map")
    tab.click("Block Church")
    tab.click("Unlink Taps")
    tab.click("Remove the link")
    expect clusters_seen_by(warden) == [1, 2, 2, 4]

    tab.click("Rename")
    tab.type("Name", "Hall")
    tab.click("Save")
    tab.click("Move")
    tab.click("Empty square, column 3, row 2")
    expect warden.send(Server.blocks.map()).blocks[1] == MapBlock {
      id: 2,
      name: "Hall",
      square: Square { column: 2, row: 1 },
      cluster: 2,
      is_surveyed: true,
    }

    tab.click("Remove block")
    tab.click("Remove")
    expect tab.is_visible("3 blocks in 3 clusters")
  })
}

test "a resident can read a block's links, and is offered no changes" with scenarios, test_tabs {
  play(() => {
    _ = with_four_blocks().send(Server.blocks.link(1, 2))
    tab = joined("ann").open_tab("/map")
    tab.click("Block Church")
    expect tab.texts(css(".neighbours span")) == ["Taps"]
    expect not tab.is_visible(each("Add a block", "Unlink Taps", "Record the link", "Remove block"))
  })
}

test "the map shows which blocks are waiting, and the form offers one once it's surveyed"
    with scenarios, test_tabs {
  play(() => {
    (warden, ann) = (with_four_blocks(), joined("ann"))
    _ = warden.send(Server.blocks.add(Square { column: 0, row: 1 }, "Vlei"))
    tab = ann.open_tab("/map?block=5")
    expect tab.texts(css(".block.unsurveyed")) == ["Vlei"]
      and tab.texts(css(".tag")) == ["not surveyed"]
    expect tab.has_text(css("aside"), "Nobody can register here")
      and not tab.is_visible("Mark as surveyed")
    tab.visit("/register")
    expect tab.texts(css("option[disabled]")) == ["Vlei (not surveyed yet)"]

    office = warden.open_tab("/map?block=5")
    office.type("Which other block does it touch?", "Taps")
    office.click("Record the link")
    office.click("Mark as surveyed")
    office.click("Yes, it's surveyed")
    expect office.count(css(".unsurveyed, .tag")) == 0 and not office.is_visible("Mark as surveyed")
    expect becomes_true(15s, () => tab.texts(css("option")).last() == "Vlei")
    expect tab.count(css("option[disabled]")) == 0
  })
}

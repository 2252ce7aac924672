import test_tabs { css }
import server/scenarios { TestClient, anonymous }
import ./account { joined, signed_in }
import ./main { play }

pub fn add_block(warden: TestClient, name: BlockName, column: Int, row: Int) -> BlockId {
  warden.send(Server.blocks.add(Square { column, row }, name))
}

test "a warden adds blocks, and every resident sees them" with scenarios, test_tabs {
  play(() => {
    warden = signed_in("admin")
    _ = (add_block(warden, "Taps", 1, 1), add_block(warden, "Church", 2, 1))
    expect joined("ann").open_tab("/").texts(css("main li")) == ["Taps", "Church"]
    expect anonymous().send(Server.blocks.map()) fails e and e.kind is :signed_out
  })
}

test "two blocks can't share a name or a square" with scenarios {
  play(() => {
    warden = signed_in("admin")
    _ = add_block(warden, "Taps", 1, 1)
    expect add_block(warden, " taps", 2, 1) fails e
      and e.message == "There's already a block called Taps."
    expect add_block(warden, "Church", 1, 1) fails e
      and e.message == "Taps is already on that square."
  })
}

test "a resident can't add a block" with scenarios {
  play(() => {
    expect add_block(joined("ann"), "Taps", 1, 1) fails e and e.kind is :forbidden
  })
}

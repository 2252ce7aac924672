import test_tabs { BrowserTab, css, open_tab }
import server/scenarios { becomes_true }
import ../share/grid { Square }
import ./account
import ./blocks
import ./helpers {
  add_block, at_door, confirmed, confirms, details_of, join_by_form, joined, registered, registers,
  signed_in, with_four_blocks,
}
import ./main { play }

test "a household registers once, in a block that's on the map" with scenarios {
  play(() => {
    (_, ann) = (with_four_blocks(), joined("ann"))
    expect ann.send(Server.households.register(details_of("ann", 9, 3, 0))) fails e
      and e.message == "That block is no longer on the map."
    ann.send(Server.households.register(details_of("ann", 1, 3, 0)))
    expect ann.send(Server.households.register(details_of("ann", 2, 3, 0))) fails e
      and e.message == "You've already registered your household."
  })
}

test "a household or a block whose name has nothing visible in it is refused" with scenarios {
  play(() => {
    warden = with_four_blocks()
    (ann, bo) = (confirmed(warden, "ann", 1, 3, 0), joined("bo"))
    name = each("\u{200e}", "\u{200f}\u{200e}", "\u{3164}")
    refusal = "Enter a name of up to 60 characters."
    expect registers(bo, name, 1, 3, 0) fails e and e.message == refusal
    expect at_door(warden, name, 1, 3, 0) fails e and e.message == refusal
    expect ann.change(it => it.name = name) fails e and e.message == refusal
    expect add_block(warden, name, 9, 9) fails e
      and e.message == "Enter a name of up to 24 characters."
    expect warden.send(Server.blocks.rename(1, Edit.of("Taps", name))) fails e
      and e.message == "Enter a name of up to 24 characters."

    _ = (registers(bo, "Ann\u{200e}", 1, 3, 0), add_block(warden, "Ann\u{200e}", 9, 9))
  })
}

test "only a warden confirms a household, and only as they saw it" with scenarios {
  play(() => {
    (warden, ann) = (with_four_blocks(), registered("ann", 1, 3, 0))
    seen = ann.profile()
    expect not seen.is_confirmed
    expect ann.client.send(Server.households.confirm(Seen.of(seen))) fails e
      and e.kind is :forbidden
    ann.change(details => details.block = 2)
    expect warden.send(Server.households.confirm(Seen.of(seen))) fails e
      and e.code == "changed_elsewhere"
    warden.send(Server.households.confirm(Seen.of(ann.profile())))
    expect ann.profile().is_confirmed
  })
}

test "a new name or block has to be confirmed, even once it's changed back" with scenarios {
  play(() => {
    warden = with_four_blocks()
    mal = confirmed(warden, "mal", 1, 1, 4)
    (name, block) = each(("Zanele", 1), ("mal", 2))
    mal.change(it => (it.name, it.block) = (name, block))
    mal.change(it => (it.name, it.block) = ("Sipho", 3))
    mal.change(it => (it.name, it.block) = ("mal", 1))
    expect not mal.profile().is_confirmed
    expect mal.profile().last_confirmed == Identity { name: "mal", block: 1 }
    confirms(warden, mal)
    expect mal.profile().is_confirmed and mal.profile().last_confirmed is none
  })
}

test "a household that a warden renames and moves stays confirmed" with scenarios {
  play(() => {
    warden = with_four_blocks()
    home = if each(true, false) {
      registers(warden, "wes", 1, 1, 0)
    } else {
      at_door(warden, "gogo", 1, 1, 0)
    }

    home.change(it => (it.name, it.block) = ("Zanele", 2))
    expect home.profile().is_confirmed
  })
}

test "a warden speaks for a household with no account, and for no other" with scenarios {
  play(() => {
    (warden, ann, gogo) =
      (with_four_blocks(), registered("ann", 1, 3, 0), details_of("gogo", 2, 1, 2))
    expect ann.client.send(Server.households.register_at_door(gogo)) fails e
      and e.kind is :forbidden
    nomsa = at_door(warden, "gogo", 2, 1, 2)
    nomsa.change(details => details.beds = 3)
    expect nomsa.profile().is_confirmed and nomsa.profile().details.beds == 3

    change = Edit.of(ann.profile().details, gogo)
    expect warden.send(Server.households.update(ann.id, change)) fails e
      and e.message == "ann has an account, and speaks for itself."
  })
}

test "a resident can't read, change or remove another household" with scenarios {
  play(() => {
    (_, ann, bo) = (with_four_blocks(), registered("ann", 1, 3, 0), joined("bo"))
    seen = ann.profile()
    change = Edit.of(seen.details, details_of("bo", 1, 1, 1))
    expect bo.send(Server.households.to_edit(ann.id)) fails e and e.kind is :not_found
    expect bo.send(Server.households.update(ann.id, change)) fails e and e.kind is :not_found
    expect bo.send(Server.households.remove(Seen.of(seen))) fails e and e.kind is :not_found
  })
}

test "a block can't be removed until its last household has gone" with scenarios {
  play(() => {
    (warden, ann) = (with_four_blocks(), registered("ann", 1, 3, 0))
    removal = Server.blocks.remove(1, Seen.of([]))
    expect warden.send(removal) fails e and e.message.starts_with("Households live in Taps.")
    ann.client.send(Server.households.remove(Seen.of(ann.profile())))
    warden.send(removal)
  })
}

// ## Through the page

fn fill_in(tab: BrowserTab, name: Str) {
  tab.type("Household name", name)
  tab.type("Block", "Church")
  tab.type("People who live here", "5")
  tab.type("People you could shelter", "2")
  tab.type("How to find the door", "C14, green door")
}

test "a newcomer joins, registers, and is confirmed by a warden" with scenarios, test_tabs {
  play(() => {
    (warden, tab) = (with_four_blocks(), open_tab("/"))
    join_by_form(tab, "ann")
    fill_in(tab, "Dlamini family")
    tab.type("Phone (optional)", "073 555 0142")
    tab.click("Register")
    expect tab.address() == "/" and tab.is_visible("5 people in Church")
    expect tab.attribute("073 555 0142", "href") == "tel:0735550142"
    expect tab.has_text(css("main"), "A warden will check")
      and not tab.is_visible("Confirm Dlamini family")

    id = signed_in("ann").send(Server.account.me()).household_id else ""
    office = warden.open_tab("/households/{id}")
    expect not office.is_visible("Change details")
    office.click("Confirm Dlamini family")
    expect becomes_true(15s, () => not tab.has_text(css("main"), "A warden will check"))
  })
}

test "a resident is warned before a change of name, and a warden sees who they were"
    with scenarios, test_tabs {
  play(() => {
    warden = with_four_blocks()
    mal = confirmed(warden, "mal", 1, 1, 4)
    tab = mal.client.open_tab("/")
    tab.click("Change details")
    expect tab.has_text(css("form"), "a warden has to confirm your household again")
    tab.type("Household name", "Zanele")
    tab.type("Block", "Church")
    tab.click("Save")
    expect tab.has_text(css("main"), "A warden will check your name and block again.")

    office = warden.open_tab("/households/{mal.id}")
    expect office.is_visible("1 person in Church")
    expect office.has_text(css("main"), "Last confirmed as mal in Taps.")
    office.click("Overview")
    expect office.texts(css(".newcomers li a, .newcomers small"))
      == ["Zanele", "Church · The door of mal", "Last confirmed as mal in Taps"]
    office.click("Confirm Zanele")
    expect mal.profile().is_confirmed
  })
}

test "a mistake in the form is explained, and what was typed stays" with scenarios, test_tabs {
  play(() => {
    (_, tab) = (with_four_blocks(), joined("ann").open_tab("/"))
    fill_in(tab, "Dlamini family")
    tab.type("People who live here", "0")
    tab.type("Phone (optional)", "555")
    tab.click("Register")
    expect tab.is_visible("Enter a number from 1 to 30.")
    expect tab.is_visible("Enter a number like 073 555 0142, or leave it blank.")
    expect tab.value("Household name") == "Dlamini family"
  })
}

test "a name or a door with nothing visible in it gets the same words as a blank one"
    with scenarios, test_tabs {
  play(() => {
    (_, tab) = (with_four_blocks(), joined("ann").open_tab("/"))
    (field, refusal) = each(
      ("Household name", "Enter a name of up to 60 characters."),
      ("How to find the door", "Say how to find it, in up to 200 characters."),
    )
    fill_in(tab, "Dlamini family")
    tab.type(field, each("\u{200b}", "\u{200e}"))
    tab.click("Register")
    expect tab.is_visible(refusal) and tab.attribute(field, "aria-invalid") == "true"
  })
}

test "a warden registers a household at its door, corrects it and removes it"
    with scenarios, test_tabs {
  play(() => {
    tab = with_four_blocks().open_tab("/households/new")
    fill_in(tab, "Gogo Nomsa")
    tab.click("Register")
    address = tab.address()
    tab.click("Change details")
    expect not tab.has_text(css("form"), "confirm your household again")
    tab.type("People who live here", "1")
    tab.click("Save")
    expect tab.address() == address and tab.is_visible("1 person in Church")
    tab.click("Remove household")
    tab.click("Remove")
    tab.visit("{address}")
    expect tab.is_visible("That household isn't on the list.")
  })
}

test "before a block is surveyed, a newcomer is told why they can't register"
    with scenarios, test_tabs {
  play(() => {
    if each(true, false) {
      _ = signed_in("admin").send(Server.blocks.add(Square { column: 0, row: 0 }, "Taps"))
    }

    expect joined("ann").open_tab("/").has_text(css(".empty"), "once a warden has put")
  })
}

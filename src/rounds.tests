import calls { Seen }
import tasks
import test_tabs { css }
import server/scenarios { TestClient, kill, start, wait }
import ./account
import ./arrangements
import ./blocks
import ./helpers {
  RoundHomes, asks, at_door, confirmed, details_of, invited, mail_for, names_to_visit, plan_of,
  proposed, table_rows, with_four_blocks, with_two_to_match,
}
import ./households
import ./main { play }
import ./survey

with scenarios, test_tabs

fn waiting(warden: TestClient) -> List<Text> {
  warden.send(Server.survey.all_arrangements())
    .filter(it => it.terms.status is :asked)
    .map(it => "{it.terms.guest?.name else ""} {it.terms.host?.name else ""} {it.terms.beds}")
    .sorted()
}

test "a round makes ordinary requests once, and only a warden sends one" {
  play(() => {
    warden = with_four_blocks()
    ann = with_two_to_match(warden).ann
    sending = Server.rounds.send(proposed(warden))
    expect ann.client.send(sending) fails e and e.kind is :forbidden

    asked = "A household has asked to shelter with you."
    expect mail_for(["zanele", "sipho", "ann"], () => { expect warden.send(sending) == [] })
      == [asked, asked, ""]
    expect waiting(warden) == ["Gogo sipho 2", "Themba zanele 2"] and names_to_visit(warden) == []

    expect mail_for(["zanele", "sipho"], () => {
      expect warden.send(sending)
        == [0, 1].map(position => Skipped { position, reason: "They've already been asked." })
    }) == ["", ""]

    expect warden.send(Server.survey.all_arrangements()).size == 2
  })
}

test "a host without an account is to be visited about a round's request" {
  play(() => {
    warden = with_four_blocks()
    _ = (at_door(warden, "Gogo", 1, 2, 0), at_door(warden, "Oupa", 2, 1, 2))
    expect warden.send(Server.rounds.send(proposed(warden))) == []
    expect waiting(warden) == ["Gogo Oupa 2"] and names_to_visit(warden) == ["Oupa"]
  })
}

test "a line that no longer fits the host's unasked beds is skipped whole" {
  play(() => {
    warden = with_four_blocks()
    RoundHomes { ann, sipho, .. } = with_two_to_match(warden)
    requests = proposed(warden)
    _ = (asks(ann, sipho, 1), at_door(warden, "spare", 4, 1, 9))
    expect warden.send(Server.rounds.send(requests))
      == [Skipped { position: 0, reason: "sipho no longer has that many unasked beds." }]
    expect waiting(warden) == ["Themba zanele 2", "ann sipho 1"]
  })
}

test "a line that's no longer allowed is skipped, and the rest are made" {
  play(() => {
    warden = with_four_blocks()
    RoundHomes { themba, zanele, .. } = with_two_to_match(warden)
    requests = proposed(warden)
    match each(0..5) {
      0 => _ = warden.send(Server.blocks.link(2, 3))
      1 => themba.change(it => it.people = 1)
      2 => zanele.change(it => it.name = "Thandi")
      3 => warden.send(Server.households.remove(Seen.of(themba.profile())))
      else => warden.send(Server.households.remove(Seen.of(zanele.profile())))
    }

    expect warden.send(Server.rounds.send(requests)).map(it => it.position) == [1]
    expect waiting(warden) == ["Gogo sipho 2"]
  })
}

test "a round never asks for a household with an account, even the warden's own" {
  play(() => {
    warden = with_four_blocks()
    RoundHomes { ann, sipho, .. } = with_two_to_match(warden)
    warden.send(Server.households.register(details_of("Own", 1, 2, 0)))
    own_id = warden.send(Server.account.me()).household_id else panic("it's registered")
    expect proposed(warden).size == 2
    request = Request { guest_id: each(copy ann.id, copy own_id), host_id: sipho.id, beds: 1 }
    expect warden.send(Server.rounds.send([request]))[0].reason.contains("has an account")
    expect waiting(warden) == []
  })
}

test "lines that a warden makes up are held to the unasked beds and the need together" {
  play(() => {
    warden = with_four_blocks()
    RoundHomes { gogo, themba, zanele, sipho, .. } = with_two_to_match(warden)
    requests = [
      (gogo.id, zanele.id, 1),
      (themba.id, zanele.id, 2),
      (gogo.id, sipho.id, 2),
      (gogo.id, zanele.id, 1),
    ].map(((guest_id, host_id, beds)) => Request { guest_id, host_id, beds })
    expect warden.send(Server.rounds.send(requests)).map(it => it.position) == [1, 2, 3]
    expect waiting(warden) == ["Gogo zanele 1"]
  })
}

test "two wardens and a resident who ask at once never have a round overask a host" {
  play(() => {
    warden = with_four_blocks()
    RoundHomes { ann, sipho, .. } = with_two_to_match(warden)
    (other, sending) = (invited("wes", :warden).0, Server.rounds.send(proposed(warden)))
    simulate(only: [], () => {
      _ = tasks.map_index(3, i => match i {
        0 => warden.post_call(sending)
        1 => other.post_call(sending)
        else => ann.client.post_call(Server.arrangements.ask(ann.id, sipho.id, 1))
      })

      expect waiting(warden).filter(it => it != "Gogo sipho 2")
        == ["Themba zanele 2", "ann sipho 1"]
      expect plan_of(sipho).guests.map(it => it.terms.beds) is [1] | [2, 1]
    })
  })
}

test "a round is saved once and whole, even if the server crashes or its disk fails" {
  play(() => {
    warden = with_four_blocks()
    _ = (at_door(warden, "Gogo", 1, 2, 2), at_door(warden, "Oupa", 2, 1, 2))
    (same_call, sending) =
      (warden.with_header("idempotency-key", "round"), Server.rounds.send(proposed(warden)))
    _ = simulate(() => same_call.post_call(sending))
    expect same_call.send(sending) == []
    kill()
    start([])
    expect waiting(warden) == ["Gogo Oupa 2", "Oupa Gogo 1"]
  })
}

// ## The page

test "a warden opens a proposal from the overview, and sends it once whatever the network does" {
  play(() => {
    warden = with_four_blocks()
    _ = with_two_to_match(warden)
    tab = warden.open_tab("/overview")
    tab.click("Matching round")
    expect table_rows(tab, 6, within: ".proposed") == [
      "Gogo | Taps | sipho | Clinic | 2 | Include",
      "Themba | Clinic | zanele | Church | 2 | Include",
    ]
    expect tab.texts(css(".stats dd")) == ["4", "0"] and tab.is_visible("Nobody is left short.")
    expect waiting(warden) == []

    tab.set_network(each(:ok, :lost_request(1), :lost_reply(1), :repeat(5s)))
    tab.click("Send 2 requests")
    wait(45s)
    expect tab.is_visible("Sent 2 requests.")
      and waiting(warden) == ["Gogo sipho 2", "Themba zanele 2"]
    tab.click("New proposal")
    wait(10s)
    expect tab.is_visible("There's no request to propose.") and tab.is_disabled("Send 0 requests")
  })
}

test "a proposal stays as it was shown, and the warden is told which lines were skipped" {
  play(() => {
    warden = with_four_blocks()
    RoundHomes { ann, sipho, .. } = with_two_to_match(warden)
    tab = warden.open_tab("/round")
    is_linked = each(false, true)
    if is_linked { _ = warden.send(Server.blocks.link(2, 3)) } else { _ = asks(ann, sipho, 1) }
    wait(15s)
    tab.click("Send 2 requests")
    expect tab.is_visible("Sent 1 request. Skipped 1, and asked nothing in their place.")
    if is_linked {
      expect table_rows(tab, 6, within: ".skipped") == [
        "Themba | Clinic | zanele | Church | 2 | Themba and zanele are in the same cluster, so one fire could reach both.",
      ]
      expect waiting(warden) == ["Gogo sipho 2"]
    } else {
      expect table_rows(tab, 6, within: ".skipped")
        == ["Gogo | Taps | sipho | Clinic | 2 | sipho no longer has that many unasked beds."]
      expect waiting(warden) == ["Themba zanele 2", "ann sipho 1"]
    }
  })
}

test "a household that's left out isn't asked for" {
  play(() => {
    warden = with_four_blocks()
    _ = with_two_to_match(warden)
    tab = warden.open_tab("/round")
    for name in ["Themba", "Gogo", "Themba"] { tab.click("Include {name}") }
    expect tab.is_visible("With 1 household left out, this asks for 2 beds.")
    tab.click("Send 1 request")
    expect tab.is_visible("Sent 1 request.") and waiting(warden) == ["Themba zanele 2"]
  })
}

test "a split household is left out whole, and those left short are listed with their clusters" {
  play(() => {
    warden = with_four_blocks()
    _ = warden.send(Server.blocks.link(1, 2))
    for (name, block, people, beds) in [("Gogo", 2, 9, 0), ("Oupa", 1, 5, 0), ("Themba", 3, 4, 0)] {
      _ = at_door(warden, name, block, people, beds)
    }

    _ = (confirmed(warden, "zanele", 3, 1, 3), confirmed(warden, "sipho", 3, 1, 2))
    tab = warden.open_tab("/round")
    expect tab.texts(css(".stats dd")) == ["5", "13"]
    expect tab.texts(css(".short .list div, .short .list strong"))
      == ["Taps cluster", "9 beds short", "Clinic cluster", "4 beds short"]
    expect table_rows(tab, 4, within: ".short")
      == ["Gogo | Church | Taps | 4", "Oupa | Taps | Taps | 5", "Themba | Clinic | Clinic | 4"]
    expect tab.is_visible("Send 2 requests")
    tab.click(css(".proposed tbody tr:first-child input"))
    expect tab.count(css(".proposed tbody input:checked")) == 0
      and tab.is_disabled("Send 0 requests")
  })
}

test "a resident who opens the round's address is shown nothing of it" {
  play(() => {
    tab = with_two_to_match(with_four_blocks()).ann.client.open_tab("/round")
    expect tab.count(css(".alert.danger")) == 1 and not tab.has_text(css("main"), "Gogo")
  })
}

test "one press sends a proposal for 1,200 households" {
  set_time_limit(5m)
  play(() => {
    warden = with_four_blocks()
    for n in 0..1200 { _ = at_door(warden, "Home {n}", 1 + n % 4, 1 + n % 5, n % 7) }
    (count, tab) =
      (proposed(warden).size.with_noun("request", "requests"), warden.open_tab("/round"))
    expect tab.texts(css(".stats dd")) == ["3594", "6"]
    tab.click("Send {count}")
    expect tab.is_visible("Sent {count}.")
  })
}

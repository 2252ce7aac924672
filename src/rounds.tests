import calls { Seen }
import tasks
import server/scenarios { TestClient, kill, start }
import ./account { signed_in }
import ./arrangements { asks, plan_of, terms_of }
import ./blocks { with_four_blocks }
import ./households { at_door, confirmed, details_of }
import ./main { play }
import ./notices { mail_for }
import ./proposals { Neighbours, with_two_to_match }
import ./survey
import ./visits { names_to_visit }
import ./people

with scenarios

pub fn proposed(warden: TestClient) -> List<Request> {
  warden.send(Server.proposals.draw_up()).lines
    .map(it => Request { guest_id: it.guest.id, host_id: it.host.id, beds: it.beds })
}

fn waiting(warden: TestClient) -> List<Text> {
  warden.send(Server.survey.all_arrangements())
    .filter(it => it.terms.status is :asked)
    .map(it => "{it.terms.guest?.name else ""} {it.terms.host?.name else ""} {it.terms.beds}")
    .sorted()
}

test "a round makes ordinary requests once, and only a warden sends one" {
  play(() => {
    warden = with_four_blocks()
    ann = with_two_to_match(warden).ann
    sending = Server.rounds.send(proposed(warden))
    expect ann.client.send(sending) fails e and e.kind is :forbidden

    asked = "A household has asked to shelter with you."
    expect mail_for(["zanele", "sipho", "ann"], () => { expect warden.send(sending) == [] })
      == [asked, asked, ""]
    expect waiting(warden) == ["Gogo sipho 2", "Themba zanele 2"] and names_to_visit(warden) == []

    expect mail_for(["zanele", "sipho"], () => {
      expect warden.send(sending)
        == [0, 1].map(position => Skipped { position, reason: "They've already been asked." })
    }) == ["", ""]

    expect warden.send(Server.survey.all_arrangements()).size == 2
  })
}

test "a host without an account is to be visited about a round's request" {
  play(() => {
    warden = with_four_blocks()
    _ = (at_door(warden, "Gogo", 1, 2, 0), at_door(warden, "Oupa", 2, 1, 2))
    expect warden.send(Server.rounds.send(proposed(warden))) == []
    expect waiting(warden) == ["Gogo Oupa 2"] and names_to_visit(warden) == ["Oupa"]
  })
}

test "a line that no longer fits the host's unasked beds is skipped whole" {
  play(() => {
    warden = with_four_blocks()
    Neighbours { ann, sipho, .. } = with_two_to_match(warden)
    requests = proposed(warden)
    _ = (asks(ann, sipho, 1), at_door(warden, "spare", 4, 1, 9))
    expect warden.send(Server.rounds.send(requests))
      == [Skipped { position: 0, reason: "sipho no longer has that many unasked beds." }]
    expect waiting(warden) == ["Themba zanele 2", "ann sipho 1"]
  })
}

test "a line that's no longer allowed is skipped, and the rest are made" {
  play(() => {
    warden = with_four_blocks()
    Neighbours { themba, zanele, .. } = with_two_to_match(warden)
    requests = proposed(warden)
    match each(0..5) {
      0 => _ = warden.send(Server.blocks.link(2, 3))
      1 => themba.change(it => it.people = 1)
      2 => zanele.change(it => it.name = "Thandi")
      3 => warden.send(Server.households.remove(Seen.of(themba.profile())))
      else => warden.send(Server.households.remove(Seen.of(zanele.profile())))
    }

    expect warden.send(Server.rounds.send(requests)).map(it => it.position) == [1]
    expect waiting(warden) == ["Gogo sipho 2"]
  })
}

test "a round never asks for a household with an account, even the warden's own" {
  play(() => {
    warden = with_four_blocks()
    Neighbours { ann, sipho, .. } = with_two_to_match(warden)
    warden.send(Server.households.register(details_of("Own", 1, 2, 0)))
    own_id = warden.send(Server.account.me()).household_id else panic("it's registered")
    expect proposed(warden).size == 2
    request = Request { guest_id: each(copy ann.id, copy own_id), host_id: sipho.id, beds: 1 }
    expect warden.send(Server.rounds.send([request]))[0].reason.contains("has an account")
    expect waiting(warden) == []
  })
}

test "lines that a warden makes up are held to the unasked beds and the need together" {
  play(() => {
    warden = with_four_blocks()
    Neighbours { gogo, themba, zanele, sipho, .. } = with_two_to_match(warden)
    requests = [
      (gogo.id, zanele.id, 1),
      (themba.id, zanele.id, 2),
      (gogo.id, sipho.id, 2),
      (gogo.id, zanele.id, 1),
    ].map(((guest_id, host_id, beds)) => Request { guest_id, host_id, beds })
    expect warden.send(Server.rounds.send(requests)).map(it => it.position) == [1, 2, 3]
    expect waiting(warden) == ["Gogo zanele 1"]
  })
}

test "two wardens and a resident who ask at once never have a round overask a host" {
  play(() => {
    warden = with_four_blocks()
    Neighbours { ann, sipho, .. } = with_two_to_match(warden)
    (other, sending) = (people.invited("wes", :warden).0, Server.rounds.send(proposed(warden)))
    simulate(only: [], () => {
      _ = tasks.map_index(3, i => match i {
        0 => warden.post_call(sending)
        1 => other.post_call(sending)
        else => ann.client.post_call(Server.arrangements.ask(ann.id, sipho.id, 1))
      })

      expect waiting(warden).filter(it => it != "Gogo sipho 2")
        == ["Themba zanele 2", "ann sipho 1"]
      expect plan_of(sipho).guests.map(it => it.terms.beds) is [1] | [2, 1]
    })
  })
}

test "a round is saved once and whole, even if the server crashes or its disk fails" {
  play(() => {
    warden = with_four_blocks()
    _ = (at_door(warden, "Gogo", 1, 2, 2), at_door(warden, "Oupa", 2, 1, 2))
    (same_call, sending) =
      (warden.with_header("idempotency-key", "round"), Server.rounds.send(proposed(warden)))
    _ = simulate(() => same_call.post_call(sending))
    expect same_call.send(sending) == []
    kill()
    start([])
    expect waiting(warden) == ["Gogo Oupa 2", "Oupa Gogo 1"]
  })
}

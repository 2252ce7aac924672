// A household's page, as guests and hosts use it.
import calls { Seen }
import test_tabs { BrowserTab, css }
import server/scenarios { becomes_true, wait }
import ./arrangements
import ./blocks
import ./helpers {
  accepts, asks, at_door, changed, confirmed, confirms, declines, grows_and_asks, mail_for, offered,
  plan_of, proposed, puts_back, skip_to, stays_with, terms_of, with_a_promise, with_four_blocks,
  with_two_too_many,
}
import ./main { play }
import ./rounds

with scenarios, test_tabs

fn headline(tab: BrowserTab) -> Text { tab.texts(css(".cover h2")).join("") }

test "a household asks a suggested host, who accepts, and both see it" {
  play(() => {
    warden = with_four_blocks()
    (ann, bo) = (confirmed(warden, "ann", 1, 3, 0), confirmed(warden, "bo", 2, 1, 4))
    (guest, host) = (ann.client.open_tab("/"), bo.client.open_tab("/"))
    expect headline(guest) == "No place to go yet" and guest.is_visible("No beds are offered.")
    expect host.has_text(css(".suggestions"), "There's no host left to ask")

    guest.click("Ask bo")
    expect headline(guest) == "Waiting for a host to answer"
      and not guest.is_visible("The door of bo")
    expect becomes_true(15s, () => host.is_visible("1 request is waiting for an answer."))
    expect host.is_visible("0 of 4 beds promised") and host.is_visible("The door of ann")

    host.click("Promise 3 beds to ann")
    expect host.is_visible("3 of 4 beds promised")
    expect becomes_true(15s, () => headline(guest) == "Everyone has a bed across a firebreak")
    expect guest.is_visible("3 beds · Church") and guest.is_visible("The door of bo")
    expect guest.count(css(".suggestions")) == 0
  })
}

test "a large household is split between hosts, and each person is drawn as they stand" {
  play(() => {
    warden = with_four_blocks()
    ann = confirmed(warden, "ann", 1, 7, 0)
    stays_with(ann, at_door(warden, "bo", 2, 1, 2), 2)
    _ = asks(ann, at_door(warden, "cy", 3, 1, 1), 1)
    for (name, beds) in [("di", 3), ("ed", 4), ("flo", 2), ("gus", 1)] {
      _ = at_door(warden, name, 4, 1, beds)
    }

    tab = ann.client.open_tab("/")
    expect headline(tab) == "A safe bed for 2 of 7 people"
    expect [".figures span", ".figures .safe", ".figures .asked"].map(it => tab.count(css(it)))
      == [7, 2, 1]
    expect tab.texts(css(".suggestions small")) == [
      "Field · Room for everyone", "4 unasked beds",
      "Field · Room for 3 of 4", "3 unasked beds",
      "Field · Room for 2 of 4", "2 unasked beds",
    ]
    tab.click("See more of the 4 hosts")
    tab.type("Find a host by name", "g".repeat(61))
    expect tab.is_visible("No host of that name can be asked for now.")
    tab.type("Find a host by name", "gu")
    expect tab.texts(css(".suggestions strong")) == ["gus"]
    tab.click("Ask gus")
    expect tab.is_visible("Suggested hosts for 3 people")
  })
}

test "a suggestion's button asks for the unasked beds, and the rest can still be asked for" {
  play(() => {
    warden = with_four_blocks()
    (ann, bo) = (at_door(warden, "ann", 1, 6, 0), confirmed(warden, "bo", 1, 4, 0))
    (zanele, sipho) = (at_door(warden, "zanele", 2, 1, 4), at_door(warden, "sipho", 3, 1, 3))
    _ = (asks(ann, zanele, 4), asks(ann, sipho, 2))
    tab = bo.client.open_tab("/")
    expect tab.texts(css(".suggestions small")) == [
      "Clinic · Room for 3 of 4", "1 unasked bed",
      "Church · Room for everyone", "No unasked beds",
    ]
    expect tab.texts(css(".suggestions button"))
      == ["Ask for 3 beds anyway", "Ask for 1 bed", "Ask for 4 beds"]

    (button, beds) = each(("Ask sipho", 1), ("Ask sipho for 3 beds anyway", 3), ("Ask zanele", 4))
    tab.click(button)
    expect plan_of(bo).hosts.map(it => it.terms.beds) == [beds]
  })
}

test "a host who is filling up is offered just the beds that are left" {
  play(() => {
    warden = with_four_blocks()
    host = confirmed(warden, "host", 2, 1, 4)
    for name in ["ann", "bo", "cy", "di"] { _ = asks(at_door(warden, name, 1, 3, 0), host, 3) }
    tab = host.client.open_tab("/")
    tab.click("Promise 3 beds to ann")
    tab.click("Decline di")
    tab.click("Say no")
    tab.click("Promise 1 bed to bo")
    tab.click("Yes, promise")
    expect tab.is_visible("4 of 4 beds promised") and not tab.is_visible("Decline cy")

    tab.click("Withdraw ann")
    tab.click("Take it back")
    expect tab.is_visible("1 of 4 beds promised")
    expect tab.texts(css(".closed small")) == [
      "Withdrawn by the host, Mar 1, 2027",
      "Lapsed because the host was full, Mar 1, 2027",
      "Declined, Mar 1, 2027",
    ]

    tab.click("Change details")
    tab.type("People you could shelter", "0")
    tab.click("Save")
    expect tab.has_text(css("form"), "1 bed is promised already.")
  })
}

test "a host is warned before a promise makes other requests lapse, and the guest is shown why" {
  play(() => {
    warden = with_four_blocks()
    (host, ann) = (confirmed(warden, "host", 2, 1, 3), confirmed(warden, "ann", 1, 2, 0))
    _ = asks(at_door(warden, "bo", 1, 3, 0), host, 3)
    _ = (asks(ann, host, 2), asks(at_door(warden, "cy", 1, 1, 0), host, 1))
    tab = host.client.open_tab("/")
    tab.click("Promise 3 beds to bo")
    expect tab.has_text(
      css("dialog"),
      "No bed will be left free, so 2 waiting requests will lapse.",
    )
    tab.press("escape")
    expect tab.is_visible("0 of 3 beds promised")
    tab.click("Promise 3 beds to bo")
    tab.click("Yes, promise")
    expect tab.is_visible("3 of 3 beds promised") and tab.count(css(".arrangement")) == 1

    guest = ann.client.open_tab("/")
    expect headline(guest) == "No place to go yet"
    expect guest.is_visible("Lapsed because the host was full, Mar 1, 2027")
  })
}

test "a host's question goes if the request does, and its yes is refused if the request has changed" {
  play(() => {
    warden = with_four_blocks()
    (host, ann) = (confirmed(warden, "host", 2, 1, 3), at_door(warden, "ann", 1, 3, 0))
    (request, _) = (asks(ann, host, 3), asks(at_door(warden, "bo", 1, 1, 0), host, 1))
    tab = host.client.open_tab("/")
    (button, yes) = each(("Promise 3 beds to ann", "Yes, promise"), ("Decline ann", "Say no"))
    tab.click(button)
    if each(true, false) {
      warden.send(Server.arrangements.cancel(Seen.of(request)))
      expect becomes_true(20s, () => tab.count(css("dialog[open]")) == 0)
      expect tab.has_text(css("body"), "This page changed before you could answer")
    } else {
      ann.change(it => it.people = 4)
      wait(20s)
      tab.click(yes)
      expect terms_of(ann, host).status is :asked
    }
  })
}

test "the promise of a host's last beds needs no warning if nobody else is waiting" {
  play(() => {
    warden = with_four_blocks()
    host = confirmed(warden, "host", 2, 1, 3)
    _ = asks(at_door(warden, "bo", 1, 3, 0), host, 3)
    tab = host.client.open_tab("/")
    tab.click("Promise 3 beds to bo")
    expect tab.is_visible("3 of 3 beds promised")
  })
}

test "a host is warned before fewer spare beds make a request lapse" {
  play(() => {
    warden = with_four_blocks()
    (host, ann) = (confirmed(warden, "host", 2, 1, 4), at_door(warden, "ann", 1, 2, 0))
    stays_with(at_door(warden, "bo", 1, 2, 0), host, 2)
    _ = asks(ann, host, 2)
    tab = host.client.open_tab("/")
    tab.click("Change details")
    tab.type("People you could shelter", "3")
    tab.click("Save")
    expect tab.is_visible("2 of 3 beds promised")

    tab.click("Change details")
    tab.type("People you could shelter", "2")
    tab.click("Save")
    expect tab.has_text(css("dialog"), "1 waiting request will lapse.")
    tab.press("escape")
    expect plan_of(ann).cover.asked == 2 and tab.value("People you could shelter") == "2"
    tab.click("Save")
    tab.click("Yes, save")
    expect tab.is_visible("2 of 2 beds promised") and plan_of(ann).hosts[0].terms.status is :lapsed
  })
}

test "a new link flags the arrangement on both households' open pages" {
  play(() => {
    warden = with_four_blocks()
    (ann, bo) = (confirmed(warden, "ann", 1, 3, 0), confirmed(warden, "bo", 2, 1, 4))
    _ = at_door(warden, "cy", 3, 1, 4)
    stays_with(ann, bo, 3)
    (guest, host, office) =
      (ann.client.open_tab("/"), bo.client.open_tab("/"), warden.open_tab("/map?block=1"))
    office.type("Which other block does it touch?", "Church")
    office.click("Record the link")
    expect office.is_visible("That joins two clusters, so 1 arrangement needs another look.")

    expect becomes_true(15s, () => guest.is_visible("Not safe") and host.is_visible("Not safe"))
    expect headline(guest) == "No place to go yet" and not host.is_visible("Confirm 3 beds to ann")
    expect guest.texts(css(".suggestions strong")) == ["cy"]
    guest.click("Cancel with bo")
    guest.click("Yes, cancel")
    expect becomes_true(15s, () => host.is_visible("0 of 4 beds promised"))
  })
}

test "a promise that's six months old is flagged until the host confirms it" {
  set_time_limit(2m)
  play(() => {
    warden = with_four_blocks()
    host = at_door(warden, "bo", 2, 1, 4)
    stays_with(at_door(warden, "ann", 1, 3, 0), host, 3)
    tab = skip_to(Clock.now() + 24h * 180).open_tab("/households/{host.id}")
    expect tab.has_text(css("#guests"), "promised six months ago")
    tab.click("Confirm 3 beds to ann")
    expect not tab.has_text(css("#guests"), "six months")
      and tab.is_visible("Promised Aug 28, 2027")
  })
}

test "a host is asked once, whatever the network does" {
  play(() => {
    warden = with_four_blocks()
    (ann, _) = (confirmed(warden, "ann", 1, 3, 0), at_door(warden, "bo", 2, 1, 4))
    tab = ann.client.open_tab("/")
    tab.set_network(each(:lost_request(1), :lost_reply(1), :repeat(5s)))
    tab.click("Ask bo")
    wait(45s)
    expect plan_of(ann).hosts.size == 1 and headline(tab) == "Waiting for a host to answer"
    expect not tab.has_text(css("body"), "already been asked")
  })
}

test "a request that's overtaken by a new link is refused, with the reason" {
  play(() => {
    warden = with_four_blocks()
    (ann, _) = (confirmed(warden, "ann", 1, 3, 0), at_door(warden, "bo", 2, 1, 4))
    tab = ann.client.open_tab("/")
    tab.set_network(:late_request(2s))
    tab.click("Ask bo")
    _ = warden.send(Server.blocks.link(1, 2))
    expect becomes_true(10s, () => tab.has_text(css("body"), "ann and bo are in the same cluster"))
    expect plan_of(ann).hosts.is_empty()
  })
}

test "a warden can end an arrangement between two accounts, but can't answer for them" {
  play(() => {
    warden = with_four_blocks()
    (ann, bo) = (confirmed(warden, "ann", 1, 3, 0), confirmed(warden, "bo", 2, 1, 4))
    _ = asks(ann, bo, 3)
    tab = warden.open_tab("/households/{bo.id}")
    expect not tab.is_visible("Promise 3 beds to ann") and not tab.is_visible("Decline ann")
    tab.click("End ann with bo")
    tab.click("End it")
    expect ann.client.open_tab("/").is_visible("Ended by a warden, Mar 1, 2027")
  })
}

test "a household's map shows the way to its safe beds, and to no others" {
  play(() => {
    warden = with_four_blocks()
    ann = confirmed(warden, "ann", 1, 9, 0)
    for (name, block, beds) in [("bo", 2, 1), ("cy", 2, 2), ("di", 3, 2)] {
      stays_with(ann, at_door(warden, name, block, 1, beds), beds)
    }

    _ = asks(ann, at_door(warden, "ed", 4, 1, 4), 4)
    _ = warden.send(Server.blocks.link(1, 3))
    tab = ann.client.open_tab("/")
    expect tab.texts(css(".tag")) == ["Home", "3 beds"]
    expect tab.attribute(css(".route"), "d") == "M106 46Q120 46 134 46"
  })
}

test "a host whose guests are now fewer is told, and confirms just the beds they need" {
  play(() => {
    warden = with_four_blocks()
    (ann, bo) = (at_door(warden, "ann", 1, 4, 0), confirmed(warden, "bo", 2, 1, 5))
    stays_with(ann, bo, 4)
    ann.change(it => it.people = 2)
    tab = bo.client.open_tab("/")
    expect tab.is_visible("4 beds · Taps · household of 2")
    expect tab.has_text(css("#guests"), "The number of people has changed.")
    expect not tab.has_text(css("main"), "waiting for an answer")
    tab.click("Confirm 2 beds to ann")
    expect tab.is_visible("2 of 5 beds promised") and tab.count(css(".arrangement .alert")) == 0
  })
}

test "a household that has asked the only host isn't told that nobody offers beds" {
  play(() => {
    warden = with_four_blocks()
    (ann, bo) = (confirmed(warden, "ann", 1, 5, 0), at_door(warden, "bo", 2, 1, 3))
    _ = asks(ann, bo, 3)
    if each(true, false) { declines(bo, ann) }
    expect ann.client.open_tab("/").texts(css(".suggestions .empty"))
      == ["There's no host left to ask for now. Wardens can see who is still looking."]
  })
}

test "a host is offered no yes until a warden has confirmed the household that moved" {
  play(() => {
    warden = with_four_blocks()
    (ann, bo) = (confirmed(warden, "ann", 1, 3, 0), confirmed(warden, "bo", 2, 1, 4))
    stays_with(ann, bo, 3)
    mover = each(copy ann, copy bo)
    mover.change(it => it.block = 3)
    tab = bo.client.open_tab("/")
    expect tab.is_visible("You can say yes once a warden has confirmed both households.")
    expect not tab.is_visible("Confirm 3 beds to ann") and tab.is_visible("Withdraw ann")
    confirms(warden, mover)
    expect becomes_true(15s, () => tab.is_visible("Confirm 3 beds to ann"))
  })
}

test "a guest is told why a host who has moved away still isn't safe" {
  play(() => {
    warden = with_four_blocks()
    (ann, bo) = (confirmed(warden, "ann", 1, 3, 0), confirmed(warden, "bo", 2, 1, 4))
    stays_with(ann, bo, 3)
    _ = warden.send(Server.blocks.link(1, 2))
    bo.change(it => it.block = 4)
    tab = ann.client.open_tab("/")
    expect tab.is_visible("3 beds · Field") and tab.is_visible("Not safe")
    expect tab.has_text(css("#hosts"), "counts in its old block too")
    confirms(warden, bo)
    expect becomes_true(15s, () => headline(tab) == "Everyone has a bed across a firebreak")
    expect not tab.has_text(css("#hosts"), "old block")
  })
}

test "a household that has shrunk is told of the beds that it doesn't need, and so are wardens" {
  play(() => {
    warden = with_four_blocks()
    (ann, zanele, sipho) = with_two_too_many(warden)
    expect ann.client.open_tab("/").has_text(css("main"), "2 beds too many")
    expect warden.open_tab("/overview").texts(css(".surplus li a, .surplus small"))
      == ["ann", "Taps · 2 beds too many"]
    for host in [zanele, sipho] {
      expect not host.client.open_tab("/").has_text(css("main"), "too many")
    }
  })
}

test "a household gives beds back a few at a time, until it has none too many" {
  play(() => {
    warden = with_four_blocks()
    (ann, zanele, _) = with_two_too_many(warden)
    expect warden.open_tab("/households/{ann.id}").count(css(".give-back")) == 0
    tab = ann.client.open_tab("/")
    expect tab.texts(css(".give-back option")) == ["2 beds", "1 bed", "2 beds", "1 bed"]
    tab.type("Beds to give back to sipho", "1 bed")
    tab.click("Give back to sipho")
    expect tab.is_visible("You'll keep 2 beds with them.")
    tab.click("Yes, give back")
    expect tab.has_text(css("main"), "1 bed too many")
    tab.click("Give back to zanele")
    tab.click("Yes, give back")
    expect tab.texts(css(".arrangement hgroup p")) == ["2 beds · Church", "2 beds · Clinic"]
    expect tab.count(css(".give-back")) == 0 and not tab.has_text(css("main"), "too many")
    expect zanele.client.open_tab("/").is_visible("2 of 3 beds promised")
  })
}

test "a warden gives back a whole promise for a household without an account, but no unsafe one" {
  play(() => {
    warden = with_four_blocks()
    gogo = at_door(warden, "gogo", 1, 5, 0)
    for (name, block, beds) in [("bo", 2, 1), ("cy", 3, 3), ("di", 4, 1)] {
      stays_with(gogo, at_door(warden, name, block, 1, beds), beds)
    }

    gogo.change(it => it.people = 2)
    _ = warden.send(Server.blocks.link(1, 4))
    tab = warden.open_tab("/households/{gogo.id}")
    expect tab.texts(css(".give-back option")) == ["1 bed", "2 beds", "1 bed"]
    tab.click("Give back to bo")
    expect tab.is_visible("That's all that they promised, so it cancels this arrangement.")
    tab.click("Yes, give back")
    expect tab.is_visible("Cancelled by the guest, Mar 1, 2027")
  })
}

// ## Two promises from one host

fn answers_offered(tab: BrowserTab) -> List<Text> { tab.texts(css("#guests button.primary")) }

// A host's buttons on one of its guests' cards, which are counted from 1.
fn buttons_on(tab: BrowserTab, card: Int) -> List<Text> {
  tab.texts(css("#guests .arrangement:nth-child({card}) button"))
}

test "a host's button closes a second promise that the guests no longer need" {
  play(() => {
    warden = with_four_blocks()
    (ann, zanele) = with_a_promise(warden, people: 3, spare: 6, promised: 3)
    grows_and_asks(ann, zanele, 5)
    accepts(zanele, ann, 2)
    ann.change(it => it.people = 3)
    tab = zanele.client.open_tab("/")
    expect mail_for(["ann", "zanele"], () => tab.click(css("#guests button.primary")))
      == [changed, ""]
    expect tab.is_visible("3 of 6 beds promised")
    expect plan_of(ann).cover == Cover { safe: 3, asked: 0, without: 0, surplus: 0 }
    expect ann.client.open_tab("/").is_visible("Closed as no longer needed, Mar 1, 2027")
    expect warden.open_tab("/arrangements").count(css("tbody button")) == 0

    ann.change(it => it.people = 5)
    _ = asks(ann, zanele, 2)
  })
}

test "two promises are cut to the guests' number, whichever is confirmed first" {
  play(() => {
    (ann, zanele) = with_a_promise(with_four_blocks(), people: 3, spare: 6, promised: 3)
    grows_and_asks(ann, zanele, 5)
    accepts(zanele, ann, 2)
    ann.change(it => it.people = 4)
    tab = zanele.client.open_tab("/")
    expect answers_offered(tab) == ["Confirm 2 beds", "Confirm 1 bed"]
    (presses, beds) = each((["1 bed", "3 beds"], [1, 3]), (["2 beds", "2 beds"], [2, 2]))
    for press in presses {
      tab.click("Confirm {press} to ann")
      expect plan_of(ann).cover.safe == 4
    }

    expect plan_of(ann).hosts.map(it => it.terms.beds) == beds and answers_offered(tab).is_empty()
  })
}

test "a second request gets only the beds that the first promise leaves the guests short of" {
  play(() => {
    (ann, zanele) = with_a_promise(with_four_blocks(), people: 3, spare: 6, promised: 2)
    grows_and_asks(ann, zanele, 5)
    ann.change(it => it.people = 3)
    expect accepts(zanele, ann, each(2, 3)) fails e
      and e.message == "ann needs only 1 bed in this promise."
    tab = zanele.client.open_tab("/")
    expect answers_offered(tab) == ["Promise 1 bed"]
    tab.click("Promise 1 bed to ann")
    expect tab.is_visible("3 of 6 beds promised")
  })
}

test "a host's button closes a second request that the guests no longer need" {
  play(() => {
    (ann, zanele) = with_a_promise(with_four_blocks(), people: 3, spare: 6, promised: 2)
    grows_and_asks(ann, zanele, 5)
    ann.change(it => it.people = 2)
    expect accepts(zanele, ann, 1) fails e
      and e.message == "zanele has already promised a bed to everyone in ann."
    tab = zanele.client.open_tab("/")
    expect answers_offered(tab) == ["Confirm 2 beds", "Close as no longer needed"]
    tab.click("Close as no longer needed by ann")
    expect tab.is_visible("2 of 6 beds promised")
    expect tab.texts(css(".closed small")) == ["Closed as no longer needed, Mar 1, 2027"]
  })
}

test "a promise is put back whole beside a later one, and is cut when the host confirms it" {
  play(() => {
    warden = with_four_blocks()
    (ann, zanele) = with_a_promise(warden, people: 5, spare: 6, promised: 3)
    (first, _) = (terms_of(ann, zanele), asks(ann, zanele, 2))
    warden.send(Server.arrangements.end(Seen.of(first)))
    ann.change(it => it.people = 3)
    tab = zanele.client.open_tab("/")
    tab.click("Promise 2 beds to ann")

    puts_back(warden, offered(warden)[0])
    expect becomes_true(15s, () => tab.is_visible("5 of 6 beds promised"))
    expect plan_of(ann).cover == Cover { safe: 3, asked: 0, without: 0, surplus: 2 }
    expect tab.texts(css("#guests .arrangement hgroup p"))
      == ["3 beds · Taps · household of 3", "2 beds · Taps · household of 3"]
    expect [1, 2].map(card => buttons_on(tab, card))
      == [["Confirm 1 bed", "Withdraw"], ["Withdraw"]]

    tab.click("Confirm 1 bed to ann")
    expect tab.is_visible("3 of 6 beds promised")
    expect plan_of(ann).cover == Cover { safe: 3, asked: 0, without: 0, surplus: 0 }
  })
}

test "a host can only withdraw a needless promise while it's unsafe or a household isn't confirmed" {
  play(() => {
    warden = with_four_blocks()
    (ann, zanele) = with_a_promise(warden, people: 3, spare: 6, promised: 3)
    grows_and_asks(ann, zanele, 5)
    accepts(zanele, ann, 2)
    ann.change(it => it.people = 3)
    _ = warden.send(Server.blocks.link(1, 2))
    tab = zanele.client.open_tab("/")
    expect [1, 2].map(card => buttons_on(tab, card)) == [["Withdraw"], ["Withdraw"]]

    warden.send(Server.blocks.unlink(1, 2))
    ann.change(it => it.name = "Thandi")
    note = "You can say yes once a warden has confirmed both households."
    expect becomes_true(15s, () => tab.has_text(css("#guests .arrangement:nth-child(2)"), note))
    expect buttons_on(tab, 2) == ["Withdraw"]

    confirms(warden, ann)
    expect becomes_true(15s, () => buttons_on(tab, 2) == ["Close as no longer needed", "Withdraw"])
  })
}

test "a promise that was closed as no longer needed counts toward the three requests" {
  play(() => {
    (ann, zanele) = with_a_promise(with_four_blocks(), people: 3, spare: 6, promised: 3)
    grows_and_asks(ann, zanele, 5)
    accepts(zanele, ann, 2)
    ann.change(it => it.people = 3)
    zanele.client.open_tab("/").click("Close as no longer needed by ann")

    grows_and_asks(ann, zanele, 5)
    ann.client.send(Server.arrangements.cancel(Seen.of(terms_of(ann, zanele))))
    expect ann.client.open_tab("/").has_text(css(".suggestions"), "There's no host left to ask")
    expect asks(ann, zanele, 2) fails e
      and e.message == "They've been asked three times in the last 30 days."
  })
}

test "a button that counted on another promise is refused once that has gone" {
  play(() => {
    (ann, zanele) = with_a_promise(with_four_blocks(), people: 3, spare: 6, promised: 3)
    grows_and_asks(ann, zanele, 5)
    accepts(zanele, ann, 2)
    (people, button, refusal) = each(
      (4, "Confirm 1 bed to ann", "Another promise to these guests has changed"),
      (3, "Close as no longer needed by ann", "ann still needs some of these beds."),
    )
    ann.change(it => it.people = people)
    (tab, first) = (zanele.client.open_tab("/"), Seen.of(plan_of(ann).hosts[0].terms))
    tab.set_network(:late_request(2s))
    tab.click(button)
    ann.client.send(Server.arrangements.give_back(first, 1))
    expect becomes_true(10s, () => tab.has_text(css("body"), refusal))
    expect plan_of(ann).cover.safe == people
  })
}

// ## On paper

// This has the print styles, which the Print button and the browser's own menu both use.
fn printout(tab: BrowserTab, part: Str = "body") -> Text {
  tab.set_printing(true)
  printed = tab.texts(css(part)).join("")
  tab.set_printing(false)
  printed
}

test "a printed plan has a host's door and phone only once they've said yes" {
  set_time_limit(2m)
  play(() => {
    (warden, way) = (with_four_blocks(), each("by hand", "by a round", "with an account"))
    gogo = if way == "with an account" {
      confirmed(warden, "Gogo", 1, 4, 0)
    } else {
      at_door(warden, "Gogo", 1, 4, 0)
    }

    (themba, sipho) = (at_door(warden, "Themba", 2, 1, 2), confirmed(warden, "sipho", 3, 1, 4))
    gogo.change(it => (it.phone, it.needs) = ("073 555 0101", "A wheelchair"))
    themba.change(it => it.phone = "073 555 0102")
    sipho.change(it => it.phone = "073 555 0103")
    stays_with(gogo, themba, 2)
    if way == "by a round" {
      _ = warden.send(Server.rounds.send(proposed(warden)))
    } else {
      _ = asks(gogo, sipho, 2)
    }

    tab = warden.open_tab("/households/{gogo.id}")
    sheet = printout(tab)
    for text in ["The door of Themba", "073 555 0102", "sipho", "Waiting for an answer"] {
      expect sheet.contains(text)
    }

    for text in ["The door of sipho", "073 555 0103"] {
      expect tab.is_visible(text) and not sheet.contains(text)
    }

    accepts(sipho, gogo, 2)
    expect becomes_true(15s, () => not tab.is_visible("Waiting for an answer"))
    expect printout(tab).contains("The door of sipho") and printout(tab).contains("073 555 0103")

    tab.click("Themba")
    for text in ["The door of Gogo", "073 555 0101", "A wheelchair"] {
      expect printout(tab).contains(text)
    }
  })
}

test "a host who is also asking has their door printed, and their needs only as a guest's" {
  set_time_limit(2m)
  play(() => {
    warden = with_four_blocks()
    (gogo, sipho) = (at_door(warden, "Gogo", 1, 2, 2), confirmed(warden, "sipho", 3, 2, 2))
    (door, phone, needs) = ("The door of sipho", "073 555 0103", "Insulin")
    sipho.change(it => (it.phone, it.needs) = (phone, needs))
    _ = (asks(gogo, sipho, 2), asks(sipho, gogo, 2))
    tab = warden.open_tab("/households/{gogo.id}")
    (as_host, as_guest) = (printout(tab, part: "#hosts"), printout(tab, part: "#guests"))
    expect as_host.starts_with("Where to go after a fire")
      and as_guest.starts_with("Room for others")
    expect [door, phone, needs].map(it => as_host.contains(it)) == [true, true, false]
    expect [door, phone, needs].all(it => as_guest.contains(it))

    declines(gogo, sipho)
    expect becomes_true(15s, () => not tab.is_visible(needs))
    sheet = printout(tab)
    expect not [door, phone, needs].any(it => sheet.contains(it))
    expect tab.is_visible(door) and tab.is_visible(phone)
  })
}

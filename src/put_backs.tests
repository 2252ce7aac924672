import tasks
import test_tabs { css }
import server/scenarios { TestClient, becomes_true, kill, start, wait }
import ./arrangements
import ./blocks
import ./helpers {
  Resident, accepts, asks, at_door, changed, confirmed, confirms, declines, ends, invited, mail_for,
  moves_in, names_to_visit, offered, plan_of, puts_back, skip_to, stays_with, table_rows, tells,
  terms_of, with_a_promise, with_four_blocks,
}
import ./households
import ./main { play }
import ./plans
import ./review { Cover }
import ./survey
import ./visits

with scenarios

// Tries a put-back that has to change nothing and mail nobody, and returns why it's refused.
fn refusal_of(warden: TestClient, offer: Offer) -> Text {
  before = (warden.send(Server.survey.all_arrangements()), warden.send(Server.visits.list()))
  var reason = ""
  expect mail_for(["ann", "zanele"], () => {
    reason = warden.post_call(Server.put_backs.put_back(Seen.of(offer))).text_at("message")
  }) == ["", ""]

  expect (warden.send(Server.survey.all_arrangements()), warden.send(Server.visits.list()))
    == before
  reason
}

test "any warden puts a promise back, once, and neither household can" {
  play(() => {
    (warden, (wes, _)) = (with_four_blocks(), invited("wes", :warden))
    (ann, zanele) = with_a_promise(warden)
    promise = copy plan_of(ann).hosts[0]
    wait(1h)
    offer = ends(warden, ann, zanele)
    expect plan_of(ann).cover.safe == 0
    kill()
    start([])
    for home in [copy ann, copy zanele] {
      expect puts_back(home.client, offer) fails e and e.kind is :forbidden
      expect offered(home.client) fails e and e.kind is :forbidden
    }

    expect mail_for(["ann", "zanele"], () => puts_back(wes, offer)) == [changed, changed]
    plan = plan_of(ann)
    expect plan.cover.safe == 4 and plan.hosts == [promise]
    expect promise.contact?.door == "The door of zanele"
      and promise.contact?.phone == "073 555 0142"
    expect wes.send(Server.survey.roll_call(1)).map(it => it.hosts) == [[promise]]
    expect wes.send(Server.survey.all_arrangements()).map(it => it.terms) == [promise.terms]
    expect offered(wes).is_empty() and refusal_of(wes, offer) == "That arrangement is already open."
  })
}

test "a household without an account is to be visited again, with no warning" {
  play(() => {
    warden = with_four_blocks()
    (gogo, sipho) = (at_door(warden, "Gogo", 1, 2, 0), confirmed(warden, "sipho", 3, 1, 4))
    stays_with(gogo, sipho, 2)
    offer = ends(warden, gogo, sipho)
    tells(warden, gogo)
    expect mail_for(["sipho"], () => puts_back(warden, offer)) == [changed]
    expect plan_of(gogo).cover.safe == 2
    expect warden.send(Server.visits.list()).map(it => (it.name, it.has_warning))
      == [("Gogo", false)]
  })
}

test "a promise keeps its date, and can be put back for less than 7 days after each ending" {
  play(() => {
    (ann, zanele) = with_a_promise(with_four_blocks())
    day_0 = plan_of(ann).hosts[0].changed_at
    var warden = skip_to(day_0 + 24h * 175)
    ann_by_warden = Resident { ..ann, client: warden }
    first = ends(warden, ann_by_warden, zanele)
    warden = skip_to(day_0 + 24h * 181)
    puts_back(warden, first)

    ann_later = Resident { ..ann, client: warden }
    plan = plan_of(ann_later)
    expect plan.hosts.map(it => (it.changed_at, it.concerns)) == [(day_0, [:overdue])]
    expect plan.cover.safe == 4

    (second, is_in_time) = (ends(warden, ann_later, zanele), each(true, false))
    warden = skip_to(second.ended_at + 24h * 7 - if is_in_time { 1m } else { 0s })
    if is_in_time {
      expect offered(warden) == [second]
      puts_back(warden, second)
      expect warden.send(Server.plans.of(ann.id)).hosts == plan.hosts
    } else {
      expect offered(warden).is_empty()
      expect refusal_of(warden, second) == "That promise was ended 7 days ago or more."
    }
  })
}

test "a promise keeps its beds and what was agreed, so it's flagged for what has changed since" {
  play(() => {
    warden = with_four_blocks()
    (ann, zanele) = with_a_promise(warden)
    (offer, people, has_moved) = (ends(warden, ann, zanele), each(5, 3), each(false, true))
    ann.change(it => it.people = people)
    if has_moved {
      zanele.change(it => it.block = 4)
      confirms(warden, zanele)
    }

    puts_back(warden, offer)
    plan = plan_of(ann)
    expect plan.hosts.map(it => (it.terms.beds, it.concerns))
      == [(4, if has_moved { [:moved, :size_changed] } else { [:size_changed] })]
    expect plan.cover
      == if people == 5 {
        Cover { safe: 4, asked: 0, without: 1, surplus: 0 }
      } else {
        Cover { safe: 3, asked: 0, without: 0, surplus: 1 }
      }
  })
}

test "guests who have found other beds have too many" {
  play(() => {
    warden = with_four_blocks()
    (ann, zanele) = with_a_promise(warden)
    offer = ends(warden, ann, zanele)
    stays_with(ann, confirmed(warden, "sipho", 3, 1, 4), 4)
    puts_back(warden, offer)
    expect plan_of(ann).cover == Cover { safe: 4, asked: 0, without: 0, surplus: 4 }
  })
}

test "a promise isn't put back once the guests have asked again, whatever became of that" {
  play(() => {
    warden = with_four_blocks()
    (ann, zanele) = with_a_promise(warden)
    offer = ends(warden, ann, zanele)
    request = asks(ann, zanele, 4)
    if each(true, false) {
      ann.client.send(Server.arrangements.cancel(Seen.of(request)))
    }

    expect offered(warden).is_empty()
    expect refusal_of(warden, offer) == "The guests have asked that host again since it was ended."
  })
}

test "a request from before the ending isn't asking again, even if it's answered after" {
  play(() => {
    warden = with_four_blocks()
    (ann, zanele) = with_a_promise(warden, promised: 3)
    ann.change(it => it.beds = 1)
    (promise, request) = (terms_of(ann, zanele), asks(ann, zanele, 1))
    warden.send(Server.arrangements.end(Seen.of(promise)))
    wait(1h)
    zanele.client.send(Server.arrangements.accept(Seen.of(request), 1))
    _ = asks(zanele, ann, 1)
    puts_back(warden, offered(warden)[0])
    expect plan_of(ann).cover.safe == 4
  })
}

test "a promise isn't put back once the host has said no to those guests" with test_tabs {
  play(() => {
    warden = with_four_blocks()
    (ann, zanele) = with_a_promise(warden, promised: 3)
    (promise, _) = (terms_of(ann, zanele), asks(ann, zanele, 1))
    if each(false, true) { accepts(zanele, ann, 1) }
    second = terms_of(ann, zanele)
    warden.send(Server.arrangements.end(Seen.of(promise)))
    offer = copy offered(warden)[0]
    zanele.client.send(Server.arrangements.decline(Seen.of(second)))
    zanele.change(it => it.door = "Blue")

    expect refusal_of(warden, offer) == "The host has said no to those guests since it was ended."
    expect plan_of(ann).hosts.all(it => it.contact is none)
    expect warden.open_tab("/arrangements").count(css("tbody button")) == 0
  })
}

test "a no from before the last ending doesn't count, and nor does one to or from someone else" {
  play(() => {
    warden = with_four_blocks()
    (ann, zanele) = with_a_promise(warden, promised: 3)
    ann.change(it => it.beds = 1)
    (promise, _) = (terms_of(ann, zanele), asks(ann, zanele, 1))
    (bo, sipho) = (at_door(warden, "bo", 1, 1, 0), at_door(warden, "sipho", 3, 1, 4))
    ending = Server.arrangements.end(Seen.of(promise))
    if each(false, true) {
      warden.send(ending)
      puts_back(warden, offered(warden)[0])
    }

    declines(zanele, ann)
    warden.send(ending)
    for (guest, host) in [(bo, copy zanele), (copy ann, sipho), (copy zanele, copy ann)] {
      _ = asks(guest, host, 1)
      declines(host, guest)
    }

    puts_back(warden, offered(warden)[0])
    expect plan_of(ann).cover.safe == 3
  })
}

test "requests lapse if the host is left full, and the warden has to have been shown how many" {
  play(() => {
    warden = with_four_blocks()
    (ann, zanele) = with_a_promise(warden)
    (bo, gogo) = (confirmed(warden, "bo", 3, 2, 0), at_door(warden, "Gogo", 1, 2, 0))
    unwarned = ends(warden, ann, zanele)
    _ = (asks(bo, zanele, 2), asks(gogo, zanele, 2))
    expect puts_back(warden, unwarned) fails e and e.code == "changed_elsewhere"
    expect terms_of(ann, zanele).status is :ended and terms_of(bo, zanele).status is :asked

    is_left_full = each(true, false)
    if not is_left_full { zanele.change(it => it.beds = 5) }
    offer = copy offered(warden)[0]
    expect offer.lapsing == if is_left_full { 2 } else { 0 }
    expect mail_for(["ann", "zanele", "bo"], () => puts_back(warden, offer))
      == [changed, changed, if is_left_full { changed } else { "" }]
    expect terms_of(bo, zanele).status == if is_left_full { :lapsed } else { :asked }
    expect names_to_visit(warden).has("Gogo") == is_left_full
  })
}

test "no other closed arrangement can be put back" {
  play(() => {
    warden = with_four_blocks()
    (ann, zanele) = (confirmed(warden, "ann", 1, 4, 0), confirmed(warden, "zanele", 2, 1, 4))
    closing = each("ended request", "declined", "withdrawn", "cancelled", "lapsed")
    _ = asks(ann, zanele, 4)
    if closing is "withdrawn" | "cancelled" {
      accepts(zanele, ann, 4)

      // An earlier ending has to leave nothing behind.
      if each(true, false) { puts_back(warden, ends(warden, ann, zanele)) }
    }

    seen = Seen.of(terms_of(ann, zanele))
    match closing {
      "ended request" => warden.send(Server.arrangements.end(seen))
      "cancelled" => ann.client.send(Server.arrangements.cancel(seen))
      "lapsed" => zanele.change(it => it.beds = 0)
      else => declines(zanele, ann)
    }

    entry = copy plan_of(ann).hosts[0]
    expect offered(warden).is_empty()
    expect refusal_of(warden, Offer { terms: entry.terms, ended_at: entry.changed_at, lapsing: 0 })
      == if closing == "ended request" {
        "That was only a request, or it was ended before promises could be put back."
      } else {
        "Only a promise that a warden ended can be put back."
      }
  })
}

test "a promise isn't put back while it would break a rule, and can be once that's mended" {
  play(() => {
    warden = with_four_blocks()
    (ann, zanele) = with_a_promise(warden)
    offer = ends(warden, ann, zanele)

    zanele.change(it => it.beds = 3)
    expect refusal_of(warden, offer) == "zanele has 3 beds left, and can't promise 4."
    zanele.change(it => it.beds = 5)
    bo = confirmed(warden, "bo", 3, 2, 0)
    stays_with(bo, zanele, 2)
    expect refusal_of(warden, offer) == "zanele has 3 beds left, and can't promise 4."
    declines(zanele, bo)

    _ = warden.send(Server.blocks.link(1, 2))
    expect refusal_of(warden, offer)
      == "ann and zanele are in the same cluster, so one fire could reach both."
    warden.send(Server.blocks.unlink(1, 2))

    mover = each(copy ann, copy zanele)
    mover.change(it => it.block = 4)
    expect refusal_of(warden, offer)
      == "A warden has to confirm {mover.profile().details.name} first."
    expect offered(warden) == [offer]
    confirms(warden, mover)
    puts_back(warden, offer)
    expect plan_of(ann).cover.safe == 4
  })
}

test "a promise isn't put back once either household has left, even if it has come back" {
  play(() => {
    warden = with_four_blocks()
    (ann, zanele) = with_a_promise(warden)
    (gogo, sipho) = (at_door(warden, "Gogo", 1, 2, 0), at_door(warden, "sipho", 3, 1, 4))
    stays_with(gogo, sipho, 2)
    (offer, unrelated) = (ends(warden, ann, zanele), ends(warden, gogo, sipho))

    leaver = each(copy ann, copy zanele)
    profile = leaver.profile()
    each(copy leaver.client, copy warden).send(Server.households.remove(Seen.of(profile)))
    if each(true, false) {
      _ = moves_in(warden, leaver.client, profile.details.name, profile.details.block, 4, 4)
    }

    expect offered(warden) == [unrelated]
    expect refusal_of(warden, offer) == "One of the households has left since it was ended."
  })
}

test "a put-back that has several faults is refused for them in a fixed order" {
  play(() => {
    warden = with_four_blocks()
    (ann, zanele) = with_a_promise(warden)
    offer = ends(warden, ann, zanele)
    zanele.change(it => (it.beds, it.name) = (3, "Zee"))
    _ = warden.send(Server.blocks.link(1, 2))
    expect refusal_of(warden, offer) == "A warden has to confirm Zee first."
    confirms(warden, zanele)
    expect refusal_of(warden, offer)
      == "ann and Zee are in the same cluster, so one fire could reach both."
    warden.send(Server.blocks.unlink(1, 2))
    expect refusal_of(warden, offer) == "Zee has 3 beds left, and can't promise 4."

    _ = asks(ann, zanele, 3)
    declines(zanele, ann)
    expect refusal_of(warden, offer) == "The guests have asked that host again since it was ended."
    ann.client.send(Server.households.remove(Seen.of(ann.profile())))
    expect refusal_of(warden, offer) == "One of the households has left since it was ended."
  })
}

test "a late put-back doesn't undo a newer ending" {
  play(() => {
    warden = with_four_blocks()
    (ann, zanele) = with_a_promise(warden)
    offer = ends(warden, ann, zanele)
    puts_back(warden, offer)
    wait(1m)
    _ = ends(warden, ann, zanele)
    expect puts_back(warden, offer) fails e and e.code == "changed_elsewhere"
  })
}

test "of two put-backs and a promise of the same beds, all at once, just one succeeds" {
  play(() => {
    warden = with_four_blocks()
    (ann, bo) = (at_door(warden, "ann", 1, 4, 0), at_door(warden, "bo", 1, 2, 0))
    host = at_door(warden, "host", 2, 1, 5)
    stays_with(ann, host, 4)
    putting_back = Server.put_backs.put_back(Seen.of(ends(warden, ann, host)))
    racing = [
      copy putting_back,
      copy putting_back,
      Server.arrangements.accept(Seen.of(asks(bo, host, 2)), 2),
    ]
    simulate(only: [], () => {
      statuses = tasks.map_index(3, i => warden.post_call(racing[i]).status())
      expect statuses.count(it => it == 200) == 1 and statuses.all(it => it < 500)
      expect (plan_of(ann).cover.safe, plan_of(bo).cover.safe)
        == if statuses[2] == 200 { (0, 2) } else { (4, 0) }
    })
  })
}

// ## Through the page

const button = "Put back ann with zanele"

test "just the ended promise's row has the button, which puts it back" with test_tabs {
  play(() => {
    warden = with_four_blocks()
    (ann, zanele) = with_a_promise(warden)
    (bo, sipho) = (at_door(warden, "bo", 1, 2, 0), at_door(warden, "sipho", 3, 1, 4))
    warden.send(Server.arrangements.end(Seen.of(asks(bo, sipho, 2))))
    stays_with(bo, sipho, 2)
    declines(sipho, bo)
    stays_with(zanele, sipho, 1)
    zanele.client.send(Server.arrangements.cancel(Seen.of(terms_of(zanele, sipho))))
    wait(24h)
    _ = ends(warden, ann, zanele)

    tab = warden.open_tab("/arrangements")
    expect tab.count(css("tbody tr")) == 4 and tab.texts(css("tbody button")) == ["Put back"]
    tab.set_network(each(:ok, :lost_reply(1)))
    tab.click(button)
    expect becomes_true(30s, () => tab.is_visible("The promise of zanele to ann is back."))
    expect table_rows(tab, 7)[0] == "ann | Taps | zanele | Church | 4 | Promised | Mar 1, 2027"
    expect tab.count(css("tbody tr")) == 4 and tab.count(css("tbody button")) == 0
  })
}

test "a warden is warned that a request will lapse, and may think again" with test_tabs {
  play(() => {
    warden = with_four_blocks()
    (ann, zanele) = with_a_promise(warden)
    (bo, _) = (confirmed(warden, "bo", 3, 2, 0), ends(warden, ann, zanele))
    _ = asks(bo, zanele, 2)
    tab = warden.open_tab("/arrangements")
    tab.click(button)
    expect tab.has_text(css("dialog"), "1 waiting request will lapse")
    tab.click("Cancel")
    expect terms_of(ann, zanele).status is :ended

    tab.click(button)
    expect mail_for(["bo"], () => tab.click("Yes, put it back")) == [changed]
    expect table_rows(tab, 7) == [
      "ann | Taps | zanele | Church | 4 | Promised | Mar 1, 2027",
      "bo | Clinic | zanele | Church | 2 | Lapsed because the host was full | Mar 1, 2027",
    ]
  })
}

test "a warden is told why a promise can't be put back" with test_tabs {
  play(() => {
    warden = with_four_blocks()
    (ann, zanele) = with_a_promise(warden)
    _ = ends(warden, ann, zanele)
    zanele.change(it => it.beds = 3)
    tab = warden.open_tab("/arrangements")
    tab.click(button)
    expect tab.screen().contains("zanele has 3 beds left, and can't promise 4.")
    expect not tab.screen().contains("is back")
  })
}

test "a warning that has gone out of date can't be agreed to" with test_tabs {
  play(() => {
    warden = with_four_blocks()
    (ann, zanele) = with_a_promise(warden)
    _ = (ends(warden, ann, zanele), asks(confirmed(warden, "bo", 3, 2, 0), zanele, 2))
    tab = warden.open_tab("/arrangements")
    tab.click(button)
    _ = asks(at_door(warden, "Gogo", 1, 2, 0), zanele, 2)
    wait(20s)
    tab.click("Yes, put it back")
    expect terms_of(ann, zanele).status is :ended

    tab.click(button)
    expect tab.has_text(css("dialog"), "2 waiting requests will lapse")
    _ = asks(ann, zanele, 4)
    expect becomes_true(20s, () => not tab.is_visible("Yes, put it back"))
    expect not tab.is_visible(button)
  })
}

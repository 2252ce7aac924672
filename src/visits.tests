import tasks
import test_tabs { BrowserTab, css }
import time
import server/scenarios { kill, start, wait }
import ./arrangements
import ./blocks
import ./helpers {
  Resident, accepts, asks, at_door, changed, confirmed, confirms, declines, mail_for,
  names_to_visit, news_for, plan_of, stays_with, table_rows, tells, terms_of, with_four_blocks,
}
import ./households
import ./main { play }
import ./sample_settlement
import ./survey

with scenarios, test_tabs

test "a household whose host has moved is to be visited until a warden has told it" {
  play(() => {
    warden = with_four_blocks()
    (gogo, zanele) = (at_door(warden, "Gogo", 1, 2, 0), confirmed(warden, "zanele", 2, 1, 2))
    stays_with(gogo, zanele, 2)
    tells(warden, gogo)
    zanele.change(it => it.block = 3)
    expect plan_of(gogo).cover.safe == 2 and plan_of(gogo).hosts[0].concerns == [:moved]
    expect names_to_visit(warden) == ["Gogo"]
    expect accepts(zanele, gogo, 2) fails e and e.message == "A warden has to confirm zanele first."

    confirms(warden, zanele)
    accepts(zanele, gogo, 2)
    kill()
    start([])
    expect plan_of(gogo).hosts[0].concerns.is_empty() and names_to_visit(warden) == ["Gogo"]
    tells(warden, gogo)
    expect names_to_visit(warden).is_empty()
  })
}

test "a host's new door is news that a warden has to have seen before marking its guest as told" {
  play(() => {
    warden = with_four_blocks()
    (gogo, ann) = (at_door(warden, "Gogo", 1, 2, 0), confirmed(warden, "ann", 1, 2, 0))
    zanele = confirmed(warden, "zanele", 2, 1, 4)
    for guest in [copy gogo, copy ann] { stays_with(guest, zanele, 2) }
    shown = news_for(warden, gogo)
    expect mail_for(["ann"], () => zanele.change(it => it.door = "Blue")) == [changed]
    expect warden.send(Server.survey.overview()).flagged.total == 0
    expect warden.send(Server.visits.mark_told(shown)) fails e and e.code == "changed_elsewhere"
    tells(warden, gogo)
    expect names_to_visit(warden).is_empty()
  })
}

test "a step in a household's own name is news only to the other, and only wardens see that" {
  play(() => {
    warden = with_four_blocks()
    (gogo, themba) = (at_door(warden, "Gogo", 1, 2, 0), at_door(warden, "Themba", 2, 1, 2))
    confirms(warden, gogo)
    _ = asks(gogo, themba, 2)
    expect names_to_visit(warden) == ["Themba"]
    tells(warden, themba)
    accepts(themba, gogo, 2)
    expect names_to_visit(warden) == ["Gogo"]

    ann = confirmed(warden, "ann", 1, 1, 0).client
    expect ann.send(Server.visits.list()) fails e and e.kind is :forbidden
    expect ann.send(Server.visits.mark_told(news_for(warden, gogo))) fails e
      and e.kind is :forbidden
    warden.send(Server.households.remove(Seen.of(gogo.profile())))
    expect names_to_visit(warden) == ["Themba"]
  })
}

test "news of an unsafe arrangement comes first, and then whoever has waited longest" {
  play(() => {
    warden = with_four_blocks()
    host = confirmed(warden, "host", 4, 1, 9)
    guests =
      [("a", 1), ("b", 2), ("c", 1)].map(((name, block)) => at_door(warden, name, block, 1, 0))
    for guest in guests.reversed() {
      stays_with(guest, host, 1)
      wait(1m)
    }

    accepts(host, guests[2], 1)
    expect names_to_visit(warden) == ["c", "b", "a"]
    _ = warden.send(Server.blocks.link(2, 4))
    warden.send(Server.arrangements.end(Seen.of(terms_of(guests[1], host))))
    expect names_to_visit(warden) == ["b", "c", "a"]
  })
}

test "a warden can't mark news that came after another warden's visit" {
  play(() => {
    warden = with_four_blocks()
    (gogo, host) = (at_door(warden, "Gogo", 1, 2, 0), confirmed(warden, "host", 2, 1, 2))
    stays_with(gogo, host, 2)
    marking = Server.visits.mark_told(news_for(warden, gogo))
    tells(warden, gogo)
    expect warden.send(marking) fails e and e.kind is :not_found
    accepts(host, gogo, 2)
    expect warden.send(marking) fails e and e.code == "changed_elsewhere"
  })
}

test "news that comes just as a household is marked as told isn't lost" {
  play(() => {
    warden = with_four_blocks()
    (gogo, host) = (at_door(warden, "Gogo", 1, 2, 0), at_door(warden, "host", 2, 1, 2))
    stays_with(gogo, host, 2)
    calls = [
      Server.visits.mark_told(news_for(warden, gogo)),
      Server.arrangements.decline(Seen.of(terms_of(gogo, host))),
    ]
    simulate(only: [], () => {
      _ = tasks.map_index(2, i => warden.post_call(calls[i]))
      expect names_to_visit(warden).has("Gogo")
    })
  })
}

// ## Through the page

fn marks(tab: BrowserTab, name: Str) {
  tab.click("Mark {name} as told")
  tab.click("Yes, they have it")
}

test "the overview still shows a household without email once its host's move is unflagged" {
  play(() => {
    warden = with_four_blocks()
    (gogo, zanele) = (at_door(warden, "Gogo", 1, 2, 0), confirmed(warden, "zanele", 2, 1, 2))
    stays_with(gogo, zanele, 2)
    zanele.change(it => it.block = 3)
    confirms(warden, zanele)
    accepts(zanele, gogo, 2)
    expect plan_of(gogo).hosts[0].concerns.is_empty()
    expect warden.open_tab("/overview").has_text(css("main"), "Gogo")
  })
}

test "a warden works through the visits, on the overview and in the full list" {
  play(() => {
    tab = sample_settlement.build().open_tab("/overview")
    expect tab.texts(css(".visits li span > a")) == [
      "Petersen family", "Jacobs family", "Mama Zodwa", "Gogo Nomsa", "Banda family",
      "Adams family",
    ]
    expect tab.count(css(".visits .badge")) == 2
    expect tab.texts(css(".visits small"))[0] == "Railway · H11, by the footbridge · 073 555 0108"
    marks(tab, "Petersen family")
    tab.click("See the full list of 5")
    expect table_rows(tab, 7)[..2] == [
      "Jacobs family Unsafe arrangement | Old Bus Stop | C22, green roof | 073 555 0103 | Mar 1, 2027 | Mar 1, 2027, 9:00:00 AM | Mark as told",
      "Mama Zodwa | Hilltop | K1, the crèche | 073 555 0110 | Mar 1, 2027 | Mar 1, 2027, 9:00:00 AM | Mark as told",
    ]
    for name in ["Jacobs family", "Mama Zodwa", "Gogo Nomsa", "Banda family", "Adams family"] {
      marks(tab, name)
    }

    expect tab.is_visible("Nobody is waiting for a visit.")
    tab.click("Overview")
    expect tab.is_visible("Nobody is waiting for a visit.")
  })
}

test "news that comes while the question is open stops the yes, even in the same second" {
  play(() => {
    warden = with_four_blocks()
    (gogo, host) = (at_door(warden, "Gogo", 1, 2, 0), confirmed(warden, "host", 2, 1, 2))
    stays_with(gogo, host, 2)
    tab = warden.open_tab(each("/overview", "/visits"))
    tab.click("Mark Gogo as told")
    accepts(host, gogo, 2)
    wait(each(0s, 20s))
    tab.click("Yes, they have it")
    expect names_to_visit(warden) == ["Gogo"]
    wait(5s)
    marks(tab, "Gogo")
    expect names_to_visit(warden).is_empty()
  })
}

// ## The time of the latest news

// Waits until that time of the morning, on the day that a scene starts.
fn wait_until(time_of_day: Str) {
  wait((time.parse("2027-03-01T{time_of_day}Z") else panic("it isn't a time")) - Clock.now())
}

fn time_in_row(tab: BrowserTab, home: Resident) -> Text {
  link = "a[href$='{home.id}']"
  tab.texts(css("li:has({link}) time, tr:has({link}) time")).join("")
}

fn time_on_plan(tab: BrowserTab) -> Text { tab.texts(css("main time")).join("") }

test "a household's row, its plan and the question all have the time of its latest news" {
  play(() => {
    warden = with_four_blocks()
    (gogo, themba) = (at_door(warden, "Gogo", 1, 2, 0), at_door(warden, "Themba", 2, 2, 0))
    (zanele, sipho) = (confirmed(warden, "zanele", 2, 1, 2), confirmed(warden, "sipho", 3, 1, 2))
    _ = asks(gogo, zanele, 2)
    wait_until("10:00:00")
    accepts(zanele, gogo, 2)
    stays_with(themba, sipho, 2)
    (tab, plan_tab) =
      (warden.open_tab(each("/overview", "/visits")), warden.open_tab("/households/{gogo.id}"))
    expect time_in_row(tab, gogo) == "Mar 1, 2027, 10:00:00 AM"
    expect time_on_plan(plan_tab) == "Mar 1, 2027, 10:00:00 AM"

    way_back = each("left open", "opened again", "back")
    if way_back == "back" { tab.click(css("a[href$='{gogo.id}']")) }
    wait_until("10:05:00")
    zanele.change(it => it.door = "Blue")
    wait(20s)
    if way_back == "back" { tab.back() } else if way_back == "opened again" { tab.reload() }
    expect time_in_row(tab, gogo) == "Mar 1, 2027, 10:05:00 AM"
    expect time_on_plan(plan_tab) == "Mar 1, 2027, 10:05:00 AM"
    expect names_to_visit(warden) == ["Gogo", "Themba"]

    wait_until("10:20:00")
    marks(tab, "Themba")
    tab.click("Mark Gogo as told")
    expect tab.is_visible("Has Gogo had the plan of Mar 1, 2027, 10:05:00 AM?")
    tab.click("Not yet")
    expect names_to_visit(warden) == ["Gogo"]
    marks(tab, "Gogo")
    expect names_to_visit(warden).is_empty()
    wait(20s)
    expect time_on_plan(plan_tab) == ""
  })
}

test "a printed plan has the time of the latest news" {
  play(() => {
    warden = with_four_blocks()
    (gogo, zanele) = (at_door(warden, "Gogo", 1, 2, 0), confirmed(warden, "zanele", 2, 1, 2))
    stays_with(gogo, zanele, 2)
    wait_until("09:05:00")
    zanele.change(it => it.door = "Blue")
    tab = warden.open_tab("/households/{gogo.id}")
    tab.set_printing(true)
    expect time_on_plan(tab) == "Mar 1, 2027, 9:05:00 AM" and tab.is_visible("Blue")
  })
}

test "a yes is refused if news has come since the question was put, however long ago" {
  play(() => {
    warden = with_four_blocks()
    (gogo, zanele) = (at_door(warden, "Gogo", 1, 2, 0), confirmed(warden, "zanele", 2, 1, 2))
    stays_with(gogo, zanele, 2)
    tab = warden.open_tab(each("/overview", "/visits"))
    tab.click("Mark Gogo as told")
    wait_until("09:05:00")
    declines(zanele, gogo)
    wait(each(1m, 11m))
    tab.click("Yes, they have it")
    expect tab.screen().contains("There's been more news for this household.")
    expect names_to_visit(warden) == ["Gogo"]

    tab.click("Mark Gogo as told")
    expect tab.is_visible("Has Gogo had the plan of Mar 1, 2027, 9:05:00 AM?")
    tab.click("Yes, they have it")
    expect names_to_visit(warden).is_empty()
  })
}

test "a household's row doesn't read the same once its host has withdrawn" {
  play(() => {
    warden = with_four_blocks()
    (gogo, zanele) = (at_door(warden, "Gogo", 1, 2, 0), confirmed(warden, "zanele", 2, 1, 2))
    stays_with(gogo, zanele, 2)
    tab = warden.open_tab("/visits")
    before = tab.texts(css("tbody tr"))
    tab.click("Gogo")
    wait(1m)
    declines(zanele, gogo)
    tab.back()
    expect tab.texts(css("tbody tr")) != before
  })
}

// ## Any order of news, waits and presses

type Guest = gogo | oupa
type Meanwhile = news(Guest) | a_minute | eleven_minutes
type Detour = stay | reload | to_plan_and_back

// Things happen before the warden presses a household's button, and while the question is open.
data Call {
  before: [Meanwhile; 2],
  detour: Detour,
  guest: Guest,
  during: [Meanwhile; 2],
  is_yes: Bool,
}

// `untold` has the time of the latest news for each guest who hasn't been told it.
data Street { guests: List<Resident>, hosts: List<Resident>, untold: Map<Guest, Text> = Map() }

fn Street.let_happen(edit self, events: [Meanwhile]) {
  for event in events {
    match event {
      :news(guest) => {
        wait(Duration.from_ms(1000 - Clock.now().ms() % 1000))
        (now, at) = (Clock.now(), Int(guest))
        @hosts[at].change(it => it.door = "The door since {now}")

        // The page has a 12-hour clock, so this is just the minutes and the seconds.
        @untold[guest] = "{now}"[13..19]
      }
      :a_minute => wait(1m)
      :eleven_minutes => wait(11m)
    }
  }

  wait(20s)
}

test "a household leaves the list just by a yes to a question that names its latest news" (
  is_overview: Bool,
  calls: [Call; 2],
) {
  set_time_limit(2m)
  play(() => {
    warden = with_four_blocks()
    var street = Street {
      guests: Guest.all.map(it => at_door(warden, it.name, 1, 2, 0)),
      hosts: Guest.all.map(it => at_door(warden, "host of {it.name}", 2, 1, 2)),
    }

    for at in 0..2 {
      stays_with(street.guests[at], street.hosts[at], 2)
      tells(warden, street.hosts[at])
    }

    tab = warden.open_tab(if is_overview { "/overview" } else { "/visits" })
    street.let_happen([:news(:gogo), :news(:oupa)])
    for Call { before, detour, guest, during, is_yes } in calls {
      street.let_happen(before)
      latest = copy (street.untold.get(guest) else continue)
      if detour is :reload { tab.reload() }
      if detour is :to_plan_and_back {
        tab.click(guest.name)
        expect tab.has_text(css("main"), latest)
        tab.back()
      }

      tab.click("Mark {guest.name} as told")
      expect names_to_visit(warden).has(guest.name)
      street.let_happen(during)
      expect tab.has_text(css("dialog"), latest)
      tab.click(if is_yes { "Yes, they have it" } else { "Not yet" })
      if is_yes and not during.has(:news(guest)) { _ = street.untold.swap_remove(guest) }

      expect names_to_visit(warden).sorted()
        == street.untold.keys().map(it => Text(it.name)).sorted()
      for waiting, shown in street.untold {
        expect time_in_row(tab, street.guests[Int(waiting)]).contains(shown)
      }
    }
  })
}

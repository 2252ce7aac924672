import tasks
import test_tabs { css }
import server/scenarios { TestClient, kill, start, wait }
import ./arrangements { accepts, asks, plan_of, stays_with, terms_of }
import ./blocks { with_four_blocks }
import ./households { Resident, at_door, confirmed, confirms }
import ./main { play }
import ./notices { changed, mail_for }
import ./sample_settlement
import ./survey { table_rows }

with scenarios, test_tabs

pub fn names_to_visit(warden: TestClient) -> List<Text> {
  warden.send(Server.visits.list()).map(it => it.name)
}

fn news_for(warden: TestClient, home: Resident) -> Seen<News> {
  rows = warden.send(Server.visits.list())
  Seen.of(
    (rows.first_where(it => it.news.household_id == home.id) else panic("it isn't listed")).news
  )
}

pub fn tells(warden: TestClient, home: Resident) {
  warden.send(Server.visits.mark_told(news_for(warden, home)))
}

test "a household whose host has moved is to be visited until a warden has told it" {
  play(() => {
    warden = with_four_blocks()
    (gogo, zanele) = (at_door(warden, "Gogo", 1, 2, 0), confirmed(warden, "zanele", 2, 1, 2))
    stays_with(gogo, zanele, 2)
    tells(warden, gogo)
    zanele.change(it => it.block = 3)
    expect plan_of(gogo).cover.safe == 2 and plan_of(gogo).hosts[0].concerns == [:moved]
    expect names_to_visit(warden) == ["Gogo"]
    expect accepts(zanele, gogo, 2) fails e and e.message == "A warden has to confirm zanele first."

    confirms(warden, zanele)
    accepts(zanele, gogo, 2)
    kill()
    start([])
    expect plan_of(gogo).hosts[0].concerns.is_empty() and names_to_visit(warden) == ["Gogo"]
    tells(warden, gogo)
    expect names_to_visit(warden).is_empty()
  })
}

test "a host's new door is news that a warden has to have seen before marking its guest as told" {
  play(() => {
    warden = with_four_blocks()
    (gogo, ann) = (at_door(warden, "Gogo", 1, 2, 0), confirmed(warden, "ann", 1, 2, 0))
    zanele = confirmed(warden, "zanele", 2, 1, 4)
    for guest in [copy gogo, copy ann] { stays_with(guest, zanele, 2) }
    shown = news_for(warden, gogo)
    expect mail_for(["ann"], () => zanele.change(it => it.door = "Blue")) == [changed]
    expect warden.send(Server.survey.overview()).flagged.total == 0
    expect warden.send(Server.visits.mark_told(shown)) fails e and e.code == "changed_elsewhere"
    tells(warden, gogo)
    expect names_to_visit(warden).is_empty()
  })
}

test "a step in a household's own name is news only to the other, and only wardens see that" {
  play(() => {
    warden = with_four_blocks()
    (gogo, themba) = (at_door(warden, "Gogo", 1, 2, 0), at_door(warden, "Themba", 2, 1, 2))
    confirms(warden, gogo)
    _ = asks(gogo, themba, 2)
    expect names_to_visit(warden) == ["Themba"]
    tells(warden, themba)
    accepts(themba, gogo, 2)
    expect names_to_visit(warden) == ["Gogo"]

    ann = confirmed(warden, "ann", 1, 1, 0).client
    expect ann.send(Server.visits.list()) fails e and e.kind is :forbidden
    expect ann.send(Server.visits.mark_told(news_for(warden, gogo))) fails e
      and e.kind is :forbidden
    warden.send(Server.households.remove(Seen.of(gogo.profile())))
    expect names_to_visit(warden) == ["Themba"]
  })
}

test "news of an unsafe arrangement comes first, and then whoever has waited longest" {
  play(() => {
    warden = with_four_blocks()
    host = confirmed(warden, "host", 4, 1, 9)
    guests =
      [("a", 1), ("b", 2), ("c", 1)].map(((name, block)) => at_door(warden, name, block, 1, 0))
    for guest in guests.reversed() {
      stays_with(guest, host, 1)
      wait(1m)
    }

    accepts(host, guests[2], 1)
    expect names_to_visit(warden) == ["c", "b", "a"]
    _ = warden.send(Server.blocks.link(2, 4))
    warden.send(Server.arrangements.end(Seen.of(terms_of(guests[1], host))))
    expect names_to_visit(warden) == ["b", "c", "a"]
  })
}

test "a warden can't mark news that came after another warden's visit" {
  play(() => {
    warden = with_four_blocks()
    (gogo, host) = (at_door(warden, "Gogo", 1, 2, 0), confirmed(warden, "host", 2, 1, 2))
    stays_with(gogo, host, 2)
    marking = Server.visits.mark_told(news_for(warden, gogo))
    tells(warden, gogo)
    expect warden.send(marking) fails e and e.kind is :not_found
    accepts(host, gogo, 2)
    expect warden.send(marking) fails e and e.code == "changed_elsewhere"
  })
}

test "news that comes just as a household is marked as told isn't lost" {
  play(() => {
    warden = with_four_blocks()
    (gogo, host) = (at_door(warden, "Gogo", 1, 2, 0), at_door(warden, "host", 2, 1, 2))
    stays_with(gogo, host, 2)
    calls = [
      Server.visits.mark_told(news_for(warden, gogo)),
      Server.arrangements.decline(Seen.of(terms_of(gogo, host))),
    ]
    simulate(only: [], () => {
      _ = tasks.map_index(2, i => warden.post_call(calls[i]))
      expect names_to_visit(warden).has("Gogo")
    })
  })
}

// ## Through the page

test "the overview still shows a household without email once its host's move is unflagged" {
  play(() => {
    warden = with_four_blocks()
    (gogo, zanele) = (at_door(warden, "Gogo", 1, 2, 0), confirmed(warden, "zanele", 2, 1, 2))
    stays_with(gogo, zanele, 2)
    zanele.change(it => it.block = 3)
    confirms(warden, zanele)
    accepts(zanele, gogo, 2)
    expect plan_of(gogo).hosts[0].concerns.is_empty()
    expect warden.open_tab("/overview").has_text(css("main"), "Gogo")
  })
}

test "a warden works through the visits, on the overview and in the full list" {
  play(() => {
    tab = sample_settlement.build().open_tab("/overview")
    expect tab.texts(css(".visits li span > a")) == [
      "Petersen family", "Jacobs family", "Mama Zodwa", "Gogo Nomsa", "Banda family",
      "Adams family",
    ]
    expect tab.count(css(".visits .badge")) == 2
    expect tab.texts(css(".visits small"))[0] == "Railway · H11, by the footbridge · 073 555 0108"
    tab.click("Mark Petersen family as told")
    tab.click("See the full list of 5")
    expect table_rows(tab, 6)[..2] == [
      "Jacobs family Unsafe arrangement | Old Bus Stop | C22, green roof | 073 555 0103 | Mar 1, 2027 | Mark as told",
      "Mama Zodwa | Hilltop | K1, the crèche | 073 555 0110 | Mar 1, 2027 | Mark as told",
    ]
    for name in ["Jacobs family", "Mama Zodwa", "Gogo Nomsa", "Banda family", "Adams family"] {
      tab.click("Mark {name} as told")
    }

    expect tab.is_visible("Nobody is waiting for a visit.")
    tab.click("Overview")
    expect tab.is_visible("Nobody is waiting for a visit.")
  })
}

test "news that comes while the list is open stops the warden's next press" {
  play(() => {
    warden = with_four_blocks()
    (gogo, host) = (at_door(warden, "Gogo", 1, 2, 0), confirmed(warden, "host", 2, 1, 2))
    stays_with(gogo, host, 2)
    tab = warden.open_tab(each("/overview", "/visits"))
    accepts(host, gogo, 2)
    wait(each(0s, 20s))
    tab.click("Mark Gogo as told")
    expect names_to_visit(warden) == ["Gogo"]
    wait(5s)
    tab.click("Mark Gogo as told")
    expect names_to_visit(warden).is_empty()
  })
}

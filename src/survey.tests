// The figures here are worked out by hand from the lists in sample_settlement.tests.
import test_tabs { css }
import server/scenarios
import ./blocks
import ./helpers {
  at_door, confirmed, joined, registered, signed_in, stays_with, table_rows, with_four_blocks,
}
import ./main { play }
import ./sample_settlement

with scenarios, test_tabs

test "the overview adds up confirmed households, and leaves out beds in the same cluster" {
  play(() => {
    tab = sample_settlement.build().open_tab("/")
    expect tab.address() == "/overview"
    expect tab.texts(css(".stats dd")) == ["13 of 32", "6", "1", "11"]
    expect tab.texts(css(".readiness small")) == [
      "A safe bed for 10 of 22 people",
      "Hosts are needed: other clusters have only 7 beds on offer.",
      "A safe bed for 3 of 8 people",
      "A safe bed for 0 of 2 people",
    ]
    expect tab.texts(css(".tag"))
      == ["needs 2", "needs 4", "needs 6", "needs 2", "needs 3", "needs 2"]
  })
}

test "a warden sees who has no arrangement, with the greatest need first" {
  play(() => {
    tab = sample_settlement.build().open_tab("/overview")
    expect tab.texts(css(".uncovered li a")) == [
      "Moyo family", "Jacobs family", "Ndlovu sisters", "Mama Zodwa", "Adams family",
      "Dlamini family",
    ]
    expect tab.texts(css(".uncovered .badge"))[3..]
      == ["No arrangement", "Waiting", "Partly covered"]
    expect tab.texts(css(".uncovered small"))[5] == "Water Taps · needs 2 beds"
  })
}

test "a warden works through the flags and the newcomers, and the totals follow" {
  play(() => {
    tab = sample_settlement.build().open_tab("/overview")
    expect tab.texts(css(".flagged li a")) == ["Jacobs family", "Petersen family"]
    expect tab.texts(css(".flagged .badge")) == ["Same cluster"]
    tab.click("End Jacobs family with Petersen family")
    tab.click("End it")
    tab.click("Confirm Khumalo family")
    expect tab.texts(css(".stats dd")) == ["13 of 36", "7", "0", "16"]
    expect tab.is_visible("Nothing is flagged.") and tab.count(css(".newcomers")) == 0
  })
}

test "a new warden is sent to draw the map, and a resident is kept out" {
  play(() => {
    expect signed_in("admin").open_tab("/").is_visible("Draw the map")
    ann = joined("ann")
    expect not ann.open_tab("/map").is_visible("Overview")
    expect ann.send(Server.survey.overview()) fails e and e.kind is :forbidden
    expect ann.send(Server.survey.roll_call(1)) fails e and e.kind is :forbidden
    expect ann.send(Server.survey.all_households()) fails e and e.kind is :forbidden
    expect ann.send(Server.survey.all_arrangements()) fails e and e.kind is :forbidden
  })
}

test "the table of households has each one's beds, as a guest and as a host" {
  play(() => {
    tab = sample_settlement.build().open_tab("/households")
    expect table_rows(tab, 8) == [
      "Jacobs family | No arrangement | Old Bus Stop | Water Taps | 4 | 0 | 0 | 0",
      "Mama Zodwa | No arrangement | Hilltop | Hilltop | 2 | 0 | 7 | 5",
      "Moyo family | No arrangement | Spaza Corner | Water Taps | 6 | 0 | 0 | 0",
      "Ndlovu sisters | No arrangement | Vlei | Clinic | 3 | 0 | 0 | 0",
      "Adams family | Waiting | Soccer Field | Clinic | 2 | 0 | 4 | 0",
      "Dlamini family | Partly covered | Water Taps | Water Taps | 5 | 3 | 2 | 0",
      "Khumalo family | Not confirmed | Hilltop | Hilltop | 4 | 0 | 1 | 0",
      "Banda family | Covered | Taxi Rank | Water Taps | 2 | 2 | 2 | 0",
      "Gogo Nomsa | Covered | Zion Church | Water Taps | 1 | 1 | 3 | 3",
      "Mokoena family | Covered | Clinic | Clinic | 3 | 3 | 6 | 5",
      "Petersen family | Covered | Railway | Water Taps | 4 | 4 | 4 | 4",
    ]
  })
}

test "a long list on the overview leads to the rest of it" {
  play(() => {
    tab = sample_settlement.build().open_tab("/overview")
    tab.click("Confirm Khumalo family")
    tab.click("See all 7 households")
    expect table_rows(tab, 8).size == 7 and not tab.is_visible("Covered")
  })
}

test "the overview lists six flags and six newcomers, and leads to just the rest of each" {
  play(() => {
    warden = with_four_blocks()
    themba = at_door(warden, "Themba", 2, 1, 8)
    for number in 1..=8 {
      guest = at_door(warden, "guest{number}", 1, 1, 0)
      stays_with(guest, themba, 1)
      if number == 8 { break }
      guest.change(it => it.people = 2)
      _ = registered("newcomer{number}", 3, 1, 0)
    }

    tab = warden.open_tab("/overview")
    expect tab.count(css(".flagged li")) == 6 and tab.count(css(".newcomers li")) == 6
    tab.click("See all 7 arrangements")
    expect table_rows(tab, 7) == List.filled_by(7, i => {
      "guest{i + 1} | Taps | Themba | Church | 1 | Size changed | Mar 1, 2027"
    })

    tab.click("Overview")
    tab.click("See all 7 newcomers")
    expect table_rows(tab, 8)
      == List.filled_by(7, i => "newcomer{i + 1} | Not confirmed | Clinic | Clinic | 1 | 0 | 0 | 0")
  })
}

test "the table of arrangements puts the flagged ones first" {
  play(() => {
    tab = sample_settlement.build().open_tab("/arrangements")
    rows = table_rows(tab, 7)
    expect rows.size == 8
    expect rows[0]
      == "Jacobs family | Old Bus Stop | Petersen family | Railway | 4 | Same cluster | Mar 1, 2027"
    expect rows[1]
      == "Adams family | Soccer Field | Dlamini family | Water Taps | 2 | Waiting | Mar 1, 2027"
    expect rows[7]
      == "Petersen family | Railway | Mama Zodwa | Hilltop | 4 | Promised | Mar 1, 2027"
    tab.visit("/arrangements?filter=stage:flagged")
    expect table_rows(tab, 7) == rows[..1]
  })
}

test "a roll call has the whole cluster, and sends nobody to a host inside it" {
  play(() => {
    tab = sample_settlement.build().open_tab("/overview")
    tab.click("Roll call for the Water Taps cluster")
    expect tab.texts(css(".stats dd")) == ["6", "22", "10", "12"]
    expect tab.texts(css(".roll h3 a")) == [
      "Dlamini family", "Gogo Nomsa", "Jacobs family", "Moyo family", "Petersen family",
      "Banda family",
    ]
    expect tab.texts(css(".where p")) == [
      "3 beds with Mokoena family in Clinic",
      "No bed for 2 people",
      "1 bed with Mama Zodwa in Hilltop",
      "No bed for 4 people",
      "No bed for 6 people",
      "4 beds with Mama Zodwa in Hilltop",
      "2 beds with Mokoena family in Clinic",
    ]
    expect tab.texts(css(".where .contact span"))[..2]
      == ["E2, yellow gate by the clinic", "K1, the crèche"]
    expect tab.is_visible("One wheelchair")
    expect tab.texts(css(".tag")) == ["takes 5", "takes 5"]
    expect tab.count(css(".block.burning")) == 6 and tab.count(css(".route")) == 4
  })
}

test "a roll call counts households that haven't been confirmed" {
  play(() => {
    tab = sample_settlement.build().open_tab("/map/10/roll-call")
    expect tab.texts(css(".roll h3"))
      == ["Khumalo family, 4 people (not confirmed)", "Mama Zodwa, 2 people"]
    expect tab.texts(css(".stats dd")) == ["2", "6", "0", "6"]
    tab.visit("/map/99/roll-call")
    expect tab.is_visible("That block is no longer on the map.")
  })
}

test "an unsafe arrangement is listed before an older, milder flag, and last once it's over" {
  play(() => {
    warden = with_four_blocks()
    (ann, bo, cy) = (
      at_door(warden, "ann", 1, 1, 0),
      at_door(warden, "bo", 2, 1, 0),
      at_door(warden, "cy", 3, 1, 4),
    )
    stays_with(ann, cy, 1)
    stays_with(bo, cy, 1)
    ann.change(it => it.people = 2)
    _ = warden.send(Server.blocks.link(2, 3))
    tab = warden.open_tab("/overview")
    expect tab.texts(css(".flagged .badge")) == ["Same cluster", "Size changed"]
    tab.click("End bo with cy")
    tab.click("End it")
    tab.click("Arrangements")
    expect table_rows(tab, 7) == [
      "ann | Taps | cy | Clinic | 1 | Size changed | Mar 1, 2027",
      "bo | Church | cy | Clinic | 1 | Ended by a warden Put back | Mar 1, 2027",
    ]
  })
}

test "every household with too many beds can be seen, and the largest surplus is first" {
  play(() => {
    warden = with_four_blocks()
    host = at_door(warden, "host", 2, 1, 30)
    for (name, people) in [
      ("a", 2), ("b", 2), ("c", 4), ("d", 1), ("e", 2), ("f", 3), ("g", 2), ("h", 2),
    ] {
      guest = at_door(warden, name, 1, people, 0)
      stays_with(guest, host, people)
      guest.change(it => it.people = 1)
    }

    tab = warden.open_tab("/overview")
    expect tab.texts(css(".surplus li a")) == ["c", "f", "a", "b", "e", "g"]
    tab.click("See all 7 with too many")
    expect tab.texts(css(".surplus small"))[1..3]
      == ["Taps · 2 beds too many", "Taps · 1 bed too many"]
    expect tab.texts(css(".surplus li a")).last() == "h"
  })
}

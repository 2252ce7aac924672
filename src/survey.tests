// The figures here are worked out by hand from the lists in sample_settlement.tests.
import test_tabs { css }
import server/scenarios { becomes_true }
import ./account { joined, signed_in }
import ./main { play }
import ./sample_settlement

with scenarios, test_tabs

test "the overview adds up confirmed households, and leaves out beds in the same cluster" {
  play(() => {
    tab = sample_settlement.build().open_tab("/")
    expect tab.address() == "/overview"
    expect tab.texts(css(".stats dd")) == ["13 of 32", "6", "1", "11"]
    expect tab.texts(css(".readiness small")) == [
      "A safe bed for 10 of 22 people",
      "Hosts are needed: other clusters have only 7 beds on offer.",
      "A safe bed for 3 of 8 people",
      "A safe bed for 0 of 2 people",
    ]
    expect tab.texts(css(".tag"))
      == ["needs 2", "needs 4", "needs 6", "needs 2", "needs 3", "needs 2"]
  })
}

test "a warden sees who has no arrangement, with the greatest need first" {
  play(() => {
    tab = sample_settlement.build().open_tab("/overview")
    expect tab.texts(css(".uncovered li a")) == [
      "Moyo family", "Jacobs family", "Ndlovu sisters", "Mama Zodwa", "Adams family",
      "Dlamini family",
    ]
    expect tab.texts(css(".uncovered .badge"))[3..]
      == ["No arrangement", "Waiting", "Partly covered"]
    expect tab.texts(css(".uncovered small"))[5] == "Water Taps · needs 2 beds"
  })
}

test "a warden works through the flags and the newcomers, and the totals follow" {
  play(() => {
    tab = sample_settlement.build().open_tab("/overview")
    expect tab.texts(css(".flagged li a")) == ["Jacobs family", "Petersen family"]
    expect tab.texts(css(".flagged .badge")) == ["Same cluster"]
    tab.click("End Jacobs family with Petersen family")
    tab.click("End it")
    tab.click("Confirm Khumalo family")
    expect tab.texts(css(".stats dd")) == ["13 of 36", "7", "0", "16"]
    expect tab.is_visible("Nothing is flagged.") and tab.count(css(".newcomers")) == 0
  })
}

test "a new warden is sent to draw the map, and a resident is kept out" {
  play(() => {
    expect signed_in("admin").open_tab("/").is_visible("Draw the map")
    ann = joined("ann")
    expect not ann.open_tab("/map").is_visible("Overview")
    expect ann.send(Server.survey.overview()) fails e and e.kind is :forbidden
  })
}

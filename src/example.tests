// Follows the example in README.md, step by step. Change the two together.
import test_tabs { BrowserTab, css, open_tab }
import server/scenarios { becomes_true }
import ./helpers { join_by_form, sign_in_by_form, table_rows }
import ./main { play }

fn register(tab: BrowserTab, name: Str, block: Str, people: Int, beds: Int) {
  tab.type("Household name", name)
  tab.type("Block", block)
  tab.type("People who live here", "{people}")
  tab.type("People you could shelter", "{beds}")
  tab.type("How to find the door", "The door of {name}")
  tab.click("Register")
}

test "the example in README.md ends with a household that's covered" with scenarios, test_tabs {
  set_time_limit(2m)
  play(() => {
    office = open_tab("/")
    sign_in_by_form(office, "admin", "a-password")
    office.click("Draw the map")
    for (name, column) in [("Taps", 13), ("Church", 14)] {
      office.click("Add a block")
      office.click("Empty square, column {column}, row 13")
      office.type("Name", name)
      office.click("Add it")
      office.click("Mark as surveyed")
      office.click("Yes, it's surveyed")
    }

    office.click("Overview")
    office.click("Register a household")
    register(office, "Themba", "Church", 2, 4)

    ann = open_tab("/", browser: "private")
    join_by_form(ann, "ann")
    register(ann, "Ann", "Taps", 3, 0)

    office.click("Overview")
    office.click("Confirm Ann")
    expect becomes_true(15s, () => ann.is_visible("Ask Themba"))
    ann.click(css("button", text: "Ask for 3 beds"))
    office.click("Households")
    office.click("Themba")
    office.click(css("button", text: "Promise 3 beds"))

    expect becomes_true(15s, () => ann.is_visible("Everyone has a bed across a firebreak"))
    expect ann.is_visible("The door of Themba")
    office.click("Households")
    expect table_rows(office, 8).has("Ann | Covered | Taps | Taps | 3 | 3 | 0 | 0")
  })
}

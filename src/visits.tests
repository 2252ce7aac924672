import test_tabs { css }
import server/scenarios
import ./arrangements { accepts, plan_of, stays_with }
import ./blocks { with_four_blocks }
import ./households { at_door, confirmed, confirms }
import ./main { play }

with scenarios, test_tabs

test "the overview still shows a household without email once its host's move is unflagged" {
  play(() => {
    warden = with_four_blocks()
    (gogo, zanele) = (at_door(warden, "Gogo", 1, 2, 0), confirmed(warden, "zanele", 2, 1, 2))
    stays_with(gogo, zanele, 2)
    zanele.change(it => it.block = 3)
    confirms(warden, zanele)
    accepts(zanele, gogo, 2)
    expect plan_of(gogo).hosts[0].concerns.is_empty()
    expect warden.open_tab("/overview").has_text(css("main"), "Gogo")
  })
}

// The screens at a phone's width.
import test_tabs { css }
import server/scenarios
import ../../share/terms { Terms }
import ../couples { ann_and_bo }
import ../invitations { usual_terms }
import ../main { play }

with scenarios

test "a stake that's a link doesn't make the first screen scroll sideways" with test_tabs {
  play(() => {
    stake = "https://restaurant.example/reservations/tasting_menu_for_two"
    tab = ann_and_bo(Terms { ..usual_terms, stake }).0.open_tab("/")
    tab.resize(360, 740)
    expect not tab.overflows_horizontally(css("html"))
  })
}

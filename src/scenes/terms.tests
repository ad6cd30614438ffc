// What a change of terms does to each month.
import test_tabs { BrowserTab, css }
import server/scenarios { TestClient, kill, start }
import ../../share/terms { Terms }
import ../calendar { march }
import ../couples { ann_and_bo, change_to }
import ../days { back_after, skip_days }
import ../invitations { usual_terms }
import ../main { play }
import ../purchases { buy }

with scenarios

const car_in_yen = Terms { ..usual_terms, stake: "A car", currency: :jpy }

// The stake on a month's page, and what the viewer spent in it.
fn stake_and_total(tab: BrowserTab, month: Str) -> List<Text> {
  tab.visit("/months/{month}")
  tab.texts(css(".stake, .versus:last-child .me"))
}

test "March keeps its stake and its dollars when the terms change in April" with test_tabs {
  play(() => {
    (host, _) = ann_and_bo()
    skip_days(9)
    _ = buy(host, march(10), "Book", 20)
    (ann, bo) = back_after(23)
    change_to(bo, car_in_yen)

    tab = ann.open_tab("/")
    tab.click("Spent on Wednesday, Mar 31")
    tab.type("What was it?", "Tea")
    tab.type("Price in USD (optional)", "5")
    tab.click("List it")
    expect stake_and_total(tab, "2027-03") == ["Played for: Breakfast in bed", "$25.00"]

    skip_days(2)
    expect stake_and_total(tab, "2027-03") == ["Played for: Breakfast in bed", "$25.00"]
    kill()
    start([])
    expect stake_and_total(tab, "2027-03") == ["Played for: Breakfast in bed", "$25.00"]
    expect stake_and_total(tab, "2027-04") == ["Playing for: A car", "¥0"]
  })
}

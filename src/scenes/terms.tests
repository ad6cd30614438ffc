// What a change of terms does to each month, and who is told.
import test_tabs { BrowserTab, css }
import server/scenarios { TestClient, kill, move_clock, start }
import ../../share/terms { Terms }
import ../calendar { date, march }
import ../couples { ann_and_bo, change_to, set_stake }
import ../days { back_after, skip_days }
import ../excuses { ask_about }
import ../invitations { usual_terms }
import ../main { play }
import ../months
import ../purchases { buy }

with scenarios

const car_in_yen = Terms { ..usual_terms, stake: "A car", currency: :jpy }

// The stake on a month's page, and what the viewer spent in it.
fn stake_and_total(tab: BrowserTab, month: Str) -> List<Text> {
  tab.visit("/months/{month}")
  tab.texts(css(".stake, .versus:last-child .me"))
}

test "March keeps its stake and its dollars when the terms change in April" with test_tabs {
  play(() => {
    (host, _) = ann_and_bo()
    skip_days(9)
    _ = buy(host, march(10), "Book", 20)
    (ann, bo) = back_after(23)
    change_to(bo, car_in_yen)

    tab = ann.open_tab("/")
    tab.click("Spent on Wednesday, Mar 31")
    tab.type("What was it?", "Tea")
    tab.type("Price in USD (optional)", "5")
    tab.click("List it")
    expect stake_and_total(tab, "2027-03") == ["Played for: Breakfast in bed", "$25.00"]

    skip_days(2)
    expect stake_and_total(tab, "2027-03") == ["Played for: Breakfast in bed", "$25.00"]
    kill()
    start([])
    expect stake_and_total(tab, "2027-03") == ["Played for: Breakfast in bed", "$25.00"]
    expect stake_and_total(tab, "2027-04") == ["Playing for: A car", "¥0"]
  })
}

test "March takes new terms until midnight on its last day, in the match's zone" with test_tabs {
  play(() => {
    (zone, hours_to_midnight) = each(("UTC", 15), ("Asia/Tokyo", 6))
    _ = ann_and_bo(Terms { ..usual_terms, zone })
    (ann, bo) = back_after(30)
    _ = buy(ann, march(10), "Book", 20)
    is_in_time = each(true, false)
    move_clock(1h * hours_to_midnight - 1m * Int(is_in_time))
    change_to(bo, Terms { ..car_in_yen, zone })
    skip_days(2)
    _ = buy(ann, march(31), "Tea", 5)
    expect stake_and_total(ann.open_tab("/"), "2027-03").join(", ")
      == if is_in_time { "Played for: A car, ¥25" } else { "Played for: Breakfast in bed, $25.00" }
  })
}

test "every screen shows a price in its own month's currency" with test_tabs {
  play(() => {
    _ = ann_and_bo()
    (ann, bo) = back_after(32)
    change_to(bo, car_in_yen)
    for day in [march(31), date("2027-04-01")] {
      _ = buy(ann, day, "Tea {day.day}", 5)
      ask_about(bo, buy(bo, day, "Kite", 7))
    }

    tab = ann.open_tab("/")
    expect tab.texts(css(".purchase .number")) == ["¥7", "$7.00"]
    tab.visit("/months")
    expect tab.texts(css("tbody td")).chunks(5).map(row => row[3..].join(" "))
      == ["¥5 ¥7", "$5.00 $7.00"]
    tab.visit("/days/2027-03-31")
    expect tab.texts(css(".purchase .number")) == ["$5.00", "$7.00"]
    tab.visit("/excuses")
    expect tab.texts(css(".purchase .number")) == ["¥7", "$7.00", "¥5", "$5.00"]
    for (item, code) in [("Tea 31", "USD"), ("Tea 1", "JPY")] {
      tab.click("Correct {item}")
      expect tab.is_visible("Price in {code} (optional)")
      tab.click("Cancel")
    }
  })
}

// Newest month first.
fn stakes(partner: TestClient) -> List<Text> {
  partner.send(Server.months.list()).map(month => Text(month.terms.stake))
}

test "each month keeps the last stake that it had, through later changes and quiet months" {
  play(() => {
    _ = ann_and_bo()
    for (days_later, stake) in [(31, "Tea"), (29, "Cake"), (62, "Paris")] {
      set_stake(back_after(days_later).1, stake)
    }

    expect stakes(back_after(31).0)
      == ["Paris", "Paris", "Cake", "Cake", "Cake", "Breakfast in bed"]
  })
}

test "if the clock is set back into March, it keeps its terms unless they're changed then" {
  play(() => {
    _ = ann_and_bo()
    change_to(back_after(31).1, car_in_yen)
    (ann, bo) = back_after(-1)
    change_to(bo, car_in_yen)
    expect stakes(ann) == ["Breakfast in bed"]
    set_stake(bo, "Tea")
    expect stakes(ann) == ["Tea"]
  })
}

// ## Telling the other partner

fn notices(partner: TestClient) -> List<Text> { partner.open_tab("/").texts(css(".notice")) }

const bos_stake = "Bo changed the stake from “Breakfast in bed” to “A car”."
const bos_currency = "Bo changed the currency from US dollar to Japanese yen."

test "for seven days, Ann is told what Bo changed" with test_tabs {
  play(() => {
    _ = ann_and_bo()
    (ann, bo) = back_after(32)
    change_to(bo, car_in_yen)
    expect notices(ann) == [bos_stake, bos_currency] and notices(bo) == []
    skip_days(6)
    expect notices(ann) == [bos_stake, bos_currency]
    move_clock(24h - 1m)
    expect notices(ann) == [bos_stake, bos_currency]
    move_clock(1m)
    expect notices(ann) == []
    skip_days(1)
    expect notices(ann) == []
  })
}

test "each term has one line, about its latest change, and saving it unchanged adds none"
    with test_tabs {
  play(() => {
    _ = ann_and_bo()
    change_to(back_after(32).1, car_in_yen)
    (ann, bo) = back_after(1)
    change_to(ann, car_in_yen)
    expect notices(ann) == [bos_stake, bos_currency] and notices(bo) == []
    change_to(ann, Terms { ..car_in_yen, stake: "Breakfast in bed" })
    expect notices(ann) == [bos_currency]
    expect notices(bo) == ["Ann changed the stake from “A car” to “Breakfast in bed”."]
  })
}

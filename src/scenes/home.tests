// The first screen, from day to day.
import test_tabs { BoundingBox, BrowserTab, css }
import server/scenarios { becomes_true, move_clock, wait }
import ../account { rename_to }
import ../calendar { march }
import ../../share/terms { Terms }
import ../couples { ann_and_bo, change_to }
import ../invitations { usual_terms }
import ../days { outcome_on, skip_days }
import ../excuses { ask_about }
import ../main { play }
import ../months { report_days }
import ../purchases { buy }

with scenarios

test "reporting today moves the score" with test_tabs {
  play(() => {
    (ann, bo) = ann_and_bo()
    _ = buy(bo, march(1), "Donut")
    tab = ann.open_tab("/")
    expect tab.is_visible("March 2027") and tab.count(css(".catch-up, .requests, .recap")) == 0
    tab.click("I stayed clear")
    expect tab.texts(css(".score span")) == ["1", "–", "0"]
  })
}

test "missed days are listed, and can be reported from the list" with test_tabs {
  play(() => {
    (ann, bo) = ann_and_bo()
    skip_days(4)
    report_days(ann, march(1), "c.s.")
    report_days(bo, march(1), ".c.c")
    tab = ann.open_tab("/")
    expect tab.texts(css(".catch-up a")) == ["Thursday, Mar 4", "Tuesday, Mar 2"]
    expect tab.is_visible("Bo hasn't reported Mar 1 or Mar 3.")

    tab.click("Stayed clear on Tuesday, Mar 2")
    tab.click("Spent on Thursday, Mar 4")
    tab.type("What was it?", "Candle")
    tab.click("List it")
    expect tab.count(css(".catch-up a")) == 0
    expect (outcome_on(ann, march(2)), outcome_on(ann, march(4))) == (:both_clear, :partner_won)
  })
}

test "a request from an earlier day waits on the first screen until it's answered" with test_tabs {
  play(() => {
    (ann, bo) = ann_and_bo()
    ask_about(bo, buy(bo, march(1), "Donut"))
    ask_about(ann, buy(ann, march(1), "Shoes"))
    _ = buy(bo, march(1), "Gum")
    skip_days(1)
    tab = ann.open_tab("/")
    expect tab.texts(css(".requests strong")) == ["Donut"]
    tab.click("Excuse Donut")
    tab.click("Excuse it and earn a pass")
    expect tab.count(css(".requests")) == 0 and tab.texts(css(".passes")) == ["1 pass", "no passes"]
  })
}

test "a tab that's left open moves to the new month, and recaps the last" with test_tabs {
  play(() => {
    skip_days(30)
    (ann, bo) = ann_and_bo()
    report_days(bo, march(31), "s")
    tab = ann.open_tab("/")
    move_clock(15h)
    expect becomes_true(10s, () => tab.is_visible("Today, Apr 1"))
    expect tab.is_visible("March: All square. It's open through Apr 3.")

    wait(1s)
    tab.click("Stayed clear on Wednesday, Mar 31")
    expect tab.texts(css(".score span")) == ["0", "–", "0"]
    skip_days(3)
    expect becomes_true(10s, () => tab.is_visible("March: You won by 1."))
    skip_days(4)
    expect becomes_true(10s, () => tab.count(css(".recap")) == 0)
    expect tab.is_visible("Bo hasn't reported 7 earlier days.")
  })
}

// On April 2, Bo leads March but has withheld a day, and has changed the stake and the currency.
fn crowded_first_screen(name: Str, stake: Str, is_longest: Bool) -> BrowserTab {
  skip_days(29)
  (ann, bo) = ann_and_bo()
  rename_to(bo, name)
  moved = if is_longest {
    Terms { ..usual_terms, stake: "M".repeat(80), zone: "Europe/Berlin" }
  } else {
    usual_terms
  }

  change_to(bo, moved)
  skip_days(3)
  report_days(ann, march(30), "sc")
  report_days(bo, march(30), "c.")
  change_to(bo, Terms { ..moved, stake, currency: :eur })
  tab = ann.open_tab("/")
  tab.resize(1280, 800)
  tab
}

fn is_in_view(box: BoundingBox) -> Bool {
  box.height > 0 and box.y >= 0 and box.y + box.height <= 800
}

test "two notices, the recap and the warning leave today's buttons in view" with test_tabs {
  play(() => {
    tab = crowded_first_screen("Bo", "A car", is_longest: false)
    expect tab.texts(css(".alert")) == [
      "Bo changed the stake from “Breakfast in bed” to “A car”.",
      "Bo changed the currency from US dollar to Euro.",
      "March: Bo is ahead by 1. It's open through Apr 3.",
      "As it stands, March will have no winner. Bo's reports are missing for 1 day when you were clear.",
    ]
    expect tab.bounding_boxes(css(".alert, .choice button")).map(is_in_view) == [true; 6]
  })
}

test "so do three notices and a changed stake, with the widest name and stake" with test_tabs {
  play(() => {
    tab = crowded_first_screen("W".repeat(40), "W".repeat(80), is_longest: true)
    expect tab.count(css(".alert")) == 5 and tab.count(css(".stake-change")) == 1
    expect tab.bounding_boxes(css(".choice button")).map(is_in_view) == [true, true]
  })
}

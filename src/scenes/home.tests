// The first screen, from day to day.
import test_tabs { css }
import server/scenarios { becomes_true, move_clock, wait }
import ../calendar { march }
import ../couples { ann_and_bo }
import ../days { outcome_on, skip_days }
import ../excuses { ask_about }
import ../main { play }
import ../months { report_days }
import ../purchases { buy }

with scenarios

test "reporting today moves the score" with test_tabs {
  play(() => {
    (ann, bo) = ann_and_bo()
    _ = buy(bo, march(1), "Donut")
    tab = ann.open_tab("/")
    expect tab.is_visible("March 2027") and tab.count(css(".catch-up, .requests, .recap")) == 0
    tab.click("I stayed clear")
    expect tab.texts(css(".score span")) == ["1", "–", "0"]
  })
}

test "missed days are listed, and can be reported from the list" with test_tabs {
  play(() => {
    (ann, bo) = ann_and_bo()
    skip_days(4)
    report_days(ann, march(1), "c.s.")
    report_days(bo, march(1), ".c.c")
    tab = ann.open_tab("/")
    expect tab.texts(css(".catch-up a")) == ["Thursday, Mar 4", "Tuesday, Mar 2"]
    expect tab.is_visible("Bo hasn't reported Mar 1 or Mar 3.")

    tab.click("Stayed clear on Tuesday, Mar 2")
    tab.click("Spent on Thursday, Mar 4")
    tab.type("What was it?", "Candle")
    tab.click("List it")
    expect tab.count(css(".catch-up a")) == 0
    expect (outcome_on(ann, march(2)), outcome_on(ann, march(4))) == (:both_clear, :partner_won)
  })
}

test "a request from an earlier day waits on the first screen until it's answered" with test_tabs {
  play(() => {
    (ann, bo) = ann_and_bo()
    ask_about(bo, buy(bo, march(1), "Donut"))
    ask_about(ann, buy(ann, march(1), "Shoes"))
    _ = buy(bo, march(1), "Gum")
    skip_days(1)
    tab = ann.open_tab("/")
    expect tab.texts(css(".requests strong")) == ["Donut"]
    tab.click("Excuse Donut")
    tab.click("Excuse it and earn a pass")
    expect tab.count(css(".requests")) == 0 and tab.texts(css(".passes")) == ["1 pass", "no passes"]
  })
}

test "a tab that's left open moves to the new month, and recaps the last" with test_tabs {
  play(() => {
    skip_days(30)
    (ann, bo) = ann_and_bo()
    report_days(bo, march(31), "s")
    tab = ann.open_tab("/")
    move_clock(15h)
    expect becomes_true(10s, () => tab.is_visible("Today, Apr 1"))
    expect tab.is_visible("March: All square. It's open through Apr 3.")

    wait(1s)
    tab.click("Stayed clear on Wednesday, Mar 31")
    expect tab.texts(css(".score span")) == ["0", "–", "0"]
    skip_days(3)
    expect becomes_true(10s, () => tab.is_visible("March: You won by 1."))
    skip_days(4)
    expect becomes_true(10s, () => tab.count(css(".recap")) == 0)
    expect tab.is_visible("Bo hasn't reported 7 earlier days.")
  })
}

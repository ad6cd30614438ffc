// How a month closes when reports are missing.
import test_tabs { BrowserTab, css }
import server/scenarios { TestClient, becomes_true }
import ../calendar { march }
import ../couples { ann_and_bo, set_stake }
import ../days { back_after, skip_days }
import ../excuses { ask_about, say_yes }
import ../main { play }
import ../months { play_march, report_days }
import ../outbox { Inboxes, skip_to }
import ../purchases { buy }

with scenarios

// Checks March's result on the first screen, the Months screen and its own page.
fn expect_result(partner: TestClient, headline: Str, detail: Str) {
  tab = partner.open_tab("/")
  expect tab.texts(css(".recap")) == ["March: {headline}."] and warnings(tab) == []
  tab.visit("/months")
  expect tab.texts(css("tbody td"))[5..7] == ["March 2027", headline]
  tab.click("March 2027")
  expect tab.texts(css(".verdict > *")) == [headline, detail]
  expect tab.count(css(".verdict svg")) == Int(headline.contains(" won by "))
}

fn tally(partner: TestClient) -> List<Text> {
  partner.open_tab("/months").texts(css(".tally dt, .tally dd")).chunks(2).map(it => it.join(" "))
}

fn warnings(tab: BrowserTab) -> List<Text> { tab.texts(css(".alert.warning")) }

const no_winner = "As it stands, March will have no winner."

test "Bo doesn't win March by keeping four days to himself" with test_tabs {
  play(() => {
    (ann, bo) = play_march("s", "c....")
    expect warnings(ann.open_tab("/"))
      == ["{no_winner} Bo's reports are missing for 4 days when you were clear."]
    expect warnings(bo.open_tab("/"))
      == ["{no_winner} Your reports are missing for 4 days when Ann was clear."]
    expect tally(ann) == ["Won by you 0", "Tied 0", "No winner 0", "Won by Bo 0"]

    skip_days(2)
    expect ann.open_tab("/months/2027-03").name_of(css(".score")) == "You 0, Bo 1"
    expect_result(ann, "No winner", "4 days never counted. Bo led by 1, but withheld 4 days.")
    expect_result(bo, "No winner", "4 days never counted. You led by 1, but withheld 4 days.")
    expect tally(ann) == ["Won by you 0", "Tied 0", "No winner 1", "Won by Bo 0"]
    expect tally(bo) == ["Won by you 0", "Tied 0", "No winner 1", "Won by Ann 0"]
  })
}

test "the warning stays until the lead is larger than the withheld days" with test_tabs {
  play(() => {
    _ = play_march("s", "c....")
    (ann, bo) = back_after(1)
    report_days(bo, march(2), "ccc")
    tab = ann.open_tab("/")
    expect warnings(tab) == ["{no_winner} Bo's reports are missing for 1 day when you were clear."]
    report_days(bo, march(5), "c")
    expect becomes_true(5s, () => warnings(tab) == [])
    skip_days(1)
    expect_result(ann, "Bo won by 1", "Every day counted.")
  })
}

test "the warning is there from the 1st to the 3rd" with test_tabs {
  play(() => {
    skip_days(29)
    (ann, bo) = ann_and_bo()
    skip_days(1)
    report_days(ann, march(30), "sc")
    report_days(bo, march(30), "c.")
    for day_of_april in 0..=4 {
      expect warnings(ann.open_tab("/")).size == Int(day_of_april is 1..=3)
      skip_days(1)
    }
  })
}

test "a day is withheld only if the other is clear on it, even by an excuse" with test_tabs {
  play(() => {
    (ann, bo) = play_march("ssscc..", "ccc....")
    hat = buy(ann, march(6), "Hat")
    ask_about(ann, hat)
    is_granted = each(false, true)
    if is_granted { say_yes(bo, hat) }
    skip_days(2)
    if is_granted {
      expect_result(ann, "No winner", "4 days never counted. Bo led by 3, but withheld 3 days.")
    } else {
      expect_result(ann, "Bo won by 3", "4 days never counted.")
    }
  })
}

test "silence doesn't take a win from a partner who reported every day" with test_tabs {
  play(() => {
    (_, bo) = play_march("", "s".pad_end(31, '.'))
    skip_days(2)
    expect_result(bo, "Ann won by 1", "30 days never counted.")
  })
}

test "a level score is a tie, however many days were withheld" with test_tabs {
  play(() => {
    (_, bo) = play_march("", ".".repeat(31))
    skip_days(2)
    expect_result(bo, "It was a tie", "31 days never counted.")
    expect tally(bo) == ["Won by you 0", "Tied 1", "No winner 0", "Won by Ann 0"]
  })
}

test "if both have withheld days, both are named, beginning with the leader" with test_tabs {
  play(() => {
    (ann, _) = play_march("cc.", "scc..")
    hers = "Your reports are missing for 1 day when Bo was clear."
    his = "Bo's reports are missing for 2 days when you were clear."
    expect warnings(ann.open_tab("/")) == ["{no_winner} {hers} {his}"]
    skip_days(2)
    why = "You led by 1, but withheld 1 day. Bo withheld 2 days."
    expect_result(ann, "No winner", "3 days never counted. {why}")
  })
}

// ## A win that's at risk

const at_risk = "Your win in March is at risk: you haven't reported"

// The warnings in each partner's reminder, on the evening of April 3.
fn mailed_warnings() -> List<Text> {
  var mail = Inboxes()
  mail.by("04-03 20:01").flat_map(it => {
    lines = it.text.lines().filter(line => line.contains("at risk") or line.contains("no winner"))
    lines.map(line => "{it.to}: {line}")
  })
}

test "Ann is warned that her win hangs on a day that neither has reported" with test_tabs {
  play(() => {
    (hers, his) = each((".", "."), (".", "s"), (".", "c"), ("c", "."))
    _ = play_march("ccccccccc{hers}", "scccccccc{his}")
    (ann, bo) = back_after(1)
    (anns, bos) = (warnings(ann.open_tab("/")), warnings(bo.open_tab("/")))
    if hers == "c" {
      expect anns == [] and bos == [] and mailed_warnings() == []
    } else if his == "c" {
      expect anns == ["{no_winner} Your reports are missing for 1 day when Bo was clear."]
      expect bos == ["{no_winner} Ann's reports are missing for 1 day when you were clear."]
      expect mailed_warnings() == [
        "Ann: As it stands, March will have no winner, because your reports are missing for days when your partner was clear.",
      ]
    } else {
      expect anns == ["{at_risk} 1 day."] and bos == []
      expect mailed_warnings() == ["Ann: {at_risk} 1 day."]
    }
  })
}

test "a lead of 2 is at risk from two days but not one, and still wins" with test_tabs {
  play(() => {
    missing = each(".", "..")
    _ = play_march("ccccccccc{missing}", "ssccccccc{missing}")
    (ann, _) = back_after(1)
    expected: List<Text> = if missing == "." { [] } else { ["{at_risk} 2 days."] }
    expect warnings(ann.open_tab("/")) == expected
    expect mailed_warnings() == expected.map(it => "Ann: {it}")
    skip_days(1)
    expect_result(ann, "You won by 2", "{missing.size.with_noun("day", "days")} never counted.")
  })
}

test "a win that's at risk is spoiled once Ann's excuse makes her silent day withheld"
    with test_tabs {
  play(() => {
    skip_to("03-28 09:00")
    (ann, bo) = ann_and_bo()
    skip_to("04-02 09:00")
    report_days(ann, march(28), "c..c")
    report_days(bo, march(28), "s..c")
    expect warnings(ann.open_tab("/")) == ["{at_risk} 2 days."]
    report_days(ann, march(29), "c")
    expect warnings(ann.open_tab("/")) == ["{at_risk} 1 day."]
    hat = buy(bo, march(30), "Hat")
    expect warnings(ann.open_tab("/")) == ["{at_risk} 1 day."]

    ask_about(bo, hat)
    say_yes(ann, hat)
    hers = "Your reports are missing for 1 day when Bo was clear."
    his = "Bo's reports are missing for 1 day when you were clear."
    expect warnings(ann.open_tab("/")) == ["{no_winner} {hers} {his}"]
    skip_days(2)
    why = "You led by 1, but withheld 1 day. Bo withheld 1 day."
    expect_result(ann, "No winner", "2 days never counted. {why}")
  })
}

test "an excuse that levels the score ends the warning, and the tie is mailed" with test_tabs {
  play(() => {
    skip_to("03-30 09:00")
    (ann, bo) = ann_and_bo()
    report_days(ann, march(30), "c")
    hat = buy(bo, march(30), "Hat")
    skip_to("03-31 23:59")
    set_stake(bo, "A new car")
    skip_to("04-02 09:00")
    expect warnings(ann.open_tab("/")) == ["{at_risk} 1 day."]
    ask_about(bo, hat)
    say_yes(ann, hat)
    expect warnings(ann.open_tab("/")) == [] and warnings(bo.open_tab("/")) == []

    skip_to("04-04 19:59")
    var mail = Inboxes()
    final = mail.by("04-04 20:01").first_where(it => it.subject == "The result for March 2027")
      else panic("the result comes")
    expect final.to == "Ann"
      and final.text.lines()[..4] == [
        "March 2027: It was a tie.",
        "Score: You 0, Bo 0",
        "Played for: A new car",
        "March began with “Breakfast in bed”. Bo last changed the stake on Mar 31.",
      ]
  })
}

// How a month closes when reports are missing.
import test_tabs { css }
import server/scenarios { TestClient }
import ../calendar { march }
import ../couples { ann_and_bo }
import ../days { back_after, skip_days }
import ../main { play }
import ../months { report_days }

with scenarios

// Starts a match on March 1, and reports March on April 2. The days after the letters are clear.
fn play_march(anns: Str, bos: Str) -> (TestClient, TestClient) {
  _ = ann_and_bo()
  (ann, bo) = back_after(32)
  report_days(ann, march(1), anns.pad_end(31, 'c'))
  report_days(bo, march(1), bos.pad_end(31, 'c'))
  (ann, bo)
}

// Checks March's result on the first screen, the Months screen and its own page.
fn expect_result(partner: TestClient, headline: Str, detail: Str) {
  tab = partner.open_tab("/")
  expect tab.texts(css(".recap")) == ["March: {headline}."]
  tab.visit("/months")
  expect tab.texts(css("tbody td"))[5..7] == ["March 2027", headline]
  tab.click("March 2027")
  expect tab.texts(css(".verdict > *")) == [headline, detail]
  expect tab.count(css(".verdict svg")) == Int(headline.contains(" won by "))
}

test "Bo doesn't win March by keeping four days to himself" with test_tabs {
  play(() => {
    (ann, bo) = play_march("s", "c....")
    skip_days(2)
    expect ann.open_tab("/months/2027-03").name_of(css(".score")) == "You 0, Bo 1"
    expect_result(ann, "No winner", "4 days never counted. Bo led by 1, but withheld 4 days.")
    expect_result(bo, "No winner", "4 days never counted. You led by 1, but withheld 4 days.")
  })
}

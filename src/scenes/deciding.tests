// Which changes stop a decision about a purchase.
import test_tabs { BrowserTab, css }
import server/scenarios { becomes_true, wait }
import ../calendar { march }
import ../couples { ann_and_bo }
import ../days { stay_clear }
import ../excuses
import ../main { play }
import ../purchases { buy }

with scenarios

const first_day = "/days/2027-03-01"

// The page and the server each have their own words for the rest of this.
fn was_refused(tab: BrowserTab) -> Bool {
  tab.has_text(css("body"), "because this has changed since you")
}

test "a request from an up-to-date form is saved at the first press" with test_tabs {
  play(() => {
    (ann, bo) = ann_and_bo()
    hat = buy(ann, march(1), "Hat")
    tab = ann.open_tab(first_day)
    stay_clear(bo, march(1))
    expect becomes_true(5s, () => tab.is_visible("Bo won"))
    for _ in 0..2 {
      wait(1s)
      tab.click("Ask to excuse Hat")
      tab.click("Send request")
      expect not was_refused(tab) and tab.is_visible("Waiting for Bo")
      bo.send(Server.excuses.decline(hat.seen_by(bo), ""))
      expect becomes_true(5s, () => tab.is_visible("Ask again"))
    }
  })
}

test "a report that comes while the form is open stops one press" with test_tabs {
  play(() => {
    (ann, bo) = ann_and_bo()
    hat = buy(ann, march(1), "Hat")
    tab = ann.open_tab(first_day)
    tab.click("Ask to excuse Hat")
    stay_clear(bo, march(1))
    wait(each(0s, 5s))
    tab.click("Send request")
    expect was_refused(tab) and hat.listed_for(bo).shown.status is :listed
    wait(1s)
    tab.click("Send request")
    expect tab.is_visible("Waiting for Bo")
  })
}

// What becomes of something that's sent from a match that has ended.
import test_tabs { BrowserTab, css }
import server/scenarios { TestClient, becomes_true, wait }
import ../account { joined }
import ../calendar { march }
import ../couples { ann_and_bo, end_match }
import ../days
import ../invitations { invite }
import ../main { play }
import ../purchases { first_days }

with scenarios

fn start_match(host: TestClient, guest: TestClient) {
  guest.send(Server.invitations.accept(invite(host)))
}

fn says_it_ended(tab: BrowserTab) -> Bool { tab.has_text(css("body"), "That match has ended") }

test "a form that was opened for Bo can't list the ring for Cy" with test_tabs {
  play(() => {
    ((ann, _), cy) = (ann_and_bo(), joined("Cy"))
    tab = ann.open_tab("/")
    tab.click("I bought something")
    tab.type("What was it?", "Ring for Bo")
    tab.set_network(:offline)
    end_match(ann)
    start_match(ann, cy)
    tab.set_network(:ok)
    wait(each(0s, 1m))
    for _ in 0..2 {
      tab.click("List it")
      expect cy.open_tab("/", browser: "Cy's").texts(css(".standing")) == ["No report", "No report"]
      expect says_it_ended(tab) and tab.value("What was it?") == "Ring for Bo"
      wait(1m)
    }

    tab.click("Cancel")
    tab.click("I bought something")
    expect tab.value("What was it?") == ""
    tab.type("What was it?", "Tea")
    tab.click("List it")
    expect first_days(ann, 1) == ["Tea"]
  })
}

test "a report that's slow to arrive doesn't land in the same couple's next match" with test_tabs {
  play(() => {
    (ann, bo) = ann_and_bo()
    tab = ann.open_tab("/")
    tab.set_network(:late_request(30s))
    tab.click("I stayed clear")
    end_match(bo)
    start_match(bo, ann)
    wait(1m)
    expect first_days(ann, 1) == ["unreported"] and says_it_ended(tab)
  })
}

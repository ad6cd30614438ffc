// What becomes of something that's sent from a match that has ended.
import test_tabs { BrowserTab, css }
import server/scenarios { TestClient, becomes_true, wait }
import ../account { joined }
import ../calendar { march }
import ../couples { ann_and_bo, end_match }
import ../days { skip_days }
import ../excuses { ask_about }
import ../home
import ../invitations { start_match }
import ../main { play }
import ../passes { earn_pass }
import ../purchases { buy, first_days }
import ../subscriptions { mail_of }

with scenarios

fn says_it_ended(tab: BrowserTab) -> Bool { tab.has_text(css("body"), "That match has ended") }

test "a form that was opened for Bo can't list the ring for Cy" with test_tabs {
  play(() => {
    ((ann, _), cy) = (ann_and_bo(), joined("Cy"))
    tab = ann.open_tab("/")
    tab.click("I bought something")
    tab.type("What was it?", "Ring for Bo")
    tab.set_network(:offline)
    end_match(ann)
    start_match(ann, cy)
    tab.set_network(:ok)
    wait(each(0s, 1m))
    for _ in 0..2 {
      tab.click("List it")
      expect cy.open_tab("/", browser: "Cy's").texts(css(".standing")) == ["No report", "No report"]
      expect says_it_ended(tab) and tab.value("What was it?") == "Ring for Bo"
      wait(1m)
    }

    tab.click("Cancel")
    tab.click("I bought something")
    expect tab.value("What was it?") == ""
    tab.type("What was it?", "Tea")
    tab.click("List it")
    expect first_days(ann, 1) == ["Tea"]
  })
}

test "a report that's slow to arrive doesn't land in the same couple's next match" with test_tabs {
  play(() => {
    (ann, bo) = ann_and_bo()
    tab = ann.open_tab("/")
    tab.set_network(:late_request(30s))
    tab.click("I stayed clear")
    end_match(bo)
    start_match(bo, ann)
    wait(1m)
    expect first_days(ann, 1) == ["unreported"] and says_it_ended(tab)
  })
}

test "a name and a switch that are slow to arrive are saved, but a stake isn't" with test_tabs {
  play(() => {
    (ann, bo) = ann_and_bo()
    tab = ann.open_tab("/settings")
    tab.set_network(:late_request(30s))
    tab.type("What your partner sees", "Annie")
    tab.click("Save name")
    tab.click("The daily reminder")
    tab.click("Save mail choices")
    tab.type("Stake", "Paris")
    tab.click("Save terms")
    end_match(bo)
    start_match(bo, ann)
    expect ann.send(Server.couples.mine()).my_name == "Ann" and mail_of(ann).reminders

    expect becomes_true(5m, () => tab.is_visible("That match has ended, so nothing was changed."))
    wait(1m)
    contest = ann.send(Server.couples.mine())
    expect (contest.my_name, contest.terms.stake) == ("Annie", "Breakfast in bed")
    expect not mail_of(ann).reminders
  })
}

// ## Every control that changes a match

table Control | address: Str       | opener: Str?              | button: Str {
  clear       | "/"                | none                      | "I stayed clear"
  list        | "/"                | "I bought something"      | "List it"
  clear_late  | "/"                | none                      | "Stayed clear on Tuesday, Mar 2"
  list_late   | "/"                | "Spent on Tuesday, Mar 2" | "List it"
  clear_day   | "/days/2027-03-03" | none                      | "I stayed clear"
  list_day    | "/days/2027-03-03" | "I bought something"      | "List it"
  correct     | "/excuses"         | "Correct Hat"             | "Save"
  move        | "/excuses"         | "Correct Hat"             | "Save"
  take_back   | "/excuses"         | none                      | "Take back Hat"
  ask         | "/excuses"         | "Ask to excuse Hat"       | "Send request"
  withdraw    | "/excuses"         | none                      | "Withdraw the request for Shoes"
  grant       | "/excuses"         | "Excuse Donut"            | "Excuse it and earn a pass"
  decline     | "/excuses"         | "Decline Donut"           | "Decline the request"
  spend       | "/excuses"         | "Spend a pass on Hat"     | "Spend it"
  terms       | "/settings"        | none                      | "Save terms"
  end         | "/settings"        | "End the match"           | "End it and delete everything"
}

// Returns Ann's tab on March 3, with only the control's button left to press.
fn ready_to_press(ann: TestClient, bo: TestClient, control: Control) -> BrowserTab {
  skip_days(2)
  earn_pass(ann, bo, march(2))
  ask_about(bo, buy(bo, march(2), "Donut"))
  ask_about(ann, buy(ann, march(1), "Shoes"))
  _ = buy(ann, march(1), "Hat")
  tab = ann.open_tab(control.address)
  if control.opener is some(opener) { tab.click(opener) }
  match control {
    :list | :list_late | :list_day | :correct => tab.type("What was it?", "Ring")
    :move => tab.type("Day", "Wednesday, Mar 3")
    :terms => tab.type("Stake", "Paris")
    else => {}
  }

  tab
}

type Sequel = no_match | with_bo | with_cy

// Ends Ann and Bo's match, and returns Ann's first screen once the sequel has begun.
fn move_on(ann: TestClient, bo: TestClient, sequel: Sequel) -> home.Overview? {
  end_match(bo)
  match sequel {
    :no_match => {}
    :with_bo => start_match(ann, bo)
    :with_cy => start_match(ann, joined("Cy"))
  }

  ann.send(Server.home.overview())
}

test "whatever is on its way when a match ends is refused, and changes no other" with test_tabs {
  set_time_limit(3m)
  play(() => {
    ((ann, bo), control) = (ann_and_bo(), each(Control.all))
    tab = ready_to_press(ann, bo, control)
    tab.set_network(:late_request(30s))
    tab.click(control.button)
    untouched = move_on(ann, bo, each(Sequel.all))
    wait(1m)
    expect ann.send(Server.home.overview()) == untouched and says_it_ended(tab)
  })
}

test "a form that outlasts its match is refused, even once its page has the next" with test_tabs {
  set_time_limit(3m)
  play(() => {
    ((ann, bo), control) = (ann_and_bo(), each(Control.all.filter(it => it.opener is not none)))
    tab = ready_to_press(ann, bo, control)
    tab.set_network(:offline)
    untouched = move_on(ann, bo, :with_bo)
    tab.set_network(:ok)
    wait(1m)

    // These forms go with the old match's screen, so there's nothing left to send.
    if control is :list_late | :ask | :grant | :decline | :spend | :end {
      expect tab.count(css("dialog")) == 0
      return
    }

    tab.click(control.button)
    expect ann.send(Server.home.overview()) == untouched and says_it_ended(tab)
  })
}

test "terms that were typed for one match aren't left in the next one's form" with test_tabs {
  play(() => {
    (ann, bo) = ann_and_bo()
    tab = ready_to_press(ann, bo, :terms)
    tab.set_network(:offline)
    untouched = move_on(ann, bo, :with_bo)
    tab.set_network(:ok)
    wait(1m)
    tab.click("Save terms")
    expect ann.send(Server.home.overview()) == untouched
  })
}

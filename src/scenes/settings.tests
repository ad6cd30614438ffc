// The settings screen.
import test_tabs { BrowserTab, css }
import server/scenarios { becomes_true, start }
import ../account { joined }
import ../calendar { march }
import ../couples { ann_and_bo, end_match }
import ../main { play }
import ../purchases { buy }

with scenarios

test "a new stake, currency and name reach the partner's screen" with test_tabs {
  play(() => {
    (ann, bo) = ann_and_bo()
    _ = buy(ann, march(1), "Shoes", 80)
    (anns, bos) = (ann.open_tab("/settings"), bo.open_tab("/"))
    anns.type("Stake", "")
    anns.type("Currency", "gbp")
    anns.click("Save terms")
    anns.type("What your partner sees", "Annie")
    anns.click("Save name")
    expect becomes_true(5s, () => bos.texts(css(".player strong")) == ["You", "Annie"])
    expect bos.is_visible("Playing for: pride")
      and bos.texts(css(".purchase .number")) == ["£80.00"]
  })
}

test "one partner's terms don't silently replace the other's" with test_tabs {
  play(() => {
    (ann, bo) = ann_and_bo()
    (anns, bos) = (ann.open_tab("/settings"), bo.open_tab("/settings"))
    anns.type("Stake", "Pancakes")
    bos.type("Stake", "Waffles")
    anns.click("Save terms")
    bos.click("Save terms")
    expect bos.has_text(css("body"), "This changed to “Pancakes” while you were editing")
    expect bo.send(Server.couples.mine()).terms.stake == "Pancakes"
  })
}

test "ending the match asks first, and then sends both back to the start" with test_tabs {
  play(() => {
    (ann, bo) = ann_and_bo()
    (anns, bos) = (ann.open_tab("/settings"), bo.open_tab("/"))
    anns.click("End the match")
    anns.click("Cancel")
    _ = ann.send(Server.couples.mine())
    anns.click("End the match")
    anns.click("End it and delete everything")
    expect anns.is_visible("It takes two")
      and becomes_true(5s, () => bos.is_visible("It takes two"))
  })
}

test "someone with no match has only their account's settings" with test_tabs {
  play(() => {
    tab = joined("Cy").open_tab("/settings")
    expect tab.texts(css("main h2")) == ["Your mail", "Your name", "Your password"]
    expect tab.texts(css("nav a")) == ["Scoreboard", "Settings"]
    tab.visit("/excuses")
    expect tab.is_visible("You aren't in a match yet.")
  })
}

// The three switches and the hour, as the screen shows them.
pub fn mail_shown(tab: BrowserTab) -> (List<Bool>, Text) {
  switches = ["The daily reminder", "Requests and answers", "The month's result"]
  (switches.map(it => tab.is_checked(it)), tab.value("Your hour"))
}

test "mail starts on at 20:00, and my choices are my own and outlast a match" with test_tabs {
  play(() => {
    (ann, bo) = ann_and_bo()
    anns = ann.open_tab("/settings")
    expect mail_shown(anns) == ([true, true, true], "20") and anns.count(css(".alert")) == 0
    anns.click("The daily reminder")
    anns.click("The month's result")
    anns.type("Your hour", "00:00")
    anns.click("Save mail choices")
    expect mail_shown(bo.open_tab("/settings")) == ([true, true, true], "20")
    end_match(bo)
    expect mail_shown(ann.open_tab("/settings", browser: "phone")) == ([false, true, false], "0")
  })
}

test "the settings say when the site has no mail set up" with test_tabs {
  play(() => {
    ann = joined("Ann")
    start([each("SMTP=", "MAIL_FROM=", "SITE_URL=")])
    expect ann.open_tab("/settings").texts(css(".alert"))
      == ["This site has no mail set up, so none will be sent."]
  })
}

// The settings screen.
import test_tabs { css }
import server/scenarios { becomes_true }
import ../account { joined }
import ../calendar { march }
import ../couples { ann_and_bo }
import ../main { play }
import ../purchases { buy }

with scenarios

test "a new stake, currency and name reach the partner's screen" with test_tabs {
  play(() => {
    (ann, bo) = ann_and_bo()
    _ = buy(ann, march(1), "Shoes", 80)
    (anns, bos) = (ann.open_tab("/settings"), bo.open_tab("/"))
    anns.type("Stake", "")
    anns.type("Currency", "gbp")
    anns.click("Save terms")
    anns.type("What your partner sees", "Annie")
    anns.click("Save name")
    expect becomes_true(5s, () => bos.texts(css(".player strong")) == ["You", "Annie"])
    expect bos.is_visible("Playing for: pride")
      and bos.texts(css(".purchase .number")) == ["£80.00"]
  })
}

test "one partner's terms don't silently replace the other's" with test_tabs {
  play(() => {
    (ann, bo) = ann_and_bo()
    (anns, bos) = (ann.open_tab("/settings"), bo.open_tab("/settings"))
    anns.type("Stake", "Pancakes")
    bos.type("Stake", "Waffles")
    anns.click("Save terms")
    bos.click("Save terms")
    expect bos.has_text(css("body"), "This changed to “Pancakes” while you were editing")
    expect bo.send(Server.couples.mine()).terms.stake == "Pancakes"
  })
}

test "ending the match asks first, and then sends both back to the start" with test_tabs {
  play(() => {
    (ann, bo) = ann_and_bo()
    (anns, bos) = (ann.open_tab("/settings"), bo.open_tab("/"))
    anns.click("End the match")
    anns.click("Cancel")
    _ = ann.send(Server.couples.mine())
    anns.click("End the match")
    anns.click("End it and delete everything")
    expect anns.is_visible("It takes two")
      and becomes_true(5s, () => bos.is_visible("It takes two"))
  })
}

test "someone with no match has only their account's settings" with test_tabs {
  play(() => {
    tab = joined("Cy").open_tab("/settings")
    expect tab.texts(css("main h2")) == ["Your name", "Your password"]
    expect tab.texts(css("nav a")) == ["Scoreboard", "Settings"]
    tab.visit("/excuses")
    expect tab.is_visible("You aren't in a match yet.")
  })
}

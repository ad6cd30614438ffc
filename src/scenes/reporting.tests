// Reporting a day, through the page.
import test_tabs { css }
import server/scenarios { becomes_true, wait }
import ../calendar { march }
import ../couples { ann_and_bo }
import ../days { first_day_page, skip_days }
import ../main { play }
import ../purchases { buy }

with scenarios

test "each partner reports, and sees the other's report arrive" with test_tabs {
  play(() => {
    (ann, bo) = ann_and_bo()
    (anns, bos) = (ann.open_tab(first_day_page), bo.open_tab(first_day_page))
    expect anns.texts(css(".outcome")) == ["Waiting for you both"]
    anns.click("I bought something")
    anns.type("What was it?", "Shoes")
    anns.type("Price in USD (optional)", "79.9")
    anns.click("List it")
    expect anns.texts(css(".outcome")) == ["Waiting for Bo"]
    expect becomes_true(5s, () => bos.texts(css(".outcome")) == ["Waiting for you"])
    expect bos.texts(css(".partner .title > *")) == ["Shoes", "$79.90"]

    wait(1s)
    bos.click("I stayed clear")
    expect bos.texts(css(".standing")) == ["Stayed clear", "Spent"] and bos.is_visible("You won")
    expect becomes_true(5s, () => anns.is_visible("Bo won"))
    expect not anns.is_visible("Take back Shoes")
  })
}

test "a mistake in a purchase is explained, and what was typed stays" with test_tabs {
  play(() => {
    tab = ann_and_bo().0.open_tab(first_day_page)
    tab.click("I bought something")
    tab.type("What was it?", "Shoes")
    tab.type("Price in USD (optional)", "-5")
    tab.click("List it")
    expect tab.is_visible("Enter a price, such as 12.50.") and tab.value("What was it?") == "Shoes"
  })
}

test "a slip is corrected, and then taken back" with test_tabs {
  play(() => {
    (ann, _) = ann_and_bo()
    _ = buy(ann, march(1), "Shose", 80)
    tab = ann.open_tab(first_day_page)
    tab.click("Correct Shose")
    tab.type("What was it?", "Shoes")
    tab.click("Save")
    tab.click("Take back Shoes")
    expect tab.texts(css(".standing")) == ["No report", "No report"]
  })
}

test "a purchase is listed once, whatever the network does" with test_tabs {
  play(() => {
    tab = ann_and_bo().0.open_tab(first_day_page)
    tab.click("I bought something")
    tab.type("What was it?", "Shoes")
    tab.set_network(each(:lost_request(1), :lost_reply(1), :repeat(5s)))
    tab.click("List it")
    wait(45s)
    expect tab.texts(css(".purchase strong")) == ["Shoes"]
  })
}

test "the arrows stay within the match, and a closed day has no buttons" with test_tabs {
  play(() => {
    skip_days(30)
    (ann, _) = ann_and_bo()
    _ = buy(ann, march(31), "Shoes")
    skip_days(4)
    tab = ann.open_tab("/days/2027-03-31")
    expect tab.is_visible("Not counted") and tab.count(css("main button")) == 0
    expect not tab.is_visible("The day before")
    for _ in 0..4 { tab.click("The day after") }
    expect tab.is_visible("Sunday, Apr 4") and not tab.is_visible("The day after")
    tab.visit("/days/2027-04-05")
    expect tab.is_visible("That day hasn't come yet.")
  })
}

test "only someone whose partner has reported is warned that a purchase will stay" with test_tabs {
  play(() => {
    (ann, bo) = ann_and_bo()
    _ = buy(bo, march(1), "Donut")
    (anns, bos) = (ann.open_tab(first_day_page), bo.open_tab(first_day_page))
    anns.click("I bought something")
    bos.click("Add a purchase")
    expect anns.has_text(css("dialog"), "can't be taken back")
    expect not bos.has_text(css("dialog"), "can't be taken back")
  })
}

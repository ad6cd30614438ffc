// Requests, answers and passes, through the page.
import test_tabs { BrowserTab, css }
import server/scenarios { becomes_true, wait }
import ../calendar { march }
import ../couples { ann_and_bo }
import ../days { first_day_page, skip_days, stay_clear }
import ../excuses { ask_about, say_no }
import ../main { play }
import ../passes { earn_pass, in_hand, spend_on }
import ../purchases { buy }

with scenarios

fn buttons(tab: BrowserTab) -> List<Text> { tab.texts(css(".purchase button")) }

test "Ann asks, and Bo gives up his win for a pass" with test_tabs {
  play(() => {
    (ann, bo) = ann_and_bo()
    stay_clear(bo, march(1))
    _ = buy(ann, march(1), "Shoes")
    (anns, bos) = (ann.open_tab(first_day_page), bo.open_tab(first_day_page))
    expect buttons(anns) == ["Ask to excuse", "Correct"] and buttons(bos).is_empty()
    expect anns.is_visible("An excuse would turn Bo's win into a draw.")

    anns.click("Ask to excuse Shoes")
    anns.type("Make your case (optional)", "Half price")
    anns.click("Send request")
    expect buttons(anns) == ["Withdraw"] and anns.is_visible("Waiting for Bo")
    expect becomes_true(5s, () => buttons(bos) == ["Excuse it", "Decline"])
    expect bos.is_visible("An excuse would turn your win into a draw.")

    wait(1s)
    bos.click("Excuse Shoes")
    bos.type("Add a reply (optional)", "They suit you")
    bos.click("Excuse it and earn a pass")
    expect bos.is_visible("You've earned a pass.") and in_hand(bo) == (1, 0)
    expect becomes_true(5s, () => anns.is_visible("Excused by Bo"))
    expect anns.texts(css(".said")) == ["You: “Half price”", "Bo: “They suit you”"]
    expect anns.texts(css(".standing")) == ["Clear, with an excuse", "Stayed clear"]
    expect anns.is_visible("Both clear") and buttons(anns).is_empty()
  })
}

test "Bo declines, so Ann spends a pass" with test_tabs {
  play(() => {
    (ann, bo) = ann_and_bo()
    earn_pass(ann, bo)
    _ = buy(bo, march(1), "Donut")
    ask_about(ann, buy(ann, march(1), "Shoes"))
    bos = bo.open_tab(first_day_page)
    bos.click("Decline Shoes")
    bos.click("Decline the request")

    anns = ann.open_tab(first_day_page)
    expect anns.is_visible("Declined by Bo")
    expect buttons(anns) == ["Ask again", "Spend a pass"]
    anns.click("Spend a pass on Shoes")
    expect anns.is_visible("An excuse would turn a draw into your win. You have 1 pass.")
    anns.click("Spend it")
    expect anns.is_visible("Excused with a pass") and anns.is_visible("You won")
    expect in_hand(ann) == (0, 0)
  })
}

test "a form that was open before a decline can't correct the purchase" with test_tabs {
  play(() => {
    (ann, bo) = ann_and_bo()
    television = buy(ann, march(1), "Television", 850)
    tab = ann.open_tab(first_day_page)
    tab.click("Correct Television")
    tab.type("What was it?", "Gum")
    tab.type("Price in USD (optional)", "1")
    ask_about(ann, television)
    say_no(bo, television, "We have one")
    wait(each(0s, 5s))
    tab.click("Save")
    expect tab.has_text(css("dialog"), "That purchase has been declined, so it can't be corrected.")
    tab.click("Cancel")
    expect becomes_true(5s, () => buttons(tab) == ["Ask again"])
    expect tab.texts(css(".purchase strong, .purchase .number")) == ["Television", "$850.00"]
  })
}

test "a request can be withdrawn" with test_tabs {
  play(() => {
    (ann, _) = ann_and_bo()
    ask_about(ann, buy(ann, march(1), "Shoes"))
    tab = ann.open_tab(first_day_page)
    expect tab.is_visible("An excuse would make you clear that day.")
    tab.click("Withdraw the request for Shoes")
    expect buttons(tab) == ["Ask again", "Correct"]
  })
}

test "of two screens that spend the last pass, the slower one is told" with test_tabs {
  play(() => {
    (ann, bo) = ann_and_bo()
    earn_pass(ann, bo)
    for item in ["Shoes", "Hat"] { _ = buy(ann, march(1), item) }
    (laptop, phone) = (ann.open_tab(first_day_page), ann.open_tab(first_day_page, browser: "phone"))
    expect laptop.texts(css(".effect"))[0]
      == "An excuse for this alone won't make you clear that day."
    phone.click("Spend a pass on Hat")
    laptop.click("Spend a pass on Shoes")
    phone.set_network(:late_request(2s))
    phone.click("Spend it")
    laptop.click("Spend it")
    expect becomes_true(10s, () => phone.has_text(css("body"), "You have no pass to spend."))
    expect becomes_true(
      10s,
      () => phone.texts(css(".me .purchase .badge")) == ["Excused with a pass"],
    )
  })
}

test "a grant that arrives after a pass was spent earns nothing, and says so" with test_tabs {
  play(() => {
    (ann, bo) = ann_and_bo()
    earn_pass(ann, bo)
    shoes = buy(ann, march(1), "Shoes")
    ask_about(ann, shoes)
    bos = bo.open_tab(first_day_page)
    bos.click("Excuse Shoes")
    bos.set_network(:late_request(2s))
    bos.click("Excuse it and earn a pass")
    spend_on(ann, shoes)
    expect becomes_true(10s, () => bos.has_text(css("body"), "has already spent a pass"))
    expect in_hand(bo) == (0, 0) and not bos.is_visible("You've earned a pass.")
  })
}

test "the excuses screen lists what's waiting, and the story of each pass" with test_tabs {
  play(() => {
    (ann, bo) = ann_and_bo()
    tab = ann.open_tab("/excuses")
    expect tab.texts(css(".wallet")) == ["You hold no passes", "Bo holds no passes"]
    expect tab.is_visible("Nobody has earned a pass yet.") and tab.count(css("nav .badge")) == 0

    skip_days(2)
    earn_pass(ann, bo, march(1), "Book")
    earn_pass(bo, ann, march(1), "Tea")
    earn_pass(bo, ann, march(2), "Socks")
    earn_pass(bo, ann, march(2), "Lamp")
    spend_on(bo, buy(bo, march(3), "Drill"))
    for item in ["Donut", "Gum", "Kite"] { ask_about(bo, buy(bo, march(2), item)) }
    _ = buy(bo, march(2), "Comic")
    ask_about(ann, buy(ann, march(1), "Shoes"))
    _ = buy(ann, march(3), "Hat")

    tab.reload()
    expect tab.texts(css(".wallet")) == ["You hold 1 pass", "Bo holds 2 passes"]
    expect tab.texts(css("nav .badge")) == ["3"]
    expect tab.texts(css(".requests strong")) == ["Donut", "Gum", "Kite"]
    expect tab.texts(css(".unexcused strong")) == ["Hat", "Shoes"]
    expect tab.texts(css("tbody td")).chunks(3).map(row => row.join(" | ")) == [
      "Bo | Lamp (Mar 2) | Still in hand",
      "Bo | Socks (Mar 2) | Still in hand",
      "Bo | Tea (Mar 1) | Drill (Mar 3)",
      "You | Book (Mar 1) | Still in hand",
    ]
  })
}

test "a request lapses when its month closes" with test_tabs {
  play(() => {
    skip_days(30)
    (ann, bo) = ann_and_bo()
    ask_about(bo, buy(bo, march(31), "Donut"))
    skip_days(3)
    expect ann.open_tab("/excuses").texts(css(".requests strong")) == ["Donut"]
    skip_days(1)
    tab = ann.open_tab("/excuses")
    expect tab.is_visible("There's nothing to answer.") and tab.count(css("nav .badge")) == 0
    tab.visit("/days/2027-03-31")
    expect tab.texts(css(".purchase .badge")) == ["Never answered"]
  })
}

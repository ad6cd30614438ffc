// Correcting a purchase's day, through the page.
import test_tabs { BrowserTab, css }
import server/scenarios { TestClient, becomes_true, wait }
import ../../share/details { Details }
import ../../share/terms { Terms }
import ../account
import ../calendar { date, march }
import ../couples { ann_and_bo, change_to }
import ../days { back_after, first_day_page, skip_days, stay_clear }
import ../excuses { ask_about }
import ../invitations { usual_terms }
import ../main { play }
import ../outbox { Inboxes, skip_to }
import ../purchases { buy, correct_to, first_days }

with scenarios

const moved_elsewhere = "That purchase has been moved on another screen since you opened this form."

fn totals(tab: BrowserTab) -> List<Text> { tab.texts(css(".versus:last-child dd")) }

fn says(tab: BrowserTab, words: Str) -> Bool { tab.has_text(css("dialog"), words) }

test "last night's pizza is moved to last night, for both partners and the reminder"
    with test_tabs {
  play(() => {
    (ann, bo) = ann_and_bo()
    skip_to("03-02 00:30")
    wait(1m)
    var mail = Inboxes()
    _ = buy(ann, march(2), "Pizza", 18)
    (anns, bos, bos_first_day) = (ann.open_tab("/"), bo.open_tab("/"), bo.open_tab(first_day_page))
    anns.click("Correct Pizza")
    anns.type("Day", "Monday, Mar 1")
    anns.click("Save")
    expect anns.is_visible("“Pizza” is now on Mar 1.") and anns.count(css("dialog")) == 0
    expect anns.is_visible("I stayed clear") and totals(anns) == ["$18.00", "$0.00"]
    expect first_days(ann, 2) == ["Pizza", "unreported"]

    expect becomes_true(5s, () => bos.texts(css(".standing")) == ["No report", "No report"])
    expect totals(bos) == ["$0.00", "$18.00"]
    expect becomes_true(5s, () => bos_first_day.texts(css(".standing")) == ["No report", "Spent"])
    for tab in [anns, bos, bos_first_day] { tab.close() }
    expect mail.by("03-02 19:59") == []
    expect mail.days_by("03-02 20:01") == ["Ann: Mar 2", "Bo: Mar 1, Mar 2"]
  })
}

test "one save moves a purchase to a day that was clear, and changes its price" with test_tabs {
  play(() => {
    (ann, bo) = ann_and_bo()
    for partner in [copy ann, copy bo] { stay_clear(partner, march(1)) }
    skip_days(1)
    _ = (buy(ann, march(2), "Book", 12), buy(ann, march(2), "Gum", 1))
    (anns, bos) = (ann.open_tab("/"), bo.open_tab("/"))
    anns.click("Correct Book")
    expect not says(anns, "counts at once")
    anns.type("Day", "Monday, Mar 1")
    expect says(anns, "counts at once")
    anns.type("Price in USD (optional)", "15")
    anns.click("Save")
    expect anns.texts(css(".score span")) == ["0", "–", "1"] and totals(anns) == ["$16.00", "$0.00"]
    expect anns.texts(css(".standing, .purchase strong")) == ["Spent", "Gum", "No report"]
    expect becomes_true(5s, () => bos.texts(css(".score span")) == ["1", "–", "0"])
  })
}

test "the form starts at the purchase's own day, and offers every open day" with test_tabs {
  play(() => {
    (ann, _) = ann_and_bo()
    skip_days(4)
    _ = buy(ann, march(4), "Hat")
    tab = ann.open_tab(each("/days/2027-03-04", "/excuses"))
    for _ in 0..2 {
      tab.click("Correct Hat")
      expect tab.value("Day") == "2027-03-04"
      expect tab.texts(css("dialog option")) == [
        "Monday, Mar 1", "Tuesday, Mar 2", "Wednesday, Mar 3", "Thursday, Mar 4", "Friday, Mar 5",
      ]
      tab.type("Day", "Monday, Mar 1")
      tab.click("Cancel")
    }
  })
}

test "a move to a full day is refused whole, and the form keeps what was typed" with test_tabs {
  play(() => {
    (ann, _) = ann_and_bo()
    skip_days(1)
    for number in 1..=20 { _ = buy(ann, march(1), "Sticker {number}") }
    _ = buy(ann, march(2), "Gum")
    tab = ann.open_tab("/excuses")
    tab.click("Correct Gum")
    tab.type("What was it?", "Mints")
    tab.type("Day", "Monday, Mar 1")
    tab.click("Save")
    expect says(tab, "You can list up to 20 purchases a day.")
    expect (tab.value("What was it?"), tab.value("Day")) == ("Mints", "2027-03-01")
    expect first_days(ann, 2)[1] == "Gum"

    // Picking a day and then going back to its own isn't a move.
    tab.click("Cancel")
    tab.click("Correct Sticker 1")
    tab.type("What was it?", "Stamp")
    for day in ["Tuesday, Mar 2", "Monday, Mar 1"] { tab.type("Day", day) }
    tab.click("Save")
    expect first_days(ann, 1)[0].starts_with("Stamp, Sticker 2, ")
    expect not tab.has_text(css("body"), "is now on")
  })
}

// On April 2, Bo changes the currency to euros and Ann lists a lamp.
fn ann_with_lamp() -> TestClient {
  _ = ann_and_bo()
  (ann, bo) = back_after(32)
  change_to(bo, Terms { ..usual_terms, currency: :eur })
  _ = buy(ann, date("2027-04-02"), "Lamp", 40)
  ann
}

test "a moved price keeps its number and takes its new month's currency" with test_tabs {
  play(() => {
    tab = ann_with_lamp().open_tab("/")
    tab.click("Correct Lamp")
    expect tab.count(css("dialog option")) == 33 and tab.is_visible("Price in EUR (optional)")
    tab.type("Day", "Wednesday, Mar 31")
    expect tab.value("Price in USD (optional)") == "40.00"
    tab.click("Save")
    expect totals(tab) == ["€0.00", "€0.00"]
    tab.visit("/months/2027-03")
    expect totals(tab) == ["$40.00", "$0.00"]
  })
}

test "a day that closes while the form is open is refused, and stays picked" with test_tabs {
  play(() => {
    ann = ann_with_lamp()
    skip_to("04-03 23:59")

    // At midnight the first screen turns to a new day, and the kite's row goes.
    _ = buy(ann, date("2027-04-03"), "Kite")
    (address, item, day) =
      each(("/days/2027-04-02", "Lamp", "2027-04-02"), ("/", "Kite", "2027-04-03"))
    tab = ann.open_tab(address)
    tab.click("Correct {item}")
    tab.type("What was it?", "Lantern")
    tab.type("Day", "Wednesday, Mar 31")
    wait(2m)
    tab.click("Save")
    expect says(tab, "That month has closed, so its days can't change.")
    expect (tab.value("What was it?"), tab.value("Day")) == ("Lantern", "2027-03-31")
    expect tab.is_visible("Price in USD (optional)")
    expect ann.send(Server.days.one(date(day))).mine.purchases.map(it => it.shown.details.item)
      == [item]
  })
}

test "of two screens that move a purchase, the slower one is refused" with test_tabs {
  play(() => {
    (ann, _) = ann_and_bo()
    skip_days(2)
    _ = buy(ann, march(3), "Pizza")
    address = each("/", "/days/2027-03-03", "/excuses")
    (laptop, phone) = (ann.open_tab(address), ann.open_tab(address, browser: "phone"))
    for tab in [copy laptop, copy phone] { tab.click("Correct Pizza") }
    phone.type("What was it?", "Pasta")
    laptop.type("Day", "Monday, Mar 1")
    laptop.click("Save")
    wait(each(0s, 5s))
    phone.type("Day", "Tuesday, Mar 2")
    for _ in 0..2 {
      phone.click("Save")
      expect says(phone, moved_elsewhere)
      wait(1s)
    }

    expect (phone.value("What was it?"), phone.value("Day")) == ("Pasta", "2027-03-02")
    expect first_days(ann, 3) == ["Pizza", "unreported", "unreported"]
  })
}

test "a move is refused if the purchase has been asked about or taken back, or its day has counted"
    with test_tabs {
  play(() => {
    (ann, bo) = ann_and_bo()
    skip_days(2)
    pizza = buy(ann, march(3), "Pizza")
    tab = ann.open_tab("/")
    tab.click("Correct Pizza")
    tab.type("Day", "Tuesday, Mar 2")
    reason =
      each("You're waiting for your partner's answer", "no longer listed", "That day has counted")
    match reason {
      "no longer listed" => ann.send(Server.purchases.take_back(pizza.seen_by(ann)))
      "That day has counted" => stay_clear(bo, march(3))
      else => ask_about(ann, pizza)
    }

    wait(each(0s, 5s))
    tab.click("Save")
    expect says(tab, reason) and tab.value("Day") == "2027-03-02"
    expect first_days(ann, 3) == [
      "unreported",
      "unreported",
      if reason == "no longer listed" { "unreported" } else { "Pizza" },
    ]
  })
}

test "a correction that leaves the day alone doesn't undo another screen's move" with test_tabs {
  play(() => {
    (ann, _) = ann_and_bo()
    skip_days(2)
    pizza = buy(ann, march(3), "Pizza")
    tab = ann.open_tab("/")
    tab.click("Correct Pizza")
    tab.type("What was it?", "Pasta")
    _ = pizza.move_to(ann, march(1))
    if each(false, true) {
      expect becomes_true(5s, () => tab.value("Day") == "2027-03-01")
    }

    tab.click("Save")
    expect first_days(ann, 3) == ["Pasta", "unreported", "unreported"]
  })
}

test "another screen's new price comes into the form, and moves with it" with test_tabs {
  play(() => {
    (ann, _) = ann_and_bo()
    skip_days(1)
    pizza = buy(ann, march(2), "Pizza", 18)
    tab = ann.open_tab("/")
    tab.click("Correct Pizza")
    correct_to(ann, pizza, Details { item: "Pizza", price: 20 })
    expect becomes_true(5s, () => tab.value("Price in USD (optional)") == "20.00")
    tab.type("Day", "Monday, Mar 1")
    tab.click("Save")
    expect first_days(ann, 2) == ["Pizza", "unreported"] and totals(tab) == ["$20.00", "$0.00"]
  })
}

test "once its day counts, the form says that the purchase stays, and still renames it"
    with test_tabs {
  play(() => {
    (ann, bo) = ann_and_bo()
    skip_days(1)
    _ = buy(ann, march(2), "Shose")
    stay_clear(bo, march(2))
    tab = ann.open_tab("/")
    tab.click("Correct Shose")
    expect tab.is_disabled("Day") and says(tab, "Mar 2 has counted, so the purchase stays there.")
    tab.type("What was it?", "Shoes")
    tab.click("Save")
    expect first_days(ann, 2) == ["unreported", "Shoes"]
  })
}

test "a move is saved and told once, whatever the network does" with test_tabs {
  play(() => {
    (ann, _) = ann_and_bo()
    skip_days(1)
    _ = buy(ann, march(2), "Pizza")
    tab = ann.open_tab("/")
    tab.click("Correct Pizza")
    tab.type("Day", "Monday, Mar 1")
    tab.set_network(each(:lost_request(1), :lost_reply(1), :repeat(5s)))
    tab.click("Save")
    expect becomes_true(45s, () => tab.is_visible("“Pizza” is now on Mar 1."))
    wait(45s)
    expect tab.count(css("dialog")) == 0 and first_days(ann, 2) == ["Pizza", "unreported"]
  })
}

test "the form doesn't follow someone to another screen" with test_tabs {
  play(() => {
    (ann, _) = ann_and_bo()
    _ = buy(ann, march(1), "Pizza")
    tab = ann.open_tab("/")
    tab.click("Excuses")
    tab.click("Correct Pizza")
    tab.back()
    expect tab.is_visible("Today, Mar 1") and tab.count(css("dialog")) == 0
  })
}

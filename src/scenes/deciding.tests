// Which changes stop a decision about a purchase.
import test_tabs { BrowserTab, css }
import server/scenarios { becomes_true, wait }
import ../../share/details { Details }
import ../calendar { march }
import ../couples { ann_and_bo }
import ../days { first_day_page, skip_days, stay_clear }
import ../excuses { ask_about, say_no }
import ../main { play }
import ../passes { earn_pass }
import ../purchases { buy, correct_to }

with scenarios

// The page and the server each have their own words for the rest of this.
fn was_refused(tab: BrowserTab) -> Bool {
  tab.has_text(css("body"), "because this has changed since you")
}

test "a request from an up-to-date form is saved at the first press" with test_tabs {
  play(() => {
    (ann, bo) = ann_and_bo()
    hat = buy(ann, march(1), "Hat")
    tab = ann.open_tab(first_day_page)
    stay_clear(bo, march(1))
    expect becomes_true(5s, () => tab.is_visible("Bo won"))
    for _ in 0..2 {
      wait(1s)
      tab.click("Ask to excuse Hat")
      tab.click("Send request")
      expect not was_refused(tab) and tab.is_visible("Waiting for Bo")
      say_no(bo, hat)
      expect becomes_true(5s, () => tab.is_visible("Ask again"))
    }
  })
}

test "a report that comes while the form is open stops one press" with test_tabs {
  play(() => {
    (ann, bo) = ann_and_bo()
    hat = buy(ann, march(1), "Hat")
    tab = ann.open_tab(first_day_page)
    tab.click("Ask to excuse Hat")
    stay_clear(bo, march(1))
    wait(each(0s, 5s))
    tab.click("Send request")
    expect was_refused(tab) and hat.listed_for(bo).shown.status is :listed
    wait(1s)
    tab.click("Send request")
    expect tab.is_visible("Waiting for Bo")
  })
}

test "a correction that's opened after another screen's is saved at the first press"
    with test_tabs {
  play(() => {
    (ann, _) = ann_and_bo()
    hat = buy(ann, march(1), "Hat", 10)
    tab = ann.open_tab(first_day_page)
    tab.click("Correct Hat")
    tab.click("Cancel")
    correct_to(ann, hat, Details { item: "Hat", price: 20 })
    wait(5s)
    tab.click("Correct Hat")
    tab.type("What was it?", "Cap")
    tab.click("Save")
    expect hat.listed_for(ann).shown.details == Details { item: "Cap", price: 20 }
  })
}

// ## Every decision, with a change at every moment

table Decision | opener: Str?          | button: Str {
  take_back    | none                  | "Take back Hat"
  withdraw     | none                  | "Withdraw the request for Hat"
  ask          | "Ask to excuse Hat"   | "Send request"
  spend        | "Spend a pass on Hat" | "Spend it"
  grant        | "Excuse Hat"          | "Excuse it and earn a pass"
  decline      | "Decline Hat"         | "Decline the request"
}

// When the buyer lists a scarf, which changes what an excuse for the hat would do.
table Timing               | needs_form: Bool | is_out_of_date: Bool {
  shown_first              | false            | false
  shown_in_canceled_form   | true             | false
  never_shown              | false            | true
  shown_in_form            | true             | true
  shown_and_undone_in_form | true             | true
}

test "a decision is refused just if its purchase has changed since it was opened" with test_tabs {
  set_time_limit(2m)
  decision = each(Decision.all)
  timing = each(Timing.all.filter(it => decision.opener is not none or not it.needs_form))
  play(() => {
    (ann, bo) = ann_and_bo()
    earn_pass(ann, bo)
    skip_days(1)
    hat = buy(ann, march(2), "Hat")
    if decision is :withdraw | :grant | :decline { ask_about(ann, hat) }
    status = hat.listed_for(ann).shown.status
    tab = (if decision is :grant | :decline { bo } else { copy ann }).open_tab("/")

    if timing.needs_form and decision.opener is some(opener) { tab.click(opener) }
    if timing is not :never_shown {
      scarf = buy(ann, march(2), "Scarf")
      wait(2s)
      if timing is :shown_in_canceled_form { tab.click("Cancel") }
      if timing is :shown_and_undone_in_form {
        ann.send(Server.purchases.take_back(scarf.seen_by(ann)))
      }

      wait(2s)
    }

    if tab.count(css("dialog")) == 0 and decision.opener is some(opener) { tab.click(opener) }
    if timing is :never_shown { tab.set_network(:late_request(1s)) }
    tab.click(decision.button)
    if timing is :never_shown { _ = buy(ann, march(2), "Scarf") }
    wait(3s)
    listed = ann.send(Server.days.one(march(2))).mine.purchases
    is_undecided = listed.any(it => it.shown.id == hat.id and it.shown.status == status)
    expect (was_refused(tab), is_undecided) == (timing.is_out_of_date, timing.is_out_of_date)
  })
}

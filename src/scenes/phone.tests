// Whether the screens fit, above all on a phone.
import test_tabs { BrowserTab, css }
import server/scenarios
import ../../share/terms { Terms }
import ../account { joined, rename_to }
import ../calendar { date, march }
import ../couples { ann_and_bo, change_to, set_stake }
import ../days { skip_days, stay_clear }
import ../excuses { ask_about, say_no }
import ../invitations { invite, usual_terms }
import ../main { play }
import ../months { report_days }
import ../passes { earn_pass }
import ../purchases { buy }

with scenarios

test "a stake that's a link doesn't make the first screen scroll sideways" with test_tabs {
  play(() => {
    stake = "https://restaurant.example/reservations/tasting_menu_for_two"
    tab = ann_and_bo(Terms { ..usual_terms, stake }).0.open_tab("/")
    tab.resize(360, 740)
    expect not tab.overflows_horizontally(css("html"))
  })
}

fn wide(length: Int) -> Text { "W".repeat(length) }

// The addresses at which something spills out of the page or out of a card.
fn too_wide(tab: BrowserTab, addresses: [Text]) -> List<Text> {
  addresses.filter(address => {
    tab.visit(address)
    tab.overflows_horizontally(css("html, .card, .purchase"))
  })
}

test "every screen holds the widest name, stake, purchase and note" with test_tabs {
  set_time_limit(2m)
  play(() => {
    skip_days(29)
    (ann, bo) = (joined("Ann"), joined("Bo"))
    rename_to(ann, wide(40))
    rename_to(bo, wide(40))
    code = invite(bo, Terms { ..usual_terms, stake: wide(80) })
    tab = ann.open_tab("/")
    tab.resize(each(360, 1280), 740)
    before_accepting = too_wide(tab, ["/join#{code}"])
    ann.send(Server.invitations.accept(code))

    // Bo leads last month, has declined a request, is asking about two days, and owes a report.
    skip_days(3)
    report_days(ann, march(30), "s.cc")
    report_days(bo, march(30), "c")
    earn_pass(bo, ann, march(30), wide(80))
    declined = buy(ann, march(30), wide(80), 99_999_999)
    ask_about(ann, declined, wide(200))
    say_no(bo, declined, wide(200))
    for day in [march(31), date("2027-04-02")] { ask_about(bo, buy(bo, day, wide(80)), wide(200)) }

    screens: List<Text> = [
      "/", "/excuses", "/months", "/months/2027-03", "/days/2027-03-30", "/days/2027-04-01",
      "/settings",
    ]
    expect before_accepting + too_wide(tab, screens) == []
  })
}

test "the notices, the warning and a month with no winner hold the widest text" with test_tabs {
  set_time_limit(2m)
  play(() => {
    skip_days(29)
    (ann, bo) = ann_and_bo(Terms { ..usual_terms, stake: wide(80) })
    rename_to(bo, wide(40))
    set_stake(bo, wide(78))
    skip_days(3)
    report_days(ann, march(30), "sc")
    report_days(bo, march(30), "c.")
    change_to(bo, Terms { ..usual_terms, stake: wide(79), currency: :zar })
    tab = ann.open_tab("/")
    tab.resize(360, 740)
    expect too_wide(tab, ["/"]) == []
      and tab.count(css(".notice, .stake-change, .alert.warning")) == 4
    skip_days(2)
    expect too_wide(tab, ["/months", "/months/2027-03"]) == []
  })
}

test "the form that moves a purchase, and the word of where it went, fit a phone" with test_tabs {
  set_time_limit(2m)
  play(() => {
    (ann, bo) = ann_and_bo()
    stay_clear(bo, march(1))
    skip_days(1)
    _ = buy(ann, march(2), wide(80))
    tab = ann.open_tab("/")
    tab.resize(360, 740)
    tab.click("Correct {wide(80)}")
    tab.type("Day", "Monday, Mar 1")
    expect not tab.overflows_horizontally(css("html, dialog"))
    tab.click("Save")
    expect tab.is_visible("“{wide(80)}” is now on Mar 1.")
    expect not tab.overflows_horizontally(css("html, [data-kind]"))
  })
}

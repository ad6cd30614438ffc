// What's said of a month whose stake isn't the one that it began with.
import test_tabs { css }
import server/scenarios { TestClient, kill, start }
import ../../share/terms { Terms }
import ../couples { ann_and_bo, change_to, end_match, set_stake }
import ../days { back_after, skip_days }
import ../invitations { start_match, usual_terms }
import ../main { play }
import ../outbox { Inboxes, skip_to }

with scenarios

pub fn stake_lines_at(partner: TestClient, address: Str) -> List<Text> {
  tab = partner.open_tab(address)
  lines = tab.texts(css(".stake-change"))
  tab.close()
  lines
}

test "Bo can't hide that he raised March's stake at the last minute" with test_tabs {
  play(() => {
    _ = ann_and_bo()
    (ann, bo) = back_after(30)
    skip_to("03-31 23:59")
    set_stake(bo, "A new car")
    skip_to("04-01 00:01")
    for stake in ["Breakfast in bed!", "Breakfast in bed"] { set_stake(bo, stake) }

    hers = "March began with “Breakfast in bed”. Bo last changed the stake on Mar 31."
    his = "March began with “Breakfast in bed”. You last changed the stake on Mar 31."
    for address in ["/", "/months/2027-03"] {
      expect stake_lines_at(ann, address) == [hers] and stake_lines_at(bo, address) == [his]
    }

    expect stake_lines_at(ann, "/months/2027-04")
      == ["April began with “A new car”. Bo last changed the stake on Apr 1."]

    var mail = Inboxes()
    results = mail.by("04-04 20:01").filter(it => it.subject == "The result for March 2027")
    expect results.map(it => it.text.lines()[2..4].join(" | "))
      == ["Played for: A new car | {hers}", "Played for: A new car | {his}"]

    kill()
    start([])
    (ann_in_june, _) = back_after(60)
    expect stake_lines_at(ann_in_june, "/months/2027-03") == [hers]
    expect stake_lines_at(ann_in_june, "/months/2027-05") == []
  })
}

test "a month whose stake is changed back has no such line" with test_tabs {
  play(() => {
    (ann, bo) = ann_and_bo()
    skip_days(4)
    set_stake(ann, "Dinner")
    expect stake_lines_at(bo, "/months/2027-03")
      == ["March began with “Breakfast in bed”. Ann last changed the stake on Mar 5."]
    skip_days(1)
    set_stake(ann, "Breakfast in bed")
    expect stake_lines_at(bo, "/months/2027-03") == []
  })
}

test "the line follows the stake's last change, and ends with its match" with test_tabs {
  play(() => {
    (ann, bo) = ann_and_bo()
    skip_days(4)
    set_stake(ann, "Dinner")
    skip_days(1)
    set_stake(bo, "Tea")
    skip_days(1)
    change_to(ann, Terms { ..usual_terms, stake: "Tea", currency: :eur })
    expect stake_lines_at(ann, "/months/2027-03")
      == ["March began with “Breakfast in bed”. Bo last changed the stake on Mar 6."]
    set_stake(ann, "Breakfast in bed ")
    expect stake_lines_at(ann, "/months/2027-03")
      == ["March began with “Breakfast in bed”. You last changed the stake on Mar 7."]

    end_match(bo)
    start_match(ann, bo, Terms { ..usual_terms, stake: "Paris" })
    expect ann.open_tab("/months/2027-03").texts(css(".stake, .stake-change"))
      == ["Playing for: Paris"]
    bos = bo.open_tab("/")
    expect bos.is_visible("Playing for: Paris") and bos.count(css(".notice")) == 0
  })
}

test "the date is the match's at that change, and an empty stake is pride" with test_tabs {
  play(() => {
    in_tokyo = Terms { ..usual_terms, stake: "", zone: "Asia/Tokyo" }
    (ann, bo) = ann_and_bo(in_tokyo)
    skip_to("03-01 16:00")
    change_to(bo, Terms { ..in_tokyo, stake: "Tea" })
    skip_to("03-05 09:00")
    change_to(ann, Terms { stake: "Tea", currency: :eur, zone: "UTC" })
    expect stake_lines_at(ann, "/months/2027-03")
      == ["March began with pride. Bo last changed the stake on Mar 2."]
  })
}

test "a clock that's set back doesn't let a month's stake change unseen" with test_tabs {
  play(() => {
    _ = ann_and_bo()
    set_stake(back_after(31).1, "A new car")
    (days_back, day) = each((1, "Mar 31"), (32, "Feb 28"))

    // The form already has April's stake, which saving a new currency then gives to March.
    change_to(back_after(-days_back).1, Terms { ..usual_terms, stake: "A new car", currency: :eur })
    expect stake_lines_at(back_after(days_back).0, "/months/2027-03")
      == ["March began with “Breakfast in bed”. Bo last changed the stake on {day}."]
  })
}

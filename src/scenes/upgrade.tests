// Opens the data that earlier releases saved in a scene.
import test_tabs { css }
import server/scenarios
import ../../share/mail_choices { MailChoices }
import ../account { signed_in }
import ../calendar { march }
import ../couples { set_stake }
import ../days { back_after, skip_days }
import ../excuses { ask_about, say_yes, withdraw_request }
import ../main { play_on }
import ../outbox { Inboxes, wait_until }
import ../passes { in_hand }
import ../purchases { Bought, buy, first_days }
import ../subscriptions { mail_of, set_mail }
import ./settings { mail_shown }
import ./stakes { stake_lines_at }

with scenarios

type OldStore = before_mail | before_stake_lines

// Saved just after 09:00 on March 1. Ann has excused Bo's book, he's asking about a donut, and she
// hasn't reported the day.
const before_mail_0: [u8] = embed "before_mail/state.0"
const before_mail_1: [u8] = embed "before_mail/state.1"

// Bo changed the stake to "Tea" on March 1, and to "Cake" on April 1.
const before_stake_lines_0: [u8] = embed "before_stake_lines/state.0"
const before_stake_lines_1: [u8] = embed "before_stake_lines/state.1"

fn play_on_old(saved: OldStore, scene: fn()) {
  (first, second) = match saved {
    :before_mail => (before_mail_0, before_mail_1)
    :before_stake_lines => (before_stake_lines_0, before_stake_lines_1)
  }

  play_on([("data/state.0", first), ("data/state.1", second)], scene)
}

test "a match from before mail opens as it was, and gets none" with test_tabs {
  play_on_old(:before_mail, () => {
    var mail = Inboxes()
    (ann, bo) = (signed_in("Ann"), signed_in("Bo"))
    tab = ann.open_tab("/")
    expect tab.is_visible("Playing for: Breakfast in bed") and in_hand(ann) == (1, 0)
    expect tab.texts(css(".purchase strong")) == ["Book", "Donut"]
    tab.visit("/settings")
    expect mail_shown(tab) == ([false, false, false], "20")
    tab.close()

    shoes = buy(ann, march(1), "Shoes")
    ask_about(ann, shoes)
    wait_until("03-01 10:00")
    say_yes(bo, shoes)
    expect mail.by("04-08 00:00") == []
  })
}

test "a partner from before mail gets just the kind that they turn on" {
  play_on_old(:before_mail, () => {
    var mail = Inboxes()
    (ann, bo) = (signed_in("Ann"), signed_in("Bo"))
    wait_until("03-01 12:00")
    set_mail(ann, MailChoices { ..mail_of(ann), reminders: true })
    expect mail.by("03-01 19:59") == []
    expect mail.subjects_by("03-01 20:01")
      == ["Ann: You have 1 day to report and 1 request to answer"]

    set_mail(bo, MailChoices { ..mail_of(bo), requests: true })
    donut = ann.send(Server.excuses.agenda()).to_answer[0].shown.id
    say_yes(ann, Bought { date: march(1), id: donut })
    expect mail.subjects_by("03-02 19:59") == ["Bo: Ann granted your request"]
  })
}

test "a purchase from before days could be corrected can be moved" {
  play_on_old(:before_mail, () => {
    skip_days(1)
    bo = signed_in("Bo")
    donut = Bought { date: march(1), id: bo.send(Server.excuses.agenda()).unexcused[0].shown.id }
    withdraw_request(bo, donut)
    _ = donut.move_to(bo, march(2))
    expect first_days(bo, 2) == ["clear", "Donut"]
  })
}

test "a running match's month begins with its stake at the upgrade" with test_tabs {
  play_on_old(:before_stake_lines, () => {
    (ann, bo) = back_after(32)
    expect stake_lines_at(ann, "/months/2027-04") == []
    set_stake(bo, "A new car")
    expect stake_lines_at(ann, "/months/2027-04")
      == ["April began with “Cake”. Bo last changed the stake on Apr 2."]
    expect ann.open_tab("/months/2027-03").texts(css(".stake, .stake-change"))
      == ["Played for: Tea"]
  })
}

// What a partner who is named "You" is called.
import test_tabs { css }
import server/scenarios { becomes_true }
import ../account { joined, rename_to }
import ../calendar { date, march }
import ../couples { ann_and_bo, set_stake }
import ../days { back_after, skip_days }
import ../excuses { ask_about }
import ../invitations { invite }
import ../main { play }
import ../months { report_days }
import ../outbox { Inboxes }
import ../passes { earn_pass }
import ../purchases { buy }

with scenarios

test "Ann isn't told that she won because the winner is named You" with test_tabs {
  (name, called) = each(("You", "Your partner"), ("you", "Your partner"), ("Young", "Young"))
  play(() => {
    _ = ann_and_bo()
    (ann, bo) = back_after(33)
    report_days(ann, march(1), "s")
    report_days(bo, march(1), "c".repeat(31))
    rename_to(bo, name)
    var mail = Inboxes()
    results = mail.by("04-04 20:01").filter(it => it.subject == "The result for March 2027")
    expect results.map(it => it.text.lines()[..2].join(" ")) == [
      "March 2027: {called} won by 1. Score: You 0, {called} 1",
      "March 2027: You won by 1. Score: You 1, Ann 0",
    ]

    expect ann.open_tab("/").texts(css(".recap")) == ["March: {called} won by 1."]
    expect bo.open_tab("/").texts(css(".recap, .own-name")) == [name, "March: You won by 1."]
  })
}

test "if both are named You, each is the other's partner, and keeps their own name" with test_tabs {
  play(() => {
    (ann, bo) = ann_and_bo()
    rename_to(ann, "You")
    rename_to(bo, "YOU")
    for (partner, typed) in [(copy ann, "You"), (bo, "YOU")] {
      tab = partner.open_tab("/")
      expect tab.texts(css(".own-name, .player strong")) == [typed, "You", "Your partner"]
    }

    var mail = Inboxes()
    ask_about(ann, buy(ann, march(1), "Hat"))
    expect ann.open_tab("/").texts(css(".purchase .badge")) == ["Waiting for Your partner"]
    expect mail.subjects_by("03-01 09:15") == ["Bo: Your partner asks you to excuse a purchase"]
  })
}

// Plays a match in which Bo has this name, and returns each screen and mail that Ann reads.
fn all_that_ann_reads(name: Str) -> List<Text> {
  var seen = List<Text>()
  play(() => {
    skip_days(30)
    (ann, bo) = (joined("Ann"), joined("Bo"))
    rename_to(bo, name)
    tab = ann.open_tab("/join#{invite(bo)}")
    expect becomes_true(5s, () => tab.is_visible("Accept the challenge"))
    seen += tab.texts(css("main"))
    tab.click("Accept the challenge")
    tab.close()

    var mail = Inboxes()
    set_stake(bo, "A car")
    earn_pass(bo, ann, march(31))
    _ = buy(ann, march(31), "Hat")
    report_days(bo, march(31), "c")
    var letters = mail.by("04-01 09:00")
    ask_about(bo, buy(bo, date("2027-04-01"), "Kite"), "Please")
    letters += mail.by("04-04 20:01")
    for letter in letters.filter(it => it.to == "Ann") {
      seen.push("{letter.subject}\n{letter.body()}")
    }

    later = ann.open_tab("/")
    for address in [
      "/", "/excuses", "/months", "/months/2027-03", "/days/2027-03-31", "/settings",
    ] {
      later.visit(address)
      seen.push(later.screen())
    }

    later.close()
  })

  seen
}

test "however You is spelled, Ann reads just what she would of Your partner" with test_tabs {
  set_time_limit(2m)
  expected = all_that_ann_reads("Your partner")
  for name in ["You", "YOU", " yOu  ", "\u{a0}you\t"] {
    expect all_that_ann_reads(name) == expected
  }
}

test "a name that only looks like You is left alone" {
  name = each("Y0u", "You.", "Y ou", "Y\u{43e}u", "\u{ff39}ou")
  expect account.as_partner(name) == name
}

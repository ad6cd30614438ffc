// What the mail says as a month closes.
import server/scenarios { TestClient, kill, start, wait }
import ../share/mail_choices { at_first, MailChoices }
import ../share/terms { Terms }
import ./calendar { date, march }
import ./couples { change_to, set_stake }
import ./excuses { ask_about }
import ./invitations { usual_terms }
import ./main { play }
import ./months { play_march, report_days }
import ./outbox { Inboxes, skip_to }
import ./purchases { buy }
import ./subscriptions { set_mail }

with scenarios

const april_2 = date("2027-04-02")

fn report_clear(partners: [TestClient], day: Str) {
  for partner in partners { report_days(partner, date("2027-{day}"), "c") }
}

test "Bo is warned of what his silence will cost, and then both get the result, once" {
  play(() => {
    (ann, bo) = play_march("s", "c....", through: april_2)
    var mail = Inboxes()
    set_stake(bo, "A car")
    [reminder] = mail.by("04-03 09:00") else panic("one mail comes")
    expect reminder.to == "Bo" and reminder.body() == """
      You haven't reported:
      - Tuesday, Mar 2
      - Wednesday, Mar 3
      - Thursday, Mar 4
      - Friday, Mar 5

      March is open through Apr 3, and then it closes.

      As it stands, March will have no winner, because your reports are missing for days when your partner was clear.

      Catch up:
      https://app.example/
      """

    owns_up = each(false, true)
    if owns_up { report_days(bo, march(2), "cccc") }
    report_clear([copy ann, copy bo], "04-03")
    expect mail.by("04-04 09:00").size == Int(not owns_up)
    report_clear([copy ann, copy bo], "04-04")
    expect mail.by("04-04 19:59") == []
    (hers, his) = if owns_up { ("Bo won by 1", "You won by 1") } else { ("No winner", "No winner") }
    rest = "Played for: Breakfast in bed\n\nSee the month:\nhttps://app.example/months/2027-03"
    expect mail.by("04-04 20:01").map(it => "{it.to}: {it.body()}") == [
      "Ann: March 2027: {hers}.\nScore: You 0, Bo 1\n{rest}",
      "Bo: March 2027: {his}.\nScore: You 1, Ann 0\n{rest}",
    ]

    expect mail.by("04-05 09:00") == []
    report_clear([ann, bo], "04-05")
    expect mail.by("04-06 09:00") == []
  })
}

test "only a leader whose own withheld days would spoil the month is warned" {
  play(() => {
    (anns, bos, warned) = each(("cc.", "scc..", "Ann"), ("ssc", "cc.", ""), ("c.", ".c", ""))
    _ = play_march(anns, bos, through: april_2)
    var mail = Inboxes()
    reminders = mail.by("04-02 20:01")
    expect not reminders.is_empty() and reminders.all(it => it.text.contains("open through Apr 3"))
    expect reminders.filter(it => it.text.contains("no winner")).map(it => it.to).join("") == warned
  })
}

test "a reminder says when March closes just if something in it is March's" {
  play(() => {
    (ann, _) = play_march("", "", through: april_2)
    var mail = Inboxes()
    is_from_march = each(true, false)
    for day in [if is_from_march { march(31) } else { date("2027-04-01") }, april_2] {
      ask_about(ann, buy(ann, day, "Shoes"))
    }

    expect mail.by("04-02 19:59").size == 2
    [reminder] = mail.by("04-02 20:01") else panic("one mail comes")
    closing = if is_from_march {
      "March is open through Apr 3, and then it closes.\n\n"
    } else {
      ""
    }

    expect (reminder.to, reminder.subject) == ("Bo", "You have 2 requests to answer")
    expect reminder.body()
      == "2 requests are waiting for your answer.\n\n{closing}Catch up:\nhttps://app.example/"
  })
}

const only_results = MailChoices { ..at_first.all_off(), results: true }
const both_results: List<Text> = ["Ann: The result for March 2027", "Bo: The result for March 2027"]

test "a result that the server was down for comes at once, through the 7th" {
  play(() => {
    (ann, bo) = play_march("s", "c....", through: april_2)
    for partner in [ann, bo] { set_mail(partner, only_results) }
    var mail = Inboxes()
    expect mail.by("04-03 12:00") == []
    kill()
    (back, comes) = each(("04-05 08:00", true), ("04-07 23:58", true), ("04-08 00:00", false))
    skip_to(back)
    start([])
    wait(1m)
    expect mail.unread().map(it => "{it.to}: {it.subject}") == if comes { both_results } else { [] }
    expect mail.by("04-10 00:00") == []
  })
}

test "a result comes once, whatever happens to the hour, the switch or the zone" {
  play(() => {
    (ann, bo) = play_march("", "", through: april_2)
    set_mail(ann, only_results)
    set_mail(bo, at_first.all_off())
    var mail = Inboxes()
    expect mail.subjects_by("04-04 20:01") == both_results[..1]
    set_mail(ann, at_first.all_off())
    set_mail(ann, MailChoices { ..only_results, hour: 22 })
    change_to(ann, Terms { ..usual_terms, zone: "America/Chicago" })
    expect mail.by("04-06 12:00") == []
    set_mail(bo, only_results)
    expect mail.subjects_by("04-06 12:01") == both_results[1..]
    expect mail.by("04-10 00:00") == []
  })
}

test "a letter is queued just as earlier releases queued it" {
  queued = `{"to_id":"ann","couple_id":"us","topic":{"reminder":"2027-03-01"}}`
  letter = Letter { to_id: "ann", match_id: "us", topic: :reminder(march(1)) }
  expect json.decode<Letter>(queued) == letter and json.encode(letter) == queued
}

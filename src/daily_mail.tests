import server/scenarios { TestClient, kill, start }
import ../share/mail_choices { MailChoices }
import ../share/terms { Terms }
import ./account { joined }
import ./calendar { march }
import ./couples { ann_and_bo, change_to, end_match }
import ./days { stay_clear }
import ./invitations { start_match, usual_terms }
import ./main { play }
import ./outbox { Inboxes, skip_to, wait_until }
import ./subscriptions { mail_of, set_mail }

with scenarios

fn set_hour(user: TestClient, hour: Int) { set_mail(user, MailChoices { ..mail_of(user), hour }) }

fn set_reminder(user: TestClient, is_on: Bool) {
  set_mail(user, MailChoices { ..mail_of(user), reminders: is_on })
}

test "a reminder comes once a date, to whoever has a day to report" {
  play(() => {
    (ann, bo) = ann_and_bo()
    var mail = Inboxes()
    wait_until("03-01 12:00")
    stay_clear(ann, march(1))
    expect mail.by("03-01 19:59") == []
    expect mail.days_by("03-01 20:01") == ["Bo: Mar 1"]
    expect mail.by("03-02 19:59") == []
    expect mail.days_by("03-02 20:01") == ["Ann: Mar 2", "Bo: Mar 1, Mar 2"]

    wait_until("03-02 21:00")
    set_hour(bo, 22)
    set_reminder(bo, false)
    set_reminder(bo, true)
    kill()
    start([])
    expect mail.days_by("03-03 21:59") == ["Ann: Mar 2, Mar 3"]
    expect mail.days_by("03-03 22:01") == ["Bo: Mar 1, Mar 2, Mar 3"]
  })
}

test "after the server has been down, only today's reminder comes, and not before its hour" {
  play(() => {
    (ann, _) = ann_and_bo()
    var mail = Inboxes()
    wait_until("03-01 19:00")
    kill()
    is_back_early = each(false, true)
    skip_to(if is_back_early { "03-03 08:00" } else { "03-03 21:00" })
    start([])
    if is_back_early { expect mail.by("03-03 19:59") == [] }
    expect mail.days_by(if is_back_early { "03-03 20:01" } else { "03-03 21:01" })
      == ["Ann: Mar 1, Mar 2, Mar 3", "Bo: Mar 1, Mar 2, Mar 3"]

    expect mail.by("03-04 15:00") == []
    set_hour(ann, 8)
    expect mail.subjects_by("03-04 15:01") == ["Ann: You have 4 days to report"]
    expect mail.subjects_by("03-04 23:59") == ["Bo: You have 4 days to report"]
  })
}

test "an hour that the clocks skip or repeat has one reminder" {
  play(() => {
    (ann, bo) = ann_and_bo(Terms { ..usual_terms, zone: "America/New_York" })
    set_hour(ann, 2)
    set_hour(bo, 1)
    skip_to("03-14 05:00")
    wait_until("03-14 05:59")
    var mail = Inboxes()
    expect mail.by("03-14 06:59").map(it => it.to) == ["Bo"]
    expect mail.subjects_by("03-14 07:01") == ["Ann: You have 14 days to report"]

    skip_to("11-07 04:00")
    expect mail.subjects_by("11-07 04:59")
      == ["Ann: The result for October 2027", "Bo: The result for October 2027"]
    expect mail.subjects_by("11-07 05:01") == ["Bo: You have 7 days to report"]
    expect mail.by("11-07 06:59") == []
    expect mail.by("11-08 04:59").map(it => it.to) == ["Ann"]
  })
}

test "a new time zone moves both partners' reminders, and repeats neither" {
  play(() => {
    (ann, _) = ann_and_bo()
    var mail = Inboxes()
    change_to(ann, Terms { ..usual_terms, zone: "Asia/Tokyo" })
    expect mail.by("03-01 10:59") == []
    expect mail.days_by("03-01 11:01") == ["Ann: Mar 1", "Bo: Mar 1"]
    change_to(ann, usual_terms)
    expect mail.by("03-02 19:59") == []
    expect mail.by("03-02 20:01").size == 2
  })
}

test "a match that begins after my hour is checked at once, unless that date has been" {
  play(() => {
    ((ann, _), cy) = (ann_and_bo(), joined("Cy"))
    var mail = Inboxes()
    expect mail.days_by("03-01 21:00") == ["Ann: Mar 1", "Bo: Mar 1"]
    end_match(ann)
    start_match(ann, cy)
    expect mail.days_by("03-01 21:01") == ["Cy: Mar 1"]
    expect mail.days_by("03-02 20:01") == ["Ann: Mar 1, Mar 2", "Cy: Mar 1, Mar 2"]
  })
}

test "a clock that's set back repeats no reminder" {
  play(() => {
    (ann, _) = ann_and_bo()
    var mail = Inboxes()
    expect mail.by("03-01 20:01").size == 2 and mail.by("03-02 20:01").size == 2
    skip_to("03-01 19:00")
    set_hour(ann, 18)
    expect mail.by("03-03 17:59") == []
    expect mail.by("03-03 20:01").size == 2
  })
}

import server/scenarios { stored_rows }
import ../share/mail_choices { at_first, MailChoices }
import ./account { rename_to }
import ./calendar { march }
import ./couples { ann_and_bo, end_match }
import ./excuses { ask_about, say_yes, withdraw_request }
import ./main { play }
import ./outbox { Inboxes, skip_to, wait_until }
import ./passes { earn_pass, spend_on }
import ./purchases { buy }
import ./subscriptions { set_mail }

with scenarios

const ann_asks: Str = "Bo: Ann asks you to excuse a purchase"
const only_requests = MailChoices { ..at_first.all_off(), requests: true }

test "the ten minutes begin again if a request is withdrawn and made again" {
  play(() => {
    (ann, _) = ann_and_bo()
    var mail = Inboxes()
    television = buy(ann, march(1), "Television")
    wait_until("03-01 10:00")
    ask_about(ann, television)
    wait_until("03-01 10:05")
    withdraw_request(ann, television)
    wait_until("03-01 10:08")
    ask_about(ann, television)
    expect mail.by("03-01 10:17") == []
    expect mail.subjects_by("03-01 10:19") == [ann_asks]
  })
}

test "a request that ends in its first ten minutes isn't mailed, and only an answer is" {
  play(() => {
    (ann, bo) = ann_and_bo()
    earn_pass(ann, bo)
    wait_until("03-01 10:00")
    var mail = Inboxes()
    shoes = buy(ann, march(1), "Shoes")
    ask_about(ann, shoes)
    wait_until("03-01 10:09")
    ending = each("grant", "withdraw", "spend", "end")
    match ending {
      "grant" => say_yes(bo, shoes)
      "withdraw" => withdraw_request(ann, shoes)
      "spend" => spend_on(ann, shoes)
      else => end_match(ann)
    }

    if ending == "grant" {
      expect mail.subjects_by("03-01 10:10") == ["Ann: Bo granted your request"]
    }

    if ending == "end" { expect stored_rows("request_mail") == [] }
    expect mail.by("03-01 19:00") == []
  })
}

test "each purchase is mailed about once a date, and again if it's asked about on the next" {
  play(() => {
    (ann, bo) = ann_and_bo()
    for partner in [copy ann, bo] { set_mail(partner, only_requests) }
    var mail = Inboxes()
    (shoes, hat) = (buy(ann, march(1), "Shoes"), buy(ann, march(1), "Hat"))
    ask_about(ann, shoes)
    ask_about(ann, hat)
    expect mail.subjects_by("03-01 23:45") == [ann_asks, ann_asks]
    for (bought, when) in [(shoes, "03-01 23:49"), (hat, "03-01 23:51")] {
      wait_until(when)
      withdraw_request(ann, bought)
      ask_about(ann, bought)
    }

    expect mail.by("03-02 00:00") == []
    expect mail.subjects_by("03-03 12:00") == [ann_asks]
  })
}

test "each partner's own switch says whether they're told" {
  play(() => {
    (ann, bo) = ann_and_bo()
    is_anns_off = each(false, true)
    set_mail(if is_anns_off { ann } else { bo }, MailChoices { ..at_first, requests: false })
    var mail = Inboxes()
    shoes = buy(ann, march(1), "Shoes")
    ask_about(ann, shoes)
    wait_until("03-01 10:00")
    say_yes(bo, shoes)
    expect mail.subjects_by("03-01 19:00")
      == [if is_anns_off { ann_asks } else { "Ann: Bo granted your request" }]
  })
}

test "a request that lapses in its first ten minutes isn't mailed" {
  play(() => {
    skip_to("03-31 09:00")
    (ann, _) = ann_and_bo()
    skip_to("04-03 23:50")
    wait_until("04-03 23:55")
    var mail = Inboxes()
    ask_about(ann, buy(ann, march(31), "Shoes"))
    expect mail.by("04-04 19:00") == []
  })
}

test "no name keeps a request from being mailed, or adds a line to it" {
  play(() => {
    (ann, _) = ann_and_bo()
    (typed, shown) = each(
      ("Ann\r\nBcc: Cy@example.com", "Ann  Bcc: Cy@example.com"),
      ("A\u{0}\t\u{7f}nn", "A   nn"),
      ("Zoë\u{85}\u{2028} =?utf-8?q?x?= 🐷", "Zoë\u{85}\u{2028} =?utf-8?q?x?= 🐷"),
    )
    rename_to(ann, typed)
    var mail = Inboxes()
    ask_about(ann, buy(ann, march(1), "Shoes"))
    expect mail.subjects_by("03-01 10:00") == ["Bo: {shown} asks you to excuse a purchase"]
  })
}

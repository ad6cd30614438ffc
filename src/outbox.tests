import tasks
import time
import server/scenarios {
  Behavior, Checkpoint, checkpoint, kill, listen_at, move_clock, set_peer, set_peer_behavior, start,
  wait, write,
}
import ../share/mail_choices { at_first, MailChoices }
import ./account { signed_in }
import ./calendar { date, march }
import ./couples { ann_and_bo, end_match }
import ./days { stay_clear }
import ./excuses { ask_about, say_no, say_yes, withdraw_request }
import ./invitations { start_match }
import ./main { play }
import ./passes { in_hand }
import ./purchases { buy }
import ./subscriptions { set_mail }

with scenarios

// A time in 2027 and in UTC, as in "03-01 20:00".
fn time_until(when: Str) -> Duration {
  then = time.parse("2027-{when.replace(" ", "T")}:00Z") else panic("{when} isn't a time")
  Duration.from_ms(then.ms() - checkpoint().at)
}

pub fn wait_until(when: Str) { wait(time_until(when), jumps: 10) }

// Sets the clock, so nothing that was due in between happens on time.
pub fn skip_to(when: Str) { move_clock(time_until(when)) }

pub data Received { to: Text, subject: Text, text: Text }

fn path_in(line: Str) -> Text {
  line.strip_prefix("https://app.example") else panic("{line} isn't a link")
}

// Where the mail's first link leads.
pub fn Received.link(self) -> Text {
  path_in(@text.lines().first_where(line => line.starts_with("https:")) else "")
}

pub fn Received.stop_link(self) -> Text { path_in(@text.lines().last() else "") }

// All but the link that turns mail off, and the words before that.
pub fn Received.body(self) -> Text { @text.cut_text("\n\nTo turn off all mail like this:\n").0 }

// The mail that the relay has taken for Ann, Bo and Cy.
pub type Inboxes { since: Checkpoint, read_so_far: Map<Text, Int> = Map() }

pub fn Inboxes.new() -> Inboxes { Inboxes { since: checkpoint() } }

// The mail that has come since the last look, beginning with Ann's.
pub fn Inboxes.unread(edit self) -> List<Received> {
  var found = List<Received>()
  for to in ["Ann", "Bo", "Cy"] {
    all = @since.outgoing_calls("MAIL {to}@example.com")
    for call in all[(@read_so_far.get(to) else 0)..] {
      found.push(Received {
        to,
        subject: call.header("subject"),
        text: call.body.lines().join("\n"),
      })
    }

    @read_so_far[to] = all.size
  }

  found
}

pub fn Inboxes.by(edit self, when: Str) -> List<Received> {
  wait_until(when)
  @unread()
}

pub fn Inboxes.subjects_by(edit self, when: Str) -> List<Text> {
  @by(when).map(it => "{it.to}: {it.subject}")
}

// Each reminder's owner and the days that it lists, as in "Bo: Mar 1, Mar 2".
pub fn Inboxes.days_by(edit self, when: Str) -> List<Text> {
  @by(when).map(it => {
    days = it.text.lines().filter_map(line => line.strip_prefix("- ")?.cut_text(", ").1)
    "{it.to}: {days.join(", ")}"
  })
}

test "a relay that's down or hangs doesn't hold up play" {
  play(() => {
    (ann, bo) = ann_and_bo()
    set_peer("smtp", each(:down, :stall))
    wait_until("03-01 20:30")
    began = checkpoint().at
    stay_clear(bo, march(1))
    shoes = buy(ann, march(1), "Shoes")
    ask_about(ann, shoes)
    say_yes(bo, shoes)
    expect checkpoint().at - began < 1000
  })
}

test "mail that can't be sent comes later if it's still needed" {
  play(() => {
    (ann, bo) = ann_and_bo()
    var mail = Inboxes()
    wait_until("03-01 19:00")
    set_peer("smtp", :down)
    wait_until("03-01 20:30")
    meanwhile = each("report", "restart", "switch off", "end", "new match")
    match meanwhile {
      "report" | "restart" => stay_clear(bo, march(1))
      "switch off" => set_mail(bo, MailChoices { ..at_first, reminders: false })
      else => end_match(bo)
    }

    if meanwhile == "new match" { start_match(ann, bo) }
    if meanwhile == "restart" {
      kill()
      start([])
    }

    expect mail.by("03-01 21:00") == []
    set_peer("smtp", :ok)
    expect mail.days_by("03-01 21:30")
      == if meanwhile is "end" | "new match" { [] } else { ["Ann: Mar 1"] }
    expect mail.by("03-02 19:59") == []
  })
}

test "a reminder that's held up says what's true when it's sent, and only on its date" {
  play(() => {
    (ann, _) = ann_and_bo()
    var mail = Inboxes()
    set_peer("smtp", :down)
    wait_until("03-02 20:30")
    stay_clear(ann, march(1))
    is_mended_in_time = each(true, false)
    wait_until(if is_mended_in_time { "03-02 23:00" } else { "03-03 00:00" })
    set_peer("smtp", :ok)
    wait(30m)
    expect mail.days_by("03-03 19:59")
      == if is_mended_in_time { ["Ann: Mar 2", "Bo: Mar 1, Mar 2"] } else { [] }
  })
}

test "a result is tried through the 7th, and no longer" {
  play(() => {
    (ann, bo) = ann_and_bo()
    set_mail(ann, MailChoices { ..at_first, reminders: false, hour: 0 })
    set_mail(bo, at_first.all_off())
    var mail = Inboxes()
    set_peer("smtp", :down)
    skip_to("04-03 23:00")
    is_mended_in_time = each(true, false)
    wait_until(if is_mended_in_time { "04-07 23:00" } else { "04-08 00:00" })
    set_peer("smtp", :ok)
    wait(30m)
    expect mail.subjects_by("04-09 00:00")
      == if is_mended_in_time { ["Ann: The result for March 2027"] } else { [] }
  })
}

test "a grant that's held up is dropped once its purchase's month has closed" {
  play(() => {
    _ = ann_and_bo()
    skip_to("04-02 09:00")
    (ann, bo) = (signed_in("Ann"), signed_in("Bo"))
    both = [buy(ann, march(31), "Shoes"), buy(ann, date("2027-04-01"), "Hat")]
    for bought in both { ask_about(ann, bought) }
    wait_until("04-03 12:00")
    var mail = Inboxes()
    set_peer("smtp", :down)
    wait_until("04-03 13:00")
    for bought in both { say_yes(bo, bought) }
    wait_until("04-04 12:00")
    set_peer("smtp", :ok)
    expect mail.by("04-04 12:30").map(it => (it.to, it.subject, it.link()))
      == [("Ann", "Bo granted your request", "/days/2027-04-01")]
    expect not mail.subjects_by("04-09 00:00").has("Ann: Bo granted your request")
    expect both.all(it => it.listed_for(ann).shown.status is :granted) and in_hand(bo) == (2, 0)
  })
}

test "an answer is tried through its month's last open day, and no longer" {
  play(() => {
    skip_to("03-31 09:00")
    (ann, bo) = ann_and_bo()
    shoes = buy(ann, march(31), "Shoes")
    ask_about(ann, shoes)
    wait_until("04-03 22:00")
    var mail = Inboxes()
    set_peer("smtp", :down)
    answer = each("granted", "declined")
    if answer == "granted" { say_yes(bo, shoes) } else { say_no(bo, shoes) }

    is_mended_in_time = each(true, false)
    wait_until(if is_mended_in_time { "04-03 23:45" } else { "04-04 00:00" })
    set_peer("smtp", :ok)
    wait(30m)
    expect mail.subjects_by("04-04 19:00")
      == if is_mended_in_time { ["Ann: Bo {answer} your request"] } else { [] }
  })
}

test "of all that befalls a request while mail is down, only the last is told" {
  play(() => {
    (ann, bo) = ann_and_bo()
    var mail = Inboxes()
    set_peer("smtp", :down)
    shoes = buy(ann, march(1), "Shoes")
    for _ in 0..2 {
      ask_about(ann, shoes)
      wait(15m)
      say_no(bo, shoes)
    }

    last = each("declined", "asked", "granted")
    if last != "declined" { ask_about(ann, shoes) }
    wait(15m)
    if last == "granted" { say_yes(bo, shoes) }
    set_peer("smtp", :ok)
    expect mail.subjects_by("03-01 19:00") == [
      if last == "asked" {
        "Bo: Ann asks you to excuse a purchase"
      } else {
        "Ann: Bo {last} your request"
      },
    ]
  })
}

test "a request that's made again while a slow relay has its mail is mailed once" {
  play(() => {
    (ann, _) = ann_and_bo()
    var mail = Inboxes()
    shoes = buy(ann, march(1), "Shoes")
    ask_about(ann, shoes)
    set_peer("smtp", :slow(9m))
    wait(10m + 5s)
    withdraw_request(ann, shoes)
    ask_about(ann, shoes)
    wait(10m)
    expect mail.by("03-01 10:00").size == 1
  })
}

test "a mail that stops being wanted while the relay dawdles is never completed" {
  play(() => {
    (ann, bo) = ann_and_bo()
    stay_clear(ann, march(1))
    listen_at("relay", 2525)
    start(["SMTP=127.0.0.1:2525"])
    set_mail(bo, MailChoices { ..at_first, hour: 0 })
    wait(1s)
    for reply in ["220 ready", "250 hello", "250 sender", "250 recipient"] {
      _ = write("relay", "{reply}\r\n", 1s)
    }

    is_wanted = each(true, false)
    if not is_wanted { set_mail(bo, at_first.all_off()) }
    sent = write("relay", "354 go on\r\n", 1s).map(it => it.body).join("")
    expect sent.ends_with("\r\n.\r\n") == is_wanted
  })
}

test "mail waits while none is set up, and comes once it is" {
  play(() => {
    _ = ann_and_bo()
    var mail = Inboxes()
    start(["SITE_URL="])
    expect mail.by("03-02 21:00") == []
    start(["SITE_URL=https://app.example"])
    expect mail.days_by("03-02 21:30") == ["Ann: Mar 1, Mar 2", "Bo: Mar 1, Mar 2"]
  })
}

test "new choices at the same time as the check repeat no reminder" {
  play(() => {
    (ann, bo) = ann_and_bo()
    var mail = Inboxes()
    skip_to("03-01 19:59")
    wait(59s + 950ms)
    var was_off_in_time = false
    simulate(only: [], () => {
      (_, off_at) = tasks.all(
        () => for hour in [8, 21, 19] { set_mail(ann, MailChoices { ..at_first, hour }) },
        () => {
          set_mail(bo, at_first.all_off())
          saved_at = checkpoint().at
          set_mail(bo, at_first)
          saved_at
        },
      )

      was_off_in_time = off_at < (march(1).start_of_day() + 20h).ms()
    })

    // If Bo's check came before he switched off, his may be dropped, as in the next test.
    came = mail.days_by("03-02 12:00")
    expect came == ["Ann: Mar 1", "Bo: Mar 1"] or (came == ["Ann: Mar 1"] and not was_off_in_time)
  })
}

test "a reminder that was dropped while its switch was off doesn't come when it's on again" {
  play(() => {
    (_, bo) = ann_and_bo()
    var mail = Inboxes()
    set_peer("smtp", :down)
    wait_until("03-01 20:30")
    set_mail(bo, at_first.all_off())
    set_peer("smtp", :ok)
    expect mail.days_by("03-01 21:00") == ["Ann: Mar 1"]
    set_mail(bo, at_first)
    expect mail.by("03-02 19:59") == []
  })
}

// A crash or a lost reply may repeat the mail, but with the id by which a mailbox hides a repeat.
test "whatever fails, the reminder comes, and any repeat is the same mail" {
  set_time_limit(2m)
  play(() => {
    (ann, _) = ann_and_bo()
    stay_clear(ann, march(1))
    since = checkpoint()
    skip_to("03-01 19:59")
    wait(59s)
    simulate(() => wait(5s))
    wait(1h, jumps: 10)
    ids = since.outgoing_calls("MAIL Bo@example.com").map(it => it.header("message-id"))
    expect Set.of(ids).size == 1 and since.outgoing_calls("MAIL Ann@example.com") == []
  })
}

test "a mail that the relay refuses is tried again, for days, and holds up no other" {
  play(() => {
    (ann, bo) = ann_and_bo()
    set_peer_behavior("smtp", Behavior { response: :status(550), path: "Ann@example.com" })
    for _ in 0..10 {
      treat = buy(ann, march(1), "Treat")
      ask_about(ann, treat)
      say_yes(bo, treat)
    }

    wait_until("03-05 19:59")
    var mail = Inboxes()
    expect mail.by("03-05 20:01").count(it => it.to == "Bo") == 1
    set_peer("smtp", :ok)
    expect mail.subjects_by("03-05 20:30").count(it => it == "Ann: Bo granted your request") == 10
  })
}

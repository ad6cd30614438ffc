import calls { Edit }
import server/scenarios { TestClient, move_clock }
import ../share/terms { Terms }
import ./account { signed_in }
import ./calendar { date, march }
import ./couples { ann_and_bo, match_of }
import ./invitations { usual_terms }
import ./main { play }

with scenarios

pub const first_day_page = "/days/2027-03-01"

// Moves the server's clock on. A session ends after 30 days.
pub fn skip_days(count: Int) { move_clock(24h * count) }

// Skips that many days, and signs Ann and Bo in again.
pub fn back_after(count: Int) -> (TestClient, TestClient) {
  skip_days(count)
  (signed_in("Ann"), signed_in("Bo"))
}

pub fn stay_clear(partner: TestClient, when: Date) {
  partner.send(Server.days.report_clear(match_of(partner), when))
}

pub fn outcome_on(viewer: TestClient, when: Date) -> Outcome {
  viewer.send(Server.days.one(when)).outcome
}

test "a day counts only after both partners have reported it" {
  play(() => {
    (ann, bo) = ann_and_bo()
    stay_clear(ann, march(1))
    stay_clear(ann, march(1))
    bos = bo.send(Server.days.one(march(1)))
    expect (bos.mine.standing, bos.theirs.standing, bos.outcome)
      == (:unreported, :clear, :not_counted)

    stay_clear(bo, march(1))
    expect outcome_on(ann, march(1)) == :both_clear
  })
}

test "nobody reports a day that hasn't come, or one from before the match" {
  play(() => {
    (ann, _) = ann_and_bo()
    expect stay_clear(ann, each(march(2), date("9999-12-31"))) fails e
      and e.message == "That day hasn't come yet."
    expect stay_clear(ann, date("2027-02-28")) fails e
      and e.message == "Your match hadn't begun on that day."
  })
}

test "a day begins at midnight in the match's time zone" {
  play(() => {
    (ann, _) = ann_and_bo(Terms { ..usual_terms, zone: "Asia/Tokyo" })
    move_clock(5h + 50m)
    expect stay_clear(ann, march(2)) fails _
    move_clock(10m)
    stay_clear(ann, march(2))
  })
}

test "a day can be reported late, until its month closes" {
  play(() => {
    skip_days(29)
    (ann, bo) = ann_and_bo()
    skip_days(4)
    stay_clear(ann, march(30))
    skip_days(1)
    expect stay_clear(bo, march(30)) fails e
      and e.message == "That month has closed, so its days can't change."
    expect outcome_on(ann, march(30)) == :not_counted
  })
}

test "a month closes at midnight in the match's time zone, and a new zone can't open it again" {
  play(() => {
    skip_days(29)
    in_tokyo = Terms { ..usual_terms, zone: "Asia/Tokyo" }
    (ann, bo) = ann_and_bo(in_tokyo)
    move_clock(24h * 4 + 5h + 59m)
    stay_clear(ann, march(30))
    move_clock(1m)

    // It's still the 3rd in UTC.
    expect bo.send(
      Server.couples.change_terms(match_of(bo), Edit.of(in_tokyo, usual_terms))
    ) fails e and e.message.starts_with("It's a different date there")
    expect stay_clear(bo, march(30)) fails e
      and e.message == "That month has closed, so its days can't change."
  })
}

test "a new time zone can't take away a partner's last day to report" {
  play(() => {
    skip_days(29)
    at_home = Terms { ..usual_terms, zone: "America/Los_Angeles" }
    (ann, bo) = ann_and_bo(at_home)

    // It's 00:30 on April 3 at home, and 21:30 on the same date in Kiritimati.
    move_clock(24h * 3 + 22h + 30m)
    far_east = Terms { ..at_home, zone: "Pacific/Kiritimati" }
    _ = ann.post_call(Server.couples.change_terms(match_of(ann), Edit.of(at_home, far_east)))

    move_clock(8h)
    expect stay_clear(bo, march(31)) succeeds
  })
}

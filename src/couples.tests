import tasks
import server/scenarios { TestClient }
import ./account { joined, rename_to }
import ./calendar { march }
import ./days
import ./home
import ./invitations { invite, start_match, usual_terms }
import ./main { play }
import ./passes { earn_pass, in_hand }

with scenarios

// Starts a match between Ann and Bo. A scene begins on 2027-03-01, just after 09:00 UTC.
pub fn ann_and_bo(agreed: Terms = usual_terms) -> (TestClient, TestClient) {
  (ann, bo) = (joined("Ann"), joined("Bo"))
  start_match(ann, bo, agreed)
  (ann, bo)
}

pub fn match_of(partner: TestClient) -> Text { partner.send(Server.couples.mine()).id }

pub fn change_to(partner: TestClient, agreed: Terms) {
  was = partner.send(Server.couples.mine()).terms
  _ = partner.send(Server.couples.change_terms(match_of(partner), Edit.of(was, agreed)))
}

pub fn set_stake(partner: TestClient, stake: Str) {
  change_to(partner, Terms { ..partner.send(Server.couples.mine()).terms, stake })
}

pub fn end_match(partner: TestClient) { partner.send(Server.couples.end(match_of(partner))) }

test "each partner sees the match from their own side, and a stranger sees none" {
  play(() => {
    (ann, bo) = ann_and_bo()
    anns = ann.send(Server.couples.mine())
    expect (anns.my_name, anns.partner_name, anns.started) == ("Ann", "Bo", march(1))
    expect bo.send(Server.couples.mine()) == Match { ..anns, my_name: "Bo", partner_name: "Ann" }
    expect joined("Mal").send(Server.couples.mine()) fails e
      and e.message == "You aren't in a match yet."
  })
}

test "either partner can change the terms, but not so that the date changes" {
  play(() => {
    (ann, bo) = ann_and_bo()
    moved = Terms { stake: "Dishes for a week", currency: :eur, zone: "Europe/Berlin" }
    _ = bo.send(Server.couples.change_terms(match_of(bo), Edit.of(usual_terms, moved)))
    expect ann.send(Server.couples.mine()).terms == moved

    yesterday = Terms { ..moved, zone: "Pacific/Honolulu" }
    expect ann.send(Server.couples.change_terms(match_of(ann), Edit.of(moved, yesterday))) fails e
      and e.message.starts_with("It's a different date there")
  })
}

test "while last month is open, the stake can change but the time zone can't" {
  play(() => {
    days.skip_days(30)
    (ann, _) = ann_and_bo()
    days_later = each(0..=4)
    days.skip_days(days_later)
    staked = Terms { ..usual_terms, stake: "Tea" }
    _ = ann.send(Server.couples.change_terms(match_of(ann), Edit.of(usual_terms, staked)))

    moving = Server.couples.change_terms(
      match_of(ann),
      Edit.of(staked, Terms { ..staked, zone: "Europe/Berlin" }),
    )
    if days_later is 1..=3 {
      expect ann.send(moving) fails e
        and e.message == "The time zone can't change until last month has closed."
    } else {
      expect ann.send(moving).zone == "Europe/Berlin"
    }
  })
}

test "if both change the stake at once, the one who is refused is told, and March keeps its own" {
  play(() => {
    _ = ann_and_bo()
    (ann, bo) = days.back_after(31)
    (partners, stakes) = ([ann, bo], ["Tea", "A car"])
    racing = List.filled_by(2, i => {
      change = Edit.of(usual_terms, Terms { ..usual_terms, stake: stakes[i] })
      partners[i].new_call(Server.couples.change_terms(match_of(partners[i]), change))
    })

    simulate(only: [], () => {
      statuses = tasks.map_index(2, i => racing[i].send().status())
      expect statuses.sorted() == [200, 400]
      for i, partner in partners {
        shown = partner.send(Server.home.overview()) else panic("they have a match")
        told = ShownTermChange.stake("Breakfast in bed", stakes[1 - i])
        expect shown.notices == if statuses[i] == 200 { [] } else { [told] }
        expect shown.last_month?.terms.stake == "Breakfast in bed"
      }
    })
  })
}

test "a new name is shown to the partner" {
  play(() => {
    (ann, bo) = ann_and_bo()
    rename_to(ann, "Annie")
    expect bo.send(Server.couples.mine()).partner_name == "Annie"
  })
}

test "ending a match frees both partners, and leaves other matches alone" {
  play(() => {
    ((ann, bo), cy, di) = (ann_and_bo(), joined("Cy"), joined("Di"))
    start_match(cy, di)
    earn_pass(ann, bo)
    earn_pass(cy, di)
    ending = Server.couples.end(match_of(ann))
    expect cy.send(ending) fails _
    bo.send(ending)
    expect ann.send(Server.couples.mine()) fails e and e.kind is :not_found
    expect in_hand(cy) == (1, 0)

    start_match(bo, ann)
    expect in_hand(ann) == (0, 0)
      and ann.send(Server.days.one(march(1))).theirs.standing is :unreported
    expect ann.send(ending) fails e and e.message == "That match has ended, so nothing was changed."
  })
}

test "a report that races the end of its match stays out of the next" {
  play(() => {
    (ann, bo) = ann_and_bo()
    reporting = ann.new_call(Server.days.report_clear(match_of(ann), march(1)))
    simulate(only: [], () => {
      _ = tasks.map_index(2, i => {
        if i == 0 { return reporting.send().status() }
        end_match(bo)
        ann.post_call(Server.invitations.accept(invite(bo))).status()
      })

      expect ann.send(Server.days.one(march(1))).mine.standing is :unreported
    })
  })
}

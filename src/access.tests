import calls { Edit }
import server/access_test { Customer }
import server/scenarios { TestClient, anonymous, checkpoint, wait }
import server/two_worlds
import ../share/details { Details }
import ../share/mail_choices { at_first, MailChoices }
import ../share/terms { Terms }
import ./account { joined, rename_to }
import ./calendar { date, march }
import ./excuses { ask_about, say_no, say_yes, withdraw_request }
import ./invitations { invite, start_match, usual_terms }
import ./main { play }
import ./months
import ./outbox { skip_to }
import ./passes { earn_pass, spend_on }
import ./purchases { buy, correct_to, first_days }
import ./couples { ann_and_bo, end_match, match_of, set_stake }
import ./days { skip_days, stay_clear }
import ./subscriptions { set_mail, stop_code_of }

// This fails if a user can see or change what's another's. It finds each export by itself.
test "each route keeps users apart" with scenarios {
  set_time_limit(5m)
  access_test.run(play, set_up_users, [
    :shared("/_calls/account/join"),
    :shared("/_calls/reset/*"),
    :shared("/_calls/couples/zones"),
    // A link works for whoever holds it.
    :shared_input("/_calls/invitations/offer", "code"),
    :shared_input("/_calls/invitations/accept", "code"),
    :shared_input("/_calls/subscriptions/turn_off", "code"),
  ])
}

test "a report that names another couple's match is refused, and changes neither" with scenarios {
  play(() => {
    ((ann, bo), cy, di) = (ann_and_bo(), joined("Cy"), joined("Di"))
    start_match(cy, di)
    stay_clear(cy, march(1))
    expect cy.send(Server.days.report_clear(match_of(ann), march(1))) fails e
      and e.message == "That match has ended, so nothing was changed."
    expect [ann, bo, cy].flat_map(it => first_days(it, 1)) == ["unreported", "unreported", "clear"]
  })
}

// This plays a scene twice, changing only a secret, and fails if any route then sends an outsider
// something different.
test "an outsider with an old link can't tell whether it started a match" with scenarios {
  set_time_limit(5m)
  two_worlds.run(play, worlds => {
    (ann, bo, mal) = (joined("ann"), joined("bo"), joined("mal"))
    code = invite(ann)
    _ = worlds.secretly_either(
      owner: ann,
      outsiders: [copy mal, anonymous()],
      () => bo.post_call(Server.invitations.accept(code)),
      () => ann.post_call(Server.invitations.cancel()),
    )
    mal.send(Server.invitations.create(usual_terms))
    _ = mal.post_call(Server.days.report_clear("no-such-match", march(1)))
  })
}

// two_worlds only tries the dates that a scene has used, so this uses some that are refused too.
fn look_around(outsider: TestClient) {
  for day in [date("2027-02-28"), march(1), date("2027-04-01")] {
    statuses = [
      outsider.post_call(Server.months.one(day.year_month())).status(),
      outsider.post_call(Server.days.one(day)).status(),
      outsider.post_call(Server.days.report_clear(match_of(outsider), day)).status(),
    ]

    expect statuses == if day == march(1) { [200, 200, 200] } else { [404, 400, 400] }
  }
}

test "another couple can't tell that someone has bought anything" with scenarios {
  set_time_limit(5m)
  two_worlds.run(play, worlds => {
    ((ann, bo), mal) = (ann_and_bo(), joined("mal"))
    start_match(joined("nia"), mal)
    stay_clear(mal, march(1))
    _ = worlds.secretly(owner: ann, outsiders: [copy mal, anonymous()], () => {
      shoes = buy(ann, march(1), "Shoes", 80)
      ask_about(ann, shoes, "Half price")
      bo.post_call(Server.excuses.grant(shoes.seen_by(bo), "Fine"))
    })

    look_around(mal)
  })
}

test "a former partner can't tell how someone's next match is going" with scenarios {
  set_time_limit(5m)
  two_worlds.run(play, worlds => {
    ((ann, bo), cy) = (ann_and_bo(), joined("Cy"))
    earn_pass(bo, ann)
    end_match(ann)
    start_match(ann, cy)
    start_match(joined("Di"), bo)
    _ = worlds.secretly(owner: ann, outsiders: [copy bo], () => {
      earn_pass(ann, cy)
      earn_pass(cy, ann)
      spend_on(ann, buy(ann, march(1), "Shoes", 80))
      rename_to(ann, "Annie")
      ann.post_call(
        Server.couples.change_terms(
          match_of(ann),
          Edit.of(usual_terms, Terms { ..usual_terms, stake: "Paris" }),
        )
      )
    })

    look_around(bo)
  })
}

test "my partner can't tell which mail I've chosen" with scenarios {
  set_time_limit(5m)
  two_worlds.run(play, worlds => {
    (ann, bo) = ann_and_bo()
    quiet = MailChoices { ..at_first.all_off(), hour: 7 }
    _ = worlds.secretly(owner: ann, outsiders: [copy bo], () => {
      ann.post_call(Server.subscriptions.choose(Edit.of(at_first, quiet)))
    })

    bo.send(Server.subscriptions.turn_off(stop_code_of(bo, "Bo")))
    look_around(bo)
  })
}

test "a link's code and what a couple type stay out of the log and the mail" with scenarios {
  play(() => {
    (ann, bo, since) = (joined("Ann"), joined("Bo"), checkpoint())
    code = invite(ann, Terms { ..usual_terms, stake: "Secret stake" })
    _ = ann.post_call(Server.invitations.accept(code))
    _ = bo.send(Server.invitations.offer(code))
    bo.send(Server.invitations.accept(code))
    ring = buy(ann, march(1), "Secret ring")
    ask_about(ann, ring, "Secret plea")
    for _ in 0..2 {
      _ = bo.post_call(Server.excuses.grant(ring.seen_by(bo), "Secret reply"))
    }

    wait(10s)
    expect since.places_reached("/_calls/excuses/grant").has(:log)
    expect since.places_reached(code) == [] and since.places_reached("Secret") == []
  })
}

test "the code that turns mail off goes only to its owner's inbox" with scenarios {
  play(() => {
    ((_, bo), since) = (ann_and_bo(), checkpoint())
    code = stop_code_of(bo, "Bo")
    anonymous().send(Server.subscriptions.turn_off(code))
    wait(10s)
    expect since.places_reached(code) == [:mail("Bo@example.com")]
  })
}

// This is called for each of two households, on one server. Each has a couple, and someone who is
// still waiting for their partner.
fn set_up_users(name: Str) -> Customer {
  // The test expects one household's dates to be refused for the other. They live on either side of
  // the date line, so that one ends up with March 1 to 3, and the other with March 4 and 5.
  (zone, first_midnight) = if name == access_test.names[0] {
    ("Pacific/Pago_Pago", "03-01 11:00")
  } else {
    ("Pacific/Kiritimati", "03-03 10:00")
  }

  skip_to(first_midnight)
  (host, guest) = (joined(name), joined("guest-{name}"))
  (single, signed_out) = (joined("single-{name}"), joined("old-{name}"))
  expect signed_out.post("/_calls/sign_out", "").status() == 204
  _ = invite(single)
  start_match(host, guest, Terms { ..usual_terms, zone })
  today = host.send(Server.couples.mine()).today
  shoes = buy(host, today, "Shoes for {name}")
  correct_to(host, shoes, Details { item: "Shoes for {name}", price: 80 })
  host.send(Server.purchases.take_back(buy(host, today, "Slip by {name}").seen_by(host)))
  stay_clear(guest, today)
  ask_about(host, shoes)
  withdraw_request(host, shoes)
  ask_about(host, shoes)
  say_no(guest, shoes, "No, {name}")
  ask_about(host, shoes)
  say_yes(guest, shoes)
  guest.send(Server.passes.spend(buy(guest, today, "Donut for {name}").seen_by(guest)))
  _ = host.send(Server.months.one(today.year_month()))
  for item in ["Hat", "Scarf", "Belt"] { ask_about(host, buy(host, today, "{item} for {name}")) }
  set_stake(host, "Tea for {name}")
  set_mail(host, MailChoices { ..at_first.all_off(), hour: 21 })
  guest.send(Server.subscriptions.turn_off(stop_code_of(guest, "guest-{name}")))

  // The guest hasn't reported the second day, so a purchase can still move off it.
  skip_days(1)
  later = host.send(Server.couples.mine()).today
  _ = buy(host, later, "Socks for {name}").move_to(host, today)
  ask_about(host, buy(host, later, "Gloves for {name}"))
  _ = buy(host, later, "Boots for {name}")
  Customer { people: [host, guest, single], refused: [(signed_out, "/_calls/home/header")] }
}

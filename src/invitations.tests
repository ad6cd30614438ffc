import tasks
import server/scenarios { TestClient, anonymous, move_clock, wait }
import ./account { joined }
import ./calendar { march }
import ./main { play }

with scenarios

pub const usual_terms = Terms { stake: "Breakfast in bed", currency: :usd, zone: "UTC" }

// Makes an invitation, and returns its code.
pub fn invite(host: TestClient, terms: Terms = usual_terms) -> Text {
  host.send(Server.invitations.create(terms))
  host.send(Server.invitations.mine())?.code else panic("it has just been made")
}

pub fn start_match(host: TestClient, guest: TestClient, terms: Terms = usual_terms) {
  guest.send(Server.invitations.accept(invite(host, terms)))
}

test "an invitation takes an account, and a time zone that exists" {
  play(() => {
    ann = joined("ann")
    ann.send(Server.invitations.create(usual_terms))
    on_mars = Terms { ..usual_terms, zone: "Mars/Olympus" }
    expect ann.send(Server.invitations.create(on_mars)) fails e
      and e.message == "Choose a time zone from the list."
    expect anonymous().send(Server.invitations.create(usual_terms)) fails e
      and e.kind is :signed_out
  })
}

test "only its host sees an invitation, and only for a week" {
  play(() => {
    (ann, bo) = (joined("ann"), joined("bo"))
    ann.send(Server.invitations.create(usual_terms))
    expect bo.send(Server.invitations.mine()) is none
    wait(167h)
    expect ann.send(Server.invitations.mine()) is not none
    wait(1h)
    expect ann.send(Server.invitations.mine()) is none
  })
}

test "a link shows who sent it, and starts one match" {
  play(() => {
    (ann, bo, cy) = (joined("Ann"), joined("Bo"), joined("Cy"))
    (code, bos_code) = (invite(ann), invite(bo))
    expect bo.send(Server.invitations.offer(code)) == :open("Ann", usual_terms)
    bo.send(Server.invitations.accept(code))

    for used in [copy code, bos_code] {
      expect cy.send(Server.invitations.offer(used)) is :ended
      expect cy.send(Server.invitations.accept(used)) fails e and e.kind is :not_found
    }
  })
}

test "nobody plays against themselves, or in two matches" {
  play(() => {
    (ann, bo, cy) = (joined("Ann"), joined("Bo"), joined("Cy"))
    (code, cys_code) = (invite(ann), invite(cy))
    expect ann.send(Server.invitations.offer(code)) is :own_link
    expect ann.send(Server.invitations.accept(code)) fails e and e.message.contains("your own link")
    bo.send(Server.invitations.accept(code))

    for partner in [ann, bo] {
      expect partner.send(Server.invitations.offer(cys_code)) is :already_playing
      for call in [Server.invitations.accept(cys_code), Server.invitations.create(usual_terms)] {
        expect partner.send(call) fails e and e.message == "You're already in a match."
      }
    }
  })
}

test "a link stops working when it's canceled, replaced or a week old" {
  play(() => {
    (ann, bo) = (joined("Ann"), joined("Bo"))
    code = invite(ann)
    match each("canceled", "replaced", "expired") {
      "canceled" => ann.send(Server.invitations.cancel())
      "replaced" => ann.send(Server.invitations.create(usual_terms))
      else => wait(168h)
    }

    expect bo.send(Server.invitations.accept(code)) fails e
      and e.message == "This link no longer works. Ask your partner for a new one."
  })
}

test "two people who accept each other's links at once get one match" {
  play(() => {
    people = [joined("Ann"), joined("Bo")]
    codes = people.map(person => invite(person))
    simulate(only: [], () => {
      replies =
        tasks.map_index(2, i => people[i].post_call(Server.invitations.accept(codes[1 - i])))
      expect replies.map(reply => reply.status()).sorted() == [200, 400]
    })
  })
}

test "two people who open one link at once start one match" {
  play(() => {
    (ann, guests) = (joined("Ann"), [joined("Bo"), joined("Cy")])
    accepting = Server.invitations.accept(invite(ann))
    simulate(only: [], () => {
      statuses = tasks.map_index(2, i => guests[i].post_call(accepting).status())
      expect statuses.sorted() == [200, 404]
      expect ann.send(Server.couples.mine()).partner_name
        == if statuses[0] == 200 { "Bo" } else { "Cy" }
    })
  })
}

test "a match begins on the date in its own time zone, even in a link's last minute" {
  play(() => {
    (ann, bo) = (joined("Ann"), joined("Bo"))
    terms = Terms { ..usual_terms, zone: "Pacific/Honolulu" }
    code = invite(ann, terms)
    move_clock(168h - 1m)
    bo.send(Server.invitations.accept(code))

    // It's almost 09:00 on the 8th in UTC, and 23:00 on the 7th there.
    contest = ann.send(Server.couples.mine())
    expect (contest.started, contest.terms) == (march(7), terms)
  })
}

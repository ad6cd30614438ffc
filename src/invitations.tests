import server/scenarios { anonymous, wait }
import ./account { joined }
import ./main { play }

with scenarios

pub const usual_terms = Terms { stake: "Breakfast in bed", currency: :usd, zone: "UTC" }

test "an invitation takes an account, and a time zone that exists" {
  play(() => {
    ann = joined("ann")
    ann.send(Server.invitations.create(usual_terms))
    on_mars = Terms { ..usual_terms, zone: "Mars/Olympus" }
    expect ann.send(Server.invitations.create(on_mars)) fails e
      and e.message == "Choose a time zone from the list."
    expect anonymous().send(Server.invitations.create(usual_terms)) fails e
      and e.kind is :signed_out
  })
}

test "only its host sees an invitation, and only for a week" {
  play(() => {
    (ann, bo) = (joined("ann"), joined("bo"))
    ann.send(Server.invitations.create(usual_terms))
    expect bo.send(Server.invitations.mine()) is none
    wait(167h)
    expect ann.send(Server.invitations.mine()) is not none
    wait(1h)
    expect ann.send(Server.invitations.mine()) is none
  })
}

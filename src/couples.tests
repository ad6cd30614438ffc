import server/scenarios { TestClient }
import ./account { joined }
import ./calendar { march }
import ./invitations { invite, usual_terms }
import ./main { play }

with scenarios

// Starts a match between Ann and Bo. A scene begins on 2027-03-01, just after 09:00 UTC.
pub fn ann_and_bo(agreed: Terms = usual_terms) -> (TestClient, TestClient) {
  (ann, bo) = (joined("Ann"), joined("Bo"))
  bo.send(Server.invitations.accept(invite(ann, agreed)))
  (ann, bo)
}

test "each partner sees the match from their own side, and a stranger sees none" {
  play(() => {
    (ann, bo) = ann_and_bo()
    anns = ann.send(Server.couples.mine())
    expect (anns.my_name, anns.partner_name, anns.started) == ("Ann", "Bo", march(1))
    expect bo.send(Server.couples.mine()) == Match { ..anns, my_name: "Bo", partner_name: "Ann" }
    expect joined("Mal").send(Server.couples.mine()) fails e
      and e.message == "You aren't in a match yet."
  })
}

import server/access_test { Customer }
import server/scenarios { anonymous }
import server/two_worlds
import ./account { joined }
import ./invitations { usual_terms }
import ./main { play }

// This fails if a user can see or change what's another's. It finds each export by itself.
test "each route keeps users apart" with scenarios {
  set_time_limit(5m)
  access_test.run(play, set_up_users, [
    :shared("/_calls/account/join"),
    :shared("/_calls/reset/*"),
  ])
}

// This plays a scene twice, changing only a secret, and fails if any route then sends an outsider
// something different.
test "an outsider can't tell that someone has made an invitation" with scenarios {
  set_time_limit(5m)
  two_worlds.run(play, worlds => {
    (ann, mal) = (joined("ann"), joined("mal"))
    _ = worlds.secretly(
      owner: ann,
      outsiders: [copy mal, anonymous()],
      () => ann.post_call(Server.invitations.create(usual_terms)),
    )
    mal.send(Server.invitations.create(usual_terms))
  })
}

// This is called for each of two users, on one server.
fn set_up_users(name: Str) -> Customer {
  (user, signed_out) = (joined(name), joined("old-{name}"))
  expect signed_out.post("/_calls/sign_out", "").status() == 204
  user.send(Server.invitations.create(usual_terms))
  Customer { people: [user], refused: [(signed_out, "/_calls/account/my_name")] }
}

import tasks
import server/scenarios { TestClient, becomes_true, checkpoint, last_as_reply }
import ../share/mail_choices { at_first }
import ./account { joined }
import ./main { play }

with scenarios

pub fn mail_of(user: TestClient) -> MailChoices { user.send(Server.subscriptions.mine()) }

pub fn set_mail(user: TestClient, choices: MailChoices) {
  _ = user.send(Server.subscriptions.choose(Edit.of(mail_of(user), choices)))
}

// Has a reminder sent now, to someone who has something to do, and returns the code at its end.
pub fn stop_code_of(user: TestClient, name: Str) -> Text {
  (since, to_them) = (checkpoint(), Text("MAIL {name}@example.com"))
  set_mail(user, MailChoices { ..at_first, hour: 0 })
  expect becomes_true(20s, () => not since.outgoing_calls(to_them).is_empty())
  last_as_reply(since.outgoing_calls(to_them)).body.cut('#').1?.trim() else panic("it has a link")
}

test "of two screens that save different choices at once, one is refused" {
  play(() => {
    ann = joined("Ann")
    wanted = [at_first.all_off(), MailChoices { ..at_first, hour: 8 }]
    racing = wanted.map(it => ann.new_call(Server.subscriptions.choose(Edit.of(at_first, it))))
    simulate(only: [], () => {
      statuses = tasks.map_index(2, i => racing[i].send().status())
      expect statuses.sorted() == [200, 400]
      expect mail_of(ann) == wanted[if statuses[0] == 200 { 0 } else { 1 }]
    })
  })
}

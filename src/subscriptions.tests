import tasks
import server/scenarios { TestClient }
import ../share/mail_choices { at_first }
import ./account { joined }
import ./main { play }

with scenarios

pub fn mail_of(user: TestClient) -> MailChoices { user.send(Server.subscriptions.mine()) }

pub fn set_mail(user: TestClient, choices: MailChoices) {
  _ = user.send(Server.subscriptions.choose(Edit.of(mail_of(user), choices)))
}

test "of two screens that save different choices at once, one is refused" {
  play(() => {
    ann = joined("Ann")
    wanted = [at_first.all_off(), MailChoices { ..at_first, hour: 8 }]
    racing = wanted.map(it => ann.new_call(Server.subscriptions.choose(Edit.of(at_first, it))))
    simulate(only: [], () => {
      statuses = tasks.map_index(2, i => racing[i].send().status())
      expect statuses.sorted() == [200, 400]
      expect mail_of(ann) == wanted[if statuses[0] == 200 { 0 } else { 1 }]
    })
  })
}

// What a partner who is named "You" is called.
import calls { Edit }
import test_tabs { css }
import server/scenarios { TestClient }
import ../account
import ../calendar { march }
import ../couples { ann_and_bo }
import ../days { back_after }
import ../main { play }
import ../months { report_days }
import ../outbox { Inboxes }

with scenarios

fn rename(partner: TestClient, was: Str, name: Str) {
  _ = partner.send(Server.account.rename(Edit.of(was, name)))
}

test "Ann isn't told that she won because the winner is named You" with test_tabs {
  (name, called) = each(("You", "Your partner"), ("you", "Your partner"), ("Young", "Young"))
  play(() => {
    _ = ann_and_bo()
    (ann, bo) = back_after(33)
    report_days(ann, march(1), "s")
    report_days(bo, march(1), "c".repeat(31))
    rename(bo, "Bo", name)
    var mail = Inboxes()
    results = mail.by("04-04 20:01").filter(it => it.subject == "The result for March 2027")
    expect results.map(it => it.text.lines()[..2].join(" ")) == [
      "March 2027: {called} won by 1. Score: You 0, {called} 1",
      "March 2027: You won by 1. Score: You 1, Ann 0",
    ]

    expect ann.open_tab("/").texts(css(".recap")) == ["March: {called} won by 1."]
    expect bo.open_tab("/").texts(css(".recap, .own-name")) == [name, "March: You won by 1."]
  })
}

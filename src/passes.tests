import tasks
import server/scenarios { TestClient, kill, start }
import ./calendar { date, march }
import ./couples { ann_and_bo }
import ./days { outcome_on, skip_days }
import ./excuses { ask_about, say_no, say_yes }
import ./main { play }
import ./purchases { Bought, buy }

with scenarios

// Has `earner` excuse something that their partner bought.
pub fn earn_pass(
  earner: TestClient,
  partner: TestClient,
  when: Date = march(1),
  item: Str = "Book",
) {
  bought = buy(partner, when, item)
  ask_about(partner, bought)
  say_yes(earner, bought)
}

pub fn spend_on(buyer: TestClient, bought: Bought) {
  buyer.send(Server.passes.spend(bought.seen_by(buyer)))
}

// The viewer's passes in hand, and then their partner's.
pub fn in_hand(viewer: TestClient) -> (Int, Int) {
  contest = viewer.send(Server.couples.mine())
  (contest.my_passes, contest.partner_passes)
}

test "granting earns a pass, and spending it earns the partner nothing" {
  play(() => {
    (ann, bo) = ann_and_bo()
    earn_pass(ann, bo)
    expect in_hand(ann) == (1, 0) and in_hand(bo) == (0, 1)

    shoes = buy(ann, march(1), "Shoes")
    expect outcome_on(ann, march(1)) == :partner_won
    spend_on(ann, shoes)
    expect outcome_on(ann, march(1)) == :both_clear and in_hand(ann) == (0, 0)
  })
}

test "declining earns nothing, and a partner's pass can't be spent" {
  play(() => {
    (ann, bo) = ann_and_bo()
    earn_pass(ann, bo)
    (shoes, donut) = (buy(ann, march(1), "Shoes"), buy(bo, march(1), "Donut"))
    ask_about(ann, shoes)
    say_no(bo, shoes)
    expect spend_on(bo, donut) fails e and e.message.starts_with("You have no pass to spend.")
    expect spend_on(ann, donut) fails e and e.message == "That isn't your purchase."
    expect in_hand(ann) == (1, 0)
  })
}

test "one pass that's spent from two screens at once excuses one purchase" {
  play(() => {
    (ann, bo) = ann_and_bo()
    earn_pass(ann, bo)
    bought = [buy(ann, march(1), "Shoes"), buy(ann, march(1), "Hat")]
    spends = bought.map(it => Server.passes.spend(it.seen_by(ann)))
    simulate(only: [], () => {
      replies = tasks.map_index(2, i => ann.post_call(spends[i]))
      expect replies.map(reply => reply.status()).sorted() == [200, 403]
      expect bought.count(it => it.listed_for(ann).shown.status.is_excused()) == 1
      expect in_hand(ann) == (0, 0)
    })
  })
}

test "one purchase that's excused from two screens costs one pass" {
  play(() => {
    (ann, bo) = ann_and_bo()
    for _ in 0..2 { earn_pass(ann, bo) }
    spending = Server.passes.spend(buy(ann, march(1), "Shoes").seen_by(ann))
    ann.send(spending)
    expect ann.send(spending) fails e and e.message == "That purchase has already been excused."
    expect in_hand(ann) == (1, 0)
  })
}

test "if a pass and a grant race for one purchase, just one of them happens" {
  play(() => {
    (ann, bo) = ann_and_bo()
    earn_pass(ann, bo)
    shoes = buy(ann, march(1), "Shoes")
    ask_about(ann, shoes)
    racing = [
      ann.new_call(Server.passes.spend(shoes.seen_by(ann))),
      bo.new_call(Server.excuses.grant(shoes.seen_by(bo), "")),
    ]

    simulate(only: [], () => {
      statuses = tasks.map_index(2, i => racing[i].send().status())
      expect statuses.sorted() == [200, 403]
      expect in_hand(ann) == if statuses[0] == 200 { (0, 0) } else { (1, 1) }
    })
  })
}

test "a pass is spent once, even if the server crashes or its disk fails" {
  play(() => {
    (ann, bo) = ann_and_bo()
    for _ in 0..2 { earn_pass(ann, bo) }
    spending = Server.passes.spend(buy(ann, march(1), "Shoes").seen_by(ann))
    same_call = ann.with_header("idempotency-key", "spend")
    _ = simulate(() => same_call.post_call(spending))
    same_call.send(spending)
    expect in_hand(ann) == (1, 0) and outcome_on(ann, march(1)) == :both_clear
  })
}

test "a pass lasts through a restart and into the next month, but can't change a closed one" {
  play(() => {
    skip_days(30)
    (ann, bo) = ann_and_bo()
    earn_pass(ann, bo, march(31))
    (shoes, donut) = (buy(ann, march(31), "Shoes"), buy(bo, march(31), "Donut"))
    ask_about(bo, donut)
    kill()
    start([])
    skip_days(4)
    expect spend_on(ann, shoes) fails e and e.message.starts_with("That month has closed")
    expect say_yes(ann, donut) fails e and e.message.starts_with("That month has closed")

    spend_on(ann, buy(ann, date("2027-04-04"), "Hat"))
    [story] = bo.send(Server.passes.history()) else panic("there's one pass")
    expect story.holder == :partner
      and story.earned_for == Excused { item: "Book", date: march(31) }
    expect story.spent_on == Excused { item: "Hat", date: date("2027-04-04") }
  })
}

test "a request that's granted from two screens at once earns one pass" {
  play(() => {
    (ann, bo) = ann_and_bo()
    shoes = buy(ann, march(1), "Shoes")
    ask_about(ann, shoes)
    granting = Server.excuses.grant(shoes.seen_by(bo), "")
    simulate(only: [], () => {
      expect tasks.map_index(2, _ => bo.post_call(granting).status()).sorted() == [200, 403]
      expect in_hand(bo) == (1, 0)
    })
  })
}

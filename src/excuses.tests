import tasks
import server/scenarios { TestClient }
import ../share/details { Details }
import ./calendar { march }
import ./couples { ann_and_bo }
import ./days { outcome_on, stay_clear }
import ./main { play }
import ./passes { earn_pass, spend_on }
import ./purchases { Bought, buy, correct_to }

with scenarios

pub fn ask_about(buyer: TestClient, bought: Bought, plea: Note = "") {
  buyer.send(Server.excuses.ask(bought.seen_by(buyer), plea))
}

pub fn say_yes(partner: TestClient, bought: Bought, reply: Note = "") {
  partner.send(Server.excuses.grant(bought.seen_by(partner), reply))
}

pub fn say_no(partner: TestClient, bought: Bought, reply: Note = "") {
  partner.send(Server.excuses.decline(bought.seen_by(partner), reply))
}

pub fn withdraw_request(buyer: TestClient, bought: Bought) {
  buyer.send(Server.excuses.withdraw(bought.seen_by(buyer)))
}

test "a granted request makes the buyer clear, once it's their last unexcused purchase" {
  play(() => {
    (ann, bo) = ann_and_bo()
    (shoes, hat) = (buy(ann, march(1), "Shoes"), buy(ann, march(1), "Hat"))
    stay_clear(bo, march(1))
    for bought in [copy shoes, copy hat] { ask_about(ann, bought) }
    expect shoes.listed_for(bo).shown.effect == some(:not_enough)

    say_yes(bo, shoes)
    expect outcome_on(bo, march(1)) == :i_won
    expect hat.listed_for(bo).shown.effect == some(:changes(:i_won, :both_clear))
    expect hat.listed_for(ann).shown.effect == some(:changes(:partner_won, :both_clear))

    say_yes(bo, hat)
    expect outcome_on(bo, march(1)) == :both_clear
  })
}

test "nobody grants their own request, or one that wasn't made" {
  play(() => {
    (ann, bo) = ann_and_bo()
    shoes = buy(ann, march(1), "Shoes")
    expect say_yes(bo, shoes) fails e
      and e.message == "Your partner hasn't asked you to excuse that."
    expect ask_about(bo, shoes) fails e and e.message == "That isn't your purchase."
    ask_about(ann, shoes)
    expect say_yes(ann, shoes) fails e and e.message == "Only a pass can excuse your own purchase."
  })
}

test "a declined purchase can be asked about again, but not taken back" {
  play(() => {
    (ann, bo) = ann_and_bo()
    shoes = buy(ann, march(1), "Shoes")
    ask_about(ann, shoes, "Half price")
    say_no(bo, shoes, "You have nine pairs")
    expect shoes.listed_for(ann).shown.reply == "You have nine pairs"

    // The old answer would read as an answer to the new request.
    ask_about(ann, shoes, "Not in green")
    asked_again = shoes.listed_for(bo).shown
    expect (asked_again.plea, asked_again.reply) == ("Not in green", "")
    withdraw_request(ann, shoes)
    expect ann.send(Server.purchases.take_back(shoes.seen_by(ann))) fails e
      and e.message == "You've asked about that purchase, so it stays."
  })
}

test "a declined television can't become gum, even after it's asked about again and withdrawn" {
  play(() => {
    (ann, bo) = ann_and_bo()
    television = buy(ann, march(1), "Television", 900)
    (cheaper, gum) = (Details { item: "Television", price: 850 }, Details { item: "Gum", price: 1 })
    ask_about(ann, television)
    withdraw_request(ann, television)
    correct_to(ann, television, cheaper)

    ask_about(ann, television)
    say_no(bo, television, "We have one")
    refusal = "That purchase has been declined, so it can't be corrected."
    expect correct_to(ann, television, gum) fails e and e.message == refusal
    for _ in 0..2 {
      ask_about(ann, television)
      withdraw_request(ann, television)
      expect correct_to(ann, television, gum) fails e and e.message == refusal
      expect television.listed_for(ann).actions == [:ask]
    }

    earn_pass(ann, bo)
    spend_on(ann, television)
    shown = television.listed_for(bo).shown
    expect shown.status.is_excused() and shown.details == cheaper
  })
}

test "if a request is withdrawn as it's declined, it can be corrected only if the decline failed" {
  play(() => {
    (ann, bo) = ann_and_bo()
    television = buy(ann, march(1), "Television")
    ask_about(ann, television)
    racing = [
      ann.new_call(Server.excuses.withdraw(television.seen_by(ann))),
      bo.new_call(Server.excuses.decline(television.seen_by(bo), "We have one")),
    ]

    simulate(only: [], () => {
      statuses = tasks.map_index(2, i => racing[i].send().status())
      is_refused = correct_to(ann, television, Details { item: "Gum", price: 1 }) fails _
      expect statuses == if is_refused { [403, 200] } else { [200, 403] }
    })
  })
}

test "a request isn't granted from a screen that shows an older price" {
  play(() => {
    (ann, bo) = ann_and_bo()
    shoes = buy(ann, march(1), "Shoes", 8)
    ask_about(ann, shoes)
    as_bo_saw_it = shoes.seen_by(bo)
    granting = Server.excuses.grant(as_bo_saw_it, "")
    withdraw_request(ann, shoes)
    expect bo.send(granting) fails e and e.message == "Your partner has withdrawn that request."

    correct_to(ann, shoes, Details { item: "Shoes", price: 800 })
    ask_about(ann, shoes)
    expect bo.send(granting) fails e and e.code == "changed_elsewhere"
  })
}

test "a request isn't granted from a screen that's wrong about what it would cost" {
  play(() => {
    (ann, bo) = ann_and_bo()
    shoes = buy(ann, march(1), "Shoes")
    ask_about(ann, shoes)
    before_it_counted = shoes.seen_by(bo)
    expect before_it_counted.value.effect == some(:clears_buyer)
    stay_clear(bo, march(1))
    expect bo.send(Server.excuses.grant(before_it_counted, "")) fails e
      and e.code == "changed_elsewhere"
  })
}

import tasks
import server/scenarios { TestClient, kill, start }
import ../share/details { Price }
import ./account { joined }
import ./calendar { march }
import ./couples { ann_and_bo }
import ./days { outcome_on }
import ./invitations { invite }
import ./main { play }

with scenarios

// A test's handle on a purchase, by which either partner can look it up.
pub data Bought { date: Date, id: Text }

pub fn buy(buyer: TestClient, date: Date, item: Str, price: Price? = none) -> Bought {
  buyer.send(Server.purchases.add(date, Details { item, price }))
  newest = buyer.send(Server.days.one(date)).mine.purchases.last() else panic("it was just added")
  Bought { date, id: newest.shown.id }
}

pub fn Bought.listed_for(self, viewer: TestClient) -> ListedPurchase {
  day = viewer.send(Server.days.one(@date))
  both = day.mine.purchases + day.theirs.purchases
  both.first_where(it => it.shown.id == @id) else panic("it isn't listed")
}

pub fn Bought.seen_by(self, viewer: TestClient) -> Seen<ShownPurchase> {
  Seen.of(@listed_for(viewer).shown)
}

test "a day is won by whoever alone stayed clear" {
  play(() => {
    (ann, bo) = ann_and_bo()
    _ = buy(ann, march(1), "Shoes")
    expect outcome_on(bo, march(1)) == :not_counted
    bo.send(Server.days.report_clear(march(1)))
    expect (outcome_on(ann, march(1)), outcome_on(bo, march(1))) == (:partner_won, :i_won)

    // Bo owns up to something that he'd forgotten.
    _ = buy(bo, march(1), "Donut")
    expect outcome_on(ann, march(1)) == :both_spent
  })
}

test "reporting a day as clear doesn't wipe out its purchases" {
  play(() => {
    (ann, _) = ann_and_bo()
    _ = buy(ann, march(1), "Shoes")
    expect ann.send(Server.days.report_clear(march(1))) fails e
      and e.message == "You've already listed a purchase for that day."
  })
}

test "taking back a day's last purchase leaves the day unreported" {
  play(() => {
    (ann, _) = ann_and_bo()
    (shoes, hat) = (buy(ann, march(1), "Shoes"), buy(ann, march(1), "Hat"))
    ann.send(Server.purchases.take_back(shoes.seen_by(ann)))
    expect ann.send(Server.days.one(march(1))).mine.standing == :spent
    ann.send(Server.purchases.take_back(hat.seen_by(ann)))
    expect ann.send(Server.days.one(march(1))).mine.standing == :unreported
  })
}

test "once its day counts, a purchase can be corrected but not taken back" {
  play(() => {
    (ann, bo) = ann_and_bo()
    shoes = buy(ann, march(1), "Shose")
    before_it_counted = shoes.seen_by(ann)
    bo.send(Server.days.report_clear(march(1)))
    expect ann.send(Server.purchases.take_back(before_it_counted)) fails e
      and e.message.starts_with("That day has counted")

    mended = Details { item: "Shoes", price: 80 }
    _ = ann.send(
      Server.purchases.correct(shoes.id, Edit.of(before_it_counted.value.details, mended))
    )
    expect shoes.listed_for(bo).shown.details == mended
  })
}

test "another couple can't reach a purchase, even with its id" {
  play(() => {
    ((ann, _), mal) = (ann_and_bo(), joined("Mal"))
    mal.send(Server.invitations.accept(invite(joined("Nia"))))
    shoes = buy(ann, march(1), "Shoes")
    expect mal.send(Server.purchases.take_back(shoes.seen_by(ann))) fails e and e.kind is :not_found
    expect mal.send(Server.days.one(march(1))).theirs.purchases.is_empty()
  })
}

test "a day holds twenty purchases for each partner" {
  play(() => {
    (ann, bo) = ann_and_bo()
    for number in 1..=20 { _ = buy(ann, march(1), "Sticker {number}") }
    expect buy(ann, march(1), "One more") fails e
      and e.message == "You can list up to 20 purchases a day."
    _ = buy(bo, march(1), "Album")
  })
}

test "a purchase is listed once, even if it's sent again after a restart" {
  play(() => {
    (ann, _) = ann_and_bo()
    same_call = ann.with_header("idempotency-key", "shoes")
    adding = Server.purchases.add(march(1), Details { item: "Shoes", price: 80 })
    same_call.send(adding)
    kill()
    start([])
    same_call.send(adding)
    expect ann.send(Server.days.one(march(1))).mine.purchases.size == 1
  })
}

test "if a purchase is taken back as the partner reports, its day never counts without it" {
  play(() => {
    (ann, bo) = ann_and_bo()
    racing = [
      ann.new_call(Server.purchases.take_back(buy(ann, march(1), "Shoes").seen_by(ann))),
      bo.new_call(Server.days.report_clear(march(1))),
    ]

    simulate(only: [], () => {
      statuses = tasks.map_index(2, i => racing[i].send().status())
      result = (statuses[0], statuses[1], outcome_on(bo, march(1)))
      expect result == (200, 200, :not_counted) or result == (403, 200, :i_won)
    })
  })
}

import tasks
import server/scenarios { TestClient, kill, start, stored_rows }
import ../share/details { Price }
import ./account { joined }
import ./calendar { date, march }
import ./couples { ann_and_bo, match_of }
import ./days { back_after, outcome_on, skip_days, stay_clear }
import ./excuses { ask_about, say_yes, withdraw_request }
import ./invitations { start_match }
import ./main { play }

with scenarios

// A test's handle on a purchase, by which either partner can look it up.
pub data Bought { date: Date, id: Text }

pub fn buy(buyer: TestClient, date: Date, item: Str, price: Price? = none) -> Bought {
  buyer.send(Server.purchases.add(match_of(buyer), date, Details { item, price }))
  newest = buyer.send(Server.days.one(date)).mine.purchases.last() else panic("it was just added")
  Bought { date, id: newest.shown.id }
}

pub fn Bought.listed_for(self, viewer: TestClient) -> ListedPurchase {
  day = viewer.send(Server.days.one(@date))
  both = day.mine.purchases + day.theirs.purchases
  both.first_where(it => it.shown.id == @id) else panic("it isn't listed")
}

pub fn Bought.seen_by(self, viewer: TestClient) -> Seen<ShownPurchase> {
  Seen.of(@listed_for(viewer).shown)
}

pub fn correct_to(buyer: TestClient, bought: Bought, typed: Details) {
  was = bought.listed_for(buyer).shown.details
  _ = buyer.send(Server.purchases.correct(match_of(buyer), bought.id, Edit.of(was, typed)))
}

// The call that a form would make if it were opened now, and given this day and perhaps a name.
pub fn Bought.move_call(
  self,
  opener: TestClient,
  to: Date,
  item: Str? = none,
) -> calls.ExportCall<Details> {
  listed = @listed_for(opener)
  was = listed.shown.details
  typed = Details { ..was, item: item else was.item }
  Server.purchases.move(listed.shown.match_id, @id, listed.times_moved, to, Edit.of(was, typed))
}

pub fn Bought.move_to(self, buyer: TestClient, to: Date) -> Bought {
  _ = buyer.send(@move_call(buyer, to))
  Bought { date: to, id: @id }
}

// How this partner's days in March stand, from the 1st. One that has purchases gives their names.
pub fn first_days(partner: TestClient, count: Int) -> List<Text> {
  march(1).through(march(count)).map(day => {
    mine = partner.send(Server.days.one(day)).mine
    items = mine.purchases.map(it => Text(it.shown.details.item))
    if mine.standing is :spent { items.join(", ") } else { mine.standing.name }
  })
}

test "a day is won by whoever alone stayed clear" {
  play(() => {
    (ann, bo) = ann_and_bo()
    _ = buy(ann, march(1), "Shoes")
    expect outcome_on(bo, march(1)) == :not_counted
    stay_clear(bo, march(1))
    expect (outcome_on(ann, march(1)), outcome_on(bo, march(1))) == (:partner_won, :i_won)

    // Bo owns up to something that he'd forgotten.
    _ = buy(bo, march(1), "Donut")
    expect outcome_on(ann, march(1)) == :both_spent
  })
}

test "reporting a day as clear doesn't wipe out its purchases" {
  play(() => {
    (ann, _) = ann_and_bo()
    _ = buy(ann, march(1), "Shoes")
    expect stay_clear(ann, march(1)) fails e
      and e.message == "You've already listed a purchase for that day."
  })
}

test "taking back a day's last purchase leaves the day unreported" {
  play(() => {
    (ann, _) = ann_and_bo()
    (shoes, hat) = (buy(ann, march(1), "Shoes"), buy(ann, march(1), "Hat"))
    ann.send(Server.purchases.take_back(shoes.seen_by(ann)))
    expect ann.send(Server.days.one(march(1))).mine.standing == :spent
    ann.send(Server.purchases.take_back(hat.seen_by(ann)))
    expect ann.send(Server.days.one(march(1))).mine.standing == :unreported
  })
}

test "once its day counts, a purchase can be corrected but not taken back" {
  play(() => {
    (ann, bo) = ann_and_bo()
    shoes = buy(ann, march(1), "Shose")
    before_it_counted = shoes.seen_by(ann)
    stay_clear(bo, march(1))
    expect ann.send(Server.purchases.take_back(before_it_counted)) fails e
      and e.message.starts_with("That day has counted")

    mended = Details { item: "Shoes", price: 80 }
    correct_to(ann, shoes, mended)
    expect shoes.listed_for(bo).shown.details == mended
  })
}

test "another couple can't reach a purchase, even with its id" {
  play(() => {
    ((ann, _), mal) = (ann_and_bo(), joined("Mal"))
    start_match(joined("Nia"), mal)
    shoes = buy(ann, march(1), "Shoes")
    forged = ShownPurchase {
      ..shoes.listed_for(ann).shown,
      match_id: match_of(each(copy ann, copy mal)),
    }

    expect mal.send(Server.purchases.take_back(Seen.of(forged))) fails e and e.kind is :not_found
    expect mal.send(Server.days.one(march(1))).theirs.purchases.is_empty()
  })
}

test "a day holds twenty purchases for each partner" {
  play(() => {
    (ann, bo) = ann_and_bo()
    for number in 1..=20 { _ = buy(ann, march(1), "Sticker {number}") }
    expect buy(ann, march(1), "One more") fails e
      and e.message == "You can list up to 20 purchases a day."
    _ = buy(bo, march(1), "Album")
  })
}

test "a purchase is listed once, even if it's sent again after a restart" {
  play(() => {
    (ann, _) = ann_and_bo()
    same_call = ann.with_header("idempotency-key", "shoes")
    adding = Server.purchases.add(match_of(ann), march(1), Details { item: "Shoes", price: 80 })
    same_call.send(adding)
    kill()
    start([])
    same_call.send(adding)
    expect ann.send(Server.days.one(march(1))).mine.purchases.size == 1
  })
}

test "if a purchase is taken back as the partner reports, its day never counts without it" {
  play(() => {
    (ann, bo) = ann_and_bo()
    racing = [
      ann.new_call(Server.purchases.take_back(buy(ann, march(1), "Shoes").seen_by(ann))),
      bo.new_call(Server.days.report_clear(match_of(bo), march(1))),
    ]

    simulate(only: [], () => {
      statuses = tasks.map_index(2, i => racing[i].send().status())
      result = (statuses[0], statuses[1], outcome_on(bo, march(1)))
      expect result == (200, 200, :not_counted) or result == (403, 200, :i_won)
    })
  })
}

// ## Moving a purchase

test "a purchase reports its new day, and its old one is unreported once it has none left" {
  play(() => {
    (ann, _) = ann_and_bo()
    skip_days(2)
    for day in [1, 3] { stay_clear(ann, march(day)) }
    (book, gum) = (buy(ann, march(3), "Book"), buy(ann, march(3), "Gum"))
    _ = book.move_to(ann, march(1))
    expect first_days(ann, 3) == ["Book", "unreported", "Gum"]
    _ = gum.move_to(ann, march(2))
    expect first_days(ann, 3) == ["Book", "Gum", "unreported"]
  })
}

test "a move is offered by the name that a tab from an earlier release knows" {
  play(() => {
    (ann, _) = ann_and_bo()
    _ = buy(ann, march(1), "Hat")
    expect ann.post_call(Server.days.one(march(1)))
      .contains(`"actions":["correct","change_day","take_back","ask"]`)
  })
}

test "only I move my purchase, and only to another open day" {
  play(() => {
    ((ann, bo), mal, single) = (ann_and_bo(), joined("Mal"), joined("Cy"))
    start_match(joined("Nia"), mal)
    skip_days(4)
    hat = buy(ann, march(4), "Hat")
    for (caller, to, reason) in [
      (copy ann, march(6), "That day hasn't come yet."),
      (copy ann, date("2027-02-28"), "Your match hadn't begun on that day."),
      (copy ann, march(4), "That purchase is already on that day."),
      (bo, march(3), "That isn't your purchase."),
      (copy mal, march(3), "That match has ended, so nothing was changed."),
      (single, march(3), "That match has ended, so nothing was changed."),
    ] {
      expect caller.send(hat.move_call(ann, to, "Cap")) fails e and e.message == reason
    }

    was = hat.listed_for(ann).shown.details
    in_own_match = Server.purchases.move(match_of(mal), hat.id, 0, march(3), Edit.of(was, was))
    expect mal.send(in_own_match) fails e and e.message == "That purchase is no longer listed."
    expect first_days(ann, 5) == ["unreported", "unreported", "unreported", "Hat", "unreported"]
  })
}

test "a purchase moves in and out of last month only until that closes" {
  play(() => {
    _ = ann_and_bo()
    (from, to) = each((march(31), date("2027-04-01")), (date("2027-04-01"), march(31)))
    (ann, _) = back_after(33)
    lamp = buy(ann, from, "Lamp").move_to(ann, to)
    skip_days(1)
    expect lamp.move_to(ann, from) fails e
      and e.message == "That month has closed, so its days can't change."
    expect lamp.listed_for(ann).shown.date == to
  })
}

test "a purchase stays on a day that counts, whatever else is there" {
  play(() => {
    (ann, bo) = ann_and_bo()
    skip_days(1)
    shoes = buy(ann, march(1), "Shoes")
    before_it_counted = shoes.move_call(ann, march(2), "Boots")
    other = each("none", "excused", "unexcused")
    if other != "none" {
      hat = buy(ann, march(1), "Hat")
      ask_about(ann, hat)
      if other == "excused" { say_yes(bo, hat) }
    }

    stay_clear(bo, march(1))
    expect ann.send(before_it_counted) fails e and e.message.starts_with("That day has counted")
    expect first_days(ann, 2)
      == [if other == "none" { "Shoes" } else { "Shoes, Hat" }, "unreported"]
    expect outcome_on(bo, march(1)) == :i_won
  })
}

test "a withdrawn purchase can move, and still can't be taken back" {
  play(() => {
    (ann, _) = ann_and_bo()
    skip_days(1)
    shoes = buy(ann, march(2), "Shoes")
    ask_about(ann, shoes)
    withdraw_request(ann, shoes)
    moved = shoes.move_to(ann, march(1))
    expect ann.send(Server.purchases.take_back(moved.seen_by(ann))) fails e
      and e.message == "You've asked about that purchase, so it stays."
  })
}

test "a move is refused after another screen's move or new name, and changes nothing" {
  play(() => {
    (ann, _) = ann_and_bo()
    skip_days(2)
    pizza = buy(ann, march(3), "Pizza")
    late = pizza.move_call(ann, march(2), "Pasta")
    match each("moved", "moved and back", "renamed") {
      "moved" => _ = pizza.move_to(ann, march(1))
      "moved and back" => _ = pizza.move_to(ann, march(1)).move_to(ann, march(3))
      else => correct_to(ann, pizza, Details { item: "Pie", price: none })
    }

    saved = (stored_rows("purchases"), stored_rows("reports"))
    expect ann.send(late) fails _
    expect (stored_rows("purchases"), stored_rows("reports")) == saved
  })
}

test "a purchase that's moved from two screens at once ends up on one day" {
  play(() => {
    (ann, _) = ann_and_bo()
    skip_days(2)
    pizza = buy(ann, march(3), "Pizza")
    racing = [1, 2].map(day => ann.new_call(pizza.move_call(ann, march(day), "Pizza {day}")))
    simulate(only: [], () => {
      statuses = tasks.map_index(2, i => racing[i].send().status())
      result = (statuses[0], statuses[1], first_days(ann, 3).join("; "))
      expect result == (200, 400, "Pizza 1; unreported; unreported")
        or result == (400, 200, "unreported; Pizza 2; unreported")
    })
  })
}

test "if a purchase is moved as the partner reports, its day never counts without it" {
  play(() => {
    (ann, bo) = ann_and_bo()
    skip_days(1)
    racing = [
      ann.new_call(buy(ann, march(2), "Shoes").move_call(ann, march(1))),
      bo.new_call(Server.days.report_clear(match_of(bo), march(2))),
    ]

    simulate(only: [], () => {
      statuses = tasks.map_index(2, i => racing[i].send().status())
      result = (statuses[0], statuses[1], outcome_on(bo, march(2)))
      expect result == (200, 200, :not_counted) or result == (403, 200, :i_won)
    })
  })
}

test "of two purchases that are moved to a day's last place at once, one gets it" {
  play(() => {
    (ann, _) = ann_and_bo()
    skip_days(1)
    for number in 1..20 { _ = buy(ann, march(1), "Sticker {number}") }
    racing =
      ["Gum", "Mints"].map(item => ann.new_call(buy(ann, march(2), item).move_call(ann, march(1))))
    simulate(only: [], () => {
      expect tasks.map_index(2, i => racing[i].send().status()).sorted() == [200, 400]
      expect [1, 2].map(day => ann.send(Server.days.one(march(day))).mine.purchases.size) == [20, 1]
    })
  })
}

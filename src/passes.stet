// Spending a pass, and where each one came from.
import calls { Seen }
import time { Date }
import server/backend { Now, Tx, User }
import ../share/scoring { Side }
import ./access { Viewer }
import ./purchases { ShownPurchase }
import ./state { Pass, Purchase, State }

// If a request for the purchase was waiting, it ends here, so the partner can't go on to earn a
// pass from it.
export mutation spend(user: User, edit db: State, edit tx: Tx, seen: Seen<ShownPurchase>) {
  viewer = access.sender(db, user, tx.now, seen.value.match_id)
  purchase = purchases.decide_on(db, viewer, seen, :spend_pass)
  pass_id = access.pass_to_spend(db, viewer)
  db.put_purchase(viewer.match_id, seen.value.id, Purchase { ..purchase, status: :passed(pass_id) })

  db.passes.put((viewer.match_id, pass_id), Pass { holder_id: viewer.id, spent_on: seen.value.id })
}

pub data Excused { item: Text, date: Date }
pub data PassStory { id: Text, holder: Side, earned_for: Excused, spent_on: Excused? }

// Every pass that either partner has earned, beginning with the one for the newest purchase.
export query history(user: User, db: State, now: Now) -> List<PassStory> {
  viewer = access.viewer(db, user, now)
  access.passes(db, viewer).reversed().map(((id, pass)) => PassStory {
    id,
    holder: viewer.side_of(pass.holder_id),
    earned_for: excused(db, viewer, id),
    spent_on: pass.spent_on.map(purchase_id => excused(db, viewer, purchase_id)),
  })
}

fn excused(db: State, viewer: Viewer, id: Str) -> Excused {
  purchase = access.read_purchase(db, viewer, id) else panic("an excused purchase is never removed")
  Excused { item: purchase.details.item, date: purchase.day }
}

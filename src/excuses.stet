// Asking a partner to excuse a purchase, and their answer.
import calls { Seen }
import server/backend { Tx, User }
import ../share/details { Note }
import ./access
import ./purchases { ShownPurchase }
import ./state { Pass, Purchase, State }

export mutation ask(
  user: User,
  edit db: State,
  edit tx: Tx,
  seen: Seen<ShownPurchase>,
  plea: Note,
) {
  viewer = access.viewer(db, user, tx.now)
  purchase = purchases.decide_on(db, viewer, seen, :ask)
  asked = Purchase { ..purchase, status: :asked, plea, reply: "" }
  db.put_purchase(viewer.couple_id, seen.value.id, asked)
}

export mutation withdraw(user: User, edit db: State, edit tx: Tx, seen: Seen<ShownPurchase>) {
  viewer = access.viewer(db, user, tx.now)
  purchase = purchases.decide_on(db, viewer, seen, :withdraw)
  db.put_purchase(viewer.couple_id, seen.value.id, Purchase { ..purchase, status: :withdrawn })
}

export mutation decline(
  user: User,
  edit db: State,
  edit tx: Tx,
  seen: Seen<ShownPurchase>,
  reply: Note,
) {
  viewer = access.viewer(db, user, tx.now)
  purchase = purchases.decide_on(db, viewer, seen, :answer)
  db.put_purchase(viewer.couple_id, seen.value.id, Purchase {
    ..purchase,
    status: :declined,
    reply,
  })
}

export mutation grant(
  user: User,
  edit db: State,
  edit tx: Tx,
  seen: Seen<ShownPurchase>,
  reply: Note,
) {
  viewer = access.viewer(db, user, tx.now)
  purchase = purchases.decide_on(db, viewer, seen, :answer)
  db.put_purchase(viewer.couple_id, seen.value.id, Purchase { ..purchase, status: :granted, reply })
  db.passes.insert((viewer.couple_id, seen.value.id), Pass { holder_id: viewer.id })
}

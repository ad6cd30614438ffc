// Asking a partner to excuse a purchase, and their answer.
import calls { Seen }
import server/backend { Now, Tx, User }
import ../share/details { Note }
import ./access { Viewer }
import ./days
import ./purchases { ListedPurchase, ShownPurchase }
import ./request_mail
import ./state { Pass, Purchase, State }

// The purchases that the viewer can still do something about, newest day first.
pub data Agenda { to_answer: List<ListedPurchase>, unexcused: List<ListedPurchase> }

pub fn agenda_for(db: State, viewer: Viewer) -> Agenda {
  open_days = days.still_open(db, viewer)
  Agenda {
    to_answer: open_days
      .flat_map(day => day.theirs.purchases)
      .filter(it => it.actions.has(:answer)),
    unexcused: open_days
      .flat_map(day => day.mine.purchases)
      .filter(it => not it.shown.status.is_excused()),
  }
}

export query agenda(user: User, db: State, now: Now) -> Agenda {
  agenda_for(db, access.viewer(db, user, now))
}

export mutation ask(
  user: User,
  edit db: State,
  edit tx: Tx,
  seen: Seen<ShownPurchase>,
  plea: Note,
) {
  viewer = access.sender(db, user, tx.now, seen.value.match_id)
  purchase = purchases.decide_on(db, viewer, seen, :ask)
  declined_earlier = purchase.has_been_declined()
  asked = Purchase { ..purchase, status: :asked, plea, reply: "", declined_earlier }
  db.put_purchase(viewer.match_id, seen.value.id, asked)
  request_mail.start_waiting(edit db, viewer, seen.value.id, tx.now)
}

export mutation withdraw(user: User, edit db: State, edit tx: Tx, seen: Seen<ShownPurchase>) {
  viewer = access.sender(db, user, tx.now, seen.value.match_id)
  purchase = purchases.decide_on(db, viewer, seen, :withdraw)
  db.put_purchase(viewer.match_id, seen.value.id, Purchase { ..purchase, status: :withdrawn })
}

export mutation decline(
  user: User,
  edit db: State,
  edit tx: Tx,
  seen: Seen<ShownPurchase>,
  reply: Note,
) {
  viewer = access.sender(db, user, tx.now, seen.value.match_id)
  purchase = purchases.decide_on(db, viewer, seen, :answer)
  db.put_purchase(viewer.match_id, seen.value.id, Purchase { ..purchase, status: :declined, reply })

  request_mail.tell_of_answer(db, edit tx, viewer, seen.value.id)
}

export mutation grant(
  user: User,
  edit db: State,
  edit tx: Tx,
  seen: Seen<ShownPurchase>,
  reply: Note,
) {
  viewer = access.sender(db, user, tx.now, seen.value.match_id)
  purchase = purchases.decide_on(db, viewer, seen, :answer)
  db.put_purchase(viewer.match_id, seen.value.id, Purchase { ..purchase, status: :granted, reply })
  db.passes.insert((viewer.match_id, seen.value.id), Pass { holder_id: viewer.id })
  request_mail.tell_of_answer(db, edit tx, viewer, seen.value.id)
}

// Listing what was bought on impulse, and mending a slip.
import calls { Edit, Seen }
import time { Date }
import server/backend { Now, Tx, User }
import server/private_rows { Private }
import ../share/details { Details }
import ../share/scoring { Outcome, Side }
import ../share/status { Status }
import ../share/terms { Currency }
import ./access { Action, Viewer }
import ./days
import ./meaning
import ./state { MatchKey, Purchase, Report, State }

const max_per_day = 20

// A purchase as someone saw it when they made a decision about it. The page passes this back, and
// the mutation refuses if any of it has changed since.
pub data ShownPurchase {
  match_id: Text,
  id: Text,
  date: Date,
  buyer: Side,
  details: Details,
  status: Status,
  plea: Text,
  reply: Text,
  effect: Effect?,  // This is none once it's excused.
}

// What excusing a purchase would do to its day.
pub type Effect =
  | changes(from: Outcome, to: Outcome)
  | clears_buyer  // The day hasn't counted yet.
  | not_enough    // The buyer has another unexcused purchase that day.

// `actions` is what the viewer may do with it, so the page offers only what the server allows.
pub data ListedPurchase {
  shown: ShownPurchase,
  currency: Currency,
  actions: List<Action>,
  times_moved: Int,
}

fn show(db: State, viewer: Viewer, id: Str, purchase: Purchase) -> ShownPurchase {
  Purchase {
    buyer_id,
    day,
    details: bought,
    status: stage,
    plea,
    reply,
    declined_earlier: _,
    times_moved: _,
  } = purchase

  buyer = viewer.side_of(buyer_id)
  effect = if stage.is_excused() { none } else { some(effect_of_excuse(db, viewer, day, buyer)) }
  ShownPurchase {
    match_id: viewer.match_id,
    id,
    date: day,
    buyer,
    details: bought,
    status: stage,
    plea,
    reply,
    effect,
  }
}

fn effect_of_excuse(db: State, viewer: Viewer, date: Date, buyer: Side) -> Effect {
  if days.count_unexcused(db, viewer, date, buyer) > 1 { return :not_enough }
  (mine, theirs) = (days.standing(db, viewer, date, :me), days.standing(db, viewer, date, :partner))
  from = scoring.outcome(mine, theirs)
  if from is :not_counted { return :clears_buyer }
  to = if buyer is :me { scoring.outcome(:clear, theirs) } else { scoring.outcome(mine, :clear) }
  :changes(from, to)
}

// It's one of the viewer's own couple's purchases, and offers just the actions that they may take.
spec fn ListedPurchase.is_as_saved(
  self,
  db: State,
  viewer: Viewer,
  date: Date,
  side: Side,
) -> Bool {
  meaning.purchase_in(db, viewer.match_id, @shown.id) is some(saved)
    and @shown.match_id == viewer.match_id
    and (saved.day, saved.buyer_id) == (date, viewer.id_of(side))
    and (@shown.date, @shown.buyer, @shown.details, @shown.status)
      == (date, side, saved.details, saved.status)
    and (@shown.plea, @shown.reply, @times_moved) == (saved.plea, saved.reply, saved.times_moved)
    and @currency == viewer.couple.terms_in(date.year_month()).currency
    and every action: Action {
      @actions.has(action) == access.may(db, viewer, saved, action)
    }
}

// Whether these are one partner's purchases on a day, with none left out.
pub spec fn are_as_saved(
  listed: [ListedPurchase],
  db: State,
  viewer: Viewer,
  date: Date,
  side: Side,
) -> Bool {
  (every it in listed { it.is_as_saved(db, viewer, date, side) }) and every id: Text {
    if meaning.purchase_in(db, viewer.match_id, id) is some(saved)
        and saved.day == date
        and saved.buyer_id == viewer.id_of(side) {
      any it in listed { it.shown.id == id }
    }
  }
}

pub fn listed_on(db: State, viewer: Viewer, date: Date, side: Side) -> List<ListedPurchase> {
  claim are_as_saved(result, db, viewer, date, side)

  currency = viewer.couple.terms_in(date.year_month()).currency
  access.purchases_on(db, viewer, date, side).map(((id, purchase)) => ListedPurchase {
    shown: show(db, viewer, id, purchase),
    currency,
    actions: Action.all.filter(action => access.refusal(db, viewer, purchase, action) is none),
    times_moved: purchase.times_moved,
  })
}

// Returns the saved purchase, if the viewer may do this to it and it's still as they saw it.
pub fn decide_on(db: State, viewer: Viewer, seen: Seen<ShownPurchase>, action: Action) -> Purchase {
  claim if succeeds {
    db.purchases.get((viewer.match_id, seen.value.id)) is some(stored)
      and identical(stored, Private(viewer.match_id, result))
      and access.may(db, viewer, result, action)
  }

  purchase = access.purchase_to_change(db, viewer, seen.value.id, action)
  seen.check_unchanged(show(db, viewer, seen.value.id, purchase))
  purchase
}

// Call this before a purchase is put on the day. It refuses a day that's full or isn't open.
fn report_for_purchase(edit db: State, viewer: Viewer, date: Date, now: Moment) {
  key = viewer.report_to_change(date)
  if db.purchases.count_by(it => it.report, key) >= max_per_day {
    fail calls.invalid("You can list up to {max_per_day} purchases a day.")
  }

  if not db.reports.has(key) { db.reports.insert(key, Report { made: now }) }
}

// They never said that they stayed clear, so an emptied day has to be reported again.
fn unreport_if_emptied(edit db: State, viewer: Viewer, date: Date) {
  claim identical(db.purchases, (old db).purchases)
  claim if succeeds
      and meaning.are_all_owned(old db)
      and meaning.has_reported(db, viewer.match_id, date, viewer.id) {
    any id: Text {
      meaning.purchase_in(db, viewer.match_id, id) is some(it)
        and it.day == date
        and it.buyer_id == viewer.id
    }
  }

  key = viewer.report_to_change(date)

  // The first of the day's rows is such a purchase.
  spec left = db.purchases.rows_with(it => it.report, key).keys()
  prove if meaning.are_all_owned(db) and left.size > 0 {
    meaning.purchase_in(db, viewer.match_id, left[0].1) is some(it)
      and it.day == date
      and it.buyer_id == viewer.id
  }

  if db.purchases.count_by(it => it.report, key) == 0 { db.reports.remove(key) }
}

// Listing a purchase reports its day too.
export mutation add(
  user: User,
  edit db: State,
  edit tx: Tx,
  match_id: Text,
  date: Date,
  bought: Details,
) {
  viewer = access.sender(db, user, tx.now, match_id)
  report_for_purchase(edit db, viewer, date, tx.now)
  purchase = Purchase { buyer_id: viewer.id, day: date, details: bought }
  db.purchases.insert((viewer.match_id, tx.new_id()), Private(viewer.match_id, purchase))
}

// A day that a purchase could be moved to. `would_count` says that the partner has reported it.
pub data OpenDay { key date: Date, currency: Currency, would_count: Bool }

// What the form that corrects a purchase shows. The days are oldest first.
pub data Correction { listed: ListedPurchase, open_days: List<OpenDay> }

// It offers just the open days, each with the currency that a price would take there.
spec fn Correction.is_as_saved(self, db: State, viewer: Viewer, id: Text) -> Bool {
  @listed.shown.id == id
    and @listed.is_as_saved(db, viewer, @listed.shown.date, :me)
    and (every day in @open_days {
      day.currency == viewer.couple.terms_in(day.date.year_month()).currency
        and day.would_count
          == meaning.has_reported(db, viewer.match_id, day.date, viewer.id_of(:partner))
    })
    and every date: Date {
      viewer.is_open(date) == any day in @open_days { day.date == date }
    }
}

export query correction(user: User, db: State, now: Now, id: Text) -> Correction {
  claim if succeeds { result.is_as_saved(db, access.viewer(db, user, now), id) }

  viewer = access.viewer(db, user, now)
  purchase = access.read_purchase(db, viewer, id) else fail calls.not_found()
  listed = listed_on(db, viewer, purchase.day, :me).first_where(it => it.shown.id == id)
    else fail calls.not_found()
  open_days = days.still_open(db, viewer).reversed().map(day => OpenDay {
    date: day.date,
    currency: day.currency,
    would_count: day.theirs.standing is not :unreported,
  })

  Correction { listed, open_days }
}

export mutation correct(
  user: User,
  edit db: State,
  edit tx: Tx,
  match_id: Text,
  id: Text,
  change: Edit<Details>,
) -> Details {
  viewer = access.sender(db, user, tx.now, match_id)
  purchase = access.purchase_to_change(db, viewer, id, :correct)
  corrected = change.over(purchase.details)
  db.put_purchase(viewer.match_id, id, Purchase { ..purchase, details: corrected })
  corrected
}

// Corrects a purchase's day, along with its name and price. `times_moved` is from when the form was
// opened.
export mutation move(
  user: User,
  edit db: State,
  edit tx: Tx,
  match_id: Text,
  id: Text,
  times_moved: Int,
  date: Date,
  change: Edit<Details>,
) -> Details {
  claim if succeeds {
    meaning.purchase_in(old db, match_id, id) is some(was)
      and was.times_moved == times_moved
      and meaning.purchase_in(db, match_id, id)
        == Purchase { ..was, day: date, details: result, times_moved: times_moved + 1 }
  }

  // No purchase is added or lost, and no other changes.
  claim if succeeds {
    every key: MatchKey {
      key == (match_id, id) or identical(db.purchases.row(key), (old db).purchases.row(key))
    }
  }

  // The old day stays reported only if I have another purchase on it.
  claim if succeeds and meaning.are_all_owned(old db) {
    meaning.purchase_in(old db, match_id, id) is some(was)
      and if meaning.has_reported(db, match_id, was.day, user.id) {
        any other: Text {
          meaning.purchase_in(db, match_id, other) is some(it)
            and it.day == was.day
            and it.buyer_id == user.id
        }
      }
  }

  viewer = access.sender(db, user, tx.now, match_id)
  purchase = access.purchase_to_change(db, viewer, id, :move)
  prove meaning.purchase_in(db, viewer.match_id, id) == purchase
  if purchase.times_moved != times_moved {
    fail calls.invalid("That purchase has been moved on another screen since you opened this form.")
  }

  if date == purchase.day { fail calls.invalid("That purchase is already on that day.") }
  corrected = change.over(purchase.details)
  report_for_purchase(edit db, viewer, date, tx.now)
  moved = Purchase { ..purchase, day: date, details: corrected, times_moved: times_moved + 1 }
  db.put_purchase(viewer.match_id, id, moved)
  unreport_if_emptied(edit db, viewer, purchase.day)
  corrected
}

export mutation take_back(user: User, edit db: State, edit tx: Tx, seen: Seen<ShownPurchase>) {
  viewer = access.sender(db, user, tx.now, seen.value.match_id)
  purchase = decide_on(db, viewer, seen, :take_back)
  db.purchases.remove((viewer.match_id, seen.value.id))
  unreport_if_emptied(edit db, viewer, purchase.day)
}

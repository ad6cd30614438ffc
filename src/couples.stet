// A couple's match as a whole.
import calls { Edit }
import time { Date }
import tzdata
import server/backend { Now, Tx, User }
import ../share/terms { Currency, MonthTerms, Stake, Terms }
import ./access
import ./account
import ./calendar
import ./daily_mail
import ./pass_count
import ./state { Couple, LatestChanges, SavedStakeChange, State, SavedTermChange }

// What every screen needs to know about the match.
pub data Match {
  id: Text,
  my_name: Text,
  partner_name: Text,
  terms: Terms,
  started: Date,
  today: Date,
  my_passes: Int,
  partner_passes: Int,
}

// The store's counts stop at 2^50, which is more rows than would fit in memory.
spec fn granted_less_spent(db: State, match_id: Str, holder_id: Str, other_id: Str) -> Int {
  granted = pass_count.granted(db, match_id, other_id)
  min(granted.size - pass_count.passed(db, match_id, holder_id).size, 1 << 50)
}

pub spec fn Match.has_true_passes(self, db: State, viewer: access.Viewer) -> Bool {
  @my_passes == granted_less_spent(db, viewer.match_id, viewer.id, viewer.id_of(:partner))
    and @partner_passes
      == granted_less_spent(db, viewer.match_id, viewer.id_of(:partner), viewer.id)
}

pub fn describe(db: State, viewer: access.Viewer) -> Match {
  claim if pass_count.is_valid(db) and db.couples.row(viewer.match_id) == viewer.couple {
    result.has_true_passes(db, viewer)
  } by {
    pass_count.passes_add_up(db, viewer.match_id, viewer.id, viewer.id_of(:partner))

    // The partner's passes add up in the same way.
    pass_count.passes_add_up(db, viewer.match_id, viewer.id_of(:partner), viewer.id)
  }

  Match {
    id: viewer.match_id,
    my_name: account.name_of(db, viewer.id),
    partner_name: account.as_partner(account.name_of(db, viewer.id_of(:partner))),
    terms: viewer.couple.terms,
    started: viewer.couple.started,
    today: viewer.today,
    my_passes: access.passes_in_hand(db, viewer, :me),
    partner_passes: access.passes_in_hand(db, viewer, :partner),
  }
}

export query mine(user: User, db: State, now: Now) -> Match {
  claim if succeeds and pass_count.is_valid(db) {
    result.has_true_passes(db, access.viewer(db, user, now))
  }

  describe(db, access.viewer(db, user, now))
}

// Refuses a zone that the server doesn't know, so that only known ones are saved.
pub fn today_under(agreed: Terms, now: Moment) -> Date {
  calendar.date_in(agreed.zone, now)
    else fail calls.invalid("Choose a time zone from the list.", field: "zone")
}

// The settings screen is also for someone who has no match.
export query mine_if_any(user: User, db: State, now: Now) -> Match? {
  if access.has_match(db, user) { describe(db, access.viewer(db, user, now)) } else { none }
}

export query zones(_user: User) -> List<Text> { tzdata.names() }

export mutation change_terms(
  user: User,
  edit db: State,
  edit tx: Tx,
  match_id: Text,
  change: Edit<Terms>,
) -> Terms {
  viewer = access.sender(db, user, tx.now, match_id)
  agreed = change.over(viewer.couple.terms)

  // Otherwise one partner could cut short the other's time for late reports and excuses.
  if agreed.zone != viewer.couple.terms.zone
      and calendar.is_last_month_open(viewer.couple.started, viewer.today) {
    fail calls.invalid("The time zone can't change until last month has closed.", field: "zone")
  }

  // Otherwise a new zone could skip the rest of today, or open a month again.
  if today_under(agreed, tx.now) != viewer.today {
    fail calls.invalid(
      "It's a different date there right now. Try at another time of day.",
      field: "zone",
    )
  }

  if agreed != viewer.couple.terms {
    db.couples.put(viewer.match_id, with_terms(viewer, agreed, tx.now))
  }

  if agreed.zone != viewer.couple.terms.zone {
    daily_mail.check_again(edit db, viewer.id, tx.now)
    daily_mail.check_again(edit db, viewer.id_of(:partner), tx.now)
  }

  agreed
}

fn with_terms(viewer: access.Viewer, agreed: Terms, now: Moment) -> Couple {
  this_month = ThisMonth.of(viewer)
  Couple {
    ..viewer.couple,
    terms: agreed,
    earlier_terms: terms_before(viewer.couple, this_month),
    changes: latest_changes(viewer, agreed, now),
    stake_records: stake_changes(viewer, this_month, agreed.stake),
  }
}

// The month that takes new terms, and the stake that it has until then.
data ThisMonth { number: Int, stake: Stake }

// This allows for a clock that has been set back. Before the match began, its first month takes the
// terms. In a month that had ended, the stake is the one that it kept, and not the match's latest.
fn ThisMonth.of(viewer: access.Viewer) -> ThisMonth {
  number = max(0, viewer.couple.number_of(viewer.today.year_month()))
  ThisMonth { number, stake: viewer.couple.terms_at(number).stake }
}

// The months that have ended keep the terms that they have.
fn terms_before(couple: Couple, this_month: ThisMonth) -> List<MonthTerms> {
  List.filled_by(this_month.number, number => couple.terms_at(number))
}

fn latest_changes(viewer: access.Viewer, agreed: Terms, now: Moment) -> LatestChanges {
  Terms { stake, currency, zone } = viewer.couple.terms
  var changes = viewer.couple.changes
  if agreed.stake != stake {
    changes.stake = SavedTermChange { by_id: viewer.id, made: now, was: stake }
  }

  if agreed.currency != currency {
    changes.currency = SavedTermChange { by_id: viewer.id, made: now, was: currency }
  }

  if agreed.zone != zone {
    changes.zone = SavedTermChange { by_id: viewer.id, made: now, was: zone }
  }

  changes
}

fn stake_changes(
  viewer: access.Viewer,
  this_month: ThisMonth,
  new_stake: Stake,
) -> Map<Int, SavedStakeChange> {
  var by_month = viewer.couple.stake_records
  if new_stake != this_month.stake {
    began_with = by_month.get(this_month.number)?.began_with else this_month.stake
    by_month[this_month.number] = SavedStakeChange {
      began_with,
      by_id: viewer.id,
      day: viewer.today,
    }
  }

  by_month
}

// A notice on the first screen, for seven days after the viewer's partner has changed a term. It's
// made from a SavedTermChange.
pub type ShownTermChange =
  | stake(from: Text, to: Text)
  | currency(from: Currency, to: Currency)
  | zone(from: Text, to: Text)

const notice_time = 24h * 7

pub fn notices(viewer: access.Viewer, now: Moment) -> List<ShownTermChange> {
  LatestChanges { stake, currency, zone } = viewer.couple.changes
  agreed = viewer.couple.terms
  var found = List<ShownTermChange>()
  if stake is some(it) and is_news(it, viewer, now) { found.push(:stake(it.was, agreed.stake)) }
  if currency is some(it) and is_news(it, viewer, now) {
    found.push(:currency(it.was, agreed.currency))
  }

  if zone is some(it) and is_news(it, viewer, now) { found.push(:zone(it.was, agreed.zone)) }
  found
}

fn is_news<T>(change: SavedTermChange<T>, viewer: access.Viewer, now: Moment) -> Bool {
  viewer.side_of(change.by_id) is :partner and now < change.made + notice_time
}

export mutation end(user: User, edit db: State, edit tx: Tx, match_id: Text) {
  id = copy access.sender(db, user, tx.now, match_id).match_id
  db.couples.remove(id)
  _ = db.reports.remove_range(:under(id))
  _ = db.purchases.remove_range(:under(id))
  _ = db.passes.remove_range(:under(id))
  _ = db.request_mail.remove_range(:under(id))
}

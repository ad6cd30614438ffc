// What a mail would say if it were sent now. Each try asks again, so a mail that has been held up
// is still true, or else is dropped.
import json { Json }
import time { Date, YearMonth }
import ../share/mail_choices { MailChoices }
import ../share/scoring { Ending, Risk, Score }
import ../share/terms { ShownStakeChange }
import ./access { Viewer }
import ./account
import ./calendar
import ./days
import ./excuses
import ./meaning
import ./months
import ./state { State }

// `times_asked` says which of a purchase's requests is meant, so that a later one replaces it.
pub type Topic =
  | reminder(date: Date)
  | request(purchase_id: Text, times_asked: Int)
  | answer(purchase_id: Text, times_asked: Int)
  | month_result(month: YearMonth)

Topic is Json { is_saved = true }

// A mail that's waiting to be sent.
pub data Letter { to_id: Text, match_id: Text, topic: Topic }

// Mail that an earlier release queued has the id under its old name.
pub Letter is Json {
  is_saved = true
  match_id as "couple_id"
}

// Last month, while it's open.
pub data Closing { month: YearMonth, last_open_day: Date, risk: Risk? }

pub data ToDo { unreported: List<Date>, requests: Int, closing: Closing? }

pub data MonthResult {
  month: YearMonth,
  ending: Ending,
  score: Score,
  stake: Text,
  stake_change: ShownStakeChange?,
}

pub type News =
  | reminder(ToDo)
  | request(day: Date)
  | answer(day: Date, is_granted: Bool)
  | month_result(MonthResult)

// A mail is worded from this alone, and it has no place for a purchase's name, price or notes.
pub data Contents { news: News, today: Date, partner_name: Text, stop_code: Text }

// This is none if the letter shouldn't be sent.
pub fn contents(db: State, letter: Letter, now: Moment) -> Contents? {
  // It goes only to someone who is in that match, and has that kind of mail on.
  claim if result is some(said) {
    db.couples.row(letter.match_id)?.includes(letter.to_id) == true
      and meaning.subscription_in(db, letter.to_id) is some(theirs)
      and is_switched_on(theirs.choices, said.news)
      and said.stop_code == theirs.stop_code
  }

  claim if result is some(said) {
    access.addressee(db, letter.to_id, now) is some((reader, _))
      and said.today == reader.today
      and db.names.row(reader.id_of(:partner)) is some(name)
      and said.partner_name == account.as_partner(name)
      and is_true(said.news, db, reader, letter.topic)
  }

  (viewer, subscription) = try access.addressee(db, letter.to_id, now)
  if viewer.match_id != letter.match_id { return none }
  news = try news_for(db, viewer, subscription.choices, letter.topic)
  partner_name = account.as_partner(account.name_of(db, viewer.id_of(:partner)))
  Contents { news, today: viewer.today, partner_name, stop_code: subscription.stop_code }
}

fn news_for(db: State, viewer: Viewer, choices: MailChoices, topic: Topic) -> News? {
  claim if result is some(news) {
    is_switched_on(choices, news) and is_true(news, db, viewer, topic)
  }

  match topic {
    :reminder(date) if choices.reminders and date == viewer.today =>
      :reminder(try to_do(db, viewer))
    :request(id, times) if choices.requests and times == times_asked(db, viewer, id) =>
      request(db, viewer, id)
    :answer(id, times) if choices.requests and times == times_asked(db, viewer, id) =>
      answer(db, viewer, id)
    :month_result(month) if choices.results and month == month_to_announce(viewer) =>
      :month_result(result_of(db, viewer, month))
    else => none
  }
}

// This leaves out requests from before the app sent mail.
pub fn times_asked(db: State, viewer: Viewer, purchase_id: Str) -> Int {
  db.request_mail.get((viewer.match_id, purchase_id))?.times_asked else 0
}

fn request(db: State, viewer: Viewer, purchase_id: Str) -> News? {
  purchase = try access.read_purchase(db, viewer, purchase_id)
  told_on = db.request_mail.get((viewer.match_id, purchase_id))?.told_on
  is_waiting = access.refusal(db, viewer, purchase, :answer) is none
  if is_waiting and state.is_after(viewer.today, told_on) { :request(purchase.day) } else { none }
}

fn answer(db: State, viewer: Viewer, purchase_id: Str) -> News? {
  purchase = try access.read_purchase(db, viewer, purchase_id)
  if purchase.status is not :granted | :declined { return none }
  if calendar.is_closed(purchase.day.year_month(), viewer.today) { return none }
  :answer(purchase.day, purchase.status is :granted)
}

fn to_do(db: State, viewer: Viewer) -> ToDo? {
  claim if result is some(owed) { are_unreported(owed.unreported, db, viewer) }

  // Nobody who has a day to report goes without.
  claim if result is none { are_unreported([], db, viewer) }

  unreported = unreported_days(db, viewer)
  asked_about = excuses.agenda_for(db, viewer).to_answer.map(it => it.shown.date)
  month = (try (unreported + asked_about).min()).year_month()
  closing = if month < viewer.today.year_month() {
    some(closing_of(db, viewer, month))
  } else {
    none
  }

  ToDo { unreported, requests: asked_about.size, closing }
}

// Oldest first.
fn unreported_days(db: State, viewer: Viewer) -> List<Date> {
  claim are_unreported(result, db, viewer)

  open_dates = days.still_open(db, viewer).map(day => day.date)
  prove every date: Date { open_dates.has(date) == viewer.is_open(date) }
  open_dates.reversed().filter(date => not access.has_reported(db, viewer, date, :me))
}

fn closing_of(db: State, viewer: Viewer, month: YearMonth) -> Closing {
  summary = months.describe(db, viewer, month).summary
  Closing { month, last_open_day: summary.last_open_day, risk: summary.risk }
}

// Last month's result can be sent from the first of these days through the last.
pub const first_result_day = 4
const last_result_day = 7

pub fn month_to_announce(viewer: Viewer) -> YearMonth? {
  is_time = first_result_day <= viewer.today.day <= last_result_day
  if is_time { months.played(viewer).get(1) } else { none }
}

fn result_of(db: State, viewer: Viewer, month: YearMonth) -> MonthResult {
  summary = months.describe(db, viewer, month).summary
  MonthResult {
    month,
    ending: summary.ending,
    score: summary.score,
    stake: summary.terms.stake,
    stake_change: summary.stake_change,
  }
}

// ## What the claims above mean

spec fn is_switched_on(choices: MailChoices, news: News) -> Bool {
  match news {
    :reminder(_) => choices.reminders
    :request(_) | :answer(_, _) => choices.requests
    :month_result(_) => choices.results
  }
}

// Whether this is the news that the letter was queued for, and is true today.
spec fn is_true(news: News, db: State, viewer: Viewer, topic: Topic) -> Bool {
  match (topic, news) {
    (:reminder(date), :reminder(owed)) =>
      date == viewer.today and are_unreported(owed.unreported, db, viewer)
    (:request(id, _), :request(day)) => is_waiting_untold(db, viewer, id, day)
    (:answer(id, _), :answer(day, is_granted)) => is_answered(db, viewer, id, day, is_granted)
    (:month_result(month), :month_result(final)) =>
      4 <= viewer.today.day <= 7 and is_as_on_page(final, db, viewer, month)
    else => false
  }
}

spec fn are_unreported(listed: [Date], db: State, viewer: Viewer) -> Bool {
  every day: Date {
    listed.has(day)
      == (calendar.is_open(day, viewer.couple.started, viewer.today)
        and not meaning.has_reported(db, viewer.match_id, day, viewer.id))
  }
}

spec fn is_waiting_untold(db: State, viewer: Viewer, id: Text, day: Date) -> Bool {
  meaning.purchase_in(db, viewer.match_id, id) is some(saved)
    and saved.day == day
    and access.may(db, viewer, saved, :answer)
    and if db.request_mail.row((viewer.match_id, id))?.told_on is some(told) { told < viewer.today }
}

spec fn is_answered(db: State, viewer: Viewer, id: Text, day: Date, is_granted: Bool) -> Bool {
  meaning.purchase_in(db, viewer.match_id, id) is some(saved)
    and saved.day == day
    and not calendar.is_closed(day.year_month(), viewer.today)
    and if is_granted { saved.status is :granted } else { saved.status is :declined }
}

spec fn is_as_on_page(final: MonthResult, db: State, viewer: Viewer, month: YearMonth) -> Bool {
  page = months.describe(db, viewer, month).summary
  final == MonthResult {
    month,
    ending: page.ending,
    score: page.score,
    stake: page.terms.stake,
    stake_change: page.stake_change,
  }
}

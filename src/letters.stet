// What a mail would say if it were sent now. Each try asks again, so a mail that has been held up
// is still true, or else is dropped.
import json { Json }
import time { Date, YearMonth }
import ../share/mail_choices { MailChoices }
import ./access { Viewer }
import ./days
import ./excuses
import ./months
import ./state { State }

pub type Topic = reminder(date: Date)

Topic is Json { is_saved = true }

// A mail that's waiting to be sent.
pub data Letter { to_id: Text, couple_id: Text, topic: Topic }

pub Letter is Json { is_saved = true }

// Last month, while it's open. `is_spoiled_by_me` says that my own withheld days would leave it
// with no winner.
pub data Closing { month: YearMonth, last_open_day: Date, is_spoiled_by_me: Bool }

pub data ToDo { unreported: List<Date>, requests: Int, closing: Closing? }

pub type News = reminder(ToDo)

// A mail is worded from this alone, and it has no place for a purchase's name, price or notes.
pub data Contents { news: News, stop_code: Text }

// This is none if the letter shouldn't be sent.
pub fn contents(db: State, letter: Letter, now: Moment) -> Contents? {
  (viewer, subscription) = try access.addressee(db, letter.to_id, now)
  if viewer.couple_id != letter.couple_id { return none }
  news = try news_for(db, viewer, subscription.choices, letter.topic)
  Contents { news, stop_code: subscription.stop_code }
}

fn news_for(db: State, viewer: Viewer, choices: MailChoices, topic: Topic) -> News? {
  match topic {
    :reminder(date) if choices.reminders and date == viewer.today =>
      :reminder(try to_do(db, viewer))
    else => none
  }
}

fn to_do(db: State, viewer: Viewer) -> ToDo? {
  unreported = days.still_open(db, viewer)
    .filter(day => day.mine.standing is :unreported)
    .map(day => day.date)
    .reversed()
  asked_about = excuses.agenda_for(db, viewer).to_answer.map(it => it.shown.date)
  month = (try (unreported + asked_about).min()).year_month()
  closing = if month < viewer.today.year_month() {
    some(closing_of(db, viewer, month))
  } else {
    none
  }

  ToDo { unreported, requests: asked_about.size, closing }
}

fn closing_of(db: State, viewer: Viewer, month: YearMonth) -> Closing {
  summary = months.describe(db, viewer, month).summary

  // Only the leader's withheld days can leave a month with no winner.
  is_spoiled_by_me = summary.ending is :no_winner and summary.score.leader() == some(:me)
  Closing { month, last_open_day: summary.last_open_day, is_spoiled_by_me }
}

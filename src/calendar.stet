// Which day it is for a couple, and which days they can still change.
import time { Date, Hour, TimeOfDay, YearMonth }
import tzdata
import zone { LocalTime }

// How many days into the next month a month stays open, for late reports and excuses.
const grace_days = 3

// This is none for a zone that the server doesn't know.
pub fn date_in(zone: Str, now: Moment) -> Date? { tzdata.load(zone)?.to_local(now).date }

// When the clocks there first show this hour on this date, or jump past it.
pub fn start_of_hour(zone: Str, date: Date, hour: Hour) -> Moment {
  clocks = tzdata.load(zone) else panic("only a known zone is saved")
  match clocks.to_moment(LocalTime {
    date,
    time: TimeOfDay { hour, minute: 0, second: 0, ms: 0 },
  }) {
    :unique(first) | :ambiguous(first, _) => first
    :skipped(before_jump, _) => clocks.next_change(before_jump) else panic("the clocks jump")
  }
}

// Whether `today` is the 1st, 2nd or 3rd of the month after this one.
spec fn is_just_after(month: YearMonth, today: Date) -> Bool {
  today.day <= 3
    and if month.month == 12 {
      today.year == month.year + 1 and today.month == 1
    } else {
      today.year == month.year and today.month == month.month + 1
    }
}

pub fn is_closed(month: YearMonth, today: Date) -> Bool {
  // A month stays open through the 3rd of the next, and no longer.
  claim result == (month < today.year_month() and not is_just_after(month, today))

  months_ago = month.months_until(today.year_month())
  months_ago > 1 or (months_ago == 1 and today.day > grace_days)
}

pub fn last_open_day(month: YearMonth) -> Date {
  // The page names this day, so it has to be just the last one on which the month is open.
  claim every today: Date { is_closed(month, today) == (today > result) }

  month.last_day().plus_days(grace_days) else panic("no month is played in the year 9999")
}

pub proof fn months_close_for_good(month: YearMonth, today: Date, later: Date) {
  // A month never closes while it's being played, or opens again.
  claim if today.year_month() <= month { not is_closed(month, today) }
  claim if is_closed(month, today) and today <= later { is_closed(month, later) }

  // By the 4th, every earlier month has closed.
  claim if month < today.year_month() and today.day >= 4 { is_closed(month, today) }
}

pub fn is_open(day: Date, started: Date, today: Date) -> Bool {
  // The rules and the mutations both call this, so only these claims would notice a slip in it.
  claim if day > today or day < started or is_closed(day.year_month(), today) { not result }
  claim if started <= day <= today and day.year_month() == today.year_month() { result }
  claim if started <= day and is_just_after(day.year_month(), today) { result }

  started <= day <= today and not is_closed(day.year_month(), today)
}

// Whether days that were played last month can still be reported and excused.
pub fn is_last_month_open(started: Date, today: Date) -> Bool {
  started.year_month() < today.year_month() and today.day <= grace_days
}

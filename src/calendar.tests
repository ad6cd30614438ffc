pub fn date(text: Str) -> Date { Date.parse(text) else panic("{text} isn't a date") }

pub fn march(day: Int) -> Date { date("2027-03-{day.zero_pad(2)}") }

test "a month stays open through the 3rd of the next, even over New Year" {
  december = YearMonth { year: 2026, month: 12 }
  expect not is_closed(december, date(each("2026-12-31", "2027-01-01", "2027-01-03")))
  expect is_closed(december, date(each("2027-01-04", "2027-02-01", "2027-12-02", "9999-01-01")))
}

test "the open days run from the match's first day through today" {
  open_days = march(1).through(march(31)).filter(day => is_open(day, march(5), march(7)))
  expect open_days == [march(5), march(6), march(7)]
}

test "the date is the one in the couple's time zone" {
  evening = march(1).start_of_day() + 20h
  expect date_in("America/Chicago", evening) == march(1)
  expect date_in("Asia/Tokyo", evening) == march(2)
  expect date_in("Mars/Olympus", evening) is none
}

test "a month closes just after the last day that it's said to be open" {
  month = YearMonth { year: 2028, month: each(1..=12) }
  last = last_open_day(month)
  expect last.day == 3 and not is_closed(month, last)
  expect is_closed(month, last.with_day(4))
}

test "an hour starts when the clocks first show it, or jump past it" {
  fall = date("2027-11-07")
  expect start_of_hour("America/New_York", march(14), 2) == march(14).start_of_day() + 7h
  expect start_of_hour("America/New_York", fall, 1) == fall.start_of_day() + 5h
  expect start_of_hour("Asia/Kathmandu", march(2), 0) == march(1).start_of_day() + 18h + 15m

  // These clocks jump from 01:00 to 03:00, and from 23:00 to midnight.
  expect start_of_hour("Antarctica/Troll", march(28), each(1, 2, 3))
    == march(28).start_of_day() + 1h
  expect date_in("America/Nuuk", start_of_hour("America/Nuuk", march(27), 23)) == march(28)
}

// The check at each person's hour, which decides on their reminder and on last month's result.
import server/backend { Tx }
import server/jobs
import ./access
import ./calendar
import ./letters { Letter }
import ./meaning
import ./outbox
import ./state { DailyCheck, database, State }

// Runs until the server stops.
pub fn check_when_due() {
  jobs.when_due(database, db => db.daily_checks.times(it => it.due), check)
}

// Call this when someone's choices, match or time zone change. An early check only plans the next.
pub fn check_again(edit db: State, user_id: Str, now: Moment) {
  so_far = db.daily_checks.get(user_id) else DailyCheck {}
  db.daily_checks.put(user_id, DailyCheck { ..so_far, due: now })
}

fn check(edit db: State, edit tx: Tx, user_id: Str) {
  claim meaning.has_same_matches(old db, db)
  claim before outbox.post(marked, _, letter) {
    not is_checked(old db, letter) and is_checked(marked, letter)
  }

  for letter in take_due_letters(edit db, user_id, tx.now) { outbox.post(db, edit tx, letter) }
}

pub spec fn is_checked(db: State, letter: Letter) -> Bool {
  so_far = db.daily_checks.row(letter.to_id) else return false
  match letter.topic {
    :reminder(date) => so_far.reminder is some(last) and date <= last
    :month_result(month) => so_far.month_result is some(last) and month <= last
    else => false
  }
}

// Returns the letters whose time has come, marks them as checked, and plans the next check.
fn take_due_letters(edit db: State, user_id: Str, now: Moment) -> List<Letter> {
  claim every letter in result {
    letter.to_id == user_id and not is_checked(old db, letter) and is_checked(db, letter)
  }

  claim result.size <= 2 and if result.size == 2 { result[0].topic != result[1].topic }

  was = db.daily_checks.get(user_id) else panic("a row that's due is there")
  var next = DailyCheck { ..was, due: none }, due = List<Letter>()
  if access.addressee(db, user_id, now) is some((viewer, subscription)) {
    (choices, today, zone) = (subscription.choices, viewer.today, viewer.couple.terms.zone)
    todays_time = calendar.start_of_hour(zone, today, choices.hour)
    if choices.reminders and now >= todays_time and state.is_after(today, was.reminder) {
      next.reminder = today
      due.push(Letter { to_id: user_id, match_id: viewer.match_id, topic: :reminder(today) })
    }

    fourth = today.with_day(letters.first_result_day)
    if choices.results
        and letters.month_to_announce(viewer) is some(month)
        and now >= calendar.start_of_hour(zone, fourth, choices.hour)
        and state.is_after(month, was.month_result) {
      next.month_result = month
      due.push(Letter { to_id: user_id, match_id: viewer.match_id, topic: :month_result(month) })
    }

    next.due = if now < todays_time {
      todays_time
    } else {
      today.plus_days(1).map(tomorrow => calendar.start_of_hour(zone, tomorrow, choices.hour))
    }
  }

  db.daily_checks.put(user_id, next)
  due
}

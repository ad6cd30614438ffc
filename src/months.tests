import server/scenarios { TestClient }
import ./calendar { date, march }
import ./couples { ann_and_bo }
import ./days { back_after, skip_days, stay_clear }
import ./main { play }
import ./passes { earn_pass }
import ./purchases { buy }

with scenarios

const this_march = YearMonth { year: 2027, month: 3 }

// Reports a letter a day, beginning at `first`: c is clear, s is $10 spent, and a dot is no report.
pub fn report_days(partner: TestClient, first: Date, letters: Str) {
  for offset, letter in letters.bytes {
    when = first.plus_days(offset) else panic("that's a date")
    if letter == 'c' { stay_clear(partner, when) }
    if letter == 's' { _ = buy(partner, when, "Treat {when.day}", 10) }
  }
}

// Starts a match on March 1, and reports its days on the morning of April 2. Those after the
// letters are clear, as far as `through`.
pub fn play_march(anns: Str, bos: Str, through: Date = march(31)) -> (TestClient, TestClient) {
  _ = ann_and_bo()
  (ann, bo) = back_after(32)
  count = march(1).through(through).size
  report_days(ann, march(1), anns.pad_end(count, 'c'))
  report_days(bo, march(1), bos.pad_end(count, 'c'))
  (ann, bo)
}

test "a month's score and totals" {
  play(() => {
    (ann, bo) = ann_and_bo()
    skip_days(8)
    report_days(ann, march(1), "cccss.ccs")
    report_days(bo, march(1), "sscsccs..")
    earn_pass(ann, bo, march(6))
    _ = buy(bo, march(1), "Gum", 1.25)

    anns = ann.send(Server.months.one(this_march)).summary
    expect anns.score == Score { mine: 3, theirs: 1, drawn: 2, days_left: 25 }
    expect anns.mine == Totals { clear_days: 5, longest_run: 3, spent: 30 }
    expect anns.theirs == Totals { clear_days: 3, longest_run: 2, spent: 41.25 }

    bos = bo.send(Server.months.one(this_march)).summary
    expect bos.score == Score { mine: 1, theirs: 3, drawn: 2, days_left: 25 }
    expect (bos.mine, bos.theirs) == (anns.theirs, anns.mine)
  })
}

test "the first month is short, and the next starts from nothing" {
  play(() => {
    skip_days(28)
    (ann, bo) = ann_and_bo()
    skip_days(6)
    report_days(ann, date("2027-04-01"), "s")
    report_days(bo, date("2027-04-01"), "c")

    months = ann.send(Server.months.list())
    expect months.map(it => ("{it.month}", it.is_closed)) == [("2027-04", false), ("2027-03", true)]
    expect months[0].score == Score { mine: 0, theirs: 1, drawn: 0, days_left: 29 }
    expect months[1].score == Score { mine: 0, theirs: 0, drawn: 0, days_left: 3 }
    expect ann.send(Server.months.one(YearMonth { year: 2027, month: each(2, 5) })) fails e
      and e.kind is :not_found
  })
}

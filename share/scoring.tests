test "a score counts each kind of day" {
  days: [Outcome] = [
    :i_won, :both_clear, :partner_won, :i_won, :both_spent, :not_counted, :both_clear,
  ]
  expect Score.of(days) == Score { mine: 2, theirs: 1, drawn: 3, days_left: 1 }
  expect Score.of([]) == Score { mine: 0, theirs: 0, drawn: 0, days_left: 0 }
}

test "a lead that only equals the days left hasn't outgrown them" {
  close = Score { mine: 2, theirs: 5, drawn: 0, days_left: 3 }
  expect close.leader() == some(:partner) and close.lead() == 3
  expect not close.has_outgrown_days_left()
  expect Score { ..close, days_left: 2 }.has_outgrown_days_left()
}

test "a tie has no leader, even with no days left" {
  tie = Score { mine: 4, theirs: 4, drawn: 23, days_left: 0 }
  expect tie.leader() is none and not tie.has_outgrown_days_left()
}

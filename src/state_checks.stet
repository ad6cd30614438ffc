// What the store checks on every change. This names each rule, finds the rows that it's about and
// opens the private ones. rules.stet says what's allowed.
part of state

pub State is saved_state.Stored {
  keeps_members = true
  keeps_jobs = true

  // This runs after every change, and nothing is saved if a rule is broken. `stet prove` shows that
  // no mutation can break one.
  fn rules(before: State, after: State, edit tx: saved_state.Tx) {
    // A new table won't compile until it's listed here. Give it a rule too.
    State {
      names: _,
      invitations: _,
      couples: _,
      reports: _,
      purchases: _,
      passes: _,
      subscriptions: _,
      daily_checks: _,
      request_mail: _,
    } = after

    actor = rules.Actor { id: tx.user_id, time: tx.now }

    kept_own_name =
      tx.keeps_rule("nobody sets someone else's name", names_are_own(before, after, actor))
    proved require kept_own_name

    kept_own_invitation = tx.keeps_rule(
      "an invitation is its host's, for seven days or until it's accepted",
      invitations_are_own(before, after, actor),
    )
    proved require kept_own_invitation

    kept_by_consent = tx.keeps_rule(
      "a match begins by invitation, and only its partners change it",
      matches_have_consent(before, after, actor),
    )
    proved require kept_by_consent

    kept_own_reports = tx.keeps_rule(
      "only I report my open days, and a day that counts stays counted",
      reports_are_own(before, after, actor),
    )
    proved require kept_own_reports

    kept_own_purchases = tx.keeps_rule(
      "only I list or move my purchases or ask about them, and only my partner answers",
      purchases_are_own(before, after, actor),
    )
    proved require kept_own_purchases

    kept_fair_excuses = tx.keeps_rule(
      "an excuse earns my partner a pass, or costs me one of mine",
      excuses_are_paid_for(before, after),
    )
    proved require kept_fair_excuses

    kept_earned =
      tx.keeps_rule("only granting a request earns a pass", passes_are_earned(before, after, actor))
    proved require kept_earned

    kept_used_once = tx.keeps_rule(
      "a pass is used once, by its holder",
      passes_are_used_once(before, after, actor),
    )
    proved require kept_used_once

    kept_own_choices = tx.keeps_rule(
      "only I choose my mail, though a link can turn it off",
      mail_choices_are_own(before, after, actor),
    )
    proved require kept_own_choices

    kept_checked_once = tx.keeps_rule(
      "a date or a month that was checked stays checked",
      dates_stay_checked(before, after),
    )
    proved require kept_checked_once

    kept_told_once =
      tx.keeps_rule("a request that was mailed stays mailed", requests_stay_mailed(before, after))
    proved require kept_told_once
  }

  // These are true of all the rows, so a start tests them too. Each `proved require` shows that no
  // change can make one false. Keep the `prove` steps: a cached proof passes without them, but
  // `stet prove --fresh` doesn't.
  fn invariants(before: State, after: State, edit checks: saved_state.Checks) {
    owned = after.purchases.all_changes(before.purchases, ((match_id, _), _, now) => {
      now is none or now?.owner == match_id
    })

    kept_owned = checks.keeps_rule("a purchase belongs to the couple in its key", owned)
    proved require kept_owned

    have_grants = after.passes.all_changes(before.passes, (key, _, now) => {
      pass = now else return true
      rules.pass_has_grant(after, private_rows.read_as(key.0), key, pass)
    })

    checks.guard_rule("a pass has the grant that earned it", have_grants)
    prove if checks.have_passed() { have_grants }
    proved require if pass_count.passes_have_grants(before) and checks.have_passed() {
      pass_count.passes_have_grants(after)
    }

    have_excuses = after.passes.all_changes(before.passes, (key, _, now) => {
      pass = now else return true
      rules.spent_pass_has_excuse(after, private_rows.read_as(key.0), key, pass)
    })

    checks.guard_rule("a spent pass has the purchase that it excused", have_excuses)
    prove if checks.have_passed() { have_excuses }
    proved require if pass_count.spent_passes_have_excuses(before) and checks.have_passed() {
      pass_count.spent_passes_have_excuses(after)
    }

    excuses_backed = after.purchases.all_changes(before.purchases, (key, _, now) => {
      stored = now else return true
      rules.excuse_is_backed(after, private_rows.read_as(key.0), key, stored)
    })

    checks.guard_rule("an excused purchase has the pass that it earned or cost", excuses_backed)
    prove if checks.have_passed() { excuses_backed }
    proved require if pass_count.excuses_are_backed(before) and checks.have_passed() {
      pass_count.excuses_are_backed(after)
    }
  }
}

// ## The rows that each rule is about

fn names_are_own(before: State, after: State, actor: rules.Actor) -> Bool {
  after.names.all_changes(before.names, (user_id, _, _) => {
    rules.name_may_change(actor, user_id)
  })
}

fn invitations_are_own(before: State, after: State, actor: rules.Actor) -> Bool {
  after.invitations.all_changes(before.invitations, (host_id, _, _) => {
    rules.invitation_may_change(before, after, actor, private_rows.read_as(host_id))
  })
}

fn matches_have_consent(before: State, after: State, actor: rules.Actor) -> Bool {
  after.couples.all_changes(before.couples, (id, was, now) => {
    if was is some(couple) {
      return rules.couple_may_change(after, actor, id, couple, now)
    }

    couple = now else return true
    rules.couple_may_begin(before, after, actor, couple, private_rows.read_as(couple.host_id))
  })
}

fn reports_are_own(before: State, after: State, actor: rules.Actor) -> Bool {
  after.reports.all_changes(before.reports, (key, _, now) => {
    rules.goes_with_match(after, key.0, now)
      or rules.report_may_change(before, after, actor, key, now)
  })
}

fn purchases_are_own(before: State, after: State, actor: rules.Actor) -> Bool {
  after.purchases.all_changes(before.purchases, ((match_id, _), was, now) => {
    reader = private_rows.read_as(match_id)
    rules.goes_with_match(after, match_id, now)
      or rules.purchase_may_change(
        before,
        after,
        actor,
        match_id,
        was?.read(reader),
        now?.read(reader),
      )
  })
}

fn excuses_are_paid_for(before: State, after: State) -> Bool {
  after.purchases.all_changes(before.purchases, (key, _, now) => {
    stored = now else return true
    purchase = stored.read(private_rows.read_as(key.0)) else return false
    rules.excuse_is_paid_for(before, after, key, purchase)
  })
}

fn passes_are_earned(before: State, after: State, actor: rules.Actor) -> Bool {
  after.passes.all_changes(before.passes, (key, was, now) => {
    (none, some(pass)) = (was, now) else return true
    reader = private_rows.read_as(key.0)
    rules.pass_is_earned(
      actor,
      pass,
      before.purchases.get(key)?.read(reader),
      after.purchases.get(key)?.read(reader),
    )
  })
}

fn passes_are_used_once(before: State, after: State, actor: rules.Actor) -> Bool {
  after.passes.all_changes(before.passes, (key, was, now) => {
    pass = was else return true
    rules.goes_with_match(after, key.0, now)
      or rules.pass_may_be_spent(before, after, actor, private_rows.read_as(key.0), key, pass, now)
  })
}

fn mail_choices_are_own(before: State, after: State, actor: rules.Actor) -> Bool {
  after.subscriptions.all_changes(before.subscriptions, (user_id, was, now) => {
    reader = private_rows.read_as(user_id)
    rules.subscription_may_change(actor, user_id, was?.read(reader), now?.read(reader))
  })
}

fn dates_stay_checked(before: State, after: State) -> Bool {
  after.daily_checks.all_changes(before.daily_checks, (_, was, now) => {
    rules.daily_check_may_change(was, now)
  })
}

fn requests_stay_mailed(before: State, after: State) -> Bool {
  after.request_mail.all_changes(before.request_mail, ((match_id, _), was, now) => {
    rules.goes_with_match(after, match_id, now) or rules.request_mail_may_change(was, now)
  })
}

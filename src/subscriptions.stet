// Choosing which mail to get.
import calls { Edit }
import server/backend { Tx, User }
import ../share/mail_choices { MailChoices }
import ./access
import ./account_mail
import ./daily_mail
import ./meaning
import ./state { State, Subscription }

// An account from before the app sent mail has no subscription until it saves its choices.
export query mine(user: User, db: State) -> MailChoices {
  access.own_subscription(db, user)?.choices else mail_choices.at_first.all_off()
}

export mutation choose(
  user: User,
  edit db: State,
  edit tx: Tx,
  change: Edit<MailChoices>,
) -> MailChoices {
  choices = change.over(mine(user, db))
  stop_code = access.own_subscription(db, user)?.stop_code else tx.new_id()
  db.put_subscription(user.id, Subscription { choices, stop_code })
  daily_mail.check_again(edit db, user.id, tx.now)
  choices
}

// The link at the end of each mail has the code. It makes no difference who is signed in.
export mutation turn_off(edit db: State, code: Text) by anyone {
  // The rules can't see a call's arguments, so this is what says that it takes the owner's link.
  claim identical(db, State { ..old db, subscriptions: db.subscriptions })
  claim every id: Text {
    if meaning.subscription_in(db, id) != meaning.subscription_in(old db, id) {
      meaning.subscription_in(old db, id)?.stop_code == code
    }
  }

  claim if succeeds {
    any id: Text {
      meaning.subscription_in(old db, id) is some(held)
        and held.stop_code == code
        and meaning.subscription_in(db, id)?.choices == held.choices.all_off()
    }
  }

  (user_id, was) = access.subscription_with_code(db, code)
    else fail calls.not_found("This link doesn't work. Check that you have all of it.")

  db.put_subscription(user_id, Subscription { ..was, choices: was.choices.all_off() })
}

export query can_send(_user: User) -> Bool { account_mail.can_send() }

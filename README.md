# No Spend Match

A couple's monthly contest over days without impulse spending. Each partner reports every day as clear or lists what they bought, and a day goes to whoever alone stayed clear. Excuse your partner's purchase when they ask, and you earn a pass to excuse one of your own. The scoreboard shows who is ahead, the passes in hand, and when the lead has outgrown the days left.

    stet run --watch    # serves it at http://127.0.0.1:8081, and needs Node 22.15 or later
    stet test           # checks the code and runs its tests
    stet prove          # proves the rules below

Create an account with the code that `stet run` prints in place of a mail. Then start a match, and open its link as a second person in another browser. One server holds any number of couples, and has no staff or admin.

A day that someone never reports doesn't count. If their partner was clear on it, they've withheld it, and a month's leader wins only with a lead that's larger than their own withheld days. Otherwise the month has no winner. So silence can spoil a month, but can't win it. While last month is open, its leader is warned if the days that they haven't reported could cost them the win.

“Correct” mends a purchase's name, price or day. It can move to any open day, but not off one that has counted, since that would get its buyer out of it without a pass.

The app mails each partner a daily reminder, the requests and answers that concern them, and each month's result. Settings has a switch for each kind, and each mail ends with a link that turns all three off. Mail that can't be sent is tried again, with up to ten minutes between tries, for as long as it's needed. That has two limits:
- A crash or a lost reply during sending may repeat a mail.
- A mail that's already being handed over to the relay can't be recalled.

Someone named "You", ignoring capitals and surrounding spaces, is called "Your partner" on their partner's screens, in their mail and in an invitation. Names that only look like it, such as "Y0u" or one with a Cyrillic o, are left alone, so those can still mislead.

SPEC.md is the brief, and NOTES.md has the rules and the choices that the brief left open.

## What's proved
A month *ends* with its last day. It stays *open* for late reports and excuses through the 3rd of the next, and then it *closes*.

The proofs share these gaps:
- They trust Stet's store and sign-in, and cover only calls that finish. None covers the page.
- They take the date in a couple's time zone as given. Working it out is only tested, and setting the server's clock back lets a month that had ended or closed change again.
- They mostly say what can't happen. That a fair report, purchase, answer or use of a pass is accepted, and saved as you asked, is only tested.
- They hold while a match lasts. Either partner can end it, which deletes all of it.

**Every change that the server can save** keeps these rules, which are also checked on each save:
- You can excuse your own purchase only by spending a pass that you hold, and a pass is used once.
- A pass is earned only by granting your partner's waiting request, and each grant earns exactly one. So spending a pass earns your partner nothing.
- An excused purchase stays excused.
- A purchase can't be removed once its day counts or you've asked about it.
- A purchase's name, price and day can't change while a request is waiting, or once it's declined or excused. They can again if you withdraw before any answer.
- Only you report your days, list your purchases and ask about them. Nobody outside your match changes your days or purchases.
- Only you move your purchases, only between open days, and never off a day that counts. A move reports the new day.
- A day that counts stays counted. No day changes before it has come, or after its month has closed.
- A new time zone never changes today's date, and is refused while last month is open.
- Once a month has ended, its stake and currency never change. The current month takes new ones at once.
- The latest change of the stake, the currency and the time zone is each on record, with who made it, when, and what it replaced. Earlier changes aren't kept.
- Each month in which the stake was changed keeps the one that it began with, who last changed it, and the date.
- An invitation lasts seven days, unless it's accepted or its sender cancels or replaces it.
- A match begins only when someone accepts an invitation that hasn't expired, on its terms and on that day.
- Only you change your mail choices, except that all three switches can be turned off.

Accepting an invitation takes its link, and so does turning off someone else's mail. That's proved of the one call that does each today, `invitations.accept` and `subscriptions.turn_off`, and wouldn't cover a new one.

**A call that changes a match** has to name it, and is refused unless you're in that one. None can use the lookup that gives whichever match you're in now. That the name is passed on faithfully, from the screen or form to that check, is only tested.

**Those rules are enough** to prevent the harms below. The proof, in src/harms.stet, starts from its own list of the rules. That list is kept in step with the server's by hand, and nothing compares the two.
- In a closed month, nobody's day changes.
- Nobody else can cost you a clear day.
- Once a day counts, you can't clear it by yourself without giving up a pass.
- Once a day counts, its purchases stay on it, whatever either of you does next.
- Nobody else moves your purchase, and none moves into or out of a closed month.
- Once a month has ended, neither of you can move the moment when it closes. A new time zone before then does move it.
- Whatever either of you does to the terms, a month is marked as having a changed stake just when that isn't the one it began with. A change from before the app kept this isn't marked.
- Once your partner has answered a request, that purchase's name, price and day never change. That leaves out a decline that an earlier release had already forgotten, as NOTES.md says.

**The days, scores and passes that the server sends** agree with what's saved:
- You're clear on a day just when you've reported it and all that you listed is excused. A day counts just when both have reported it, and is won by whoever alone stayed clear.
- A month's score counts each of its days once, from the day that the match began. The days left are those that haven't counted. Its result and withheld days come from those same days.
- A day lists all of your couple's purchases on it and no others, each with just the actions that NOTES.md allows you. The first screen has every day that's still open.
- The form that corrects a purchase is sent just the open days, each with its month's currency.
- A month is sent with its own stake and currency, and each day and purchase with its month's currency. If its stake is marked as changed, it's sent with that record.
- Your passes in hand are the requests that you've granted, less the passes that you've spent. For data that an earlier release saved, that rests on a check when the new one starts.

**Moving a purchase** puts it on the chosen day, and adds, removes or changes no other. Its old day stays reported only if you have another purchase there. A move is refused if another screen has moved the purchase since you opened the form. The proof takes the page's word for what the form had seen, and that part is only tested.

**A lead** has outgrown the days left just when winning them all wouldn't draw level. However those days then turn out, the leader stays the same. An excuse or a late purchase on a day that has counted can still change that.

**A month's result** is a win just when the lead is larger than the leader's withheld days, and a tie just when the score is level. A winner would still be ahead whatever they did on the days that they didn't report, and a leader who reported every day always wins. A day is withheld only if it could have been lost.

**A leader is due a warning** just when their lead is no larger than the number of days that they haven't reported. One who isn't due any wins, whatever their partner does with those days. A late report, purchase or excuse on another day can still change the lead.

**The permission checks** never keep you from your own match, an open day, a pass that you hold, or an action that NOTES.md allows you.

**A purchase's name, price and notes** can be read from the store only for someone in that match. That outsiders can't learn its day, or that it exists, is only tested.

**Mail** about a match:
- It's written only for someone who is in that match and has that kind on, and has no other recipient. Looking up their address, and which partner is told of an answer, are only tested.
- It's worded from dates, counts, a month's result and stakes, the partner's name and the reader's own link. So it has no purchase's name, price or notes. The wording itself is only tested.
- When it's written, a reminder is for that date, and lists just the open days that you haven't reported. A request is still waiting for your answer. An answer is the purchase's current one, and its month hasn't closed. A result agrees with its month's page.
- Only the first check of a date can queue your reminder, and only the first check of a month its result. No change of hour, switch, zone or match undoes a check. That the mail then goes out just once is only tested.
- Checking for mail, noting that it was sent, and turning it off by a link change no day, purchase, pass or term.

## What's checked as it runs
Nobody is in two matches or plays against themselves, and names, prices and notes keep to their limits.

## What's only tested
- That fair play is accepted, and saved as it was asked. src/model/ compares random games with a plain model, across month ends and in four time zones.
- Which months are listed, recapped and mailed, the totals, the lists of requests and passes, what an excuse is said to change, and the limit of 20 purchases a day.
- That a move saves the name and price that were typed, that a refused one changes nothing, and that a move sends no mail.
- Who is told of new terms, and for how long, and that a warning about last month or a line about a changed stake reaches the screens and the mail.
- That the rest of a match is hidden from outsiders and former partners, even in counts and refusals, and stays out of the log. src/access.tests plays scenes with and without a secret, and compares what an outsider is sent.
- That mail comes at all, and when, the rest of what a reminder says, and that a purchase causes one request mail a date. src/mail_model.tests compares random games with a plain model, and src/outbox.tests tries outages, slow relays, refusals and crashes.
- That your mail choices are hidden from your partner, and that data from earlier releases still opens. src/scenes/before_mail/ and before_stake_lines/ are small stores that two of them saved.
- That a partner named "You" is called "Your partner".
- Accounts, and everything on the page. src/scenes/ opens it for both partners, reads the figures back in every currency, and checks that the longest names and notes fit a phone.
- That a decision from an out-of-date screen is refused, and one from an up-to-date screen isn't.
- Two screens at once, in a dozen orders or fewer, and lost replies, crashes and restarts.

Nothing can check that a report is honest.

## Where things are
- src/state.stet has what's saved, src/rules.stet how it may change, and src/access.stet who may see and do what. Most other files in src/ export what the page calls.
- src/daily_mail.stet and src/request_mail.stet say when a mail is due, src/letters.stet what it says, and src/letter_text.stet in which words. src/outbox.stet sends it.
- src/meaning.stet says what the saved rows mean, for the claims. src/harms.stet and src/pass_count.stet have the longer proofs. None of the three runs.
- share/scoring.stet scores a day and a month, for both the server and the page.
- site/src/ is the page, which starts in app.stet.

The page uses Stet's look, icons, avatar, dialogs, toasts, combobox and data tables. The calendar and the three head-to-head figures don't use extra/data_table, since neither is a list of records to sort or page. A purchase's day is a plain select and not a combobox, since there are at most 34 to pick from, in order. Spending a pass asks in an AlertDialog and not by `dialog.confirm`, since it has to notice just the changes that come while it's open.

## Putting it online
Stet's pages are experimental. After a saved type changes, run `stet accept` and commit what it writes.

For a hosting service, run `stet release --verify --target x86_64-linux-gnu` and then `stet deploy docker`, which adds a Dockerfile and out/backup. Ship everything in out/, and give it these settings. `stet doc DEPLOY BACKUPS` has the rest.
- HOST=0.0.0.0 serves other machines, and PORT is 8080 by default. HOSTS lists the names that people call it by, separated by commas, such as notes.example.com or a router's nas.lan or nas.fritz.box. The server refuses any other, apart from an address or a local name such as localhost.
- STET_BEHIND_PROXY=https says that a proxy in front of it handles TLS. With no proxy, as on a local network, set it to `none`. Passwords and cookies then travel unencrypted.
- DATA is the folder that it saves in, which has to be on a disk that lasts. After the first start, set DATA_THERE=1, so that it won't start empty if that disk is missing. Back it up with `out/backup --from FOLDER --to NEW_FOLDER`, and never with cp.
- SMTP is the mail relay's HOST:PORT, and SMTP_LOGIN is user:password@HOST if it needs a login. MAIL_FROM is the sender's address, and SITE_URL is where a mail's links lead. The built server starts without these, but nobody can join until it can send mail, and Settings says that none is set up. To try it on your own machine, set SMTP=log, which prints each mail.

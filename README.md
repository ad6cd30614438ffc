# No Spend Match

No Spend Match is a web app in which a couple compete each month over days without impulse spending. Each partner reports every day as clear or lists what they bought. A day counts once both have reported it, and goes to whoever alone stayed clear. If you excuse your partner's purchase when they ask, you earn a pass to excuse one of your own.

A month *ends* with its last day. It stays *open* for late reports and excuses through the 3rd of the next, and then it *closes*. If you never report a day on which your partner was clear, you've *withheld* it. The leader wins only if their lead is larger than their own withheld days, and otherwise the month has no winner. A level score is a tie.

The app mails each partner reminders, requests and their answers, and results. One server holds any number of couples, and has no admin. SPEC.md is the brief, and NOTES.md has the full rules.

## Running it
The first command serves the app, and needs Node 22.15 or later. The others test it and prove its rules.

    stet run --watch
    stet test
    stet prove

To play a first day as two people:

1. Run `stet run --watch`, and open http://127.0.0.1:8081.
2. Press "Create an account". Enter `ann@example.com`, `Ann` and the password `plum-kettle-42`, and press "Join". The terminal prints a code in place of a mail. Enter that, and press "Join" again.
3. Enter the stake `Breakfast in bed`. Press "Get a link for your partner", and then "Copy link".
4. Open the link in another browser or a private window. Create an account there in the same way, with `bo@example.com` and `Bo`, and press "Accept the challenge".
5. As Ann, press "I stayed clear". Today's card says "Waiting for Bo".
6. As Bo, press "I bought something", enter `Hat`, and press "List it". The day now counts. Bo's card says "Ann won", and Ann's says "You won", with a score of 1–0.

## What's proved
The proofs share these limits:
- They trust Stet's store and sign-in, and cover only calls that finish. None covers the page.
- They take the date in a couple's time zone as given. Setting the server's clock back lets a month that had ended or closed change again.
- They mostly say what can't happen, though the permission checks are proved never to keep you from your match, an open day, your pass or a fair action on a purchase.
- They hold while a match lasts. Either partner alone can end it, which deletes all of it, even its closed months.

**Access.** Only you report your days, and list, move or ask about your purchases. A call that changes a match has to name one that you're in. A purchase's name, price and notes are read from the store only for someone in its match. Accepting an invitation takes its link, and so does turning off someone else's mail. That's proved of the one call that does each today, and wouldn't cover a new one.

**Passes.** You excuse your own purchase only by spending a pass, which is used once. Only granting your partner's request earns one. Your passes in hand are your grants less what you've spent, which for an earlier release's data rests on a check when the server starts.

**What's settled.** A day that counts stays counted and keeps its purchases, and no day changes in a closed month. An answered purchase keeps its name, price and day, unless an earlier release forgot that it was declined. Once a month has ended, its stake, currency and deadline are fixed. A month is marked just when its stake isn't the one that it began with, apart from changes made before the app kept this. Each term's latest change is on record, but not its earlier ones.

**Moves.** Moving a purchase puts it on the chosen day, and changes no other purchase. It's refused if another screen has moved it since the form was opened, taking the page's word for what the form had seen.

**Scores.** The days, scores and results that the server sends agree with what's saved. A winner would still be ahead whatever they did on the days that they didn't report. A lead that has outgrown the days left can't be caught on those days. A leader who is due no warning wins, whatever their partner does with the days that the leader hasn't reported. Neither promise covers a late report, purchase or excuse on another day.

**Mail.** Mail about a match is written only for a partner who has that kind on, from facts that hold no purchase's name, price or notes. Only the first check of a date can queue its reminder, and only the first of a month its result. Mail changes no day, purchase, pass or term.

The rules about what may be saved are also checked on each save. The proofs that they're enough to protect a partner, in src/harms.stet, start from their own list of those rules. That's kept in step by hand, and nothing compares the two.

Some rules are only checked as the app runs: nobody is in two matches or plays against themselves, and names, prices and notes keep to their limits.

## What's only tested
- Fair play is accepted and saved as it was asked, on the right date for the time zone. A refused move changes nothing, and no move sends mail.
- The right months are listed, recapped and mailed. The totals, the lists of requests and passes, what an excuse is said to change, and the limit of 20 purchases a day are right.
- Notices, warnings and lines about a changed stake reach the right partner, for the right time.
- Outsiders and former partners learn nothing else of a match, not even that a purchase exists, and it stays out of the log. Your mail choices are hidden from your partner.
- Mail comes at all, on time and once, to the right partner and address, and in the right words.
- Accounts and the page work. The page names the right match in each call, and a decision is refused just when its screen is out of date.
- The app copes with lost replies, crashes, restarts, and two screens at once, in a dozen orders or fewer. Two small stores from earlier releases still open.
- A partner named "You", ignoring capitals and surrounding spaces, is called "Your partner" on screens, in mail and in an invitation. A lookalike such as "Y0u" is left alone, and can still mislead.

A crash or a lost reply may repeat a mail, and one that's being handed to the relay can't be recalled. Nothing can check that a report is honest.

## Where things are
- src/ is the server. state.stet has what's saved, rules.stet how it may change, and state_checks.stet applies those rules. access.stet says who may see and do what. Most other files export what the page calls.
- src/daily_mail.stet and request_mail.stet say when a mail is due, letters.stet what it says, and letter_text.stet in which words. outbox.stet sends it.
- src/meaning.stet, harms.stet and pass_count.stet are for the proofs, and never run.
- src/scenes/ tests the page. src/model/ and src/mail_model.tests compare random games with plain models.
- site/src/ is the page, which starts in app.stet. share/ has what both sides use, such as the scoring.

The page uses Stet's own parts. Where it leaves one, a comment says why: see month_calendar, month_totals, purchase_forms and decision_dialogs in site/src/.

## Putting it online
Stet's pages are experimental. After a saved type changes, run `stet accept` and commit what it writes.

For a hosting service, run `stet release --verify --target x86_64-linux-gnu` and then `stet deploy docker`, which adds a Dockerfile and out/backup. Ship everything in out/, and give it these settings. `stet doc DEPLOY BACKUPS` has the rest.
- HOST=0.0.0.0 serves other machines, and PORT is 8080 by default. HOSTS lists the names that people call it by, separated by commas, such as notes.example.com or a router's nas.lan or nas.fritz.box. The server refuses any other, apart from an address or a local name such as localhost.
- STET_BEHIND_PROXY=https says that a proxy in front of it handles TLS. With no proxy, as on a local network, set it to `none`. Passwords and cookies then travel unencrypted.
- DATA is the folder that it saves in, which has to be on a disk that lasts. After the first start, set DATA_THERE=1, so that it won't start empty if that disk is missing. Back it up with `out/backup --from FOLDER --to NEW_FOLDER`, and never with cp.
- SMTP is the mail relay's HOST:PORT, and SMTP_LOGIN is user:password@HOST if it needs a login. MAIL_FROM is the sender's address, and SITE_URL is where a mail's links lead. The built server starts without these, but nobody can join until it can send mail, and Settings says that none is set up. To try it on your own machine, set SMTP=log, which prints each mail.

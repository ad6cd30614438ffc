# Notes

## Rules that must always hold

Who may see and do what:
- A visitor can only join, sign in, reset a password, or turn off the mail of someone whose link they hold.
- Someone with no match can invite a partner, or accept an invitation whose link they hold.
- A partner sees all of their own match. Nobody else sees or changes any of it, and nobody is in charge.
- Nobody is in two matches, plays against themselves, or is put in a match that they didn't choose.
- What I send to one match never lands in another, even between the same two people.
- A match begins only from an invitation that hasn't expired, and on the terms that it offered.

Days:
- Only I can report my day.
- I'm clear on a day if I've reported it and every purchase that I listed is excused.
- A day counts only after both of us have reported it, and then it stays counted.
- A day is won by whoever alone stayed clear.
- Nobody reports a day that hasn't come, or one from before the match began.

Purchases:
- Only I can list, correct or move my purchases. One moves only between open days, and is always on exactly one, even when it's moved from two screens at once.
- I can't make a purchase disappear once its day counts, or once I've asked about it. None moves off a day that counts, even with my partner's consent.
- Once my partner has answered a request, that purchase's name, price and day never change.
- A correction or a move that's refused changes nothing, not even the name or the price.

Months:
- Once a month has ended, its stake and currency never change, and neither of us can move the moment when it closes.
- A month that has closed never changes, unless the whole match is ended.
- Neither of us can hide that a month's stake isn't the one that it began with.
- The app says that a lead has outgrown the days left just when it's larger than the number of days in the month that haven't counted yet.
- My withheld days are those that I haven't reported and on which my partner is clear, excuses included. Nobody wins a month that their own withheld days could have cost them, and a leader who reported every day always wins.

Excuses and passes:
- I can excuse my own purchase only by spending one of my own passes.
- Only my partner can grant or decline my request, and only while I'm asking.
- Granting a request earns exactly one pass, for whoever granted it. Nothing else earns one, so spending a pass earns my partner nothing.
- A pass is used once, even from two screens.
- The passes that I hold are the requests that I've granted, less the passes that I've spent.
- A purchase is excused once, and stays excused.
- A decision made on out-of-date facts is refused.

Mail (reminders, requests and answers, and results):
- My three switches and my hour are mine alone to see and change. The link that ends each of my mails can turn all three off, and can do nothing else.
- Mail about a match goes only to someone who is in it and has that kind switched on, and never holds a purchase's name, price or notes.
- Nobody gets two reminders for one date, or two results for one month, whatever happens to their hour, their switches or the time zone.
- One purchase causes at most one mail a date about a waiting request.
- No mail, and no link in one, changes a day, a purchase, a pass or the terms.

## Other rules that a user would notice

Matches:
- An invitation's link works once, for seven days. Canceling it or making a new one ends it.
- A match starts on the day that the invitation is accepted, so its first month may be short.
- Whatever is sent from a match that has ended is refused, and its sender is told that it has. An open form stays with its own match, or closes once the page has lost its day or purchase. My name, password and mail choices belong to no match, so those are saved.

Days and purchases:
- Days follow the match's time zone, wherever each partner is, and each sees the other's report at once.
- Today can be reported before it's over. A purchase can be added or moved to any open day, even one that was reported as clear, and that reports the day. If my last purchase leaves a day, that's unreported again.
- A day holds up to 20 purchases for each partner. A price is optional, may have two decimals in any currency, and never affects the score.
- One form corrects a purchase's name and price, and moves it. It can't while a request is waiting, or once the purchase is excused or has ever been declined. It can again if I withdraw before any answer. The form stays open with what I typed, even if its purchase leaves the screen behind it.
- A moved price keeps its number and takes its new month's currency. The form shows that beforehand, and warns if the new day would count at once. The page then says where the purchase went, and no mail is sent. If another screen has moved it since the form was opened, even there and back, a move is refused, but a new name or price alone is saved.

Requests and passes:
- A request can be withdrawn, and one that was withdrawn or declined can be made again. It ends if I spend a pass on the purchase, and lapses if its month closes.
- Passes carry over from month to month. One can be spent on any purchase of an open day, even one that was listed before the pass was earned.
- A decision about a purchase works at the first press if nothing has changed since its form was opened or, where there's no form, since the page last showed it. A later change stops one press, even if the page saw it come and go again.

Results:
- When a lead has outgrown the days left, the app says that an excuse or a late purchase can still change it, and how many passes the partner who is behind holds.
- For the first seven days of a month, the scoreboard also gives the last month's result.
- A month with "No winner" has no trophy, and its page says who withheld how many days. The Months screen counts those apart from ties.
- From the 1st to the 3rd, both first screens warn if last month would close with no winner, and name each partner who has withheld days, beginning with the leader. Otherwise the leader alone is told that their win is at risk, if their lead is no larger than the number of its days that they haven't reported.
- However many notices, recaps and warnings the first screen has, today's report buttons stay in view in a 1280 by 800 window.

Terms:
- Either partner alone can change the stake, the currency or the time zone, and the current month takes them at once. For seven days (168 hours), the other's first screen says who made each term's latest change, from what and to what.
- A month's page shows its stake. If that differs from the one that it began with, even by a space, its page, its recap and its result mail say what that was, who last changed it in that month, and on which of the match's dates. The first month begins with the invitation's stake.
- A month's prices, totals and forms use its own currency. A new one relabels its prices without converting them, and the Months screen sorts totals by their numbers alone.
- A new time zone is refused while last month is open, or if it's a different date there at that moment, so a shift of 24 hours or more takes two steps. It may move the current month's deadline by up to a day.

Mail, whose dates and hours are in the match's time zone:
- Settings has a switch for each kind, and my hour. They start on and at 20:00, and outlast a match.
- While my reminder is on, each date is checked once, at the first chance at or after my hour. So turning it on, moving my hour back or starting a match later that day checks the date at once, unless it has been checked, even in an earlier match.
- If the clocks skip my hour, the check comes as they jump, and if they repeat it, the first time. A date whose clocks jump from before my hour to midnight has no reminder.
- I get a reminder if I have anything to do at that check. It lists the open days that I haven't reported, oldest first, and counts the requests that wait for my answer. If any of those is last month's, it says when that closes. If I lead that month, it warns of no winner, or that my win is at risk, just when my first screen does.
- My partner is told of a request once it has waited ten minutes since I last asked. If they've been told of that purchase on that date, or their switch is off then, that asking sends nothing, then or later.
- I'm told at once of a grant or a decline. A decline that hasn't been sent is dropped once I ask again or spend a pass, since I've seen it. Withdrawing or spending a pass sends nothing.
- Last month's result, score and stake come at my hour on the 4th, or at the first chance after that through the 7th, such as when I turn that switch on.
- Each mail links to the screen where I can act or see more, and signing in leaves me there.
- The link that turns my mail off needs no sign-in, never expires, and changes nothing until its button is pressed. It doesn't stop joining codes or password resets.
- Mail that can't be sent never holds up play. It's tried again, with up to ten minutes between tries and also after a restart, and says what's true when it's sent. It's dropped for good if it's no longer needed, its switch is off or its match has ended. A reminder is also dropped after its date, a result after the 7th, and a grant or a decline once its purchase's month has closed.
- Mail never goes back to an earlier date. If the server's clock is set back, or my next match is in a zone with an earlier date, reminders and results resume after the last that was checked.

Data from earlier releases:
- A decline left no trace once its purchase was asked about again, so such a purchase counts as never declined.
- The rule on withheld days reaches months that closed before the app had it, so an old win can read "No winner".
- Months that ended before the app kept their terms have those that their match had at that upgrade. The month in which it began to mark changed stakes begins with its stake at that upgrade, and no earlier one is marked.
- An account from before the app sent mail starts with all three switches off.

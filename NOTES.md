# Notes

## Open questions
There are none.

## Rules that must always hold

Who may see and do what:
- A visitor can only join, sign in, reset a password, or turn off the mail of someone whose link they hold.
- Someone with no match can invite a partner, or accept an invitation whose link they hold.
- A partner sees all of their own match. Nobody else sees or changes any of it, and nobody is in charge.
- Nobody is in two matches, plays against themselves, or is put in a match that they didn't choose.
- What I send to one match never lands in another, even between the same two people.
- A match begins only from an invitation that hasn't expired, and on the terms that it offered.

Days:
- Only I can report my day, or list and correct my purchases.
- Only I can move my purchases, and only between open days.
- A purchase is always on exactly one day, even when it's moved from two screens at once.
- A correction that's refused changes nothing, not even the name or the price.
- I'm clear on a day if I've reported it and every purchase that I listed is excused.
- A day counts only after both of us have reported it, and then it stays counted.
- A day is won by whoever alone stayed clear.
- Nobody reports a day that hasn't come, or one from before the match began.
- Once a month has ended, neither of us can move the moment when it closes.
- A month that has closed never changes, unless the whole match is ended.
- The app says that a lead has outgrown the days left just when it's larger than the number of days in the month that haven't counted yet.

Months:
- My withheld days are those that I haven't reported and on which my partner is clear, excuses included. They never count.
- Nobody wins a month that their own withheld days could have cost them, and a leader who reported every day always wins.
- Once a month has ended, its stake and currency never change.
- Neither of us can hide that a month's stake isn't the one that it began with.

Excuses and passes:
- I can excuse my own purchase only by spending one of my own passes.
- I can't make a purchase disappear once its day counts, or once I've asked about it. So none moves off a day that counts, even with my partner's consent.
- Only my partner can grant or decline my request, and only while I'm asking.
- Once my partner has answered a request, that purchase's name, price and day never change.
- Granting a request earns exactly one pass, for whoever granted it. Nothing else earns one, so spending a pass earns my partner nothing.
- A pass is used once, even from two screens.
- The passes that I hold are the requests that I've granted, less the passes that I've spent.
- A purchase is excused once, and stays excused.
- A decision made on out-of-date facts is refused.

Mail (reminders, requests and answers, and results):
- My three switches and my hour are mine alone to see and change. The link that ends each of my mails can turn all three off, and can do nothing else.
- Mail about a match goes only to someone who is in it and has that kind switched on, and never holds a purchase's name, price or notes.
- Nobody gets two reminders for one date, or two results for one month, whatever happens to their hour, their switches or the time zone.
- One purchase causes at most one mail a date about a waiting request.
- No mail, and no link in one, changes a day, a purchase, a pass or the terms.

## Other rules that a user would notice
- An invitation's link works once, for seven days. Canceling it or making a new one ends it.
- A match starts on the day that the invitation is accepted, so its first month may be short.
- Days follow the match's time zone, wherever each partner is.
- A month stays open through the 3rd of the next, for late reports and excuses. Then it closes, and its unanswered requests lapse.
- The app follows the server's clock, even backward. So if that's set back, a month that had ended or closed takes changes again.
- A lead that has outgrown the days left isn't final until the month closes, since an excuse can still change a day that has counted. The app says how many passes the partner who is behind holds.
- Each partner sees the other's report at once.
- Today can be reported before it's over. A purchase can be added to any open day, even one that was reported as clear.
- A partner can list up to 20 purchases a day. A price is optional, may have two decimals in any currency, and never affects the score.
- A slip can be taken back only before its day counts or it's asked about. Taking back a day's only purchase leaves that day unreported, and not clear.
- A purchase's name and price can be corrected, except while a request for it is waiting, or once it's excused or has ever been declined. One that was withdrawn before any answer can still be corrected.
- The same form moves a purchase to any open day, unless its own day has counted. One that was withdrawn can move too, and still can't be taken back.
- A moved purchase reports its new day, even one that was reported as clear, and the limit of 20 applies. The form warns if that day would count at once. If I have no purchase left on the old day, that's unreported again.
- A moved price keeps its number and takes its new month's currency, which the form shows beforehand. The page then says where the purchase went. A move sends no mail.
- A move is refused if another screen has moved the purchase since the form was opened, even there and back. A correction that leaves the day alone is still saved, on whichever day the purchase now is.
- The form stays open with what I typed, even if its purchase leaves the screen behind it.
- Earlier releases saved no trace of a decline once the purchase was asked about again, so such a purchase counts as never declined.
- A decision about a purchase works at the first press if nothing has changed since its form was opened or, where there's no form, since the page last showed it. A later change stops one press, even if the page saw it come and go again.
- A request can be withdrawn, and one that was withdrawn or declined can be made again.
- Spending a pass on a purchase ends any request that was waiting for it.
- Passes carry over from month to month. One can be spent on any purchase of an open day, even one that was listed before the pass was earned.
- Whatever is sent from a match that has ended is refused, and its sender is told that it has. A form that's still open stays with its own match, or closes once the page has lost its day or purchase. My name, password and mail choices belong to no match, so those are still saved.
- For the first seven days of a month, the scoreboard also gives the last month's result.
- A closed month's leader wins only if the lead is larger than their own withheld days. Otherwise it has "No winner" and no trophy, and its page says who withheld how many days. The Months screen counts those apart from ties. A level score is always a tie.
- The rule on withheld days also reaches months that closed before the app had it, so an old win can read "No winner".
- From the 1st to the 3rd, both first screens warn if last month would close with no winner. They name each partner who has withheld days, beginning with the leader.
- Otherwise on those days, last month's leader is told that their win is at risk if their lead is no larger than the number of its days that they haven't reported, whatever their partner has. The other partner isn't.
- From the end of its last day, a month keeps the stake and currency that it then had. Its page shows the stake, and its prices, totals and forms use that currency. Months that ended before the app kept these have the terms that their match had at that upgrade.
- If a month's stake differs from the one that it began with, even by a space, its page, its recap and its result mail say what that was, who last changed it in that month, and on which of the match's dates. A match's first month begins with the invitation's stake. The month of the upgrade that added this begins with its stake then, and earlier months have no such line.
- The Months screen sorts totals by their numbers, whatever their currencies.
- Either partner alone can change the stake, the currency or the time zone, and the current month takes them at once. A new currency relabels its prices without converting them. A new time zone is refused while last month is still open, or if it's a different date there at that moment. So a move of 24 hours or more takes two steps.
- For seven days (168 hours) after a change of stake, currency or time zone, the other partner's first screen says who changed it, from what and to what. Each term has one line, about its latest change.
- A new time zone, up to a month's last day, may move its deadline by up to a day.
- Either partner alone can end the match, since nobody should need permission to leave. That deletes it for both, even its closed months.
- However many notices, recaps and warnings the first screen has, today's report buttons stay in view in a 1280 by 800 window.

Mail, whose dates and hours are in the match's time zone:
- Settings has a switch for each kind, and my hour, which is 20:00 at first. They outlast a match. New accounts start with all three on, and those from before the app sent mail with all off. If the site has no mail set up, Settings says so.
- While my reminder is on, each date is checked once, at the first chance at or after my hour. So turning it on, moving my hour back or starting a match later that day checks the date at once, unless it has been checked, even in an earlier match.
- If the clocks skip my hour, the check comes as they jump, and if they repeat it, the first time. A date whose clocks jump from before my hour to midnight has no reminder.
- I get a reminder if I have anything to do at that check. It lists the open days that I haven't reported, oldest first, and counts the requests that wait for my answer. If any of those is last month's, it says when that closes. If I lead that month, it warns of no winner, or that my win is at risk, just when my first screen does.
- My partner is told of a request once it has waited ten minutes since I last asked. If they've been told of that purchase on that date, or their switch is off then, that asking sends nothing, then or later.
- I'm told at once of a grant or a decline. A decline that hasn't been sent is dropped once I ask again or spend a pass, since I've seen it. Withdrawing or spending a pass sends nothing.
- Last month's result, score and stake come at my hour on the 4th, or at the first chance after that through the 7th, such as when I turn that switch on.
- Each mail links to the screen where I can act or see more, and signing in leaves me there.
- The link that turns my mail off needs no sign-in, never expires, and changes nothing until its button is pressed. Joining codes and password resets still come.
- Mail that can't be sent never holds up a move. It's tried again, also after a restart, and says what's true when it's sent. It's dropped if it's no longer needed, its switch is off or its match has ended. A reminder is also dropped after its date, a result after the 7th, and a grant or a decline once its purchase's month has closed. Mail that was dropped doesn't come when its switch is turned on again.
- Mail never goes back to an earlier date. If the server's clock is set back, or my next match is in a zone with an earlier date, reminders and results resume after the last that was checked.

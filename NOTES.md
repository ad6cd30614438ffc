# Notes

## Open questions
- **Does the rule on withheld days reach months that closed before the app had it?** Today it does, since nobody may win a month that way. Their days and scores stay as they were, but an old win can now read "No winner".

## Rules that must always hold

Who may see and do what:
- A visitor can only join, sign in or reset a password.
- Someone with no match can invite a partner, or accept an invitation whose link they hold.
- A partner sees all of their own match. Nobody else sees or changes any of it, and nobody is in charge.
- Nobody is in two matches, plays against themselves, or is put in a match that they didn't choose.
- A match begins only from an invitation that hasn't expired, and on the terms that it offered.

Days:
- Only I can report my day, or list and correct my purchases.
- I'm clear on a day if I've reported it and every purchase that I listed is excused.
- A day counts only after both of us have reported it, and then it stays counted.
- A day is won by whoever alone stayed clear.
- Nobody reports a day that hasn't come, or one from before the match began.
- Once a month has ended, neither of us can move the moment when it closes.
- A month that has closed never changes, unless the whole match is ended.
- The app says that a lead has outgrown the days left just when it's larger than the number of days in the month that haven't counted yet.

Months:
- My withheld days are those that I haven't reported and on which my partner is clear, excuses included. They never count.
- Nobody wins a month that their own withheld days could have cost them, and a leader who reported every day always wins.
- Once a month has ended, its stake and currency never change.

Excuses and passes:
- I can excuse my own purchase only by spending one of my own passes.
- I can't make a purchase disappear once its day counts, or once I've asked about it.
- Only my partner can grant or decline my request, and only while I'm asking.
- Once my partner has answered a request, that purchase's name and price never change.
- Granting a request earns exactly one pass, for whoever granted it. Nothing else earns one, so spending a pass earns my partner nothing.
- A pass is used once, even from two screens.
- The passes that I hold are the requests that I've granted, less the passes that I've spent.
- A purchase is excused once, and stays excused.

## Other rules that a user would notice
- An invitation's link works once, for seven days. Canceling it or making a new one ends it.
- A match starts on the day that the invitation is accepted, so its first month may be short.
- Days follow the match's time zone, wherever each partner is.
- A month stays open through the 3rd of the next, for late reports and excuses. Then it closes, and its unanswered requests lapse.
- The app follows the server's clock, even backward. So if that's set back, a month that had ended or closed takes changes again.
- A lead that has outgrown the days left isn't final until the month closes, since an excuse can still change a day that has counted. The app says how many passes the partner who is behind holds.
- Each partner sees the other's report at once.
- Today can be reported before it's over. A purchase can be added to any open day, even one that was reported as clear.
- A partner can list up to 20 purchases a day. A price is optional, may have two decimals in any currency, and never affects the score.
- A slip can be taken back only before its day counts or it's asked about. Taking back a day's only purchase leaves that day unreported, and not clear.
- A purchase's name and price can be corrected, except while a request for it is waiting, or once it's excused or has ever been declined. One that was withdrawn before any answer can still be corrected.
- Earlier releases saved no trace of a decline once the purchase was asked about again, so such a purchase counts as never declined.
- A request can be withdrawn, and one that was withdrawn or declined can be made again.
- Spending a pass on a purchase ends any request that was waiting for it.
- Passes carry over from month to month. One can be spent on any purchase of an open day, even one that was listed before the pass was earned.
- A report or a purchase goes to the match that its sender is in when it arrives.
- For the first seven days of a month, the scoreboard also gives the last month's result.
- A closed month's leader wins only if the lead is larger than their own withheld days. Otherwise it has "No winner" and no trophy, and its page says who withheld how many days. The Months screen counts those apart from ties. A level score is always a tie.
- From the 1st to the 3rd, both first screens warn if last month would close with no winner. They name each partner who has withheld days, beginning with the leader.
- From the end of its last day, a month keeps the stake and currency that it then had. Its page shows the stake, and its prices, totals and forms use that currency. Months that ended before the app kept these have the terms that their match had at that upgrade.
- The Months screen sorts totals by their numbers, whatever their currencies.
- Either partner alone can change the stake, the currency or the time zone, and the current month takes them at once. A new currency relabels its prices without converting them. A new time zone is refused while last month is still open, or if it's a different date there at that moment. So a move of 24 hours or more takes two steps.
- For seven days (168 hours) after a change of stake, currency or time zone, the other partner's first screen says who changed it, from what and to what. Each term has one line, about its latest change.
- A new time zone, up to a month's last day, may move its deadline by up to a day.
- Either partner alone can end the match, since nobody should need permission to leave. That deletes it for both, even its closed months.

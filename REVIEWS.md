# Reviews

## 2027-01-09, at "Keep the saved proof that the gate looks for"

**No bug was found.** Ann and Bo below began a match on Mar 1, 2027, in UTC.

### What was tried
- **The built server,** with a mail relay: a stranger's calls, a call repeated across `kill -9`, a second server on the same data, and a store that was cut short. Races, with 8 to 30 calls at once, for one pass, one grant, the 20th purchase and crossed invitations. Names with emoji, control characters, markup and mail headers. Odd zones and dates, a password reset, and joining with a taken address.
- **The page:** moving a purchase while it's renamed or moved elsewhere, offline, with lost replies, after Back or a reload, and as the match or the session ends. Dialogs left open at midnight. Odd prices, and browsers in nine languages. The scenes on moving also pass in Chromium.
- **Time and size:** a 23-month match, with a move across New Year. Each hour of the days when the clocks change, for every zone's next four changes. A relay that puts off one address for a day. Six months of the largest purchases, 6,240 in all, then ending that match and restarting.
- **Not tried:** a relay with TLS or a login, a proxy, backups, and data from earlier releases.

### For the owner to decide
README.md or NOTES.md allows each of these, but each could hurt a user. All were seen, and the worst is first.

1. **A purchase on the wrong row usually can't be moved.** Bo has reported Mar 1 to 4 as clear. Catching up on Mar 5, Ann lists a hat on Mar 2 when she meant Mar 3. The form says "Mar 2 has counted, so the purchase stays there." If she lists it on Mar 3 too, one hat puts Bo ahead by 2. The ticket names this very slip, and whoever is catching up will often find that their partner has reported. This is the open question in NOTES.md.
2. **The leader can set the stake at the last minute, and then hide the notice.** At 23:59 on Mar 31, Bo changes it from "Breakfast in bed" to "A new car". At 00:01 he changes it to "Breakfast in bed!", and then to "Breakfast in bed". Ann's first screen tells her only of the last change. Both partners are then mailed "Played for: A new car" for March, which can no longer be changed.
3. **The loser can erase every month, and the winner isn't told.** Bo wins March, and Ann ends the match on Apr 4. Bo gets no mail, and his first screen says only "It takes two". Nothing can be got back.
4. **Silence can turn any loss into a tie.** Ann reports Mar 1 to 5 as clear, and Bo reports nothing. March closes as "It was a tie. 31 days never counted.", with no word of his five withheld days.
5. **Withdrawing a request lets the buyer get out of the purchase without a pass.** Ann has lost Mar 1. On Mar 2, before Bo reports, she lists a TV and asks about it. She withdraws, moves it to Mar 1 as "Mints", reports Mar 2 as clear, and wins that day when Bo spends. Bo's page doesn't show that it was moved or renamed. Taking it back would have been refused, since she had asked.
6. **A clock that's wrongly ahead for an hour stops reminders and results for months.** With the server's clock at Dec 5 for an hour, and then put right on Mar 2, neither partner got a reminder or March's result by Apr 8, when the trial ended. By NOTES.md they resume after Dec 5, and no screen says so. Separately, a clock set back from Apr 8 to Apr 2 opened March again.
7. **One partner can end a month early, and the other can't undo it.** At 09:59 on Mar 31, Bo changes the zone to Pacific/Kiritimati. A minute later it's April, so Ann is refused when she changes it back. March closes 14 hours early, and her report at 10:01 on Apr 3 is refused.
8. **Midnight closes the first screen's "List a purchase" and "Ask to excuse" forms.** Ann types "Pizza" and 18 at 23:59. At 00:00 the form goes, and a notice quotes what she had typed, which she has to enter again. The form that corrects a purchase does stay open.

## 2027-01-09, a second look at the same program

**No bug was found.** This review went where the one above didn't, so its eight cases still stand.

### What was tried
- **Upgrades:** data, a waiting request, an unused invitation and open tabs, from three earlier releases. Then going back to each. The two from before mail refuse to start, sooner than drop its tables.
- **Hosting:** the release build behind a TLS proxy, restarted during a save. A data folder that's a link, one that's missing, and writes that fail for a while.
- **Mail:** a relay with STARTTLS and a login, whose password is wrong for a while. 120 accounts, 80 of whose addresses are refused or put off. Addresses with capitals, accents or an international domain, and odd or missing settings.
- **The built page in Chromium:** a double click on "Take back", a grant after the price changed unseen, a shared browser, nine tabs, and a script that comes late. A reload while joining, a password changed under an open form, zones as browsers name them, and Persian, Thai and Arabic browsers. Every file in src/scenes/ also passes in Chromium.
- **Not tried:** out/backup and the Dockerfile, since the tool that writes them wasn't there. Nor a relay on port 465, or any browser but Chromium.

### For the owner to decide
No rule forbids these, but each could hurt or puzzle a user. All were seen, and the worst is first. Ann and Bo are as above.

1. **The loser can spoil a month at the last minute, before any warning is shown.** Ann leads March 1 to 0, and neither has reported Mar 10. At 23:58 on Apr 3 her first screen says "March: You are ahead by 1", with no warning. That evening's reminder listed Mar 10, but didn't say that her win hung on it. Bo then reports Mar 10 as clear, which makes it her withheld day, and March closes with "No winner".
2. **A form that's left open can put a purchase in the next match.** Ann types "Ring for Bo" in a tab that then goes offline. Elsewhere she ends the match, and starts one with Cy that day. Back online, the form is still open and doesn't say that the match has changed. She presses "List it", and Cy sees the ring.
3. **Whoever has seen one of my mails can turn my mail off at any time.** Bo keeps the link from the end of Ann's reminder. She ends the match and changes her password, and his link still turns off all three of her switches. No mail tells her, and she can't get a new link.
4. **A guest accepts a time zone and a currency that they aren't shown.** Ann invites Bo with Pacific/Kiritimati and yen. The invitation gives only the stake, and his first screen doesn't name the zone either, though his days now end at 10:00 UTC.
5. **A partner named "You" makes the result read backward.** Bo wins March and renames himself "You". Ann's first screen and her mail both say "You won by 1", and the mail goes on "Score: You 0, You 1".
6. **Ordinary play gets "That wasn't saved" once.** Ann lists a hat and leaves the page open, and Bo reports that day. Two hours later she opens "Ask to excuse" and sends it. She's told that "this has changed since you opened it", though the form was up to date when it opened. A second press works. "Ask again" is stopped in the same way after a decline arrives on an open page.
7. **Requests aren't gathered into one mail.** Ann asks about 60 purchases from three days. Bo gets 60 mails, and she gets 60 more as he grants them.

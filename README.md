# No Spend Match

A couple's monthly contest over days without impulse spending. Each partner reports every day as clear or lists what they bought, and a day goes to whoever alone stayed clear. Excuse your partner's purchase when they ask, and you earn a pass to excuse one of your own. The scoreboard shows who is ahead, the passes in hand, and when the lead has outgrown the days left.

    stet run --watch    # serves it at http://127.0.0.1:8081, and needs Node 22.15 or later
    stet test           # checks the code and runs its tests
    stet prove          # proves the rules below

Create an account with the code that `stet run` prints in place of a mail. Then start a match, and open its link as a second person in another browser. One server holds any number of couples, and has no staff or admin.

SPEC.md is the brief, and NOTES.md has the rules and the choices that the brief left open.

## What's proved
These hold for every change that the server can save, and are checked on each one too. The exception is ending a match, which deletes all of it.
- You can excuse your own purchase only by spending a pass that you hold, and a pass is used once.
- A pass is earned only by granting your partner's waiting request, and each grant earns exactly one. So spending a pass earns your partner nothing.
- An excused purchase stays excused. A purchase can't be removed once its day counts or it has been asked about.
- Only you report your days, list your purchases and ask about them. Nobody outside your match changes your days or purchases.
- A day that counts stays counted. No day changes before it has come, or after its month has closed. Working out the date in the couple's time zone is only tested.

These are proved of the functions that keep the score:
- Given whether each partner is unreported, clear or has spent, a day counts only once both have reported, and is won by whoever alone stayed clear. Working that out from their purchases, and adding up the days, is only tested.
- Given a score, its lead has outgrown the days left just when winning them all wouldn't draw level. However those days then turn out, the leader stays the same. An excuse or a late purchase on a day that has counted can still change that, and the page says so.

A query can look inside a saved purchase only for someone in that match. That the rest of a match is hidden from outsiders is only tested.

## What's only tested
- That fair moves are accepted, and that the buttons on a purchase are just those that the server allows. src/model.tests compares random games with a plain model.
- Invitations, accounts, totals, and everything on the page. src/scenes/ opens it for both partners, and reads the figures back.
- Two screens at once, lost replies, crashes and restarts.

Nothing can check that a report is honest. The app sends no reminders, so a request waits until the partner next opens it.

## Where things are
- src/state.stet has what's saved, src/rules.stet how it may change, and src/access.stet who may see and do what. The other files in src/ export what the page calls.
- share/scoring.stet scores a day and a month, for both the server and the page.
- site/src/ is the page, which starts in app.stet.

The page uses Stet's look, icons, avatar, dialogs, toasts, combobox and data tables. The calendar and the three head-to-head figures don't use extra/data_table, since neither is a list of records to sort or page.

## Putting it online
Stet's pages are experimental. After a saved type changes, run `stet accept` and commit what it writes.

For a hosting service, run `stet release --verify --target x86_64-linux-gnu` and then `stet deploy docker`, which adds a Dockerfile and out/backup. Ship everything in out/, and give it these settings. `stet doc DEPLOY BACKUPS` has the rest.
- HOST=0.0.0.0 serves other machines, and PORT is 8080 by default. HOSTS lists the names that people call it by, separated by commas, such as notes.example.com or a router's nas.lan or nas.fritz.box. The server refuses any other, apart from an address or a local name such as localhost.
- STET_BEHIND_PROXY=https says that a proxy in front of it handles TLS. With no proxy, as on a local network, set it to `none`. Passwords and cookies then travel unencrypted.
- DATA is the folder that it saves in, which has to be on a disk that lasts. After the first start, set DATA_THERE=1, so that it won't start empty if that disk is missing. Back it up with `out/backup --from FOLDER --to NEW_FOLDER`, and never with cp.
- SMTP is the mail relay's HOST:PORT, and SMTP_LOGIN is user:password@HOST if it needs a login. MAIL_FROM is the sender's address, and SITE_URL is where a mail's links lead. The built server starts without these, but nobody can join until it can send mail. To try it on your own machine, set SMTP=log, which prints each mail.

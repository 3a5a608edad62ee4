# My Engine's Season

A heritage railway's portal for the steam engines that it hires. Owners follow each day that their engine worked, see what the guaranteed minimum will pay them, and challenge an entry that looks wrong. The roster clerk books and records the days, sees which engines the railway is paying for without using, and moves booked days to them. The manager agrees terms, records what's been paid, and closes the season once the owners have had a week with its final log. A Payments screen shows what's still owed, though the app moves no money. NOTES.md has the rules.

## Starting it

    ADMIN_EMAIL=you@example.com ADMIN_PASSWORD=a-long-password stet run --watch

Open http://127.0.0.1:8081 and sign in with those, as the manager. The first screen leads you through inviting owners, adding their engines and hiring them for a season. `stet run` prints each mail instead of sending it, so look there for an invitation's link. It needs Node 22.15 or later. The server also starts with no settings, but then nobody is in charge.

Anyone can join, and sees nothing until an engine is hired from them. To allow only invitations, edit share/joining.stet. Any manager can demote or disable the others.

    stet test      # runs the tests
    stet prove     # proves the claims
    stet accept    # records the saved types, after they change

## Searching

The log, its latest changes, the settled challenges and the Payments screen share one rule. A date is a day's number next to a month's name, in either order, as in "7 February" or "Feb 7". The name may be cut short, to three letters or more. A date finds just the rows that show that date, in any cell and whatever punctuation is around it. Every other word, including a year, has to be somewhere in the row, and may be part of a longer one.

"7th Feb", "07-Feb" and "7Feb" are dates too. "3 Mayflower", "£7 Feb" and "A4 March" aren't, and "13-14 Feb" shows only the 14th.

## What's proved

### The sums

These hold for any terms, and any log of up to 366 days (share/pay.stet).
- The fees are the daily fee for each day worked, and the top-up makes up just the shortfall against the guarantee.
- Each fault lowers the guarantee by one, down to zero, and a cancellation never does.
- Canceling a booked day changes nothing that's due, and working one never lowers it. Correcting a worked day to anything else can.
- The unused days are the guaranteed ones that are neither worked nor booked.
- In a total of balances, what's owed is added up apart from what's paid ahead or overpaid.

### The figures that the server sends

These are in src/owed.stet.
- A hire's page, the first screen and the roster get each hire's dates, statuses and pay from all of its own log and its agreed terms, never from a proposal.
- A season's list and the Payments screen get each hire that the user may see, just once. The Payments screen gets its true owner too.
- A season's total is the sum of what's due on all of its hires. It closes only if that's the total that the manager confirmed.
- In each balance, what's payable is the hire's fees while its season is open, and its whole total after that. What's paid is its payments less its refunds, leaving out void ones.
- A hire's page and the Payments screen get each payment and refund just once, with its saved amount, date and reference. Those that aren't void add up to what's paid.

The rest of what a screen shows is only tested. That includes the history, the challenges, duties, notes, names, the order of a list, the choices for a move, which season is opened, the earliest closing date, the fleet's totals and the grouping of balances by owner. Nor is it proved that a reply is always sent. The server library is trusted to let only staff ask for the totals.

### The rules for what's saved

No change can break these (src/state.stet). Each is checked on every change as well.

**Seasons, engines and hires**
- Only a manager adds or edits a season or an engine, hires an engine or proposes terms. No season or engine is removed.
- Seasons never overlap or run for over 366 days, and every entry lies in its hire's season. So an engine has just one entry for a date, and no log is too long for the sums (src/soundness.stet).
- No engine is given to one of the staff, or comes to have another's number and name.
- A hire's terms change only by its owner's own request, and only to what a manager has proposed. The old ones are kept.
- A hire is dropped only within a week of the engine's first hire for that season, and only if no day was ever booked and no proposal accepted.

**The log**
- An engine's booked and worked days never exceed its maximum, counted just as the owner's statement counts them.
- Only staff write in the log or its history. Every entry begins as a booking, and a fault has a note.
- A day isn't recorded as worked before it comes, or removed once it has.
- Each change to an entry adds a line to its history, with the new status and note, the writer and the time. No line is added otherwise, and none is ever changed.
- A move takes a booking from one hire, and gives it to just one other in the same season that had no entry on that date. It keeps its duty and has no note. Each history gets just one line, which names the other hire, and no other entry changes.

**Challenges**
- Only a hire's owner raises or withdraws a challenge, only staff answer it, and it never changes after that. Only a day's first three can be withdrawn.
- A challenge is to the entry as it stands. That entry then changes just when the challenge is upheld, and to what was asked for.
- An entry can't be challenged while another challenge to it is open, or for something whose rejection stands. A rejection stands until the entry changes. One that was made before its day also lapses when that day comes.

**Closing**
- A season can't close with a challenge open, with a day still booked, or while one of its owners is disabled.
- Nor can it close until seven whole days have passed since its last day, the last change to its logs or its dates, and the last time that an owner who had one of its hires was enabled or invited again.
- Nor while one of its owners has no password, unless they were invited again on or after the day that their own hires' week would otherwise run from.
- Once it has closed, its dates, hires, entries, history and challenges never change.

**Payments and refunds**
- No payment takes what's paid on a hire above what's payable at that moment, no refund takes it below that, and nothing takes it below £0. A correction, new terms or voiding a refund can still leave a hire paid ahead or overpaid.
- Only a manager records one, with their name, the time and a date that has come. It's never removed, and changes only when a manager voids it, once. Its hire is never dropped and keeps its owner.
- Recording or voiding one changes no season, hire, log, challenge, enabling or invitation, so it can't restart the week before closing.

**Where these rules stop**
- They say who may make a change, but not that it's the change that person asked for. The next section proves that of a few requests. Otherwise it's only tested: for example, that a day gets the status that the clerk chose, that terms change on Accept and not on Decline, and that the right payment is voided.
- They take four things from the code that they check, so a slip in one would go unnoticed by the proofs: the railway's date, the length of the week for dropping a hire, the limit of three withdrawals, and comparing engines without capitals or outer spaces. Those are only tested.
- The names and times that are saved on a challenge are only tested, apart from a rejection's time. That only staff set someone else's name is checked on every change, and isn't proved.
- They cover this build's changes. At a new release, older data is checked only for the maximum, the seasons' dates, and that each entry and hire belongs to a season and an engine.
- They leave the railway some room. A manager may move a season's dates, or drop a new hire and make it again on other terms, and the owner is only told. Staff may book a day that has passed, and record it as a fault. An engine that was saved twice before copies were refused, or that's added again under another spelling, counts as two.

### What some requests do

- A move that succeeds gives the day to the hire that was asked for, with a line for the move in each history. It changes no hire's total due, amount payable or amount paid (src/log.stet).
- A payment or a refund changes what's paid on its own hire by just its amount. Its check against the balance refuses only one that's too much, or whose date hasn't come (src/payments.stet).
- A pay run succeeds only if each of its hires is owed just what the manager confirmed. It then settles them, and pays no other.
- Nothing but what's listed under Closing makes a season wait (src/last_week.stet).
- A challenge is turned away as a repeat only if one is open, or a rejection of the same thing stands.
- Nobody who has an engine or a hire is made one of the staff. Enabling a disabled owner saves the date for each of their hires, and an earlier invitation then no longer counts. Inviting someone who is already listed saves the date too (src/people.stet). It's only tested that a first invitation doesn't, and that the link is mailed.

It's only tested that requests are otherwise accepted when they should be, that a refused one saves nothing, and that one which is sent twice is saved once. Refusing a request from an out-of-date screen is only tested too, except for the amounts in a closing or a pay run.

### That an owner sees only their own hires

These are in src/privacy.stet, and cover all nine requests about hires that an owner may make.
- Nothing about someone else's hire changes the reply or the refusal that an owner gets. That goes for its terms, proposal, log, history, challenges and payments, when its owner was enabled or invited, and whether it's there at all.
- A line for a move to or from someone else's hire is sent to an owner just as a plain removal or booking would be.

That trusts sign-in to say who is calling. It says nothing of timing, panics or mail, or of the ids that new challenges and payments are given. It doesn't stop staff from copying something into an owner's hire, as a move does with the duty. And the day that a season really closes is shown to all of its owners, and may be late because of any of them.

A request that's added later needs its own proof. Even without one, the compiler lets it read terms, challenges, logs, history and payments only for their owner or for staff. It could still tell who has which hire, and which days are challenged.

## What's only tested

- That the right requests are accepted. Drawn runs take two hires through a whole season, with moves, challenges, new terms, new dates, payments, refunds, voids, pay runs, disabled owners, restarts and the closing. At each step the server has to accept, refuse and show just what a plain model does (src/whole_season.tests).
- That staff can always close a season without an owner who never answers, and that the checklist and the refusal name her. Drawn runs mix invitations, corrections, enablings and restarts (src/invitations.tests).
- That the first press on an offer or a challenge that has replaced another is refused, for each button and screen (src/swaps.tests).
- The searches. Drawn dates are looked for in each of the four tables (src/search.tests).
- That the whole server keeps owners apart, including sign-in and the routes for staff. Tests call every route as another owner, and compare the replies when just the terms, a proposal, its acceptance, a fault, a late correction, a move, an answer, a payment, a pay run or a void differs.
- The mail. Drawn runs hire, drop and sell engines and edit the season, and each owner has to get one mail just when their hires or their dates change. Scenes read the mail for a payment, a refund, a void and a pay run.
- That data from before there were payments opens with nothing paid, and that its history reads as it did. Also that an old rejection stops only what it was for, and that an old invitation doesn't count (src/old_data.tests).
- That a scene which is tried with `stet eval` starts with a manager (test/by_hand.sh).
- The spreadsheet and everything on the page. The page tests read back each figure, and try old screens, text that's too long, searches, races, lost replies and crashes. Those for a phone's layout need Chromium (src/phone.tests).

## Known limits

- Mail can be lost, and only the server's log says so. It's given up at once if a mailbox is full, and after three days if the relay is down. The week before closing runs anyway, and an invitation counts even if it never arrives.
- The same payment can be entered twice with no warning, while enough is still owed.
- "No days are booked ahead" and "The log is up to date" are true only of the season that's shown.
- Mail, the spreadsheet and the settled challenges give an engine's name without its number, so two of one class look the same there. Two seasons of one name look the same in a pay run and in the season picker.
- Every manager who is added by ADMIN_EMAIL is called "Railway manager", so a payment or a line of history doesn't show which one made it.
- The closing checklist doesn't mention an offer that's waiting, so it can lapse before its owner has read it.
- Changes of dates, enablings and invitations from before the server saved those don't restart the week before closing.
- Copies of an engine that were saved before copies were refused stay, count as two engines, and can still be edited.

## Finding your way

- share/ has what both sides use. Start with pay.stet.
- src/ is the server. rows.stet and state.stet have the data, rules/ the rules, logbook.stet the way to the log, cashbook.stet the way to the payments, last_week.stet the wait before closing, and access.stet who may see what. owed.stet, privacy.stet and soundness.stet are only for proofs. The other files export what the page calls.
- site/ is the page, which starts in site/src/app.stet. There, swaps.stet notices a replaced offer or challenge, and searched_table.stet searches a table that shows dates.

Every table is Stet's data_table, including the roster, and the dialogs, menus, tabs, toasts and icons are Stet's too. Three of its parts were left. Owners and engines are picked from a plain select, or for a move from a list that shows their unused days side by side, and not from a combobox, since a railway has few. There are no tooltips, since a key explains each mark and many people will be on a phone. The unsettled hires are a list for each owner and not a grouped table, since that groups by the text in a column, and two owners may have the same name. Stet has no calendar or chart, so the months and the gauge are drawn here.

## Putting it online
Stet's pages are experimental.

For a hosting service, run `stet release --verify --target x86_64-linux-gnu` and then `stet deploy docker`, which adds a Dockerfile and out/backup. Ship everything in out/, and give it these settings. `stet doc DEPLOY BACKUPS` has the rest.
- HOST=0.0.0.0 serves other machines, and PORT is 8080 by default. HOSTS lists the names that people call it by, separated by commas, such as notes.example.com or a router's nas.lan or nas.fritz.box. The server refuses any other, apart from an address or a local name such as localhost.
- STET_BEHIND_PROXY=https says that a proxy in front of it handles TLS. With no proxy, as on a local network, set it to `none`. Passwords and cookies then travel unencrypted.
- DATA is the folder that it saves in, which has to be on a disk that lasts. After the first start, set DATA_THERE=1, so that it won't start empty if that disk is missing. Back it up with `out/backup --from FOLDER --to NEW_FOLDER`, and never with cp.
- ADMIN_EMAIL and ADMIN_PASSWORD add the first manager. Use an address that's yours, since its mail can reset the password. If no manager can sign in, a new address adds another.
- SMTP is the mail relay's HOST:PORT, and SMTP_LOGIN is user:password@HOST if it needs a login. MAIL_FROM is the sender's address, and SITE_URL is where a mail's links lead.

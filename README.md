# My Engine's Season

A heritage railway's portal for the steam engines that it hires. Owners follow each day that their engine worked, see what the guaranteed minimum will pay them, and challenge an entry that looks wrong. The roster clerk books and records the days, sees which engines the railway is paying for without using, and moves booked days to them. The manager agrees terms, records what's been paid, and closes the season once the owners have had a week with its final log. A Payments screen shows what's still owed, though the app moves no money. NOTES.md has the rules.

## Starting it

    ADMIN_EMAIL=you@example.com ADMIN_PASSWORD=a-long-password stet run --watch

Open http://127.0.0.1:8081 and sign in with those, as the manager. The first screen leads you through inviting owners, adding their engines and hiring them for a season. `stet run` prints each mail instead of sending it, so look there for an invitation's link. It needs Node 22.15 or later. The server also starts with no settings, but then nobody is in charge.

Anyone can join, and sees nothing until an engine is hired from them. To allow only invitations, edit share/joining.stet. Any manager can demote or disable the others.

    stet test      # runs the tests
    stet prove     # proves the claims
    stet accept    # records the saved types, after they change

## What's proved

**The sums,** for any terms and any log of up to 366 days (share/pay.stet):
- The fees are the daily fee for each day worked, and the top-up makes up just the shortfall against the guarantee.
- A fault lowers the guarantee by one, down to zero. A cancellation changes nothing that's due, and a worked day never lowers it.
- The unused days are the guaranteed ones that are neither worked nor booked.
- In a total of balances, what's owed is added up apart from what's paid ahead or overpaid.

**That the server sends those sums for the right rows** (src/owed.stet):
- On a hire's page, the first screen and the roster, each hire's days, tally and pay come from all of its own saved log and from its agreed terms, never from a proposal. A season's list has each hire that the user may see, just once.
- A season's total is the sum of what's due on all of its hires, and it closes only if that's the total that the manager saw.
- Each balance that's sent has the hire's fees as payable while its season is open, and its whole total after that. What's paid is its saved payments less its refunds, leaving out void ones.
- A hire's page and the Payments screen are sent each of a hire's payments and refunds just once, with the amount, date and reference that were saved, and those that aren't void add up to what's paid. The Payments screen is sent each hire that the user may see, just once, with its owner.

That doesn't say that a reply is always sent, and it trusts the server library to let only staff ask for the totals. Which season a screen opens on, the page's own sums for the fleet, grouping the balances by owner, the order of the payments and the names on them, and drawing the figures are only tested.

**That no mutation can break these rules** (src/state.stet). Each is checked on every change as well:
- An engine's booked and worked days never exceed its maximum. That's counted just as the owner's statement counts them.
- A season can't close with a challenge open, with a day still booked, or while one of its owners is disabled. After that its dates, hires, entries, history and challenges never change.
- Nor can it close until seven whole days have passed since its last day, every change to its logs, the last change to its dates, and the last enabling of an owner who had one of its hires.
- Only staff write in the log or its history. Every entry begins as a booking, and a fault has a note.
- Each change to an entry adds a line to its history, with the new status and note, the writer and the time. No line is added otherwise, and none is ever changed. The order that they're shown in is only tested.
- A move takes a booking from one hire, and gives it to just one other in the same season that had no entry on that date, with the same duty and no note. Each history gets just one line, which names the other hire, and no other entry changes.
- A day isn't recorded as worked before it comes, or removed once it has. Working out the railway's date is only tested.
- Only a hire's owner raises or withdraws a challenge, only staff answer it, and it never changes after that. Its entry changes just when it's upheld, and to what was asked for. The names and times that it shows are only tested, apart from a rejection's saved time.
- A challenge is to an entry as it stands. None is raised while another is open, or while a rejection stands, which is until the entry changes, or until its day if it was rejected before then. Only a day's first three can be withdrawn.
- Only a manager keeps seasons and engines, hires an engine or proposes terms. Terms change only when the owner accepts the proposal, and the old ones are kept. A hire is dropped only within a week of the engine's first hire for that season, and only if no day was ever booked and no proposal accepted.
- No engine is given to one of the staff, or comes to have another's number and name. That those are compared without capitals or outer spaces is only tested.
- Seasons never overlap or run for over 366 days, every entry lies in its hire's season, and no season or engine is removed. So an engine has just one entry for a date, in all of its hires, and no log is too long for the sums (src/soundness.stet).
- No payment takes what's paid on a hire above what's payable at that moment, no refund takes it below that, and nothing takes it below £0. A correction, new terms or voiding a refund can still leave a hire paid ahead or overpaid.
- Only a manager records a payment or a refund, with their name, the time and a date that has come. It's never removed, and changes only by a manager's voiding it once. Its hire is never dropped and keeps its owner.
- Recording or voiding one changes no season, hire, log, challenge or enabling, so it can't restart the week before closing.

Those rules still leave the railway some room. A manager may move a season's dates, or drop a new hire and make it again on other terms, and the owner is only told. Staff may book a day that has passed. An engine that was saved twice before copies were refused, or that's added again under another spelling, counts as two.

No rule covers a change of role. But only one function may make one, and it's proved not to promote anyone who has an engine or a hire. In the same way, only one function may enable someone, and it's proved to save the date for each of their hires if they were disabled.

The rules say what can't happen, and not that the right things can. Two checks are also proved not to refuse too much: nothing but what's listed above makes a season wait (src/last_week.stet), and a challenge is turned away as a repeat only if one is open or a rejection stands. The date and the reason that a screen gives for the wait are only tested.

Three more things are proved of payments (src/payments.stet). The check that each goes through refuses it only for a date that hasn't come, or for being more than the balance allows. One that's recorded changes what's paid on its own hire by just its amount. A pay run succeeds only if each of its hires is owed just what the manager saw, and then settles them and pays no other. That a void is accepted whenever it should be, that a refused run saves nothing, that a request which is sent twice is saved once, and that what's been paid never stops a correction or a closing are only tested.

Two more are proved of a move that succeeds (src/log.stet). The day has gone to the hire that was asked for, with a line for the move in each history. And no hire's total due, amount payable or amount paid has changed. That a move is accepted whenever it should be, that it's refused from an old screen, that a refused one saves nothing, that one which is sent twice is saved once, and that it sends no mail are only tested. So are the choices that are offered, their order, and the name that a line shows.

The rules are about this build's changes. When a new release starts, it checks the rows that are already saved against just the first rule and the last. That only staff set someone else's name is checked on every change, and isn't proved.

**That an owner sees only their own hires** (src/privacy.stet). Adding, changing or removing someone else's hire, with its terms, proposal, log, history or challenges, or recording or voiding a payment on it, makes no difference to an owner's reply or refusal, including the date that their season won't close before. Nor does the date on which another owner was enabled. That's proved of the five queries and four mutations about hires that an owner may call. A line for a move to or from someone else's hire is sent to an owner just as a plain removal or booking would be. All of this trusts sign-in to say who is calling, and says nothing of timing, panics or mail, or of the ids that new challenges and payments are given. Nor does it stop a mutation from copying something out of one hire into another, as a move does with the duty. The day that a season really closes is shown to all of its owners, and may be late because of any of them.

An export that's added later needs its own proof. Even without one, the compiler lets it open a hire or a challenge only by one function, which is proved to do so just for the owner or for staff, and reach a log, its history or a payment only with a hire that src/access.stet has opened, or as one of the staff. It could still count hires and challenges.

## What's only tested

- That the right requests are accepted. Drawn runs take two hires through a whole season, with moves, challenges, new terms, new dates, payments, refunds, voids, pay runs, disabled owners, restarts and the closing. At each step the server has to accept, refuse and show just what a plain model does (src/whole_season.tests).
- That the whole server keeps owners apart, including sign-in and the routes for staff. Tests call every route as another owner, and compare the replies when just the terms, a proposal, its acceptance, a fault, a late correction, a move, an answer, a payment, a pay run or a void differs.
- The mail. Drawn runs hire, drop and sell engines and edit the season, and each owner has to get one mail just when their hires or their dates change. Scenes read the mail for a payment, a refund, a void and a pay run.
- That data from before there were payments opens with nothing paid, and that its history reads as it did (src/old_data.tests).
- That a scene which is tried with `stet eval` starts with a manager (test/by_hand.sh).
- The spreadsheet and everything on the page. The page tests read back each figure, and try old screens, text that's too long, searches, races, lost replies and crashes. Those for a phone's layout need Chromium (src/phone.tests).

## Finding your way

- share/ has what both sides use. Start with pay.stet.
- src/ is the server. rows.stet and state.stet have the data, rules.stet the rules, logbook.stet the way to the log, cashbook.stet the way to the payments, last_week.stet the wait before closing, and access.stet who may see what. owed.stet, privacy.stet and soundness.stet are only for proofs. The other files export what the page calls.
- site/ is the page, which starts in site/src/app.stet.

Every table is Stet's data_table, including the roster, and the dialogs, menus, tabs, toasts and icons are Stet's too. Three of its parts were left. Owners and engines are picked from a plain select, or for a move from a list that shows their unused days side by side, and not from a combobox, since a railway has few. There are no tooltips, since a key explains each mark and many people will be on a phone. The unsettled hires are a list for each owner and not a grouped table, since that groups by the text in a column, and two owners may have the same name. Stet has no calendar or chart, so the months and the gauge are drawn here.

## Putting it online
Stet's pages are experimental.

For a hosting service, run `stet release --verify --target x86_64-linux-gnu` and then `stet deploy docker`, which adds a Dockerfile and out/backup. Ship everything in out/, and give it these settings. `stet doc DEPLOY BACKUPS` has the rest.
- HOST=0.0.0.0 serves other machines, and PORT is 8080 by default. HOSTS lists the names that people call it by, separated by commas, such as notes.example.com or a router's nas.lan or nas.fritz.box. The server refuses any other, apart from an address or a local name such as localhost.
- STET_BEHIND_PROXY=https says that a proxy in front of it handles TLS. With no proxy, as on a local network, set it to `none`. Passwords and cookies then travel unencrypted.
- DATA is the folder that it saves in, which has to be on a disk that lasts. After the first start, set DATA_THERE=1, so that it won't start empty if that disk is missing. Back it up with `out/backup --from FOLDER --to NEW_FOLDER`, and never with cp.
- ADMIN_EMAIL and ADMIN_PASSWORD add the first manager. Use an address that's yours, since its mail can reset the password. If no manager can sign in, a new address adds another.
- SMTP is the mail relay's HOST:PORT, and SMTP_LOGIN is user:password@HOST if it needs a login. MAIL_FROM is the sender's address, and SITE_URL is where a mail's links lead.

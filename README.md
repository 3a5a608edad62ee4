# My Engine's Season

This is a heritage railway's portal for the steam engines that it hires from private owners. The railway pays a daily fee and guarantees a minimum number of days, so an owner may be due a top-up for days that her engine didn't work.

An owner follows her engine's log, sees what she'll be paid, and challenges an entry that looks wrong. The roster clerk books and records the days, and sees which engines the railway is paying for without using. The manager agrees terms, records payments, and closes the season once the owners have had a week with its final log. The app moves no money. NOTES.md has the rules.

## Trying it

You need Stet, and Node 22.15 or later. Start the server in this folder, and keep its terminal in view, since it prints each mail instead of sending it.

    ADMIN_EMAIL=you@example.com ADMIN_PASSWORD=a-long-password stet run

Once it says that it's ready, open http://127.0.0.1:8080 and sign in with that address and password. You're now the manager, who can do a clerk's work too. This example uses a season that has passed, since a day can't be recorded as worked before it comes.

1. Choose **Invite the owners**, and then **Invite someone**. Enter Ann and ann@example.com, and press **Invite**.
2. Under **Engines**, press **New engine**. Enter the name Jenny and the number 7802, pick Ann as the owner, and save it.
3. Under **Seasons**, press **New season**. Call it Summer, have it run from 1 June 2026 to 30 June 2026, and save it.
4. Under **Overview**, press **Hire an engine**. Pick Jenny, enter a daily fee of 400, a minimum of 5 days and a maximum of 8, and press **Hire it**.
5. Under **Roster**, press the plus sign in Jenny's row for Saturday 6 June. Pick 7, 13 and 14 June as well, and press **Book 4 days**.
6. The days are now listed under **To record**. Press **Worked** for the 6th and the 7th.
7. Press **Didn't run…** for the 13th, pick **Lost to an engine fault**, say what the fault was, and press **Record it**. Record the 14th as **Canceled by the railway** in the same way.
8. Find the mail "You're invited" in the terminal, and open its link. Set a password such as anns-long-password, press **Sign in with it**, and sign in as ann@example.com.

Ann's first screen, **My engines**, now has these figures.

| She sees | Amount | Why |
|-|-|-|
| Fees earned | £800 | Jenny worked two days at £400. |
| Guarantee top-up | £800 | The fault lowered the guarantee from five days to four, and the cancellation didn't. So Jenny is two days short. |
| Due if the season ended now | £1,600 | This is the fees and the top-up together. |
| Owed | £800 | Nothing has been paid, and the top-up isn't payable until the season closes. |

She can press **Open the log** to read each day, and to challenge one.

The data is kept in the folder data/, so stop the server and delete that to start again. Without the two settings, a new server starts with nobody in charge. Anyone can join, and sees nothing until an engine is hired from them. To allow only invitations, edit share/joining.stet. Any manager can demote or disable the others.

## Searching

The log, its latest changes, the settled challenges and the Payments screen share one rule. A date is a day's number next to a month's name, in either order, as in "7 February" or "Feb 7". The name may be cut short, to three letters or more. A date finds just the rows that show that date, in any cell and whatever punctuation is around it. Every other word, including a year, has to be somewhere in the row, and may be part of a longer one.

"7th Feb", "07-Feb" and "7Feb" are dates too. "3 Mayflower", "£7 Feb" and "A4 March" aren't, and "13-14 Feb" shows only the 14th.

## What's proved, and what's only tested

`stet prove` proves these four things.

- **The sums are right.** For any terms and any log of up to 366 days, the fees, the top-up and the unused days follow the rules (share/pay.stet). The totals, balances and payments that the server sends come from each hire's saved log, agreed terms and payments (src/owed.stet).
- **No change breaks the rules for what's saved** (src/state.stet and src/rules/). For example, no engine goes over its maximum, terms change only when their owner accepts, no payment is for more than is owed, and no season closes with a challenge open or before its owners have had their week. The server checks these on every change too. That only staff set someone else's name is checked, and isn't proved.
- **Some requests do just what was asked.** A move goes to the hire that was chosen and changes no pay. A payment changes only its own hire's balance. A pay run or a closing succeeds only for the amounts that the manager confirmed.
- **An owner learns nothing of another's hire** from the reply to any of the nine requests about hires that she may make (src/privacy.stet).

The rest is only tested, by `stet test`. That includes the pages, the searches, the spreadsheet, the mail, signing in and opening older data. It includes the other things that the server sends, such as names, notes, the history and the order of a list. It also includes that good requests are accepted, that a refused one saves nothing, that one which is sent twice is saved once, and that other requests from an out-of-date screen are refused. Drawn runs compare whole seasons with a plain model (src/whole_season.tests).

The proofs have these limits.

- The rules say who may make a change, but not that it's the one they asked for. So it's only tested that a day gets the status that the clerk chose, that terms change on Accept and not on Decline, or that the right payment is voided.
- The rules take some things from the code that they check, so those are only tested: the railway's date, the week for dropping a hire, the limit of three withdrawals and how engines' names are compared. So are the names and times on a challenge, apart from a rejection's time.
- They cover this build's changes. Older data is checked only for the maximum, the seasons' dates, and that each entry and hire has its season and its engine.
- They trust Stet's libraries to store the rows, to say who is calling and to keep staff's requests to staff. They don't show that a reply is always sent.
- The proof of privacy says nothing of timing, panics, mail or the ids of new challenges and payments. A request that's added later needs its own, or it could tell who has which hire and which days are challenged.

## Known limits

- Mail can be lost, and only the server's log says so. It's given up at once if a mailbox is full, and after three days if the relay is down. The week before closing runs anyway, and an invitation counts even if it never arrives.
- The same payment can be entered twice with no warning, while enough is still owed.
- "No days are booked ahead" and "The log is up to date" are true only of the season that's shown.
- Mail, the spreadsheet and the settled challenges give an engine's name without its number, so two of one class look the same there. Two seasons of one name look the same in a pay run and in the season picker.
- Every manager who is added by ADMIN_EMAIL is called "Railway manager", so a payment or a line of history doesn't show which one made it.
- The closing checklist doesn't mention an offer that's waiting, so it can lapse before its owner has read it.
- A manager may make a hire, move a season's dates, or drop a new hire and make it again on other terms, and the owner is only told. Staff may book a day that has passed, and record it as a fault.
- Staff can copy something from one owner's hire into another's, as a move does with the duty. The day that a season really closes is shown to all of its owners, and may be late because of any of them.
- An engine that's added again under another spelling counts as two. So do copies that were saved before copies were refused, which can still be edited.
- Changes of dates, enablings and invitations from before the server saved those don't count toward the week before closing.

## Finding your way

AGENTS.md says how to work on the program. After changing a type that's saved, run `stet accept`. `stet run --watch` follows your edits, but serves the page on port 8081, so change the port in a mail's link to that. The tests of a phone's layout need Chromium.

- share/ has what both the server and the page use. Start with pay.stet.
- src/ is the server. Its data is in rows.stet and state.stet, its rules are in rules/, and access.stet says who may see what. routes.stet lists the files that export what the page calls. owed.stet, privacy.stet, soundness.stet and log_proofs.stet are only for proofs.
- site/ is the page, which starts in site/src/app.stet.

Every table is Stet's data_table, including the roster, and the dialogs, menus, tabs, toasts and icons are Stet's too. Three of its parts were left. Owners and engines are picked from a plain select, or for a move from a list that shows their unused days side by side, and not from a combobox, since a railway has few. There are no tooltips, since a key explains each mark and many people will be on a phone. The unsettled hires are a list for each owner and not a grouped table, since that groups by the text in a column, and two owners may have the same name. Stet has no calendar or chart, so the months and the gauge are drawn here.

## Putting it online
Stet's pages are experimental.

For a hosting service, run `stet release --verify --target x86_64-linux-gnu` and then `stet deploy docker`, which adds a Dockerfile and out/backup. Ship everything in out/, and give it these settings. `stet doc DEPLOY BACKUPS` has the rest.
- HOST=0.0.0.0 serves other machines, and PORT is 8080 by default. HOSTS lists the names that people call it by, separated by commas, such as notes.example.com or a router's nas.lan or nas.fritz.box. The server refuses any other, apart from an address or a local name such as localhost.
- STET_BEHIND_PROXY=https says that a proxy in front of it handles TLS. With no proxy, as on a local network, set it to `none`. Passwords and cookies then travel unencrypted.
- DATA is the folder that it saves in, which has to be on a disk that lasts. After the first start, set DATA_THERE=1, so that it won't start empty if that disk is missing. Back it up with `out/backup --from FOLDER --to NEW_FOLDER`, and never with cp.
- ADMIN_EMAIL and ADMIN_PASSWORD add the first manager. Use an address that's yours, since its mail can reset the password. If no manager can sign in, a new address adds another.
- SMTP is the mail relay's HOST:PORT, and SMTP_LOGIN is user:password@HOST if it needs a login. MAIL_FROM is the sender's address, and SITE_URL is where a mail's links lead.

# Notes

## Open questions for the owner of the spec

- Should an invitation count if its owner is disabled and enabled later that same day? By its date it
  would, but the disabling ends her link, and she'd have no way to sign in during her week. So for now
  it doesn't, and staff invite her once more.

## Rules that must always hold

### Who may see and do what

| Who | Sees | Does |
|-|-|-|
| A visitor | Nothing | Joins, or signs in |
| An owner | The terms, log, pay, payments and challenges of their own hires | Challenges an entry, withdraws a challenge, and accepts or declines new terms |
| A roster clerk | Every hire | Books days, moves and records them, answers challenges, and invites or disables owners |
| A manager | Every hire | All that a clerk does. Also keeps the seasons, engines and hires, closes a season, records and voids payments and refunds, and gives roles |

### From the brief

- An owner is paid the daily fee for each day worked, and a top-up for each guaranteed day that wasn't.
- A day lost to an engine fault lowers the guarantee by one.
- A day that the railway cancels never lowers the guarantee.
- An engine's booked and worked days together never exceed its maximum.
- An owner sees only their own terms.
- A season can't close with a challenge open.

### Added here

- An owner's pages, including the earliest closing, give away nothing about another owner.
- Nobody is paid twice for a day. Seasons never overlap, an engine has one hire in a season, and a
  hire has one entry for a date.
- Only staff write in the log, and only within the season's dates.
- A day that hasn't come is never recorded as worked, and one that has come never leaves the log.
- Every entry begins as a booking, so no fault is recorded on a day that wasn't booked.
- A fault has a note that says what it was, even if it comes from upholding a challenge.
- Every change to the log is kept, with who made it and when. A line of that history says just what
  its entry became, and none is added unless the entry changes.
- Only an engine's owner can challenge its entry or withdraw the challenge, and only staff can answer.
- An entry that's under challenge changes only by that challenge being upheld.
- A challenge that has been answered or withdrawn never changes.
- An entry has one open challenge at most. A rejection stops only a challenge that asks for the same
  thing, until the entry changes, or until its day comes if it was rejected before then. A withdrawn
  one can be repeated, but only a day's first three challenges can be withdrawn.
- Terms change only when the owner accepts what the manager has proposed, and the old ones are kept.
- Nobody decides on an offer or a challenge that has replaced another on their open screen without
  first being told.
- The railway can't drop a hire over a week after the engine's first hire for that season, so hiring
  it again never gives the railway longer. Nor can it drop one that has ever had a day booked, or
  whose owner has accepted a proposal.
- No engine is added or changed so that its number and name both come to match another's, ignoring
  capitals and spaces at either end. Copies that are already saved stay, count as two engines, and
  can still be edited.
- No season or engine is ever deleted.
- Nobody is both an owner and one of the staff. A volunteer who is both needs two accounts.
- A hire and its pay stay with the owner who it was made with, even if the engine is sold or the
  account was chosen by mistake. A new owner gets the hires that are made afterward.
- A season can't close while a booked day is still to be recorded.
- No season closes until every owner in it has had seven whole days to challenge the log as it finally
  stands. They run from the latest of its last day, any change to any of its logs, a change to its
  dates, and the enabling or inviting again of an owner who has a hire in it. Nothing else restarts
  them, and it can't close while such an owner is disabled.
- No season closes on an owner who had no way to sign in during her week, and staff can always get it
  closed without her. An owner who has never chosen a password holds it up, unless she was invited
  again on or after the day that the week would otherwise run from if her hires were its only ones.
- The terms, log, history and challenges of a closed season never change.
- A search finds whatever a row shows, and a date finds no other day. README.md says what a date is.

### Moving a day

- Only staff move a day, and only a booking that's after today and isn't under challenge. It goes to
  another hire in the same season, which has no entry on that date and isn't at its maximum.
- A move takes the day from one engine and gives it to just one other, with the same duty and no note,
  or else changes nothing, even if two people act at once.
- Each of the two histories gets just one line for it.
- An owner is never told that a day moved to or from another owner's engine. Her line reads "Booking
  removed" or "Booked". Only staff, and an owner who has both hires, are told of the other engine.
- A move never changes what's due, payable or paid on any hire.

### Payments

- What's payable on a hire is its fees earned while its season is open, and its whole total once that
  has closed. What's paid is its payments less its refunds, leaving out void ones.
- No payment takes what's paid above what's payable at that moment, even if two managers act at once.
  No refund is for more than is paid ahead or overpaid, and what's paid is never below £0.
- What's paid is always the sum of the records shown. None is ever lost, counted twice or changed,
  except by being voided, once. Each says who recorded it and when, and a void says who, when and why.
- Only a manager records or voids one, and none is dated later than the day it's recorded.
- What's been paid never stops a correction to the log, an upheld challenge, new terms or a closing.
- Payments, refunds and voids go on after a season closes. They change nothing else, and never restart
  the week before closing.
- They stay with the hire's owner, even if the engine is sold or the owner is disabled. An owner learns
  nothing of another owner's payments or balance.
- A pay run pays each of its hires all that it's owed. If any of those amounts has changed since the
  manager saw it, nothing is recorded.

## Other rules that a user would notice

- Fees are in pounds, with no tax, and a day ends at midnight in London (share/railway.stet).
- A top-up day is paid at the full daily fee.
- Every fault lowers the guarantee, down to zero, even on a day that was booked beyond the minimum or
  after it had passed. The owner's remedy is to challenge the entry.
- A day that an engine worked beyond its maximum can't be logged, even by upholding a challenge, until
  a booked day is given up or the owner accepts a higher maximum.
- A day that's missing from the log can't be challenged. The owner has to ask the clerk, who can book
  a day that has passed.
- What's "due" counts only the days that are recorded. A booked day earns nothing until it's worked.
- An engine is "guaranteed but unused" for each guaranteed day that's neither worked nor booked.
- A season runs for at most 366 days. Its dates can be changed, as long as they include every entry.
- A daily fee is above £0 and at most £100,000. The minimum may be 0 days, and the maximum is at least 1.
- Booking several days books all of them or none.
- A day is moved from where its booking can be removed. The choices are the season's other hires that
  have no entry on that date, with the most unused days first and then by name. One that's at its
  maximum is listed, but can't be picked. If there's none to pick, the screen says so.
- A move is refused, with the reason, if the entry has changed since it was seen, or the other engine
  now has an entry on that date. It sends no mail.
- A move's lines read "Moved to 4566 Clara" and "Moved from 7802 Jenny", with the number and name that
  the other engine has now.
- A day can be canceled or lost to a fault before it comes, and booked again until it has passed.
- Rejecting a challenge needs a reason. The owner's form then offers just what's left to ask for, and if
  nothing is, the screen says that the entry stands.
- A challenge says what the entry should be instead. If it's upheld, the entry becomes that, and the
  answer becomes its note. Staff can still correct the entry later, and it can be challenged again.
- Accepted terms apply to the whole season, and the earlier ones stay on the statement. A proposal
  that's still waiting lapses when the season closes.
- Once a screen has shown a hire's offer or a day's challenge, and a different one takes its place, the
  first press that accepts, declines, takes back, upholds, rejects or withdraws it is refused as changed.
  That lasts until the person leaves the screen, even if they close the day or had decided on the first
  one. It doesn't apply to a replacement that they made on that screen.
- An owner is mailed when a day is recorded as a fault, a worked day is recorded as something else,
  a challenge is answered or terms are proposed. The mail has a link, and no figures. A disabled
  owner still gets it.
- An owner is also mailed when a hire is made or dropped, which doesn't need their consent. The mail
  for a drop links to their first screen.
- When a season's dates change, each owner who has a hire in it gets one mail. Their consent isn't
  needed, and a new name sends nothing.
- The closing checklist gives the earliest date and its reason, and names any disabled owner. A refusal
  for being too early gives the date.
- While an owner with no password holds up a closing, the checklist and every refusal name her, and say
  to invite her again, and from what date that counts. Her menu on the People screen does that.
- In an open season, a hire's page gives the date that the season won't close before, as if that hire
  were its only one.
- An enabling or an invitation restarts the week only for the hires that the owner had at the time, and
  whether or not she uses the link. A first invitation doesn't count. Nor do changes of dates, enablings
  and invitations from before the server saved those.
- Seasons and engines can be edited. An invitation can't be withdrawn once that person has an engine.
- On a phone, a hire's page has the sums, the payments and the log before the calendars.
- The app records payments, but moves no money.
- A hire's balance is "Owed" or "Settled", or, if more is paid than is payable, "Paid ahead" in an open
  season and "Overpaid" in a closed one. It's on the hire's page and its owner's first screen.
- A payment or refund is above £0, in whole pence, and may have a reference of up to 60 characters. Its
  date may be before its season. A refusal for being too much gives the most that's allowed.
- A void needs a reason of up to 500 characters, which the owner sees. Voiding a refund may leave a hire
  paid ahead or overpaid.
- Payments and refunds are listed by date, newest first, and within a date the last recorded comes
  first. Void ones stay in the lists. A hire's spreadsheet ends with the others, in the same order and
  with refunds as negative amounts, and then has what's paid and the balance.
- The Payments screen covers all seasons. It lists each hire that isn't settled, by owner, and then
  every payment and refund. What's owed has one total, and what's paid ahead or overpaid has
  another. They're never netted, even for one owner.
- A search of several words that's the whole of a reference, such as "Cheque 104", finds just the
  payments that have that reference, unless it's only a date.
- A pay run has one date and one reference. If a picked hire's amount changes while the screen is open,
  the next press is refused, and the one after that pays the new total.
- Each payment, refund or void mails the owner a link to the hire, with no amount, reference or reason.
  A pay run sends each of its owners just one mail, which links to the Payments screen.

# Notes

## Open questions for the owner of the spec

There are none.

## Rules that must always hold

### Who may see and do what

| Who | Sees | Does |
|-|-|-|
| A visitor | Nothing | Joins, or signs in |
| An owner | The terms, log, pay, payments and challenges of their own hires | Challenges an entry, withdraws a challenge, and accepts or declines new terms |
| A roster clerk | Every hire | Books days, moves and records them, answers challenges, and invites or disables owners |
| A manager | Every hire | All that a clerk does. Also keeps the seasons, engines and hires, closes a season, records and voids payments and refunds, and gives roles |

- Nobody does what's only in another's row. So staff never challenge or accept for an owner.
- An owner's pages give away nothing about another owner, including their payments and what holds up
  the closing.
- Nobody is both an owner and one of the staff. A volunteer who is both needs two accounts.

### Pay

- An owner is paid the full daily fee for each day worked, and as a top-up for each guaranteed day that
  wasn't.
- A day lost to an engine fault lowers the guarantee by one, down to zero. A day that the railway
  cancels never does.
- Nobody is paid twice for a day. Seasons never overlap, an engine has one hire in a season, and a
  hire has one entry for a date.

### Seasons, engines and hires

- No season or engine is ever deleted.
- No engine is added or changed so that its number and name both come to match another's, ignoring
  capitals and spaces at either end.
- A hire, its pay and its payments stay with the owner who it was made with, even if the engine is
  sold, the owner is disabled or the account was chosen by mistake. A new owner gets the hires that are
  made afterward.
- Terms change only when the owner accepts what the manager has proposed, and the old ones are kept.
- The railway can't drop a hire over a week after the engine's first hire for that season, so hiring
  it again never gives the railway longer. Nor can it drop one that has ever had a day booked, or
  whose owner has accepted a proposal.

### The log

- An engine's booked and worked days together never exceed its maximum.
- Every entry is within its season's dates and begins as a booking, so no fault is recorded on a day
  that wasn't booked.
- A day that hasn't come is never recorded as worked, and one that has come never leaves the log.
- A fault has a note that says what it was, even if it comes from upholding a challenge.
- Every change to the log is kept, with who made it and when. A line of that history says just what
  its entry became, and none is added unless the entry changes.
- A move takes a booking that's after today and isn't under challenge, and gives it to just one other
  hire in the same season, which has no entry on that date and isn't at its maximum. It keeps its duty
  and has no note. Otherwise the move is refused with the reason and nothing changes, even if two
  people act at once. It never changes what's due, payable or paid on any hire.
- Each of the two histories gets just one line for a move. Staff, and an owner who has both hires, read
  "Moved to 4566 Clara" and "Moved from 7802 Jenny", with the number and name that the other engine has
  now. Any other owner reads "Booking removed" or "Booked".

### Challenges and offers

- An entry has one open challenge at most, and then changes only by that challenge being upheld.
- A challenge that has been answered or withdrawn never changes. A withdrawn one can be repeated, but
  only a day's first three challenges can be withdrawn.
- A rejection needs a reason, and stops only a challenge that asks for the same thing. It stands until
  the entry changes, or until its day comes if it was made before then. The owner's form offers just
  what's left to ask for, and if nothing is, the screen says that the entry stands.
- Once a screen has shown a hire's offer or a day's challenge, and a different one takes its place, the
  first press that accepts, declines, takes back, upholds, rejects or withdraws it is refused as changed.
  That lasts until the person leaves the screen, even if they close the day or had decided on the first
  one. It doesn't apply to a replacement that they made on that screen.

### Closing

- A season can't close with a challenge open, a booked day still to record, or one of its owners
  disabled.
- Nor can it close until every owner in it has had seven whole days to challenge the log as it finally
  stands. They run from the latest of its last day, any change to any of its logs, a change to its
  dates, and the enabling or inviting again of an owner who had one of its hires at the time, whether
  or not she uses the link. Nothing else restarts them, and that includes a first invitation.
- No season closes on an owner who had no way to sign in during her week, and staff can always get it
  closed without her. An owner who has never chosen a password holds it up, unless she was invited
  again on or after the day that the week would otherwise run from if her hires were its only ones.
  An invitation doesn't count once a disabling has ended its link, even on the same day.
- The terms, log, history and challenges of a closed season never change.

### Payments

- What's payable on a hire is its fees earned while its season is open, and its whole total once that
  has closed. What's paid is its payments less its refunds, leaving out void ones.
- No payment takes what's paid above what's payable at that moment, even if two managers act at once.
  No refund is for more than is paid ahead or overpaid, and what's paid is never below £0.
- What's paid is always the sum of the records shown. None is ever lost, counted twice or changed,
  except by being voided, once. Each says who recorded it and when, and a void says who, when and why.
  None is dated later than the day it's recorded.
- Payments, refunds and voids change nothing else, and go on after a season closes. What's been paid
  never stops a correction to the log, an upheld challenge, new terms or a closing.
- A pay run pays each of its hires all that it's owed, with one date and one reference. If any of those
  amounts has changed since the manager saw it, that press is refused and records nothing, and the
  next pays the new total.

### Searches

- A search finds whatever a row shows, and a date finds no other day. README.md says what a date is.

## Other rules that a user would notice

### Seasons and terms

- Fees are in pounds, with no tax, and a day ends at midnight in London (share/railway.stet).
- A season runs for at most 366 days. Its dates can be changed, as long as they include every entry.
- A daily fee is above £0 and at most £100,000. The minimum may be 0 days, and the maximum is at least 1.
- Accepted terms apply to the whole season, and the earlier ones stay on the statement. A proposal
  that's still waiting lapses when the season closes.
- An invitation can't be withdrawn once that person has an engine.

### Days

- What's "due" counts only the days that are recorded. A booked day earns nothing until it's worked.
- An engine is "guaranteed but unused" for each guaranteed day that's neither worked nor booked.
- Booking several days books all of them or none.
- A day can be canceled or lost to a fault before it comes, and booked again until it has passed.
- Every fault lowers the guarantee, even on a day that was booked beyond the minimum or after it had
  passed. The owner's remedy is to challenge the entry.
- A day that an engine worked beyond its maximum can't be logged, even by upholding a challenge, until
  a booked day is given up or the owner accepts a higher maximum.
- A day that's missing from the log can't be challenged. The owner has to ask the clerk, who can book
  a day that has passed.
- A challenge says what the entry should be instead. If it's upheld, the entry becomes that, and the
  answer becomes its note. Staff can still correct the entry later, and it can be challenged again.
- A move is offered wherever a booking can be removed, and is refused if the entry has changed since it
  was seen. The choices are the season's other hires that have no entry on that date, with the most
  unused days first and then by name. One that's at its maximum is listed, but can't be picked. If
  there's none to pick, the screen says so.
- On a phone, a hire's page has the sums, the payments and the log before the calendars.

### What's said about a closing

- The checklist gives the earliest date and its reason, and names any disabled owner. A refusal for
  being too early gives the date. While an owner with no password holds up the closing, the checklist
  and every refusal say to invite her again, and from what date that counts. Her menu on the People
  screen does that.
- In an open season, a hire's page gives the date that the season won't close before, as if that hire
  were its only one.

### Balances and payments

- A hire's balance is "Owed" or "Settled", or, if more is paid than is payable, "Paid ahead" in an open
  season and "Overpaid" in a closed one. It's on the hire's page and its owner's first screen.
- A payment or refund is above £0, in whole pence, and may have a reference of up to 60 characters. Its
  date may be before its season. A refusal for being too much gives the most that's allowed.
- A void needs a reason of up to 500 characters, which the owner sees. Voiding a refund may leave a hire
  paid ahead or overpaid.
- Payments and refunds are listed by date, newest first, and within a date the last recorded comes
  first. Void ones stay in the lists. A hire's spreadsheet ends with the others, in the same order and
  with refunds as negative amounts, and then has what's paid and the balance.
- The Payments screen covers all seasons. It lists each hire that isn't settled, by owner, and then
  every payment and refund. What's owed has one total, and what's paid ahead or overpaid has
  another. They're never netted, even for one owner.
- There, a search of several words that's the whole of a reference, such as "Cheque 104", finds just
  the payments that have that reference, unless it's only a date.

### Mail

An owner gets one mail for each of these, even if she's disabled, and none for anything else about her
hires. It has a link, and no amount, number of days, reference or reason.

| When | It links to |
|-|-|
| A day is recorded as a fault, a worked day is recorded as something else, or a challenge is answered | That day on the hire's page |
| A hire is made, terms are proposed, or a payment, a refund or a void is recorded | The hire's page |
| A hire is dropped | Her first screen |
| The dates change of a season in which she has any hires | Her first screen for that season |
| A pay run includes any of her hires | The Payments screen |

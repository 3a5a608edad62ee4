# Notes

## Open questions for the owner of the spec

1. **Is a top-up day paid at the full daily fee?** The brief doesn't give another rate, so it is.
2. **Does every fault lower the guarantee, even on a day booked beyond the minimum?** The brief says
   so, and it does, down to zero. So a railway that keeps booking a broken engine can wear its
   guarantee away. The owner's remedy is to challenge those entries.
3. **Should owners get a set time to challenge before a season closes?** They don't. The manager may
   close a season from its last day on, and it can't be reopened.
4. **May a clerk or a manager own an engine?** Staff see everyone's terms, and owners mustn't, so one
   account can't be both. A volunteer who is both needs two accounts.
5. **What if an engine is sold in mid-season?** The hire and its pay stay with the owner who it was
   made with. The new owner gets the hires that are made afterward.
6. **Where is the railway?** Fees are in pounds, with no tax, and a day ends at midnight in London.
   Both are set in share/railway.stet.

## Rules that must always hold

### Who may see and do what

| Who | Sees | Does |
|-|-|-|
| A visitor | Nothing | Joins, or signs in |
| An owner | The terms, log, pay and challenges of their own hires | Challenges an entry, withdraws a challenge, and accepts or declines new terms |
| A roster clerk | Every hire | Books days, records them, answers challenges, and invites or disables owners |
| A manager | Every hire | All that a clerk does. Also keeps the seasons, engines and hires, closes a season, and gives roles |

### From the brief

- An owner is paid the daily fee for each day worked, and a top-up for each guaranteed day that wasn't.
- A day lost to an engine fault lowers the guarantee by one.
- A day that the railway cancels never lowers the guarantee.
- An engine's booked and worked days together never exceed its maximum.
- An owner sees only their own terms.
- A season can't close with a challenge open.

### Added here

- Nobody is paid twice for a day. An engine has one hire in a season, and one entry for a date.
- Only staff write in the log, and only within the season's dates.
- A day that hasn't come is never recorded as worked, and one that has come never leaves the log.
- Every change to the log is kept, with who made it and when.
- Only an engine's owner can challenge its entry or withdraw the challenge, and only staff can answer.
- An entry that's under challenge changes only by that challenge being upheld.
- An answer to a challenge is final.
- Terms change only when the owner accepts what the manager has proposed.
- A season can't close while a booked day is still to be recorded.
- Nothing in a closed season ever changes.

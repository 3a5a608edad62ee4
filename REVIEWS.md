# Reviews

## 9 January 2027, at ff06dac

I found two small bugs, and nothing that loses data, gets a sum wrong or shows an owner another's terms. The names below are those of src/helpers.tests, where it's 1 March 2027.

### What I tried

- **Moves,** while the day was canceled, challenged, moved away and back or overtaken by midnight in summer time, and while the picked hire was dropped or filled. Also a double click, a lost reply with a crash, no network, and a phone.
- **Money:** odd amounts, a pay run and a closing whose figures changed under the open screen, and formulas in the spreadsheet.
- **Access:** a visitor, a stranger who has joined, a clerk who was demoted and an owner who was disabled with a page open, and a clerk inviting a manager again.
- **Odd input:** control characters and emoji in names and mail, bad dates in an address, 61 hires on the roster, and random clicks on six screens.
- **The built server,** with 40 hires and 10,980 entries. The slowest query took 0.1 s. Ten moves raced for each of 49 days, and just one won each time. Nothing was lost after a kill and a start through a link. A second server on the same data, and a journal that was cut short, both refused to start.

### Bugs

1. **A search finds nothing if a small number comes before a word that only begins like a month.**
   - Input: hire Mayflower, record a day as worked, and pay for it with the reference "Invoice 3". On the Payments screen, search for "Invoice 3 Mayflower".
   - Right answer: that payment. Its row shows every word, the search has no date in it, and NOTES.md says that a search "finds whatever a row shows".
   - What it did: "No results", as if it hadn't been paid. "Mayflower Invoice 3" finds it, and "Invoice 3 Jenny" finds a payment to Jenny. The log does the same: with the duty "Diagram 2" and the note "Flooding at the junction", "Diagram 2 flooding" finds the day and "Diagram 2 junction" doesn't.
2. **A move's choices aren't in order of name if one begins with an accent.**
   - Input: hire Clara, Zulu and Éowyn, each with 5 unused days, and choose "Move to another engine" on Jenny's 6 March.
   - Right answer: Clara, Éowyn, Zulu. The ticket says that ties go by name, and that's their order in the overview's table.
   - What it did: Clara, Zulu, Éowyn. The roster has her last too.

### For the owner to decide

I saw each of these. They could be deliberate, but each could hurt someone. The first four aren't in NOTES.md or README.md.

1. **A season closes on an owner who can't sign in because her invitation has expired.** Di never used hers. Five faults took her £2,000 to £0, her link was refused, and "Forgot your password?" sent nothing. The checklist didn't mention her, and the season closed on 8 June. Should she hold it up, as a disabled owner does?
2. **Terms that are taken back and replaced are accepted at the first press.** Ann has an offer of £900 a day on her screen. The manager takes it back, and a second later proposes £90. The panel changes, and "Accept" binds her to £90. If the offer is replaced without being taken back, she's stopped and told that it changed. "Uphold" isn't stopped either when a challenge is withdrawn and raised again for something else.
3. **The same payment can be entered twice with no warning,** while enough is still owed. Two of £400, with the same date and the reference "Cheque 104", settled an £800 hire.
4. **An owner's mail is given up if the relay is down for over three days.** After 24 hours a fault's mail still came, and after 80 it never did. The week before closing doesn't depend on it.
5. **A move between two owners** hides the other engine from both, though the ticket has each history name it. That's the open question in NOTES.md. The duty isn't hidden: Bo read "Ann's Jenny, footplate day" in his own log.
6. **Staff can cancel a guarantee alone.** On 30 May the clerk booked five days in February, recorded them as faults and rejected each challenge. The season closed with Ann due £0 instead of £2,000.
7. **A manager can change the terms without consent in a hire's first week,** by dropping it and making it again. Ann's £2,000 became £0, and the first terms weren't kept.
8. **A hire that was made with the wrong account can't be put right** once a day is booked. That account keeps the terms and the pay, and the real owner can't see them.
9. **An engine can be added again with an extra space inside its name.** "Lady Jane" was then owed £400 twice for one day, in two rows that read the same.

## 9 January 2027, again, at 441dc3e

I looked where the first review didn't, and found two more small bugs, both in searches. Nothing that I tried lost data, got a sum wrong or showed an owner another's terms. The code hasn't changed, so the first review's findings still stand.

### What I tried

- **Open screens:** left overnight, reloaded or left by Back with a form half filled, and a session that ended under a challenge. Also an offer declined while the manager edited it, and a pay run whose hire was settled and then owed again.
- **The built server in Chromium,** with 20 seasons, 240 hires and 28,800 entries. The five screens that I timed each opened in about 0.2 s or less. A double click or a held Enter on "Worked" recorded just one day. I also printed to PDF, and downloaded a season called "2026/27".
- **Other browsers:** amounts typed in a German one, a clock in Los Angeles, and eight screens at five widths from 320 to 1,024 pixels.
- **Accounts:** inviting someone again, an owner's address as ADMIN_EMAIL, and two managers demoting each other at once, 150 times. One was always left.
- **Failures:** a full disk and a power cut around a payment, a payment whose replies were all lost, and a relay that turned away two owners but not a third.
- **Upgrading:** data from the first build (f39d3f2) opened with the same figures, and that build then refused to start on the newer data. `stet run --watch` works as README.md says. I couldn't try `stet deploy` or a backup, which need tools that weren't installed.

### Bugs

1. **A search for a date misses a row that shows it, if a bracket or a dash comes just before the number.**
   - Input: pay a hire on 17 February with the reference "BACS (7 Feb)". On the Payments screen, search for "BACS 7 Feb" or "7 Feb".
   - Right answer: that payment. Its row shows "7 Feb", and NOTES.md says that a search "finds whatever a row shows".
   - What it did: left it out, as if it hadn't been paid. The log does the same: "13 Feb" misses the note "Gala moved (13 Feb)", and "14 Feb" misses "Gala moved to 13-14 Feb".
2. **A search for one day lists other days, in the settled challenges, or in the log if the month comes first.**
   - Input: raise and withdraw challenges to 6, 7 and 17 February. On the Challenges screen, search for "7 February 2027", just as its row has it. Or book 7, 17, 20 and 21 February, and search the log for "Feb 7".
   - Right answer: just 7 February. NOTES.md says that in the log a day and its month "are looked for together". It doesn't mention the settled challenges, but nobody who asks for the 7th wants the 6th.
   - What it did: listed all three challenges, with the 17th first, and all four days of the log.

### For the owner to decide

I saw each of these, and the first review lists none of them. Only the last two are in NOTES.md.

1. **A rejection also stops a different challenge.** Ann asked for a fault to be "Worked". The clerk rejected that, saying "we called it off before the fault was found". She then couldn't ask for "Canceled by the railway", which was worth £400 to her. README.md allows this, but NOTES.md only says that a rejected challenge can't be *repeated*.
2. **An owner's mail is given up at the first try if the relay says that her mailbox is full.** Di never heard of a fault, even once there was room. Only the server's log says so.
3. **Where two seasons meet, two sentences are true only of the one that's shown.** On 31 May, Ann's first screen said "No days are booked ahead", though Jenny was booked for 1 June, in Summer. On 2 June, the roster opened on Summer and said "The log is up to date", with 29 May still to record.
4. **Engines of one class can't always be told apart,** though the form asks for a "Name or class". Of Ann's 68030 Austerity and WD198 Austerity, one was dropped, and her mail said only "Austerity: the railway has dropped its hire for Spring". The spreadsheet has no number, and the settled challenges have neither number nor owner.
5. **Nor can two seasons of one name.** With a "Spring" in 2026 and in 2027, the pay run offered "7802 Jenny Spring" twice, and the season picker had "Spring" twice.
6. **Every manager who is added by ADMIN_EMAIL is called "Railway manager",** and can't be renamed. With two of them, a payment or a line of history doesn't show which one made it.
7. **A day that was worked can go unpaid for good.** If it was never booked, the owner can't challenge it, and nothing holds up the closing. After that it can't be logged or paid. If it's beyond the maximum, her challenge can't be upheld unless a manager proposes a higher one.
8. **An offer can lapse before its owner has read it.** The manager proposed £900 a day on 8 June, and closed the season at once, at £400. The checklist didn't mention the offer, and Ann's page no longer showed it.

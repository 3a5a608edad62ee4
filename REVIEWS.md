# Reviews

## 9 January 2027, at ff06dac

I found two small bugs, and nothing that loses data, gets a sum wrong or shows an owner another's terms. The names below are those of src/helpers.tests, where it's 1 March 2027.

### What I tried

- **Moves,** while the day was canceled, challenged, moved away and back or overtaken by midnight in summer time, and while the picked hire was dropped or filled. Also a double click, a lost reply with a crash, no network, and a phone.
- **Money:** odd amounts, a pay run and a closing whose figures changed under the open screen, and formulas in the spreadsheet.
- **Access:** a visitor, a stranger who has joined, a clerk who was demoted and an owner who was disabled with a page open, and a clerk inviting a manager again.
- **Odd input:** control characters and emoji in names and mail, bad dates in an address, 61 hires on the roster, and random clicks on six screens.
- **The built server,** with 40 hires and 10,980 entries. The slowest query took 0.1 s. Ten moves raced for each of 49 days, and just one won each time. Nothing was lost after a kill and a start through a link. A second server on the same data, and a journal that was cut short, both refused to start.

### Bugs

1. **A search finds nothing if a small number comes before a word that only begins like a month.**
   - Input: hire Mayflower, record a day as worked, and pay for it with the reference "Invoice 3". On the Payments screen, search for "Invoice 3 Mayflower".
   - Right answer: that payment. Its row shows every word, the search has no date in it, and NOTES.md says that a search "finds whatever a row shows".
   - What it did: "No results", as if it hadn't been paid. "Mayflower Invoice 3" finds it, and "Invoice 3 Jenny" finds a payment to Jenny. The log does the same: with the duty "Diagram 2" and the note "Flooding at the junction", "Diagram 2 flooding" finds the day and "Diagram 2 junction" doesn't.
2. **A move's choices aren't in order of name if one begins with an accent.**
   - Input: hire Clara, Zulu and Éowyn, each with 5 unused days, and choose "Move to another engine" on Jenny's 6 March.
   - Right answer: Clara, Éowyn, Zulu. The ticket says that ties go by name, and that's their order in the overview's table.
   - What it did: Clara, Zulu, Éowyn. The roster has her last too.

### For the owner to decide

I saw each of these. They could be deliberate, but each could hurt someone. The first four aren't in NOTES.md or README.md.

1. **A season closes on an owner who can't sign in because her invitation has expired.** Di never used hers. Five faults took her £2,000 to £0, her link was refused, and "Forgot your password?" sent nothing. The checklist didn't mention her, and the season closed on 8 June. Should she hold it up, as a disabled owner does?
2. **Terms that are taken back and replaced are accepted at the first press.** Ann has an offer of £900 a day on her screen. The manager takes it back, and a second later proposes £90. The panel changes, and "Accept" binds her to £90. If the offer is replaced without being taken back, she's stopped and told that it changed. "Uphold" isn't stopped either when a challenge is withdrawn and raised again for something else.
3. **The same payment can be entered twice with no warning,** while enough is still owed. Two of £400, with the same date and the reference "Cheque 104", settled an £800 hire.
4. **An owner's mail is given up if the relay is down for over three days.** After 24 hours a fault's mail still came, and after 80 it never did. The week before closing doesn't depend on it.
5. **A move between two owners** hides the other engine from both, though the ticket has each history name it. That's the open question in NOTES.md. The duty isn't hidden: Bo read "Ann's Jenny, footplate day" in his own log.
6. **Staff can cancel a guarantee alone.** On 30 May the clerk booked five days in February, recorded them as faults and rejected each challenge. The season closed with Ann due £0 instead of £2,000.
7. **A manager can change the terms without consent in a hire's first week,** by dropping it and making it again. Ann's £2,000 became £0, and the first terms weren't kept.
8. **A hire that was made with the wrong account can't be put right** once a day is booked. That account keeps the terms and the pay, and the real owner can't see them.
9. **An engine can be added again with an extra space inside its name.** "Lady Jane" was then owed £400 twice for one day, in two rows that read the same.

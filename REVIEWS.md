# Reviews

## 2027-01-09, at 0d3b338
I found one small bug, in names. I found no wrong rung, target or "Everyone else", no lost record, and no leak of weights.

### What I tried
- **The built server:** a visitor and a learner on other people's pages and the staff's lists, weights and times out of range, and 20 saves of one day at once, of which one was kept. With 300 learners of 750 days each, no screen's query or the spreadsheet took over 0.4 s, before or after killing and restarting it.
- **Scenes:** odd numbers in the weigh dialog, and a reload, an outage, Cancel, a second press, another's save and a demotion while it's open. Also two trainers editing the ladder, ladders that grow and shrink, odd dates, names and usernames, slips across changes of role, restarts with ADMIN_EMAIL, and a sheet of 101 learners.
- **Chromium,** at desktop and phone widths: the chart by mouse, touch and keyboard, typing a date, printing a slip, and a session that ends behind a dialog.

### Bugs
**1. Two learners can still have the same name.** It's small, since it takes unusual text.
- **Input:** a trainer adds the learner "Asha", and then another whose name is "Asha" followed by U+2800, a blank character that can come with pasted text.
- **Right answer:** the second is refused with "Someone already has that name". NOTES.md says that no two people have the same name, so that a weigher can tell them apart, and that case and invisible characters don't make a name different.
- **What it did:** it added both. In Chromium the weigh sheet has two rows that look the same, even in their avatars, so either could be given the other's weights.
- **It also added both of each of these pairs:**
  - "IŞIK" and "Işık", one Turkish name in capitals and not.
  - The Malayalam name Rajan, with its last letter typed in each of its two usual ways: U+0D7B, and U+0D28 U+0D4D U+200D. I had no Malayalam font, so didn't see these drawn.
  - "Asha", and "Аsha" with a Cyrillic А (U+0410), which is drawn the same.

### For the owner to decide
I saw each of these, and none breaks a written rule. The first five are gaps that README.md or NOTES.md names. The ladder is 1,000, 1,500 and 2,000 g, with 80% whole.

1. **Should a mistake in the ladder cost learners their rungs?** Asha is on rung 3. A trainer saves a ladder of one rung, notices next morning, and puts it back. Asha shells 2,000 g that day with none broken. The day after, she's on rung 1 of 3, and nobody can set a rung by hand.
2. **Should a trial entry fix the first ladder for good?** A trainer marks someone absent to try the app, clears it, and then sets the real ladder, of 4,000 g and 90%. That counts as weighing having begun. Three earlier days of 850 g whole and 150 g broken, copied in from paper, are "Met both" by the trial ladder, and raise the learner.
3. **Should a day recorded under a fast clock be removable?** One that's recorded a year ahead can't be cleared, and the ladder can't be changed for that year.
4. **Should a wrong time zone be undoable?** Once weighing has begun, picking Pacific/Auckland at 12:00 UTC turns the sheet to tomorrow, and going back to UTC is refused until midnight there.
5. **Should removing a trainer lock the accounts whose slips they made?** A trainer gives a weigher a new slip, uses its code, and makes that weigher a trainer. After being marked as left, they still sign in to that account, as a trainer.
6. **Should a day's caption be readable on a phone?** It shows only under a mouse. A tap, a long press and the Tab key show nothing. "Day by day" has the learner's own figures, but the figure for "Everyone else" is shown nowhere else.
7. **Should these lines follow a change to the ladder?**
   - Asha has three good days on rung 3, and a fourth rung is added. Next day the overview still says "Has three good days in a row on the top rung", while her card says "1 more good day to move up".
   - She earns rung 3 on the day that it's removed from tomorrow's ladder. Her card says "Up to rung 3", and the spreadsheet's "Next rung" is 3, but next day she's on rung 2 of 2.
   - She's on rung 2 when rung 3 is removed. Once she's weighed that day, her card says "This is the top of the ladder" beside "Rung 2 of 3".
8. **Should there be a link to a former learner's days?** Once Asha is made a weigher, "See their days" is gone from her menu under People. Her days are then only in the spreadsheet, or at her page's address if someone kept it.
9. **Should an unused slip survive "Mark as left" and "Bring back"?** It stops working, while People still says "Slip not used yet". A new slip works.

# Reviews

## 2027-01-09, at 0d3b338
I found one small bug, in names. I found no wrong rung, target or "Everyone else", no lost record, and no leak of weights.

### What I tried
- **The built server:** a visitor and a learner on other people's pages and the staff's lists, weights and times out of range, and 20 saves of one day at once, of which one was kept. With 300 learners of 750 days each, no screen's query or the spreadsheet took over 0.4 s, before or after killing and restarting it.
- **Scenes:** odd numbers in the weigh dialog, and a reload, an outage, Cancel, a second press, another's save and a demotion while it's open. Also two trainers editing the ladder, ladders that grow and shrink, odd dates, names and usernames, slips across changes of role, restarts with ADMIN_EMAIL, and a sheet of 101 learners.
- **Chromium,** at desktop and phone widths: the chart by mouse, touch and keyboard, typing a date, printing a slip, and a session that ends behind a dialog.

### Bugs
**1. Two learners can still have the same name.** It's small, since it takes unusual text.
- **Input:** a trainer adds the learner "Asha", and then another whose name is "Asha" followed by U+2800, a blank character that can come with pasted text.
- **Right answer:** the second is refused with "Someone already has that name". NOTES.md says that no two people have the same name, so that a weigher can tell them apart, and that case and invisible characters don't make a name different.
- **What it did:** it added both. In Chromium the weigh sheet has two rows that look the same, even in their avatars, so either could be given the other's weights.
- **It also added both of each of these pairs:**
  - "IŞIK" and "Işık", one Turkish name in capitals and not.
  - The Malayalam name Rajan, with its last letter typed in each of its two usual ways: U+0D7B, and U+0D28 U+0D4D U+200D. I had no Malayalam font, so didn't see these drawn.
  - "Asha", and "Аsha" with a Cyrillic А (U+0410), which is drawn the same.

### For the owner to decide
I saw each of these, and none breaks a written rule. The first five are gaps that README.md or NOTES.md names. The ladder is 1,000, 1,500 and 2,000 g, with 80% whole.

1. **Should a mistake in the ladder cost learners their rungs?** Asha is on rung 3. A trainer saves a ladder of one rung, notices next morning, and puts it back. Asha shells 2,000 g that day with none broken. The day after, she's on rung 1 of 3, and nobody can set a rung by hand.
2. **Should a trial entry fix the first ladder for good?** A trainer marks someone absent to try the app, clears it, and then sets the real ladder, of 4,000 g and 90%. That counts as weighing having begun. Three earlier days of 850 g whole and 150 g broken, copied in from paper, are "Met both" by the trial ladder, and raise the learner.
3. **Should a day recorded under a fast clock be removable?** One that's recorded a year ahead can't be cleared, and the ladder can't be changed for that year.
4. **Should a wrong time zone be undoable?** Once weighing has begun, picking Pacific/Auckland at 12:00 UTC turns the sheet to tomorrow, and going back to UTC is refused until midnight there.
5. **Should removing a trainer lock the accounts whose slips they made?** A trainer gives a weigher a new slip, uses its code, and makes that weigher a trainer. After being marked as left, they still sign in to that account, as a trainer.
6. **Should a day's caption be readable on a phone?** It shows only under a mouse. A tap, a long press and the Tab key show nothing. "Day by day" has the learner's own figures, but the figure for "Everyone else" is shown nowhere else.
7. **Should these lines follow a change to the ladder?**
   - Asha has three good days on rung 3, and a fourth rung is added. Next day the overview still says "Has three good days in a row on the top rung", while her card says "1 more good day to move up".
   - She earns rung 3 on the day that it's removed from tomorrow's ladder. Her card says "Up to rung 3", and the spreadsheet's "Next rung" is 3, but next day she's on rung 2 of 2.
   - She's on rung 2 when rung 3 is removed. Once she's weighed that day, her card says "This is the top of the ladder" beside "Rung 2 of 3".
8. **Should there be a link to a former learner's days?** Once Asha is made a weigher, "See their days" is gone from her menu under People. Her days are then only in the spreadsheet, or at her page's address if someone kept it.
9. **Should an unused slip survive "Mark as left" and "Bring back"?** It stops working, while People still says "Slip not used yet". A new slip works.

## 2027-01-09, a second review, at 39b7e0c
I looked where the review above didn't, and found two small bugs, both on the page. I found no wrong rung, target or "Everyone else", no lost record, and no leak of weights. The code hasn't changed, so that review's bug and questions still stand.

### What I tried
- **A shared device, in Chromium:** Back and a second tab after a trainer signs out, signing out while offline, a learner signing in over a weigher's unsaved typing, and nine tabs at once. A learner's open page received nothing when someone else was weighed.
- **Phones and other languages:** widths from 320 to 412 px, nine browser languages and time zones, weights typed with separators or in Devanagari or Arabic digits, long names, searching for accented names, 30 rungs, and a chart of 400 days.
- **Forms:** adding and removing rungs around a bad value, the time zone search, a lost reply while making a slip, using one or changing a password, and 100 slips used from one address. An open page turned at midnight in Kathmandu.
- **The saved data:** a file cut short, emptied, missing or with a byte changed, a folder that's linked or replaced while in use, and a second server on the same folder. Each was refused or lost nothing, apart from a cut copy of a running server's folder, which opened with fewer days and a warning in the log.
- **The spreadsheet:** names that look like formulas or numbers, or have commas, quotes or line breaks. With 200 learners of 300 days each and the browser slowed four times, the download was complete, and it and each weighing took under 0.5 s.
- **Not tried:** README.md's Dockerfile and out/backup, since `stet deploy docker` needs a tool that wasn't installed.

### Bugs
**1. On a narrow phone, the weigh dialog hides any weight of 1,000 g or more.**
- **Input:** at 360 px wide, a common size of phone, a weigher presses "Weigh", types 1850 under "Whole", and moves to "Broken".
- **Right answer:** "Whole" still shows 1850, so that it can be checked against the scale before saving. README.md says that weighers often use a phone, and every rung of the suggested ladder has four digits.
- **What it did:** it shows "1…", and so does 1200 under "Broken" once it's left. 18500 looks the same as 1850. The preview has the right total and share, and the right weights are saved.
- I saw this in Chromium, with the font Liberation Sans, and not on a real phone. Four digits fit at 375 px, and five don't at 390 px.

**2. The time zone search finds nothing if a space follows the city.**
- **Input:** under Ladder, a trainer replaces the time zone's text with "Kolkata ", as a phone's keyboard leaves it after a suggested word.
- **Right answer:** Asia/Kolkata is offered, as it is for "Kolkata". "Find a learner" and the sign-in form both ignore such a space.
- **What it did:** it offered nothing, and said "Try the name of a large city near you."

### For the owner to decide
I saw each of these, and none breaks a written rule. The first five follow from rules in NOTES.md. The ladder is 1,000, 1,500 and 2,000 g, with 80% whole and an 8-hour day.

1. **Should a sheet's time survive a reload?** A weigher sets "Everyone worked" to 5 h, and Bindu's 650 g whole and 50 g broken is "Met both". After a reload, the time is 8 h again. The same weights for Asha are then "Careful but slow", which ends her run of two good days, where 5 h would have raised her. The 8 h is on show, but nothing says that it changed.
2. **Should a very small weight be questioned, as a large one is?** A weigher types kilograms, as 2 whole and 1 broken, against a target of 1,500 g. It's saved as 3 g with no question, and as Asha's second day of too many broken, it eases her down.
3. **Should a trainer be able to correct a day of someone who has left?** Chitra's 700/300 is typed as 2,700/30, and she leaves. Asha's chart shows "Everyone else: 91.1% whole" for a day when all three had 70%, so a bad batch looks like her doing. A correction is refused until Chitra is brought back, which also lets her sign in.
4. **Should someone who only ever works short days be "worth a word"?** Asha shells 1,500 g, all whole, in 3 h 45 min on 20 days running. She stays on rung 1, and the overview says "Nobody is breaking too many, and nobody is stuck."
5. **Should adding an easier first rung lower everyone's target?** A trainer retypes the ladder as 500, 1,000, 1,500 and 2,000 g. Asha had earned 2,000 g. She keeps her rung's number, so next day has 1,500 g, and has to earn 2,000 g again.
6. **Should the card say "eases" of a heavier target?** Asha has 1,500 g and one day of too many broken, and tomorrow's ladder starts at 2,000 g. Her card says "One more day with too many broken eases the target to 2,000 g."
7. **Should the time zone search know more places?** It advises "a large city near you", but Delhi, Mumbai, Kochi and Hanoi find nothing. "India" offers 20 zones, in Indiana and the Indian Ocean, and not India's.
8. **Should "Everyone else" stay the quieter mark on a long chart?** With "All" and 120 days, at 360 px, its rings are 5 px wide and the learner's own dots 1.5 px, so the rings and the line are nearly all that shows.

# Notes

## Open questions
The brief leaves these open. Each says what the app does today.

1. **Do the two days with too much breakage have to be in a row?** Yes. A careful day between them, even a slow one, clears the warning.
2. **Does the daily weight count broken kernels?** Yes: it's whole and broken grams together. The whole share is by weight too.
3. **What about someone who is careful but stays too slow?** They hold their rung for as long as that lasts, since only breakage lowers anyone.
4. **Can an experienced sheller start higher?** No. Everyone starts on rung 1, and nobody sets a rung by hand.
5. **Do shellers have email?** The app assumes not. A trainer hands each person a slip with a code, so a trainer could use the code first and sign in as that person, even another trainer. Removing that trainer stops their unused slips, but not an account that they've already taken. The alternative is to send each code to its owner's phone or email.
6. **May a learner tell that weighing has begun?** They can. A changed ladder starts at once until the first day is recorded, and tomorrow after that. So it shows that someone's day has been recorded, though not whose or how it went. The alternative is for every change after the first ladder to wait a day, even a typing mistake's.
7. **What should become of a day that was recorded while the server's clock ran ahead?** It stays, and nobody can correct it or change the ladder until that date comes, since a change would judge it anew. That's a long wait if the clock was months out. The alternative is to let a trainer strike such a day out.
8. **Should a rung that's removed by mistake be given back?** Not to anyone who was weighed while it was gone. They climb again, while those who were absent keep their rung. The alternative is to remember each learner's rung until the ladder has it again.

## Rules that must always hold

### Who may see and do what
| | Learner | Weigher | Trainer |
|-|-|-|-|
| See the ladder | yes | yes | yes |
| See weights, targets and charts | only their own | everyone's | everyone's |
| Record or correct a day | never | today and the 7 days before | today and any earlier day |
| Set the ladder and the time zone | no | no | yes |
| Add people, give roles, hand out slips | no | no | yes |

- A visitor sees nothing, and nobody joins by themselves.
- A learner can't find out anything about another learner's weights, short of question 6.
- Nobody records or corrects their own weights, whatever their role.

### Moving on the ladder
- Three recorded days in a row that meet both targets raise a learner one rung. Nothing else does.
- Two recorded days in a row with too much breakage lower a learner one rung, however much they shelled. Nothing else does, short of a trainer taking their rung off the ladder.
- Absent days change nothing, and nor do days that nobody recorded. They don't count toward a run, and don't break one.
- No day counts toward two moves: after a move, the count starts again.
- Nobody goes above the top rung or below the first.

### The record
- A learner's day counts once, however often it's saved.
- Nothing that was recorded is ever erased. A correction is added beside it, with who made it and when.
- Nobody is removed from the list of people, so their days, and their name on what they recorded, stay in the log.
- Nobody overwrites a record that they haven't seen.
- Nobody is weighed for a day that hasn't come, or before there's a ladder.
- A day is judged by the ladder that stood on that day. Once weighing has begun, a change to the ladder starts tomorrow, and replaces any that hasn't started.

## Other rules that a user would notice
- Reaching a target exactly meets it. Shares are compared without rounding, and the whole share is shown rounded down, so a miss never looks like a pass.
- A move applies from the next day, so today's target doesn't change when today's kernels are weighed.
- A late record or a correction works out that learner's later days again, which can change their rung.
- A day of 0 g isn't a weighing. It's marked absent instead.
- A weigher is asked to confirm a day that's three times the target or more.
- Weights are saved for the day that their dialog was opened for, even if midnight or Back has turned the sheet behind it. Today's sheet turns to the next day at midnight.
- Weights and targets are in whole grams, up to 100,000. A ladder has 1 to 30 rungs, each heavier than the one below.
- When the ladder changes, learners keep their rung's number and their run. Anyone above the new top stands on the top, and gets their old rung back only if it returns before they're next weighed.
- A run on the top rung is kept, so if a rung is added, the next good day can raise the learner to it.
- The chart has a column for each weighed day, and leaves out the others. The overview's "7 days" are today and the six before, for those now in training.
- A learner is "worth a word" if their last weighed day had too much breakage, their last five were all careful but slow, or they have three good days in a row on the top rung.
- "Today" is the date in the workshop's time zone, which is UTC until a trainer sets it. Once weighing has begun, it can't be changed to a zone where it's still yesterday.
- If the server's clock is set back, a day that's in the future again keeps its result in the log and the spreadsheet. It moves nobody's target until it has passed, and the ladder can't be changed until it has come (question 7).
- Someone who has left, or has become a weigher or a trainer, is off the weigh sheet, and their days can be read but not changed.
- No two people have the same name, so that a weigher can tell them apart. Case, extra spaces and invisible characters don't make a name different. A trainer who is added by ADMIN_EMAIL is called "Trainer", or "Trainer 2" and so on if that's taken.
- A slip works once, within a week, and only while whoever made it is a trainer who hasn't left. A new slip ends the person's old password and signs them out. A trainer has to be made a weigher before they can be given one.

# Notes

## Open questions
There are none. The owner has settled those in REVIEWS.md: each stands as the app answers it now.

## Rules that must always hold

### Who may see and do what
| | Learner | Weigher | Trainer |
|-|-|-|-|
| See the ladder | yes | yes | yes |
| See weights, targets and charts | only their own | everyone's | everyone's |
| See "Everyone else" on a chart | never | yes | yes |
| Record or correct a day | never | today and the 7 days before | today and any earlier day |
| Set the ladder and the time zone | no | no | yes |
| Add people, give roles, hand out slips | no | no | yes |

- A visitor sees nothing, and nobody joins by themselves.
- A learner can't find out anything about another learner's weights. They can tell that weighing has begun, since a changed ladder then starts tomorrow, but not whose day was recorded or how it went.
- Nobody records or corrects their own weights or time, whatever their role.

### Judging a day
- The day's target is the rung's weight, times the time worked, divided by the full day, rounded up to a whole gram. The whole share is the same for any time.
- The weight is whole and broken grams together, and the whole share is by weight too.
- No time worked ever excuses breakage: a day with too many broken counts toward easing down, and ends a good run, whatever its length.
- A careful day of at least half the full day is "Met both" or "Careful but slow" by the day's target, and counts like any other.
- A careful day of less than half is "Too short to count", whatever it weighs. It leaves every rung and run just as an absent day would.

### Moving on the ladder
- Everyone starts on rung 1, and nobody sets a rung by hand.
- Three recorded days in a row that meet both targets raise a learner one rung. Nothing else does. So each of the three is at least half a day long, and at no less than their rung's pace.
- Two recorded days in a row with too much breakage lower a learner one rung, however much they shelled. Nothing else does, short of a trainer taking their rung off the ladder.
- A careful day that counts, even a slow one, clears the warning for breakage. Someone who is careful but slow holds their rung for as long as that lasts.
- Absent days change nothing, and nor do days that nobody recorded or that are too short to count. They don't count toward a run, and don't break one.
- No day counts toward two moves: after a move, the count starts again.
- Nobody goes above the top rung or below the first.
- A card never promises a rung or a weight that the ladder won't give.

### Comparing with everyone else
- The comparison never changes anyone's result, rung or run. A bad batch excuses nothing.
- A learner's own grams are never part of their "Everyone else", and each other person's day counts in it once.

### The record
- A learner's day counts once, however often it's saved.
- Weights are saved with a time, in quarter hours, from 15 minutes up to that day's full day. An absent day has none. Changing only the time is a correction like any other.
- Nothing that was recorded is ever erased. A correction is added beside it, with who made it and when.
- Nobody is removed from the list of people, so their days, and their name on what they recorded, stay in the log.
- A sheet's time never reaches another day's sheet or another person.
- Nobody overwrites a record that they haven't seen.
- Nobody is weighed for a day that hasn't come, or before there's a ladder.
- A day is judged by the ladder that stood on that day. Once weighing has begun, a change to the ladder starts tomorrow, and replaces any that hasn't started.

## Other rules that a user would notice
- Reaching a target exactly meets it. Shares are compared without rounding, and the whole share is shown rounded down, so a miss never looks like a pass.
- A move applies from the next day, so today's target doesn't change when today's kernels are weighed.
- A late record or a correction works out that learner's later days again, which can change their rung.
- A day of 0 g isn't a weighing. It's marked absent instead.
- A box for grams shows any allowed weight in full, in a window of 320 px or more.
- A weigher is asked to confirm a day that's three times the day's target or more, but not a very small one.
- A ladder's full day is 1 to 12 hours, in quarter hours, with 8 suggested. Ladders and weighings that were saved before there were times have 8 hours.
- A dialog starts at the time that's recorded. If the day is absent it starts at the full day, and if it isn't recorded, at the sheet's time.
- A sheet's time is the full day until a weigher sets it. It outlasts a reload of their tab, and goes when they sign out or close the tab.
- The sheet and "Day by day" show each weighed day's time and its own target. The card's large figure and the overview show the full day's target.
- Weights are saved for the day that their dialog was opened for, even if midnight or Back has turned the sheet behind it. Today's sheet turns to the next day at midnight.
- Weights and targets are in whole grams, up to 100,000. A ladder has 1 to 30 rungs, each heavier than the one below.
- When the ladder changes, learners keep their rung's number and their run. Anyone above the new top stands on the top, and gets their old rung back only if it returns before their next day that counts, even if it was removed by mistake.
- A run on the top rung is kept, so if a rung is added, the next good day can raise the learner to it.
- The chart has a column for each weighed day, and leaves out the others. A short day's column has that day's own target, and is hatched up to its rung's weight.
- A column's "Everyone else" is the others' broken grams together, over their whole and broken grams together, by each one's latest entry for that day. It includes every weighed day, however short, and people who have since left or changed role. Absent and cleared days add nothing.
- In "Share that broke" it's a hollow ring, and the scale grows to fit it. The day's caption ends with its whole share, rounded down to a tenth, and the ring stands at the rest.
- A day on which nobody else was weighed has no ring or figure. The legend has "Everyone else" only while a day on show has one.
- On the day that a learner moves up to what will be tomorrow's top rung, their card says that they reach the top tomorrow. It says "This is the top of the ladder" only to someone on today's top rung.
- A card announces today's move as far as tomorrow's ladder allows. A rise to a rung that's gone isn't announced, and the card says "Tomorrow's ladder goes no higher". A fall names the rung that they'll have tomorrow. Everywhere else, the day keeps what it earned on its own ladder.
- A card gives the next move's weight from tomorrow's ladder. Until today is recorded it names the rung instead, unless that weight is lighter than today's for a move down, or heavier for a move up.
- The overview's "7 days" are today and the six before, for those now in training. Those totals and the "Latest days" include days that are too short to count.
- A learner is "worth a word" if their last weighed day had too much breakage, their last five were all careful but slow, or they have three good days in a row and are on today's top rung. Days that are too short to count are passed over.
- The spreadsheet's "Target g" is the day's target. Its two columns of minutes are empty for an absent day.
- "Today" is the date in the workshop's time zone, which is UTC until a trainer sets it. Once weighing has begun, it can't be changed to a zone where it's still yesterday.
- The time zone search ignores spaces at either end, and treats several as one.
- If the server's clock is set back, a day that's in the future again keeps its result in the log and the spreadsheet. It moves nobody's target until it has passed, and nobody can correct it, strike it out or change the ladder until it has come.
- Someone who has left, or has become a weigher or a trainer, is off the weigh sheet, and their days can be read but not changed.
- No two people have the same name, so that a weigher can tell them apart. Case, extra spaces and invisible characters don't make a name different, and U+2800 is a space. I, İ, i and ı are one letter. A Malayalam chillu is the same as its consonant and a virama, with or without the joiner, since that's invisible.
- A name in which nothing can be seen is refused. Anyone who is already saved under such a name, or under another's, keeps it and carries on.
- A trainer who is added by ADMIN_EMAIL is called "Trainer", or "Trainer 2" and so on if that's taken.
- Shellers need no email, since a trainer hands each person a slip with a code. That trainer could use the code first, and removing them doesn't take back an account that they've taken.
- A slip works once, within a week, and only while whoever made it is a trainer who hasn't left. Marking someone as left ends their slip, even if they're brought back. A new slip ends the person's old password and signs them out. A trainer has to be made a weigher before they can be given one.

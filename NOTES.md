# Notes

## Rules that must always hold
Where part of a rule is in bold, that part must always hold, and the rest is how the app keeps it today.

### Who may see and do what
| | Learner | Weigher | Trainer |
|-|-|-|-|
| See the ladder | yes | yes | yes |
| See weights, targets and charts | only their own | everyone's | everyone's |
| See "Everyone else" on a chart | never | yes | yes |
| Record or correct a day | never | today and the 7 days before | today and any earlier day |
| Set the ladder and the time zone | no | no | yes |
| Add people, give roles, hand out slips | no | no | yes |

- A visitor sees nothing, and nobody joins by themselves.
- A learner can't find out anything about another learner's weights. They can tell that weighing has begun, since a changed ladder then starts tomorrow, but not whose day was recorded or how it went.
- Nobody records or corrects their own weights or time, whatever their role.

### Judging a day
- The day's target is the rung's weight, times the time worked, divided by the full day, rounded up to a whole gram. The weight is whole and broken grams together, and the whole share is by weight too.
- No time worked ever excuses breakage: a day that misses the whole share is "Too many broken", counts toward easing down, and ends a good run, whatever its length.
- A careful day of at least half the full day is "Met both" or "Careful but slow" by the day's target. A shorter one is "Too short to count", whatever it weighs.

### Moving on the ladder
- Everyone starts on rung 1, nobody sets a rung by hand, and nobody goes above the top rung or below the first.
- Three recorded days in a row that meet both targets raise a learner one rung. Nothing else does.
- Two recorded days in a row with too much breakage lower a learner one rung, however much they shelled. Nothing else does, short of a trainer taking their rung off the ladder.
- No day counts toward two moves: after a move, the count starts again.
- A careful day that counts, even a slow one, clears the warning for breakage. Someone who is careful but slow holds their rung for as long as that lasts.
- A day that's absent, not recorded or too short to count changes no rung. It doesn't count toward a run, and doesn't break one.
- **A day is judged by the ladder that stood on that day. Once weighing has begun, a change to the ladder starts tomorrow, and replaces any that hasn't started.** Learners keep their rung's number and their run, even a run on the top rung, so one more good day can reach a rung that's added. Anyone above the new top stands on the top, and gets their old rung back only if it returns before their next day that counts.
- **A card never promises a rung or a weight that the ladder won't give,** so it goes by tomorrow's ladder.
  - A fall names the rung that they'll have tomorrow, and a rise to a rung that's gone gives way to "Tomorrow's ladder goes no higher". Off the card, a day shows the move that it earned on its own ladder.
  - "This is the top of the ladder" is only for someone on today's top rung. Someone who has just risen to tomorrow's top is told that they reach it tomorrow.
  - The next move is named by its weight, or by its rung if that weight isn't lighter than today's for a fall, or heavier for a rise. Once today is recorded, it's always named by its weight.

### Comparing with everyone else
- The comparison never changes anyone's result, rung or run. A bad batch excuses nothing.
- **A learner's own grams are never part of their "Everyone else", and each other person's day counts in it once.** It's the others' broken grams over all their grams, by each one's latest entry. It includes every weighed day, however short, and people who have since left or changed role.

### The record
- **A learner's day counts once, however often it's saved. Nothing that was recorded is ever erased: a correction, even of just the time, is added beside it, with who made it and when.** A correction or a late record works out that learner's later days again, which can change their rung.
- Weights are saved with a time, in quarter hours, from 15 minutes up to that day's full day. An absent day has none.
- **Nobody is removed from the list of people, so their days, and their name on what they recorded, stay in the log.** Someone who has left, or has become a weigher or a trainer, is off the weigh sheet, and their days can be read but not changed.
- Nobody overwrites a record that they haven't seen.
- Nobody is weighed for a day that hasn't come, or before there's a ladder.
- **A sheet's time never reaches another day's sheet or another person.** It's the full day until a weigher sets it, outlasts a reload of their tab, and goes when they sign out or close the tab. A dialog starts at that time if the day isn't recorded, at the recorded time if it's weighed, and at the full day if it's absent.

## Other rules that a user would notice

### Weighing
- Weights and targets are in whole grams, up to 100,000, and their boxes show them in full in a window of 320 px or more. A day of 0 g isn't a weighing, and is marked absent instead.
- A ladder has 1 to 30 rungs, each heavier than the one below. Its full day is 1 to 12 hours, in quarter hours, with 8 suggested.
- Reaching a target exactly meets it. Shares are compared without rounding, and are shown rounded down to a tenth, so a miss never looks like a pass.
- A weigher is asked to confirm a day that's three times the day's target or more.
- A move applies from the next day, so today's target doesn't change when today's kernels are weighed.

### Days and the clock
- "Today" is the date in the workshop's time zone, which is UTC until a trainer sets it. The search for a zone ignores spaces at either end, and treats several as one.
- Today's sheet turns to the next day at midnight. Weights are saved for the day that their dialog was opened for, even if midnight or Back has turned the sheet behind it.
- If the server's clock is set back, a day that's in the future again keeps its result in the log and the spreadsheet, but moves nobody's target until it has passed.

### What the screens show
- The sheet, "Day by day" and the spreadsheet give each weighed day's time and its own target. The card's large figure and the overview give the full day's target. The spreadsheet's two columns of minutes are empty for an absent day.
- The chart has a column for each weighed day, and leaves out the others. A short day's column has that day's own target, and is hatched up to its rung's weight.
- "Everyone else" is a hollow ring in "Share that broke", whose scale grows to fit it, and the day's caption ends with their whole share. A day on which nobody else was weighed has neither, and the legend names it only while a day on show has one.
- The overview's "7 days" are today and the six before, for those now in training. Those totals and the "Latest days" include days that are too short to count.
- A learner is "worth a word" if their last weighed day had too much breakage, their last five were all careful but slow, or they have three good days in a row and are on today's top rung. Days that are too short to count are passed over.

### People
- A new name has to have something that can be seen, and to read differently from everyone else's. Case, extra spaces and invisible characters make no difference, and U+2800 is a space. I, İ, i and ı are one letter, and a Malayalam chillu is the same as its consonant and a virama. Anyone who is already saved under a name that would now be refused keeps it.
- A trainer who is added by ADMIN_EMAIL is called "Trainer", or "Trainer 2" and so on if that's taken.
- A slip works once, within a week, and only while whoever made it is a trainer who hasn't left. Marking someone as left ends their slip, even if they're brought back. A new slip ends the person's old password and signs them out. A trainer has to be made a weigher before they can be given one.

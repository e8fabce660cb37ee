# Whole Kernels First

A training log for cashew shellers. It raises each learner's daily target only while enough of their kernels come out unbroken.

- **A trainer** sets the ladder of daily weights, the whole share and the length of a full day, adds people, and sees who is worth a word.
- **A weigher** records each learner's whole and broken grams and how long they worked, and sees what that will mean before saving. A short day has a smaller target.
- **A learner** sees today's target, how near the next rung is, and a chart of their speed and breakage.

When a trainer or a weigher opens that chart, it also shows how much broke for everyone else each day, so that a bad batch stands out. A learner isn't shown that.

The app refuses a name that someone already has, so that a weigher can tell people apart. **Letters from different alphabets count as different, even if they look alike,** so "Asha" can be added again with a Cyrillic А.

SPEC.md is the brief. NOTES.md has the rules.

## Starting it
It's written in Stet. Its tests and `stet run --watch` need Node 22.15 or later, and the tests of what fits on a phone need Chromium.

    ADMIN_EMAIL=you@example.com ADMIN_PASSWORD='a long password' stet run --watch

Open http://127.0.0.1:8081, and sign in with that address as your username. You're the first trainer. Set the ladder and the time zone, and add people.

The app sends no mail. Each person gets a slip with a code, and uses it to choose a password. **A trainer hands out those codes, so could sign in as someone else, even another trainer.** Trainers can also demote or remove each other. That stops the unused slips that they made. If you don't trust them, also give a new slip to anyone whose account they may have taken.

    stet prove --thorough             # proves the claims
    stet test --thorough --scripts    # runs the tests, and the built server
    stet accept                       # records the saved types, after they change

Start reading at share/climb.stet, which moves learners, then src/state.stet for the data and its rules, src/logbook.stet for how entries become days, and src/access.stet for who may do what. The page is in site/src/.

## What's proved
The proofs take Stet's libraries on trust, including the store and who it says is signed in. They say nothing of a call that panics. Working out today's and tomorrow's dates from the clock and the time zone is only tested.

An *entry* is what's put down for a learner's day: their weights and time, that they were absent, or that the day is cleared. A correction is a later entry for the same day. A day is *careful* if enough of its kernels were whole.

**Judging a day** (share/ladder.stet, share/climb.stet):
- The day's target is the rung's weight for the time worked, rounded up to a whole gram.
- A day has too many broken exactly when its whole share falls short, however long it was. A careful day is too short to count exactly when it's under half the full day. Any other meets both targets exactly when it keeps the rung's pace.

**Moving on the ladder,** for any series of days (share/climb.stet):
- Of the days that count, three in a row that meet both targets raise a learner a rung, and two in a row with too many broken lower them one, as far as the ladder goes. No other day moves them, and no day counts toward two moves.
- A day with no weights, or one that's too short to count, changes neither their rung nor their run of good or bad days.
- A day with too many broken, however short, ends a good run and counts toward moving down.
- Nobody is raised unless their last three days that count were all careful, at least half a day long, and at their rung's pace. A careful day never lowers anyone.

There's one exception. Anyone above the top of a shortened ladder stands on its top. Once they have a day there that counts, even a good one, they've lost their old rung, and putting it back on the ladder doesn't return them to it.

**Which days those are,** whatever is saved (src/logbook.stet, src/calendar.stet):
- A learner is moved by just their own days whose latest entry is a weighing. Each counts once, in order of date, with that entry's weights and time, and the ladder that stood on that day.

**What the screens are sent** (src/weighing.stet, src/progress.stet, src/overview.stet):
- The weigh sheet has the ladder of its own day. It lists just those in training, each with that day's latest entry, and their rung and run that morning.
- A learner's page has their ladder, rung and run for today and tomorrow, and each recorded day with its latest entry and its result.
- The overview lists just those in training, each on today's rung. Only someone on today's top rung has the note about three good days there.

These cover only the server's reply, when it gives one. Its names, correction histories and totals are only tested. So are the sheet's targets and results, the call that gets a learner's own page for "Today", and how everything is drawn.

**Comparing with everyone else** (src/comparison.stet, src/progress.stet, src/privacy.stet):
- A weigher or a trainer is sent everyone else's total whole and broken grams, for just the days on which both the learner and someone else were weighed. A learner is sent none.
- Each other person counts once in a total, by their latest entry for that day. The learner never does.
- Other people's entries change nothing else that's sent for a learner's page, so a bad batch changes no result, rung or run.

Turning those totals into the chart's rings, figures, legend and scale is only tested.

**Recording a day** (src/weighing.stet, src/access.stet):
- A save is refused unless the weigher saw the day's latest entry, or saw it blank if it has none. That the page reports truly what they saw is only tested.
- If they did see it, may record that day, and give a time that fits in its full day, the save is accepted. The exceptions are a change to their role meanwhile, and the list under "What's checked on every save".
- After a save, what they put down is what counts for that day, and no other entry has changed.

**What's saved,** for every mutation (src/state.stet):
- Only a weigher or a trainer records a day, never their own, and only for someone listed as in training, on a day that has a ladder.
- No weighing is given a longer time than its own day's full day.
- An entry names its true author and time.
- An entry is never changed or erased, and a correction goes after the entries that it corrects.
- No day is recorded early, and only a trainer records one that's over a week old.
- Only a trainer changes the list of people, the ladder or the time zone, and nobody is ever taken off that list. That list holds just names and who is in training. Who may give roles and slips is only tested.
- Once there's any entry, even a cleared one, a new ladder can't start before tomorrow, and a new time zone can't bring back yesterday.
- A day that has been recorded keeps its ladder, whatever the clock says.

**Changing the ladder** (src/ladders.stet):
- The ladder that was saved last stands on every day from tomorrow, so an earlier one can't come back. That a change is accepted, and saved as it was typed, is only tested.

**Who sees weights** (src/access.stet, src/privacy.stet):
- Queries can open an entry only through one function, and it lets in just that entry's learner, weighers and trainers.
- Other people's entries make no difference to any reply or refusal that a learner gets from the queries listed in src/privacy.stet, which today are all of the app's that they can call. A learner who tries to record a day gets the same refusal whatever is saved.

That doesn't cover how long a reply takes, or what a learner could work out from other saved data. There's one known case: the day on which a changed ladder starts shows whether anyone has been recorded yet. src/access.tests looks for leaks through every route, including any that isn't listed.

## What's checked on every save
A change that breaks one of these is refused, but nothing proves that no mutation tries:
- A new name isn't blank, or one that someone else has.
- Someone is listed as in training exactly while their account is a learner's and they haven't left. That's checked when their row or their role changes, and when they're weighed.

## What's only tested
Signing in, slips and roles; which names read the same; races, lost replies, crashes and midnight; that the weigh dialog keeps to its learner and its day; the time that it starts at, and the sheet's time; that a time which isn't in quarter hours is refused; the spreadsheet; the overview's totals, and the rest of who gets a note; what a card promises; that a weight fits its box, in Chromium alone; and the figures, previews, lists and charts on each screen.

src/model.tests compares the server with a plain model of the rules, over generated weighings, short days, corrections, ladders, roles and crashes, including each learner's "Everyone else". src/main.tests starts it on data that was saved before there were times, and on data with names that would now be refused. test/large_workshop.mjs runs 100 learners with 120 days each through the built server. The two races in src/weighing.tests run in only about a dozen orders under `--thorough`, so after changing how a day is saved, run `stet test src/weighing.tests --only "at once" --for 1m`.

## Parts that were left out
- extra/data_table's `grid`: a weigher takes one learner at a time, often on a phone, and has to save two weights together. So the sheet is a plain data table with a dialog.
- extra/sortable: rungs go in order of weight, so there's nothing to drag.
- widgets/tabs: the chart's ranges only filter one drawing, so they use the look's segmented buttons.
- widgets/combobox: a time is one of at most 48 quarter hours, which a phone's own select picks without a keyboard.

Stet has no part for charts, so that one is drawn by hand.

## Putting it online
For a hosting service, run `stet release --verify --target x86_64-linux-gnu` and then `stet deploy docker`, which adds a Dockerfile and out/backup. Ship everything in out/, and give it these settings. `stet doc DEPLOY BACKUPS` has the rest.
- HOST=0.0.0.0 serves other machines, and PORT is 8080 by default. HOSTS lists the names that people call it by, separated by commas, such as notes.example.com or a router's nas.lan or nas.fritz.box. The server refuses any other, apart from an address or a local name such as localhost.
- STET_BEHIND_PROXY=https says that a proxy in front of it handles TLS. With no proxy, as on a local network, set it to `none`. Passwords and cookies then travel unencrypted.
- DATA is the folder that it saves in, which has to be on a disk that lasts. After the first start, set DATA_THERE=1, so that it won't start empty if that disk is missing. Back it up with `out/backup --from FOLDER --to NEW_FOLDER`, and never with cp.
- ADMIN_EMAIL and ADMIN_PASSWORD add the first trainer. The address is only their username, and is never mailed. If no trainer can sign in, a new address adds another.

**Back up before upgrading from a release that had no times.** Its data opens as full days of 8 hours, but that release refuses data that has times in it.

**Keep the server's clock right.** A day that's recorded under a fast clock holds up ladder changes until its date, and can't be corrected before then.

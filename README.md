# Whole Kernels First

This is a training log for cashew shellers. Cashews are worth more whole, so it raises each learner's daily target only while enough of their kernels come out unbroken. It's a web app with its own server, and three kinds of people sign in to it.

- **A trainer** sets a ladder of daily weights, the share of kernels that must be whole, and the length of a full day. They also add people, and see who is worth a word.
- **A weigher** records each learner's whole and broken grams and how long they worked, and sees what that will mean before saving.
- **A learner** sees today's target, how near the next rung is, and a chart of their speed and breakage.

Three days in a row that meet both the weight and the share raise a learner one rung, and two with too many broken lower them one. A short day has a smaller weight to meet, and an absent day changes nothing. When a trainer or a weigher opens a learner's chart, it also shows how much broke for everyone else, so that a bad batch stands out.

SPEC.md is the brief, and NOTES.md has the rules in full.

## From starting the server to moving up a rung
The app is written in Stet, and this command also needs Node 22.15 or later. Run it in this folder.

    ADMIN_EMAIL=you@example.com ADMIN_PASSWORD='a long password' stet run --watch

1. Open http://127.0.0.1:8081, and sign in with the username `you@example.com` and the password `a long password`. You're the first trainer, and a trainer can weigh too.
2. Go to **Ladder**, press **Set the ladder**, and then **Save the ladder**. The suggested ladder starts at 1,000 g and 1,500 g, with 80% whole and an 8-hour day. A real workshop also sets its time zone on this screen.
3. Go to **People**, and press **Add a person**. Type the name `Asha` and the username `asha`, and press **Add and make a slip**. Copy the code on her slip, and press **Done**.
4. Go to **Weigh**, and press the arrow to the left of the date twice, to go back two days.
5. Press **Weigh** in Asha's row, type `900` under Whole and `100` under Broken, and press **Save**. Her row says "Met both".
6. Press the arrow to the right of the date, and save the same weights for yesterday. Then do it once more, for today. Her row now says "Met both" and "Up to rung 2".
7. Sign out, and press **I have a slip from my trainer**. Type her code, choose a password, and press **Set my password** and then **Sign in with it**.
8. Sign in as `asha`. Her card still has today's 1,000 g, and says "Tomorrow's target: 1,500 g, 80% whole".

The server keeps all of this in the folder data/, and never erases an entry. So stop it and delete that folder before you begin with real learners.

## Limits and warnings
- **A trainer could sign in as someone else, even another trainer.** The app sends no mail, so a trainer hands each person a slip with a code, which they use to choose a password. Trainers can also demote or remove each other, and that stops the unused slips that they made. If you don't trust them, also give a new slip to anyone whose account they may have taken.
- **Letters from different alphabets count as different, even if they look alike.** The app refuses a name that someone already has, so that a weigher can tell people apart. But "Asha" can be added again with a Cyrillic А.
- **Keep the server's clock right.** A day that's recorded under a fast clock holds up ladder changes until its date, and can't be corrected or cleared before then.

## What's proved
A proof covers every input. These proofs trust Stet's libraries, including the store and who it says is signed in, and they say nothing of a call that panics.

An *entry* is what's put down for a learner's day: their weights and time, that they were absent, or that the day is cleared. A correction is a later entry for the same day. A day is *careful* if enough of its kernels were whole.

**Each day is judged by the rules** (share/ladder.stet, share/climb.stet).
- Its target is the rung's weight for the time worked, rounded up to a whole gram.
- It has too many broken exactly when it isn't careful, however short it was.
- A careful day is too short to count if it's under half the full day. Otherwise it meets both targets exactly when it reaches its own target.

**Learners move by the rules** (share/climb.stet, src/logbook.stet).
- They're moved by just their own days whose latest entry is a weighing. Each is judged once, in order of date, by the ladder that stood on that day.
- Three days in a row that meet both targets raise them a rung, and two with too many broken lower them one, as far as the ladder goes. No other day moves them, and no day counts toward two moves.
- A day with no weights, or one that's too short to count, changes neither their rung nor their run.
- A careful day never lowers anyone, with one exception. Someone above the top of a shortened ladder stands on its top, and loses their old rung on their next day that counts, even a good one.

**When the server answers a screen, it sends the right days and rungs** (src/weighing.stet, src/progress.stet, src/overview.stet, src/comparison.stet).
- The weigh sheet has its day's ladder and just those in training, each with that day's latest entry, and their rung and run that morning.
- A learner's page has their ladder, rung and run for today and tomorrow, and each recorded day with its latest entry and its result.
- The overview has just those in training, each on today's rung. Only someone on today's top rung has the note about three good days there.
- "Everyone else" adds up each other person once, by their latest entry, on just the days when both the learner and someone else were weighed. Other people's entries change nothing else on that page.

**Nothing that's recorded is lost or overwritten unseen** (src/weighing.stet, src/state.stet).
- A save is refused unless it was made from the day's latest entry. If it was, the weigher may record that day, and the time fits, it's accepted, unless their role has just changed or it breaks a rule under "What's checked on every save".
- After a save, that day's latest entry is what they put down, and no other entry has changed.
- No entry is ever changed or erased. Each names its true author and time, and goes after those that it corrects.
- Nobody is taken off the list of people.

**Only the right people make changes, and only for the right days** (src/state.stet, src/ladders.stet).
- Only a weigher or a trainer records a day, and never their own. It has to be for someone listed as in training, on a day that has a ladder, with a time that fits in its full day.
- No day is recorded early, and only a trainer records one that's over a week old.
- Only a trainer changes the ladder, the time zone, or the list of names and who is in training.
- Once there's any entry, even a cleared one, a new ladder can't start before tomorrow, and a new time zone can't bring back yesterday.
- A recorded day keeps its ladder, whatever the clock says. The ladder that was saved last stands on every day from tomorrow.

**A learner sees only their own weights** (src/access.stet, src/privacy.stet).
- A query can open an entry only for that entry's learner, a weigher or a trainer. A learner is never sent "Everyone else".
- Other people's entries make no difference to what a learner gets from the queries listed in src/privacy.stet, which today are all of the app's that they can call. A learner who tries to record a day gets the same refusal whatever is saved.
- That doesn't cover how long a reply takes, or what a learner could work out from other saved data. In the one known case, the day on which a changed ladder starts shows whether anyone has been recorded yet.

## What's checked on every save
The server refuses a change that breaks one of these rules, but nothing proves that the app never tries to.
- A new name isn't blank, or one that someone else has.
- Someone is listed as in training exactly while their account is a learner's and they haven't left. That's checked when their row or their role changes, and when they're weighed.

## What's only tested
- **Everything that the page draws or works out** is only tested. That includes the card's advice, the sheet's targets and results, the dialog's preview, the chart, and the time at which a sheet or a dialog starts. That a weight fits its box is tested in Chromium alone.
- **What the page sends** is only tested: that a dialog keeps to its learner and its day, and reports truly which entry the weigher saw.
- **The rest of the server's answers** are only tested. Those are names, the histories of corrections, the overview's totals and the rest of its notes, the spreadsheet, and that "Today" is the learner's own page.
- **Accounts** are only tested: signing in, slips, roles, who may hand those out, and which names read the same.
- **Two checks of input** are only tested: that a time has to be in quarter hours, and that a valid ladder is accepted and saved as it was typed.
- **Dates and bad luck** are only tested: working out today and tomorrow from the clock and the time zone, and what happens at midnight, in a race, or after a lost reply or a crash.

## Putting it online
For a hosting service, run `stet release --verify --target x86_64-linux-gnu` and then `stet deploy docker`, which adds a Dockerfile and out/backup. Ship everything in out/, and give it these settings. `stet doc DEPLOY BACKUPS` has the rest.
- HOST=0.0.0.0 serves other machines, and PORT is 8080 by default. HOSTS lists the names that people call it by, separated by commas, such as notes.example.com or a router's nas.lan or nas.fritz.box. The server refuses any other, apart from an address or a local name such as localhost.
- STET_BEHIND_PROXY=https says that a proxy in front of it handles TLS. With no proxy, as on a local network, set it to `none`. Passwords and cookies then travel unencrypted.
- DATA is the folder that it saves in, which has to be on a disk that lasts. After the first start, set DATA_THERE=1, so that it won't start empty if that disk is missing. Back it up with `out/backup --from FOLDER --to NEW_FOLDER`, and never with cp.
- ADMIN_EMAIL and ADMIN_PASSWORD add the first trainer. The address is only their username, and is never mailed. If no trainer can sign in, a new address adds another.

**Back up before upgrading from a release that had no times.** Its data opens as full days of 8 hours, but that release refuses data that has times in it.

## Working on it
Start reading at share/climb.stet, which moves learners. Then read src/state.stet for the data and its rules, src/logbook.stet for how entries become days, and src/access.stet for who may do what. The page is in site/src/, and AGENTS.md says where new code and tests go.

    stet prove --thorough             # proves the claims
    stet test --thorough --scripts    # runs the tests, and the built server
    stet accept                       # records the saved types, after they change

The tests need Node, and those of what fits on a phone need Chromium. Most are scenes, which run the real page against the real server. A few go further.
- src/model.tests compares the server with a plain model of the rules, over generated weighings, corrections, ladders, roles and crashes.
- src/access.tests looks for leaks through every route, including any that src/privacy.stet doesn't list.
- src/main.tests follows the example above, and starts the server on data that earlier releases saved.
- test/large_workshop.mjs runs 100 learners with 120 days each through the built server.

The two races in src/weighing.tests run in only about a dozen orders under `--thorough`. So after changing how a day is saved, run `stet test src/weighing.tests --only "at once" --for 1m`.

## Parts that were left out
The page uses Stet's ready-made parts, apart from these.
- extra/data_table's `grid` isn't used, since a weigher takes one learner at a time, often on a phone, and has to save two weights together. So the sheet is a plain data table with a dialog.
- extra/sortable isn't used, since rungs go in order of weight and there's nothing to drag.
- widgets/tabs isn't used, since the chart's ranges only filter one drawing. They use the look's segmented buttons.
- widgets/combobox isn't used for a time, since that's one of at most 48 quarter hours, which a phone's own select picks without a keyboard.

Stet has no part for charts, so that one is drawn by hand.

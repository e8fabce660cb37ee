# Whole Kernels First

A training log for cashew shellers. It raises each learner's daily target only while enough of their kernels come out unbroken.

- **A trainer** sets the ladder of daily weights and the whole share, adds people, and sees who is worth a word.
- **A weigher** records each learner's whole and broken grams, and sees what they'll mean before saving.
- **A learner** sees today's target, how near the next rung is, and a chart of their speed and breakage.

SPEC.md is the brief. NOTES.md has the open questions and the rules.

## Starting it
It's written in Stet. Its tests and `stet run --watch` need Node 22.15 or later.

    ADMIN_EMAIL=you@example.com ADMIN_PASSWORD='a long password' stet run --watch

Open http://127.0.0.1:8081, and sign in with that address as your username. You're the first trainer. Set the ladder and the time zone, and add people.

The app sends no mail. Each person gets a slip with a code, and uses it to choose a password. **A trainer hands out those codes, so could sign in as someone else, even another trainer.** Trainers can also demote or remove each other.

    stet prove --thorough             # proves the claims
    stet test --thorough --scripts    # runs the tests, and the built server
    stet accept                       # records the saved types, after they change

Start reading at share/climb.stet, which moves learners, then src/state.stet for the data and its rules, and src/access.stet for who may do what. The page is in site/src/.

## What's proved
**Moving on the ladder,** for any series of days (share/climb.stet):
- A learner goes up a rung exactly when three weighed days in a row meet both targets, and down exactly when two in a row have too much breakage, as far as the ladder goes. No day counts toward two moves. Anyone above the top of a shortened ladder is weighed on its top.
- A day with no weights changes nothing.
- Nobody is raised unless their last three weighed days all had enough whole kernels, and a careful day never lowers anyone.

Finding a learner's days, the latest entry of each, and the ladder that stood on it, is only tested.

**What's saved,** for every mutation (src/state.stet):
- Only a weigher or a trainer records a day, never their own, and only for someone listed as in training.
- An entry is never changed or erased.
- No day is recorded early, and only a trainer records one that's over a week old.
- Only a trainer changes the list of people, the ladder or the time zone. Once weighing has begun, a new ladder can't start before tomorrow.

Working out today's date, and keeping that list in step with the accounts, are only tested. That an entry names its true author and time is checked on every save.

**Who sees weights.** Queries can open an entry only through one function, and it lets in just that entry's learner, weighers and trainers. That nothing else gives a learner away, such as a count or a refusal, is only tested.

## What's only tested
Signing in, slips and roles; that nobody overwrites an entry they haven't seen; races, lost replies, crashes and midnight; the spreadsheet; and the figures, lists and charts on each screen. test/large_workshop.mjs runs 100 learners with 120 days each through the built server.

## Parts that were left out
- extra/data_table's `grid`: a weigher takes one learner at a time, often on a phone, and has to save two weights together. So the sheet is a plain data table with a dialog.
- extra/sortable: rungs go in order of weight, so there's nothing to drag.
- widgets/tabs: the chart's ranges only filter one drawing, so they use the look's segmented buttons.

Stet has no part for charts, so that one is drawn by hand.

## Putting it online
For a hosting service, run `stet release --verify --target x86_64-linux-gnu` and then `stet deploy docker`, which adds a Dockerfile and out/backup. Ship everything in out/, and give it these settings. `stet doc DEPLOY BACKUPS` has the rest.
- HOST=0.0.0.0 serves other machines, and PORT is 8080 by default. HOSTS lists the names that people call it by, separated by commas, such as notes.example.com or a router's nas.lan or nas.fritz.box. The server refuses any other, apart from an address or a local name such as localhost.
- STET_BEHIND_PROXY=https says that a proxy in front of it handles TLS. With no proxy, as on a local network, set it to `none`. Passwords and cookies then travel unencrypted.
- DATA is the folder that it saves in, which has to be on a disk that lasts. After the first start, set DATA_THERE=1, so that it won't start empty if that disk is missing. Back it up with `out/backup --from FOLDER --to NEW_FOLDER`, and never with cp.
- ADMIN_EMAIL and ADMIN_PASSWORD add the first trainer. The address is only their username, and is never mailed. If no trainer can sign in, a new address adds another.

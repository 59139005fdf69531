# Catches and Empty Hours

A web app for one fishing club. Anglers pool their sessions, including the empty ones, and each pond gets a chart of fish per hour for every bait. The chart is then worked out again with each angler left out. A bait that stays on top every time is the club's recommendation, and any other leader is one person's luck or skill. You see a pond's chart once you've reported a session there. It can be of all time, or of any months between any two days, and each month has its own verdict at a glance. Each bait also has a line for how it does at the other ponds whose charts you can see. A pond's log also shows what was withdrawn, and what a corrected session was first reported as, so that members can check each other. NOTES.md has the rules in full.

## Starting it
It's written in Stet. Its tests and `stet run --watch` need Node 22.15 or later.

    ADMIN_EMAIL=you@example.com ADMIN_PASSWORD=a-long-password stet run --watch

Sign in at http://127.0.0.1:8081. Add ponds and baits under Club lists, and invite anglers under People, since nobody can join by themselves. `stet run` prints each invitation's link in place of mailing it. Admins give out roles, and can demote or disable each other. Demoting or disabling someone deletes the unaccepted invitations that they were the last to send.

    stet prove --thorough             # proves the claims
    stet test --thorough --scripts    # runs the tests, which use Chromium and Python 3
    stet accept                       # records the saved types, after they change

The scripts in slow/ take a minute or two each, so the tests leave them out. They need Linux and Chromium. Run them after `stet build`:

    export PROGRAM=$PWD/tmp/main PORT=8090 URL=http://127.0.0.1:8090
    slow/open_screens.py && slow/huge_pond.py

## What's proved
These are proved of the server. The page that draws its answers is only tested. A session *counts* if it isn't withdrawn and is in the chosen period. A pond is *unlocked* for you while you have any session there that isn't withdrawn.

**The brief's rules** (src/club_promises.stet and src/ponds.stet), for all time and for every period:
- Empty sessions always add their hours. A bait's bar has the fish and the hours of all its sessions that count at that pond. So does each recount, apart from those of the angler who's left out.
- A bait is recommended exactly when it leads with everyone, and again in every recount. To lead, it needs a fish, and more fish per hour than any other bait that was fished. One that leads with everyone, but not in every recount, is called luck or skill.
- At least two different anglers have caught a fish on a recommended bait (src/verdict.stet). Anglers are told apart by their accounts, whatever their names.
- You get a pond's chart, the summary on its card, its twelve months and its log exactly when you've unlocked it.
- The twelve months' total fish and hours add up to those of the whole chart, within any first and last day. Each month's verdict is that of its own chart.

**A bait elsewhere** (the same two files), for all time and for every period:
- A bait's line has the fish and the hours of each of its sessions that count at the other ponds that you've unlocked, retired or not. It counts none twice, and none from the pond on the screen.
- Its number of ponds is how many those sessions came from, and a bait with no such session has no line.
- What's caught at other ponds never changes a pond's bars, recounts, verdict or totals.

**Periods, cards, logs and logbooks** (src/pond_claims.stet, src/periods.stet and src/access.stet):
- A session is in a period exactly when its present day is in one of the months, if any are chosen, and is within the first and last day, both included.
- Each session that counts is added once, with its own angler, bait, hours and fish. Nothing else is added.
- The empty hours, the totals, the anglers' names, and the counts of sessions and anglers are those of the sessions that count. There's one recount for each angler who has such a session, and no other.
- The year at a glance keeps to the first and last day, and ignores the chosen months. The all-time verdict under a period's is from all the pond's sessions that aren't withdrawn.
- Each pond has one card, unless it's retired and you haven't unlocked it. A card's verdict is its chart's.
- A pond's log has each of the period's sessions once, and no others. For a corrected one, it also gives whichever of the day, bait, hours and fish differ from the first report.
- A logbook has each of its angler's sessions once, and nobody else's. Its totals leave out the withdrawn ones (src/sessions.stet).
- Logs and logbooks say which sessions are withdrawn, and have no note for those.

**A locked pond's sessions stay hidden** (src/privacy.stet):
- Nothing that others report or withdraw at a pond that's locked to you changes your cards, charts, months, logs or "Elsewhere" lines, in any period. The proof doesn't cover how long they take, or the rest of the app.
- The revision that an open screen watches tells you nothing of a locked pond's sessions, or of its count of changes. That a report there changes no other count is only tested.
- The compiler checks that a query can only read a session for its own angler, or for someone who has unlocked its pond (src/main.stet and src/access.stet). That doesn't cover a session's pond, its angler, the day that it was reported or whether it's withdrawn, which the store's indexes also hold.

**Every change to the data** (src/state.stet, src/session_rules.stet, src/name_rules.stet and src/valid_state.stet):
- Only a secretary or an admin changes the lists, and no pond or bait is deleted.
- No two baits have exactly the same name, and no two ponds. Each session's pond, bait and first bait stay listed.
- Only its angler reports, corrects or withdraws a session.
- A session is only given a pond or a bait that's listed and not retired.
- No session is removed or moves to another pond, and what it was first reported as never changes. A withdrawn one never changes at all.
- No change skips the test for a future day, or the limit of 500 reports a day.
- From 48 hours after a session was reported, no change withdraws it, shortens it or moves it to another bait or day. So its hours never leave a period.
- Every new name for a member, a pond or a bait passes the checks that it can be read, and reads as no other. The exceptions are a member's own name with other capitals or spacing, and an admin who's added by the server's settings. The checks themselves (src/name_text.stet) are only tested, and have the limits below.

**Reporting** (src/sessions.stet):
- A report is accepted exactly when its pond and bait are in use, its day has begun and its angler is under the daily limit, whether or not it has any fish. It adds one session, as it was reported, and changes no other. When a day begins, and which reports use up the limit, are only tested.
- A correction is accepted if it keeps the rules for every change, above. A withdrawal is accepted for 48 hours. Both are refused if the session is already withdrawn, or has changed since it was shown. Neither changes any other session.

**Where the proofs stop.** They end at what the server answers and what it saves. They take Stet's libraries on trust, including the store and its indexes, sign-in and the JSON that's sent. They also leave out running short of disk or memory. A full disk can refuse a change. That a locked pond takes none of a query's memory, and that notes only take a log's, is only tested (src/large_ponds.tests).

## What's checked as it runs
- The proofs about charts rest on the saved rows having distinct names for baits, and listed ponds and baits. Rows that another release saved are checked for that at the start, and the server doesn't start if they fail.
- After each change by a secretary or an admin, no unaccepted invitation may have a sender who's disabled, or ranks lower than when they sent it. A change that left one would be refused.
- The limits on hours, fish, days and notes are checked as each request is read. So is that a period's months and days exist, and that its first day isn't after its last.

## What's only tested
- The whole way from a request to a reply. src/club_model.tests compares the server with a plain list, on generated reports, corrections, changes of day, withdrawals and crashes, in seven periods. test/large_club.py checks the built server's charts, months, verdicts and baits' lines, with 60 anglers, 9,000 sessions that count and 600 that are withdrawn, and then tries to flood a pond.
- That the server starts on an earlier release's data, with its namesakes and its corrected sessions (test/upgrade_namesakes.py), with names that would now be refused and invitations that have no sender (test/upgrade_odd_names.py), and with a day that was changed late (test/upgrade_moved_day.py).
- That an open screen keeps up with each kind of change, and asks for no chart until there's one (src/open_screens.tests). slow/open_screens.py measures twelve idle screens in a club of 50,000 sessions, and slow/huge_pond.py checks a pond of 150,000 with long notes.
- That no other route gives away what was caught at a locked pond, or whether anyone has been there.
- Which names can be read, and which read the same. That's tried on the capital of every letter, and on drawn mixtures of spaces, accents and invisible characters.
- The order of the cards, the logs and the logbooks.
- Everything on the page, including each figure, the marks on withdrawn sessions, retired baits and few hours, the length of the bars, that a search finds a row by its marks, and that long names and notes fit.
- Which baits the page draws an "Elsewhere" line for, its rate and its mark, and that it stays when an angler is left out.
- Which period the page asks for, and what it calls it. That includes reading the address, and finding the months around now.
- That an invitation's sender is recorded, and that it goes exactly when they're disabled or demoted. src/invitations.tests compares People with a plain list, on generated steps.
- That a refused invitation adds nobody and sends no mail, and that the settings' admin is added even if their name is taken.
- Accounts, the wording of refusals, simultaneous changes, lost replies and crashes.

## Names that clash, and names that pass
When names are compared, i, I, ı and İ are one letter, so that "MISIR" is "Mısır". The price is that "Kır" and "Kir" clash, though they're different words. Other accents count, so "Köder" and "Koder" can both be listed. Look-alike letters from other alphabets still pass, so a member can be "Аnn" with a Cyrillic А.

A name that an earlier release saved stays until someone changes it, even if it's blank or reads as another's. Such namesakes are counted apart.

## How large a pond can grow
No session ever leaves a pond, and each angler can add 500 a day, withdrawn or not. A request may use 256 MB of memory, which sets the limits below. They were measured on the built server, and sizes are before compression.

**A locked pond has no limit.** None of its sessions are read, so it can't get a screen refused.

**A log is sent whole,** for the chosen period. If it's too large, the page says so under the chart, and a shorter period still shows its part.

| Sessions with | Each takes | 10,000 take | Still sent | Refused |
|-|-|-|-|-|
| a short note | 165 bytes | 1.6 MB | 400,000 | 450,000 |
| 300 emoji | 1.4 KB | 14 MB | 80,000 | 90,000 |
| the note that's bulkiest to send | 2 KB | 20 MB | 90,000 | 100,000 |

So 100 anglers who each fish one pond weekly add about 1 MB a year. One account that floods a pond adds 1 MB a day, and would need some six months to have its log refused.

**Cards, charts, months and "Elsewhere" lines keep no notes,** so only the number of sessions matters. With 1,200 anglers on one bait they all worked at 600,000 sessions. From 650,000 some were refused, and by 800,000 all were, including the first screen of anyone who had unlocked that pond. Long names for baits, or thousands of anglers who each use hundreds of baits, would bring that sooner. A shorter period helps little, since each query goes through all of the pond's sessions. A chart or the twelve months took about 0.02 s at 10,000 sessions, 0.2 s at 150,000 and 0.8 s at 600,000. A period's chart took up to twice that, since the all-time verdict comes with it. The lines read every other unlocked pond, one at a time, so the chart doesn't wait for them, and is shown without them if they're refused.

**Open screens cost little until something that they show changes.** The first screen and a pond's screen ask once a second whether it has, which reads no sessions. With 250 anglers and 50,000 sessions, twelve of them took 1% of a core. After a report, each one that has unlocked its pond asks for its figures again, which in that club takes about 0.15 s of a core. So a steady stream of reports can still put many open screens behind, until it ends. An open logbook and People are read again every 2 seconds, but read nobody else's sessions. A screen whose chart or lines are refused asks again every few seconds.

## The code
src/ is the server, and site/ is the page. Start with src/state.stet for the data, src/access.stet for who sees what, src/periods.stet for what's in a period, and src/verdict.stet for the recommendation. src/club_promises.stet states the brief's rules, and src/proofs/ has the lemmas.

The page uses Stet's look, data table, tabs, menus, dialogs, toasts, tooltips and icons. Stet has no part for charts, so the bars are drawn here. It leaves out the combobox, since a club's lists are short and a phone's own picker is easier on the bank. Months are twelve buttons and not its MultiSelect, since each then takes one tap and no typing. The year at a glance is twelve links and not a data table, since there's nothing to sort or filter. Ponds, baits and people are plain lists and not data tables, since each row is only a name and its buttons.

## Putting it online
Stet's pages are experimental, and `stet doc KNOWN.pages` lists their known bugs.

For a hosting service, run `stet release --verify --target x86_64-linux-gnu` and then `stet deploy docker`, which adds a Dockerfile and out/backup. Ship everything in out/, and give it these settings. `stet doc DEPLOY BACKUPS` has the rest.
- HOST=0.0.0.0 serves other machines, and PORT is 8080 by default. HOSTS lists the names that people call it by, separated by commas, such as notes.example.com or a router's nas.lan or nas.fritz.box. The server refuses any other, apart from an address or a local name such as localhost.
- STET_BEHIND_PROXY=https says that a proxy in front of it handles TLS. With no proxy, as on a local network, set it to `none`. Passwords and cookies then travel unencrypted.
- DATA is the folder that it saves in, which has to be on a disk that lasts. After the first start, set DATA_THERE=1, so that it won't start empty if that disk is missing. Back it up with `out/backup --from FOLDER --to NEW_FOLDER`, and never with cp.
- ADMIN_EMAIL and ADMIN_PASSWORD add an admin. Use an address that's yours, since its mail can reset the password. If no admin can sign in, a new address adds another.
- SMTP is the mail relay's HOST:PORT, and SMTP_LOGIN is user:password@HOST if it needs a login. MAIL_FROM is the sender's address, and SITE_URL is where a mail's links lead.

An earlier release won't start on the data once this one has saved a report, an invitation or a change to the lists, since it would lose part of that. Take a backup before upgrading. Don't force an old release to start, since one from before withdrawals were kept would count the withdrawn sessions.

An invitation from before senders were recorded outlasts whoever sent it. So after upgrading, look under People for any that you don't expect.

# Catches and Empty Hours

This is a web app that shows a fishing club which baits work. Anglers report their sessions, including the empty ones, and each pond gets a chart of fish per hour for every bait. The chart is then worked out again with each angler left out in turn. The club recommends a bait only if it stays on top every time, and any other leader is one person's luck or skill. You see a pond's chart once you've reported a session there.

## Try it
You need Stet and Node 22.15 or later. Start the app from this folder, and it saves its data in data/.

    ADMIN_EMAIL=you@example.com ADMIN_PASSWORD=a-long-password stet run

1. Open http://127.0.0.1:8080, and sign in with that address and password.
2. Under **Club lists**, add the pond Mill Pond, and the baits Corn and Worm.
3. Under **People**, invite Ann as ann@example.com, and Bo as bo@example.com. No mail is set up, so each invitation's link is printed in your terminal.
4. Open Ann's link, choose a password, and sign in as her. Under **Report**, save her two sessions at Mill Pond from the table below.
5. Do the same with Bo's link and his three sessions.

| Angler | Bait | Hours | Fish |
|-|-|-|-|
| Ann | Corn | 2 | 6 |
| Ann | Worm | 2 | 2 |
| Bo | Corn | 2 | 4 |
| Bo | Worm | 2 | 3 |
| Bo | Corn | 2 | 0 |

Each report takes you to the pond's chart. After the fourth, Corn has 2.50 fish per hour and Worm has 1.25, and the verdict is **Club recommendation** for Corn.

Bo's empty session then brings Corn down to 1.67, and the verdict becomes **One person's luck or skill**. Click **Without Ann** to see why: Corn falls to 1.00, and Worm is on top with 1.50.

On the same screen you can chart any months or days, and read the log of sessions behind the chart. Once you've fished a second pond, the baits that were tried there also get an "Elsewhere" line. NOTES.md has the club's rules.

## What's proved
These are proved of what the server answers and saves, for all time and for every period. A session *counts* if it's in the period and isn't withdrawn. A pond is *unlocked* for you while you have any session there that isn't withdrawn.

**Charts and verdicts**
- A bait's bar adds the fish and the hours of each of its sessions that count at that pond, empty or not, once. So does each recount, apart from those of the angler who's left out. The totals and the counts of sessions and anglers come from the same sessions.
- A bait is recommended exactly when it leads outright with everyone, and again without each angler. Any other leader is called luck or skill. At least two anglers have caught a fish on a recommended bait.
- A pond's card and each of its twelve months have the verdict of their own chart, and the months' fish and hours add up to the whole.
- An "Elsewhere" line adds each of that bait's sessions that count at the other ponds that you've unlocked, once. Other ponds never change a pond's own chart.

**Who sees what**
- You get a pond's chart, its card's summary, its months and its log exactly when you've unlocked it.
- Nothing that others report or withdraw at a locked pond changes those answers for any pond, or your "Elsewhere" lines. The counts of changes that your open screens watch leave that pond out too.
- A log has each of the period's sessions once, with any figures that differ from its first report. A logbook has each of your sessions once, and nobody else's. Neither has a withdrawn session's note.

**Changes**
- A report is accepted exactly when its pond and bait are in use, its day has begun and its angler is under the daily limit. It's saved as it was reported.
- Only its angler corrects or withdraws a session. No session is removed or moves to another pond, its first figures never change, and a withdrawn one never changes at all.
- After 48 hours, no change withdraws a session, shortens it or moves it to another bait or day.
- Only a secretary or an admin changes the lists. No pond or bait is deleted, and no two ponds or two baits have exactly the same name.
- Every new name passes the checks that it can be read, and reads as no other, apart from the exceptions in NOTES.md.

The compiler also checks that a query can only open its own angler's sessions, or those of an unlocked pond. That leaves out what the store's indexes hold: a session's pond, its angler, the day that it was reported and whether it's withdrawn.

The proofs take Stet's libraries on trust, including the store, sign-in and JSON. They leave out how long an answer takes, and running short of disk or memory.

Three things are checked as the server runs. It won't start on saved rows with two ponds or two baits of exactly one name, or with a session whose pond or bait isn't listed. It checks each request's hours, fish, days and notes against their limits. And it refuses any change that would leave an invitation waiting from someone who's been disabled or demoted.

## What's only tested
- Nothing on the page is proved. Tests read back its figures, marks, periods, searches and order, and check that an open screen keeps up.
- Tests cover the whole way from a request to a reply. src/club_model.tests compares the server with a plain list, and test/large_club.py checks the built server on 9,600 sessions.
- Only tests say which names can be read, which read the same, when a day begins, and which reports use up the daily limit.
- Only tests show that a locked pond takes none of a query's memory, that a report there changes no other count of changes, and that no other route gives it away.
- Accounts, invitations, the wording of refusals, simultaneous changes, crashes and starting on an earlier release's data are tested too.

These commands prove the claims and run the tests, which need Chromium and Python 3.

    stet prove --thorough
    stet test --thorough --scripts

The two scripts in slow/ take a minute or two each and need Linux and Chromium, so you run them yourself.

    stet build
    export PROGRAM=$PWD/tmp/main PORT=8090 URL=http://127.0.0.1:8090
    slow/open_screens.py && slow/huge_pond.py

## Limits
No session ever leaves a pond, and a request may use 256 MB of memory. These figures were measured on the built server.
- **A log is sent whole** for its period. It was sent with 400,000 sessions that have short notes, or 80,000 that have 300 emoji each, and refused at 450,000 and 90,000. One account that floods a pond would need some six months to reach that.
- **Charts, cards, months and "Elsewhere" lines** took about 0.2 s at 150,000 sessions in one pond, and worked at 600,000. Some were refused from 650,000 and all by 800,000, including the first screen of anyone who had unlocked that pond. Very many baits, or long names for them, would bring that sooner, and a shorter period helps little.
- **Open screens** cost little while nothing changes. Twelve took 1% of a core in a club of 50,000 sessions. After a report there, each takes about 0.15 s of a core, so a steady stream of reports can put many screens behind until it ends.
- **Names** with look-alike letters can pass, such as "Аnn" with a Cyrillic А. "Kır" and "Kir" clash, though they're different words.

## Hosting and upgrading
Run `stet release --verify --target x86_64-linux-gnu` and then `stet deploy docker`, which adds a Dockerfile and out/backup. Ship everything in out/, and give it these settings. `stet doc DEPLOY BACKUPS` has the rest. Stet's pages are experimental, and `stet doc KNOWN.pages` lists their known bugs.
- HOST=0.0.0.0 serves other machines, and PORT is 8080 by default. HOSTS lists the names that people call the server by, separated by commas.
- STET_BEHIND_PROXY=https says that a proxy handles TLS. With no proxy, set it to `none`, and passwords then travel unencrypted.
- DATA is the folder that it saves in, on a disk that lasts. After the first start, set DATA_THERE=1, so that it won't start empty if that disk is missing.
- ADMIN_EMAIL and ADMIN_PASSWORD add an admin. Use an address that's yours, since its mail can reset the password. If no admin can sign in, a new address adds another.
- SMTP is the mail relay's HOST:PORT, and SMTP_LOGIN is user:password@HOST if it needs a login. MAIL_FROM is the sender's address, and SITE_URL is where a mail's links lead.

Before you upgrade, back up with `out/backup --from FOLDER --to NEW_FOLDER`, and never with cp. An earlier release may refuse data that a later one has saved. Don't force it to start, since it could lose part of that or count withdrawn sessions. After upgrading, look under People for invitations that you don't expect, since one with no recorded sender outlasts whoever sent it.

## The code
The server is in src/, and the page is in site/. AGENTS.md says where things are.

The page uses Stet's look, data table, tabs, menus, dialogs, toasts, tooltips and icons. Stet has no part for charts, so the bars are drawn here. It leaves out the combobox and its MultiSelect, since a phone's own picker and twelve month buttons are easier on the bank. The year at a glance and the lists of ponds, baits and people aren't data tables, since they have nothing to sort or filter.

# Catches and Empty Hours

A web app for one fishing club. Anglers pool their sessions, including the empty ones, and each pond gets a chart of fish per hour for every bait. The chart is then worked out again with each angler left out. A bait that stays on top every time is the club's recommendation, and any other leader is one person's luck or skill. You see a pond's chart once you've reported a session there. NOTES.md has the rules in full.

## Starting it
It's written in Stet. Its tests and `stet run --watch` need Node 22.15 or later.

    ADMIN_EMAIL=you@example.com ADMIN_PASSWORD=a-long-password stet run --watch

Sign in at http://127.0.0.1:8081. Add ponds and baits under Club lists, and invite anglers under People, since nobody can join by themselves. `stet run` prints each invitation's link in place of mailing it. Admins give out roles, and can demote or disable each other.

    stet prove --thorough             # proves the claims
    stet test --thorough --scripts    # runs the tests; the scripts use Chromium and Python 3
    stet accept                       # records the saved types, after they change

## What's proved
**The calculation,** for any list of sessions (src/tally.stet and src/verdict.stet):
- Each bait's fish and hours are the sums over its sessions, empty ones included, both with everyone and with each angler left out.
- A bait is recommended exactly when it has the outright lead in all of those counts. One that leads with everyone, but not in every recount, is called luck or skill.
- At least two different anglers have caught a fish on a recommended bait.

**Who gets a chart** (src/access.stet and src/ponds.stet):
- The functions that give out a pond's sessions and its chart do so exactly when the user has a session there. The sessions are all of that pond's, and no other's.
- The compiler checks that the only other code to open a saved session is the rules, and the function that gives anglers their own. The store's indexes also hold each session's pond and angler.

**Every change to the data** (src/state.stet and src/session_rules.stet):
- Only a secretary or an admin changes the lists, and no pond or bait is deleted.
- Only its angler reports, corrects or withdraws a session.
- A session is only given a pond or a bait that's listed and not retired, and never moves to another pond.
- No change skips the test for a future day, or the deadline for withdrawing. Where those two limits fall is only tested.

The proofs take Stet's store on trust.

## What's only tested
- That each saved session reaches the calculation once, with the right angler, bait, hours and fish. test/large_club.py checks that on the built server, with 60 anglers and 9,000 sessions.
- That no reply gives away what was caught at a locked pond.
- The count of empty hours, and the totals for a pond or a logbook.
- Everything on the page, including each figure and the length of the bars.
- Accounts and unique names, the wording of refusals, screens that are out of date, simultaneous reports, lost replies and crashes.

## The code
src/ is the server, and site/ is the page. Start with src/state.stet for the data, src/access.stet for who sees what, and src/verdict.stet for the recommendation.

The page uses Stet's look, data table, tabs, menus, dialogs, toasts, tooltips and icons. Stet has no part for charts, so the bars are drawn here. It leaves out the combobox, since a club's lists are short and a phone's own picker is easier on the bank. Ponds, baits and people are plain lists and not data tables, since each row is only a name and its buttons.

## Putting it online
Stet's pages are experimental, and `stet doc KNOWN.pages` lists their known bugs.

For a hosting service, run `stet release --verify --target x86_64-linux-gnu` and then `stet deploy docker`, which adds a Dockerfile and out/backup. Ship everything in out/, and give it these settings. `stet doc DEPLOY BACKUPS` has the rest.
- HOST=0.0.0.0 serves other machines, and PORT is 8080 by default. HOSTS lists the names that people call it by, separated by commas, such as notes.example.com or a router's nas.lan or nas.fritz.box. The server refuses any other, apart from an address or a local name such as localhost.
- STET_BEHIND_PROXY=https says that a proxy in front of it handles TLS. With no proxy, as on a local network, set it to `none`. Passwords and cookies then travel unencrypted.
- DATA is the folder that it saves in, which has to be on a disk that lasts. After the first start, set DATA_THERE=1, so that it won't start empty if that disk is missing. Back it up with `out/backup --from FOLDER --to NEW_FOLDER`, and never with cp.
- ADMIN_EMAIL and ADMIN_PASSWORD add an admin. Use an address that's yours, since its mail can reset the password. If no admin can sign in, a new address adds another.
- SMTP is the mail relay's HOST:PORT, and SMTP_LOGIN is user:password@HOST if it needs a login. MAIL_FROM is the sender's address, and SITE_URL is where a mail's links lead.

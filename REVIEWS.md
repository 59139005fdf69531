# Reviews

## 2027-01-08, at 6513ad1
Two bugs, in names and in very large ponds. I found no wrong bar, recount, verdict or "Elsewhere" line, and no lost session.

**Tried on the built server:** the edges of hours, days and periods; a visitor and a locked angler on the ponds' queries; re-inviting and deleting members of each rank; 1,200 invitations; a kill while eight anglers were reporting; 600 anglers with 240,000 sessions; and two floods of one pond.

**Tried on the page:** odd numbers, addresses and baits' names; German and Persian browsers at both ends of the date line; days typed key by key; Back, a reload the next day and a lost reply on the report form; a pond retired while the form is open; a correction from two places; Back after withdrawing; a phone; and 200 anglers with 20,000 sessions in Chromium, whose chart took about a second.

### Bug 1: an angler can have no visible name, or appear as another member
- **Input:** Ann and Bo are members. Under Your account, Bo saves any of these names:
  - U+2800 (a blank Braille cell) alone;
  - `Ann` followed by U+2800, or by U+FFFC;
  - U+202E (right-to-left override) followed by `nnA`.
- **Right answer:** each is refused at the name. NOTES.md refuses a name that "can't be seen at all, or reads the same as another member's". Its exception is for look-alike letters, and these have none.
- **What happened:** each is saved, and invitations take them too. In Chromium, with one angler for each name, the chart had four tabs that read "Without Ann", and the log showed three other anglers' sessions as Ann's. The verdict read "It tops the chart, but loses its outright lead without  .", and that angler's name was blank in the log. So members can't check who reported what.
- **Baits too:** a secretary can list `Corn` followed by U+2800 beside `Corn`, and the chart then has two bars called Corn. NOTES.md rules out names that differ only in invisible characters.

### Bug 2: a very large pond takes away the first screen, even from those who haven't unlocked it
- **Input:** two ponds. Bo has one session, at the first. Ann has one at each. Others report sessions at the second, each with a note of 300 fish emoji (U+1F41F). I used many accounts, at 500 sessions each. One account would need 180 days to reach 90,000, and 300 days to reach 150,000.
- **Right answer:** Bo's replies never change. README.md says that a locked pond changes none of his "replies and refusals", and that a large pond only affects those who can see it. It also says that Ann gets the log up to 95,000 sessions with the bulkiest note, and the chart until about 300,000.
- **What happened:** `ponds/cards` (the first screen), `ponds/one` and `ponds/log` for the second pond, and `ponds/elsewhere` for the first, all answered 507. For Ann that began by 90,000 sessions, and for Bo by 150,000. They worked at 80,000 and 140,000. Old sessions can't be withdrawn or struck out, so only their own anglers could shrink the pond, by editing each note.

### For the owner to decide
README.md or NOTES.md allows each of these. I tried each, and it could hurt a member.
- **Should anyone be able to set aside a false session?** After 48 hours, Cy corrected an empty session on Bread to 9,999 fish, and was then disabled. Corn's recommendation became "Bread is one person's luck or skill", and nobody else can undo that. An honest slip stays too: 25 hours typed for 2.5 can't be lowered after 48 hours.
- **Should a pond's size be able to stop the app?** At about 305,000 sessions, a third of them with long notes, an angler who could see the pond lost its chart, the first screen and every "Elsewhere" line. Nobody can remove sessions to get them back.
- **Should a recommendation need some hours, or an admin approve invitations?** An admin and a second account that they invited each reported one fish in 0.01 hours on Worm. It was recommended over Corn's 300 fish in 100 hours.
- **Should look-alike letters pass?** Bo can be "Аnn", with a Cyrillic A. It does the same harm as bug 1.
- **May someone look and then withdraw?** Di reported an empty hour, read the pond's log, and withdrew it. The only trace is a "Withdrawn" row.

### A test that can fail by chance
`invite` in test/built_server.py once gave up waiting for a link, in about 2,000 calls. It searches each piece of the log that it reads by itself, and the server's log can be read in the middle of a line. With faster polling, 26 of 3,001 links came in two pieces, and none was missing. test/large_club.py invites 60 anglers, so this may now and then fail the gate.

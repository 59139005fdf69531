# Reviews

## 2027-01-08, at 6513ad1
Two bugs, in names and in very large ponds. I found no wrong bar, recount, verdict or "Elsewhere" line, and no lost session.

**Tried on the built server:** the edges of hours, days and periods; a visitor and a locked angler on the ponds' queries; re-inviting and deleting members of each rank; 1,200 invitations; a kill while eight anglers were reporting; 600 anglers with 240,000 sessions; and two floods of one pond.

**Tried on the page:** odd numbers, addresses and baits' names; German and Persian browsers at both ends of the date line; days typed key by key; Back, a reload the next day and a lost reply on the report form; a pond retired while the form is open; a correction from two places; Back after withdrawing; a phone; and 200 anglers with 20,000 sessions in Chromium, whose chart took about a second.

### Bug 1: an angler can have no visible name, or appear as another member
- **Input:** Ann and Bo are members. Under Your account, Bo saves any of these names:
  - U+2800 (a blank Braille cell) alone;
  - `Ann` followed by U+2800, or by U+FFFC;
  - U+202E (right-to-left override) followed by `nnA`.
- **Right answer:** each is refused at the name. NOTES.md refuses a name that "can't be seen at all, or reads the same as another member's". Its exception is for look-alike letters, and these have none.
- **What happened:** each is saved, and invitations take them too. In Chromium, with one angler for each name, the chart had four tabs that read "Without Ann", and the log showed three other anglers' sessions as Ann's. The verdict read "It tops the chart, but loses its outright lead without  .", and that angler's name was blank in the log. So members can't check who reported what.
- **Baits too:** a secretary can list `Corn` followed by U+2800 beside `Corn`, and the chart then has two bars called Corn. NOTES.md rules out names that differ only in invisible characters.

### Bug 2: a very large pond takes away the first screen, even from those who haven't unlocked it
- **Input:** two ponds. Bo has one session, at the first. Ann has one at each. Others report sessions at the second, each with a note of 300 fish emoji (U+1F41F). I used many accounts, at 500 sessions each. One account would need 180 days to reach 90,000, and 300 days to reach 150,000.
- **Right answer:** Bo's replies never change. README.md says that a locked pond changes none of his "replies and refusals", and that a large pond only affects those who can see it. It also says that Ann gets the log up to 95,000 sessions with the bulkiest note, and the chart until about 300,000.
- **What happened:** `ponds/cards` (the first screen), `ponds/one` and `ponds/log` for the second pond, and `ponds/elsewhere` for the first, all answered 507. For Ann that began by 90,000 sessions, and for Bo by 150,000. They worked at 80,000 and 140,000. Old sessions can't be withdrawn or struck out, so only their own anglers could shrink the pond, by editing each note.

### For the owner to decide
README.md or NOTES.md allows each of these. I tried each, and it could hurt a member.
- **Should anyone be able to set aside a false session?** After 48 hours, Cy corrected an empty session on Bread to 9,999 fish, and was then disabled. Corn's recommendation became "Bread is one person's luck or skill", and nobody else can undo that. An honest slip stays too: 25 hours typed for 2.5 can't be lowered after 48 hours.
- **Should a pond's size be able to stop the app?** At about 305,000 sessions, a third of them with long notes, an angler who could see the pond lost its chart, the first screen and every "Elsewhere" line. Nobody can remove sessions to get them back.
- **Should a recommendation need some hours, or an admin approve invitations?** An admin and a second account that they invited each reported one fish in 0.01 hours on Worm. It was recommended over Corn's 300 fish in 100 hours.
- **Should look-alike letters pass?** Bo can be "Аnn", with a Cyrillic A. It does the same harm as bug 1.
- **May someone look and then withdraw?** Di reported an empty hour, read the pond's log, and withdrew it. The only trace is a "Withdrawn" row.

### A test that can fail by chance
`invite` in test/built_server.py once gave up waiting for a link, in about 2,000 calls. It searches each piece of the log that it reads by itself, and the server's log can be read in the middle of a line. With faster polling, 26 of 3,001 links came in two pieces, and none was missing. test/large_club.py invites 60 anglers, so this may now and then fail the gate.

## 2027-01-08, a second look, at 9ba5b29
Two more bugs, in a large club's first screen and in Turkish capitals. Bugs 1 and 2 are still open, since no code has changed. Again I found no wrong bar, recount, verdict or "Elsewhere" line, and no session that was lost or saved twice in ordinary use.

**Tried on the built server:** old, reused and disabled members' links; odd email addresses; a mail relay that's down, slow or refuses some addresses; the settings' admin under an address that's taken; two admins demoting each other at once; one report sent ten times at once and again after a kill; writes that fail for lack of room; a journal that's cut short, altered or missing; a linked data folder, and two servers on one; and 100,000 corrections from one account, which held up only that account.

**Tried in Chromium:** 60 random small ponds in two periods, with each verdict, recount and line compared with exact fractions; the report form's pond through reloads, links and changes to the list; a server that's down while saving; a very slow or broken network; a shared device; an angler who's disabled with screens open; the log's search, sorting and filters, with odd baits' names; 150 baits at 30 ponds; and up to 30 screens open at once.

### Bug 3: in a large club, a few first screens that are only left open swamp the server
- **Input:** 250 anglers with 200 sessions each, which is 40 a year for five years. They're spread at random over 10 ponds and 20 baits, with no notes. The server has two cores (`taskset -c 0,1`). Twelve anglers open the first screen, and then nobody touches or saves anything.
- **Right answer:** screens on which nothing changes cost next to nothing, and the next angler's cards come in about half a second, as they do with none open. No pond has much over 5,000 sessions, and README.md's only warning is for one with 90,000 or more.
- **What happened:** one idle screen kept a third of a core busy, and eight kept both cores busy. With eight open, another angler's `ponds/cards` took up to 10 s, and with twelve up to 22 s. Eight of the twelve said "This page couldn't be brought up to date." It ended when the screens were closed.
- **Other sizes:** with half as many sessions, twelve screens still took both cores, and the cards took 4 to 7 s. With 100 anglers and 26,000 sessions, eight screens cost almost nothing. With 50,000 sessions at 30 ponds on 150 baits, twenty screens filled eight cores, though reports were still saved at once.

### Bug 4: one name can be listed twice in Turkish capitals
- **Input:** a secretary lists the bait `Mısır` (corn), and then the same word in capitals, `MISIR`. At one pond, Ann and Bo each report 4 fish in 2 hours on `Mısır`, none in 6 hours on `MISIR`, and 2 in 2 hours on Worm.
- **Right answer:** the second is refused. NOTES.md says that no two baits have the same name "whatever their capitals". As one bait it has 0.50 fish/h, so Worm, at 1.00, is recommended.
- **What happened:** both were listed. The empty hours went on a bar of their own, and `Mısır` was the club's recommendation.
- **Ponds and members too:** `İznik` and `iznik` were both listed as ponds, and two members became `Işık` and `IŞIK`. It takes a name with ı or İ. `KÖDER` and `köder` count as one, and so do `süß` and `SÜSS`.

### For the owner to decide
- **Should the log's search find its marks?** In a log with rows marked "Withdrawn", "Corrected" and "Empty", a search for each of those words found nothing. Nor did one for a number of fish as first reported. The Note column can't be sorted or filtered, so members who check each other have to read every page, or may take "No results" to mean that nothing was withdrawn. A logbook's search misses its marks too.
- **Should disabling someone end the invitations that they sent?** An admin invited a second address of their own as an admin, and was then disabled. The link still worked, and they were an admin again. It does show under People until then, and a link lasts a week.
- **Should a secretary be told that an invitation wasn't sent?** The relay refused one address for good. People still listed it as invited, like the rest, and only the server's log said so.
- **May an angler tell how busy a locked pond is?** README.md leaves the time that a reply takes out of its proofs. On the server's own machine, a locked pond's `ponds/one` took 0.8 ms with no sessions, 2 ms with about 1,200, and 12 ms with about 16,000.
- **Should the server start on a journal that's been cut short?** With `state.0` cut to half, as by a copy that didn't finish, it started with 6 of Ann's 26 sessions. It warned in its log, and nowhere else. An altered, emptied or missing file did stop it.

## Since those reviews
Bugs 1 to 4 are fixed, the search finds a row's marks, and disabling or demoting someone ends their invitations. The owner has decided that the program stays as it is on the other questions above.

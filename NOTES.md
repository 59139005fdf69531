# Notes

## Open questions
None.

## Rules that always hold

### Who may see and do what
- A visitor sees only the sign-in page.
- Members join only by invitation. A secretary is trusted with invitations and with baits, and nobody has to approve either.
- Nobody joins by an invitation whose recorded sender has since been disabled or given a lower role. Every unaccepted invitation that they were the last to send goes at once, as if deleted, and restoring them doesn't bring it back. Accepted ones stay, and so does one from before senders were recorded, unless it's been sent again. People says so.
- An angler sees the club's ponds and baits, reports sessions, and reads their own logbook.
- A secretary is an angler who also lists ponds and baits, and invites and disables anglers. An admin is a secretary who also gives out roles.
- I see a pond's chart, its verdict, its totals and anything of others' sessions there, withdrawn or not, only while I have a session there that counts. An empty one counts, and a withdrawn one doesn't. That goes for a secretary too.
- Such a session unlocks every period of its pond, even one that I never fished. Without one, no period, month, card or "Elsewhere" line tells me anything about that pond.
- What others report at a pond that I haven't unlocked changes nothing that I'm shown or refused, however large that pond grows.
- Nobody can report a session under my account, or correct, withdraw or strike out one of mine, not even a secretary.

### Open screens
- While nothing is saved, open screens leave the server nearly idle. README.md gives the limits.
- They show others' reports without a reload, and say so if they've fallen behind.

### Names
- A new name for a member, a pond or a bait is refused, with a message at the name, if it can't be seen at all. So is one that has a control character that isn't a space, a character that sets the direction of writing (U+202A to U+202E, U+2066 to U+2069), or a blank or placeholder such as U+2800 or U+FFFC.
- It's also refused there if it reads the same as another member's, another pond's or another bait's, whichever it's for. Invited and disabled members count, and so do retired ponds and baits.
- Two names read the same whatever their capitals, their invisible characters, or the kind and number of spaces round each word. i, I, ı and İ are one letter, and a blank in a saved name is a space. Other accents count, and look-alike letters can pass.
- A member can always change the capitals or spacing of their own name, even one that would be refused as new, and an address that's invited can always be invited again under the same name. Joining or splitting words isn't spacing.
- An admin who's added by the server's settings is never refused over their name.
- Names that are already saved stay, and namesakes are always counted apart. They stop neither the server from starting nor any change that leaves the name alone, and each can be renamed.
- No two ponds have exactly the same name, and no two baits. A chart tells baits apart by name.

### Sessions
- A session has a pond, a bait, a day, more than zero hours, and a number of fish that may be zero.
- A session is only reported for a pond and a bait that are listed and not retired, and never for a day that hasn't begun anywhere.
- No session ever leaves its pond's log or its angler's logbook, or moves to another pond.
- Nobody can change the day, bait, hours and fish that a session was first reported with. For one that was saved before those were kept, its figures at the upgrade stand for them.
- A withdrawn session can't be corrected or withdrawn again, and nobody is shown its note.
- A session can be withdrawn for 48 hours. Once those have passed since it was reported, its hours stay on its bait and its day, and so never leave a period: it can't be withdrawn, shortened, or given another bait or day. That goes for sessions that an earlier release saved too, which count on their present day.
- An angler adds at most 500 sessions in one day, by UTC, including any that they withdraw.
- A pond or a bait is never deleted, so no session loses its own.

### Periods
- A period is any months, a first day and a last day, each optional. A session is in it if its present day is in a chosen month, of any year, and within those days, both included. With no month chosen, every month counts. A session counts whole on its day, however long.
- A period counts each of its sessions that isn't withdrawn once, empty or not, and no others. So the twelve months' fish and hours add up to the whole.
- A period's log has just its sessions, withdrawn ones too.
- A first day after the last, or a month or day that doesn't exist, gets a message and no chart. So does a day that's only half typed.

### The chart
These hold for all time, and for each period on its sessions alone.

- Long notes never cost anyone a card, a chart, the months or an "Elsewhere" line.
- A bait's fish per hour is all its fish at that pond, divided by all its hours there.
- A withdrawn session is in no bar, recount, verdict, total, or count of sessions or anglers.
- Every other session counts once, even if another is just like it. Empty sessions always add their hours.
- A bait has the outright lead if it has caught a fish, and its rate is higher than that of every other bait that was fished. A tie is no lead. Rates are compared exactly, before any rounding.
- A bait with no rival is on top once it has caught a fish, and there's no minimum of hours.
- A bait is recommended exactly when it has the outright lead with everyone counted, and again with each angler left out in turn. Only anglers with a session that counts in the period get a recount.
- A leader that fails any of those recounts is shown as one person's luck or skill, with the anglers that it depends on.

### A bait elsewhere
- A bait's "Elsewhere" line adds up every angler's sessions with it that count in the period, at the other ponds that its reader has unlocked, retired or not. Its rate is those fish divided by those hours, and its number of ponds is how many those sessions came from.
- It counts no session twice, and none from the pond on the screen.
- What's caught at other ponds never changes a pond's bars, recounts, verdict or totals.

## Other rules
- A session is at most 168 hours, to two decimal places, and 9,999 fish. Its day is in 1950 or later.
- An angler can correct a session's fish and note, or raise its hours, at any time. The pond's log marks a session "Corrected" after any correction. A change of day that comes too late is refused with a message at the day.
- Beside that mark, the log gives the day, bait, hours and fish as first reported, each only where it differs from the present one, even once the session is withdrawn. Versions in between, and earlier notes, aren't kept.
- A withdrawn session is marked "Withdrawn" and set apart, in the log and the logbook, with its last day, bait, hours and fish. Withdrawing it deletes its note. The question before withdrawing says that others will still see it.
- A log that's too large to send, or can't be loaded, says so under its chart. One that's too large isn't asked for again until another period is chosen or the pond is opened afresh.
- The search in a log or a logbook also finds a row by any mark or "First reported as" text that it shows, whatever the capitals.
- The report form starts on today's date. If a half-filled one is reloaded on a later day, it has that day's date, unless the angler had chosen one.
- A session's note is read by everyone who can see that pond's chart.
- Renaming a bait renames it in every session that has used it, and in their first figures. Its recommendation goes with it.
- Retiring a pond or a bait only stops new reports. Its sessions still count and can be corrected, so a retired bait can still be recommended. A retired pond stays on the first screen only for those who have a session there that counts.
- For as long as a bait is retired, it's marked "Retired" on its bars, and in every verdict that names it, on the pond's screen and on its card.
- The verdict says so if a recommended bait had no rival.
- The first screen and a pond's screen look for changes once a second, while their tab is showing.
- A pond's screen starts on "All time", and one click returns there. The period is in the address. A locked pond has no period to choose, and looks the same at every address.
- A verdict names its period, and says nothing that's untrue of it. The all-time verdict is given underneath if it's of another kind or for another bait. A tie and no fish are the same verdict: no bait in the lead.
- A period where no session counts says so, and has no verdict, not even the all-time one.
- The year at a glance has all twelve months, each with its verdict, sessions and hours, or "No sessions". They keep to the first and last day, and ignore the chosen months. Clicking one charts that month alone, keeping those days.
- An unlocked card has a line with the verdict for last month, this month and next together, over all years, by the date on the angler's device. It names those months, says so if they have no sessions, and opens that period.
- A bar is marked "Few hours" when it shows under 10 hours, on a card too, and even if a recount leaves it none. A verdict is marked, wherever it appears, if its bait has under 10 hours in that period with everyone counted. Neither changes a figure or a verdict.
- On a pond's screen, each bait that has a bar, or is listed as not tried, has an "Elsewhere" line if there's anything to add up. A period where no session counts at this pond has no lines. A line has no verdict, stays the same when an angler is left out, and is marked "Few hours" when its own hours are under 10.
- A chart with any such line says that other ponds only count if the reader can see their charts. The chart doesn't wait for its lines, and says so if they can't be loaded.
- The blanks and placeholders that a new name can't have include the Korean fillers, U+FFFD, and any code that Unicode 17 hasn't assigned. Joiners are allowed.
- An angler can change the name that the charts show. Their old one is then free, and so is the name on an invitation that's withdrawn.
- A disabled angler's sessions still count, under their name.

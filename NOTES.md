# Notes

## Open questions
None.

## Rules that always hold
A session *counts* unless it's withdrawn. A pond is *unlocked* for an angler while they have a session there that counts, even an empty one, on any day.

### Members
- A visitor sees only the sign-in page, and members join only by invitation.
- An angler sees the club's ponds and baits, reports sessions, and reads their own logbook. A secretary also lists ponds and baits, and invites and disables anglers. An admin also gives out roles, and can demote or disable another admin.
- Disabling or demoting someone deletes every unaccepted invitation that they were the last to send, and People says so. Restoring them doesn't bring it back. One with no recorded sender stays.

### Locked ponds
- Nobody, not even a secretary, is shown anything of others' sessions at a pond that they haven't unlocked, withdrawn or not. What's reported there changes nothing that they're shown or refused, in any period, however large the pond grows.

### Names
- A new name for a member, a pond or a bait is refused, with a message at the name, if it can't be read or reads the same as another of its kind. Invited and disabled members count, and so do retired ponds and baits.
- A name can't be read if none of it shows. Nor can one with a control character that isn't a space, a character that sets the direction of writing (U+202A to U+202E, U+2066 to U+2069), or a blank or placeholder. Those include U+2800, U+FFFC, U+FFFD, the Korean fillers and any code that Unicode 17 hasn't assigned, but not joiners.
- Two names read the same whatever their capitals, their invisible characters, or the kind and number of spaces round each word. i, I, ı and İ are one letter, and a blank in a saved name is a space. Other accents count.
- There are three exceptions. A member can always change the capitals or spacing of their own name, though joining or splitting words isn't spacing. An invited address can always be invited again under the same name. An admin who's added by the server's settings is never refused over their name.
- A name that's already saved stays until it's changed, and stops neither the server nor any other change. Namesakes are counted apart, but no two ponds and no two baits ever have exactly the same name.

### Sessions
- A session has a pond, a bait, a day, more than zero hours, and a number of fish that may be zero. It's only reported for a pond and a bait that are listed and not retired, and never for a day that hasn't begun anywhere.
- Only its angler can report, correct or withdraw it. An angler adds at most 500 in one day, by UTC, including any that they withdraw.
- No session ever leaves its pond's log or its angler's logbook, or moves to another pond. No pond or bait is ever deleted.
- The day, bait, hours and fish that it was first reported with never change. If it was saved without those, its figures at the upgrade stand for them.
- For 48 hours after it's reported, it can be withdrawn, shortened, or given another bait or day. After that its hours stay on its bait and its present day, whichever release saved it.
- A withdrawn session is in no bar, recount, verdict, total, "Elsewhere" line, or count of sessions or anglers. It loses its note, and can't be changed again. The log and the logbook set it apart and mark it "Withdrawn", with its last figures. The question before withdrawing says that others will still see it.

### Periods
- A period is any months, a first day and a last day, each optional. A session is in it, whole, if its present day is in a chosen month of any year, and within those days, both included. With no month chosen, every month counts. So the twelve months add up to the whole.
- A period's chart and log have just its sessions.
- A first day after the last, a month or day that doesn't exist, or a day that's half typed gets a message and no chart.

### Charts
- A bait's fish per hour is all its fish at that pond, divided by all its hours there. Every session that counts is added once, even if it's empty or another is just like it.
- A bait has the outright lead if it has caught a fish, and has a higher rate than any other bait that was fished, however few its hours. Rates are compared exactly, and a tie is no lead.
- A bait is recommended exactly when it has that lead with everyone, and again without each angler who has a session that counts in the period. Any other leader is shown as one person's luck or skill, with the anglers that it depends on.
- A bait's "Elsewhere" line adds up everyone's sessions with it in the period, once each, at the other ponds that its reader has unlocked, retired or not. It gives their rate and how many ponds they came from, and never changes this pond's chart.
- Long notes never cost anyone a card, a chart, the months or an "Elsewhere" line.

### Open screens
- They show others' reports without a reload, and say so if they've fallen behind. While nothing is saved, they leave the server nearly idle.

## Other rules

### Reporting and logs
- A session is at most 168 hours, to two decimal places, and 9,999 fish. Its day is in 1950 or later. Everyone who can see its pond's chart can read its note.
- The report form starts on today's date. If a half-filled one is reloaded on a later day, it has that day's date, unless the angler had chosen one.
- An angler can correct a session's fish and note, or raise its hours, at any time. A change of day that comes too late is refused with a message at the day.
- The log marks a corrected session "Corrected", and gives whichever first figures differ from the present ones, even once it's withdrawn. Versions in between, and earlier notes, aren't kept.
- The search in a log or a logbook also finds a row by any mark or "First reported as" text that it shows, whatever the capitals.
- A log that's too large to send, or can't be loaded, says so under its chart. One that's too large isn't asked for again until another period is chosen or the pond is opened afresh.

### Renaming, retiring and disabling
- A renamed bait has its new name in every session, first figure and verdict. An angler can change their own name. Their old one is then free, and so is the name on a deleted invitation.
- Retiring a pond or a bait only stops new reports. Its sessions still count and can be corrected, so a retired bait can be recommended. It's marked "Retired" on its bars and in every verdict that names it. A retired pond stays on the first screen only for those who have unlocked it.
- A disabled angler's sessions still count, under their name.

### The ponds' screens
- They look for changes once a second, while their tab is showing.
- A pond's screen starts on "All time", and one click returns there. The period is in the address. A locked pond has no period to choose, and looks the same at every address.
- A verdict names its period, says nothing that's untrue of it, and says so if a recommended bait had no rival. The all-time verdict is given underneath if it's of another kind or for another bait. A tie and no fish are the same verdict: no bait in the lead.
- A period where no session counts says so. It has no verdict, not even the all-time one, and no "Elsewhere" lines.
- Otherwise, each bait that has a bar, or is listed as not tried, has an "Elsewhere" line if there's anything to add up. A line has no verdict, and stays the same when an angler is left out. The chart doesn't wait for its lines, and says so if they can't be loaded. With any line, it says that other ponds only count if the reader can see their charts.
- The year at a glance has all twelve months, each with its verdict, sessions and hours, or "No sessions". They keep to the first and last day, and ignore the chosen months. Clicking one charts that month alone, keeping those days.
- An unlocked card has a line with the verdict for last month, this month and next together, over all years, by the date on the angler's device. It names those months, says so if they have no sessions, and opens that period.
- A bar or an "Elsewhere" line is marked "Few hours" when it shows under 10 hours, even if a recount leaves it none. So is a verdict, wherever it appears, if its bait has under 10 hours in that period with everyone counted.
